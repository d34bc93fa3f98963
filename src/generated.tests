// Plans for random trees, and judges each state on the way by the model.
import exec { Script }
import random
import server/scenarios { main_host, run_command }
import ./acls { Acl }
import ./leftovers
import ./machines
import ./main
import ./model { FullAcl, Person, read_bit, write_bit }
import ./modes { Mode }
import ./planner { Plan, Request }
import ./proposals { Proposal }
import ./report
import ./restraints { Account }
import ./safety
import ./sketches { council, finance, staff }
import ./steps { Step }
import ./trees { Inode, Kind, Tree }

data Case {
  tree: Tree,
  request: Request,
  operator: Account,
  acls: Map<Size, FullAcl> = Map(),  // by inode, with what the program doesn't read or couldn't
  unknown_users: Map<Int, List<Int>> = Map(),  // the groups of those whom it couldn't look up
}

fn pick<T: Copy>(edit rng: random.Rng, choices: [T]) -> T { copy choices[rng.below(choices.size)] }

// An easy tree has only what modes can always deal with.
fn random_inode(edit rng: random.Rng, kind: Kind, is_easy: Bool) -> Inode {
  usual = if kind is :folder { [0o700, 0o770, 0o711, 0o755] } else { [0o600, 0o640, 0o660, 0o644] }
  mode = Mode.of(if rng.below(3) == 0 { rng.below(0o10000) } else { pick(edit rng, usual) })
  if is_easy { return Inode { kind, mode, owner: 0, group: staff } }

  Inode {
    kind,
    mode,
    owner: pick(edit rng, [0, 7, 7, 7, 7, 7, 7, 8]),
    group: pick(edit rng, [staff, staff, staff, council, council, finance]),
    links: if kind is :file { pick(edit rng, [1, 1, 1, 1, 2, 2, 3]) } else { 1 },
    is_examined: kind is not :special,
  }
}

fn random_case(seed: u32, is_easy: Bool) -> Case {
  var rng = random.new(seed)
  var tree = Tree.new(random_inode(edit rng, :folder, is_easy))
  var folders: List<Size> = [0], papers = List<Size>()
  for number in 0..1 + rng.below(9) {
    kind: Kind = pick(edit rng, [
      Kind.folder,
      :folder,
      :folder,
      :file,
      :file,
      :file,
      :file,
      :special,
      :symlink,
    ])
    inode = random_inode(edit rng, kind, is_easy)
    at = tree.add(pick(edit rng, folders), "n{number}", inode)
    if kind is :folder { folders.push(at) }
    if kind is :file and rng.below(2) == 0 { papers.push(at) }
    if inode.links > 1 and rng.below(4) > 0 {
      alias = tree.add_link(pick(edit rng, folders), "alias{number}", tree.entries[at].inode)
      if rng.below(4) == 0 { papers.push(alias) }
    }
  }

  var owners = Map<Int, List<Int>>()
  for user in [7, 8] {
    owners[user] = [staff, council, finance].filter(_ => rng.below(3) > 0)
  }

  user = if is_easy { 0 } else { pick(edit rng, [0, 0, 7]) }
  request = Request { group: staff, papers, allows_others: rng.below(4) == 0, user_groups: owners }
  Case { tree, request, operator: Account { user, groups: owners.get(user) else [] } }
}

fn random_acl(edit rng: random.Rng) -> FullAcl {
  users = [7, 8, model.stranger].filter(_ => rng.below(3) == 0)
  groups = [staff, council, finance].filter(_ => rng.below(3) == 0)
  FullAcl {
    own_group_bits: rng.below(8),
    users: users.map(user => (user, rng.below(8))),
    groups: groups.map(group => (group, rng.below(8))),
  }
}

// Returns a hard case that also has ACLs, mount points and what couldn't be examined.
fn odd_case(seed: u32) -> Case {
  var case = random_case(seed, is_easy: false), rng = random.new(~seed)
  var inodes = copy case.tree.inodes
  for number, edit inode in inodes {
    if inode.kind is :symlink { continue }

    // The scan finds nothing in a folder that it doesn't enter, and no other name for a mount.
    at = case.tree.first_name(number)
    if not case.tree.entries.any(entry => entry.parent == at) and rng.below(6) == 0 {
      inode.is_examined = false
      inode.is_mounted = inode.links == 1 and rng.below(2) == 0
    }

    if rng.below(6) == 0 {
      acl = random_acl(edit rng)
      if inode.is_examined {
        inode.acl = Acl {
          named_groups: acl.groups.map(entry => entry.0),
          named_users: acl.users.map(entry => entry.0),
        }
      }

      case.acls[number] = acl
    }
  }

  Case { ..case, tree: with_inodes(case.tree, inodes) }
}

// Returns none if there's no plan. A plan has to be approved.
fn plan_and_steps(case: Case) -> (Plan, List<Step>)? {
  plan = planner.plan(case.tree, case.request, restraints.find(case.tree, case.operator)) catch _ {
    expect case.operator.user != 0
    return none
  }

  approved = safety.approve(case.tree, case.request, plan) else panic("the plan breaks a rule")
  (plan, approved.steps.tightenings + approved.steps.openings)
}

fn with_modes(tree: Tree, modes: [Int]) -> Tree {
  with_inodes(tree, List.filled_by(modes.size, at => Inode {
    ..tree.inodes[at],
    mode: Mode.of(modes[at]),
  }))
}

fn with_inodes(tree: Tree, inodes: [Inode]) -> Tree {
  var changed = Tree.new(inodes[0])
  for entry in tree.entries[1..] {
    _ = if entry.inode < changed.inodes.size {
      changed.add_link(entry.parent, entry.name, entry.inode)
    } else {
      changed.add(entry.parent, entry.name, inodes[entry.inode])
    }
  }

  changed
}

fn expect_rules_kept(case: Case) {
  (plan, all_steps) = plan_and_steps(case) else return
  (tree, papers) = (case.tree, case.request.papers)
  people = (model.everyone(case.request.user_groups) + model.people_of(case.unknown_users)).map(
    person => model.under_acls(person, tree, case.acls)
  )
  before = model.original_modes(tree)
  var now = copy before
  for step in all_steps {
    inode = tree.inodes[step.inode]
    expect step.from.bits() == now[step.inode] and step.to.bits() / 64 == now[step.inode] / 64
    expect inode.links <= tree.entries.count(entry => entry.inode == step.inode)
    expect not inode.is_mounted
    expect inode.kind != :symlink and (case.operator.user is 0 or case.operator.user == inode.owner)
    now[step.inode] = step.to.bits()
    model.expect_no_harm(tree, papers, people, now)
    if not case.request.allows_others { model.expect_outsiders_gain_nothing(tree, people, now) }
  }

  expect plan.outcomes.map(outcome => outcome.paper) == papers
  for person in people.filter(person => person.groups.has(staff)) {
    for outcome in plan.outcomes {
      expect outcome.obstacle is not none or model.may(tree, now, person, outcome.paper, read_bit)
    }
  }

  member = model.under_acls(Person { user: model.stranger, groups: [staff] }, tree, case.acls)
  granted = plan.outcomes.filter(outcome => outcome.obstacle is none).map(outcome => outcome.paper)
  for at in 0..tree.entries.size {
    expect model.may_be_shown(tree, granted, at) or not model.may(tree, now, member, at, read_bit)
    expect not model.may(tree, now, member, at, write_bit)
  }
}

test "every state on the way keeps the rules" (seed: u32) {
  expect_rules_kept(random_case(seed, is_easy: false))
}

test "ACLs, mount points and what couldn't be examined break no rule" (seed: u32) {
  expect_rules_kept(odd_case(seed))
  expect_same_steps_on_resuming(odd_case(seed))
}

fn with_lookups_failing(take case: Case) -> Case {
  case.unknown_users = replace(edit case.request.user_groups, Map())
  case
}

test "no rule is broken if nobody's groups can be looked up" (seed: u32) {
  case = with_lookups_failing(odd_case(seed))
  expect_rules_kept(case)
  expect_same_steps_on_resuming(case)
}

test "in a tree of root's and the group's, every request is met" (seed: u32) {
  case = random_case(seed, is_easy: true)
  expect_rules_kept(case)
  (plan, _) = plan_and_steps(case) else panic("root can always plan")
  expect plan.outcomes.all(outcome => outcome.obstacle is none)
}

test "a run that starts after any step goes on with just the remaining steps" (seed: u32) {
  expect_same_steps_on_resuming(random_case(seed, is_easy: false))
}

// These found a refused paper that was left readable by another name.
test "rare trees that once changed their plan on resuming" {
  expect_same_steps_on_resuming(random_case(each(u32(2196822957), 168536, 656973), is_easy: false))
}

fn expect_same_steps_on_resuming(case: Case) {
  (_, all_steps) = plan_and_steps(case) else return
  var now = model.original_modes(case.tree)
  for done, step in all_steps {
    now[step.inode] = step.to.bits()
    (_, remaining) =
      plan_and_steps(Case { ..case, tree: with_modes(case.tree, now) }) else panic("no plan")
    expect remaining == all_steps[done + 1..]
  }
}

// Refusing everything would keep all of the other rules.
test "a finished tree needs no change if its papers are then linked from outside" (seed: u32) {
  case = random_case(seed, is_easy: false)
  (plan, _) = plan_and_steps(case) else return
  shared = planner.shared_papers(plan.outcomes)
  var inodes = copy case.tree.inodes
  for number, edit inode in inodes { inode.mode = plan.modes[number] }
  for paper in shared { inodes[case.tree.entries[paper].inode].links += 1 }

  (later, later_steps) =
    plan_and_steps(Case { ..case, tree: with_inodes(case.tree, inodes) }) else panic("no plan")
  expect planner.shared_papers(later.outcomes) == shared and later_steps.is_empty()
}

test "the random trees have both shared and refused papers" {
  var shared = 0, refused = 0
  for seed in 0..500 {
    (plan, _) = plan_and_steps(random_case(u32(seed), is_easy: false)) else continue
    shared += plan.outcomes.count(outcome => outcome.obstacle is none)
    refused += plan.outcomes.count(outcome => outcome.obstacle is not none)
  }

  expect shared > 200 and refused > 200
}

test "the odd trees have papers that are shared beside an ACL, and each kind of refusal" {
  var shared = 0, causes = List<planner.Cause>()
  for seed in 0..2000 {
    case = odd_case(u32(seed))
    (plan, _) = plan_and_steps(case) else continue
    if case.acls.size > 0 {
      shared += plan.outcomes.count(outcome => outcome.obstacle is none)
    }

    causes += plan.outcomes.filter_map(outcome => outcome.obstacle?.cause)
  }

  expect shared > 100
  for cause in [planner.Cause.has_acl, :unexamined, :cannot_close(:mounted)] {
    expect causes.count(found => found == cause) > 10
  }
}

// Some faults need a rare tree, and so more seeds than a generated test is given.
test "every state on the way keeps the rules, in thousands of trees" {
  set_time_limit(120s)
  for seed in 0..5000 {
    expect_rules_kept(random_case(u32(seed), is_easy: false))
    expect_rules_kept(odd_case(u32(seed)))
    expect_rules_kept(with_lookups_failing(random_case(u32(seed), is_easy: false)))
  }
}

// Returns the sorted paths on the lines that begin with this word.
fn reported(output: Str, word: Str) -> List<Text> {
  lines = output.lines().map(line => line.words().list()).filter(words => words[0] == word)
  lines.map(words => "{words[1].trim_suffix(":")}").sorted()
}

fn is_at_or_below(tree: Tree, at: Size, paths: [Text]) -> Bool {
  paths.has(tree.path(at)) or (at != 0 and is_at_or_below(tree, tree.entries[at].parent, paths))
}

fn expect_leftovers_reported(case: Case) {
  (tree, request) = (case.tree, case.request)
  (plan, _) = plan_and_steps(case) else return
  approved = safety.approve(tree, request, plan) else panic("the plan breaks a rule")
  proposal = Proposal {
    restraints: restraints.find(tree, case.operator),
    bad_lines: [],
    approved,
    leftovers: leftovers.find(approved, case.operator.user),
  }

  kept = reported(report.findings(proposal), "kept")
  now = plan.modes.map(mode => mode.bits())
  members = (model.everyone(request.user_groups) + model.people_of(case.unknown_users))
    .filter(person => person.groups.has(staff) and person.user != case.operator.user)
    .map(person => model.under_acls(person, tree, case.acls))
  for at, entry in tree.entries {
    is_paper = model.is_paper(tree, planner.shared_papers(plan.outcomes), at)
    is_usable = members.any(person => model.may(tree, now, person, at, bit: 7))
    if is_usable and not is_paper and tree.inode_at(at).kind is not :folder {
      names = List
        .filled_by(tree.entries.size, name => name)
        .filter(name => tree.entries[name].inode == entry.inode)
      expect names.any(name => is_at_or_below(tree, name, kept))
    }

    // A line is only printed without need where the program can't know.
    if kept.has(tree.path(at)) and case.unknown_users.is_empty() and tree.inode_at(at).acl is none {
      expect is_usable and not is_paper
    }
  }
}

test "each unlisted file that a member can still use is reported, or a folder above it" (
  seed: u32,
) {
  expect_leftovers_reported(odd_case(seed))
  expect_leftovers_reported(with_lookups_failing(odd_case(seed)))
}

test "apply leaves a random tree with the planned modes, and reports it truly" (seed: u32)
    with scenarios {
  set_time_limit(120s)
  case = Case { ..random_case(seed, is_easy: false), operator: Account { user: 0 } }
  (tree, request) = (case.tree, case.request)
  (plan, _) = plan_and_steps(case) else panic("root can always plan")
  scenarios.run(main.main, autostart: false, () => {
    main_host().edit_disk(disk => { disk.ignores_modes = true })
    main_host().run_function(() => machines.create(tree))
    for user, groups in request.user_groups {
      line = groups.map(group => "{group}").join(" ")
      Exec.register("/usr/bin/id", Script { steps: [:stdout("{line}\n")] }, ["+{user}"])
    }

    flag = if request.allows_others { "--allow-others" } else { "" }
    list = request.papers.map(paper => tree.path(paper))
    result = run_command("apply -g 100 {flag} tree -", input: list.join("\n"))
    expect main_host().run_function(() => machines.modes_on_disk(tree)) == plan.modes

    (shared, refused) = (reported(result.stdout, "shared"), reported(result.stdout, "refused"))
    granted = plan.outcomes.filter(outcome => outcome.obstacle is none)
    expect shared == granted.map(outcome => tree.path(outcome.paper)).sorted()
    expect (shared + refused).sorted() == list.sorted()
    expect result.exit_code == if refused.is_empty() { 0 } else { 1 }

    var linked = List<Text>()
    for at, entry in tree.entries {
      names = tree.entries.count(other => other.inode == entry.inode)
      if tree.inode_at(at).links > names { linked.push(tree.path(at)) }
    }

    expect reported(result.stdout, "linked") == linked.sorted()
  })
}
