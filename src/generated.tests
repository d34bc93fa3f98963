// Plans for random trees, and judges each state on the way by the model.
import random
import ./model { Person, read_bit }
import ./modes { Mode }
import ./planner { Plan, Request }
import ./restraints { Account }
import ./safety
import ./sketches { council, finance, staff }
import ./steps { Step }
import ./trees { Inode, Kind, Tree }

data Case { tree: Tree, request: Request, operator: Account }

fn pick<T: Copy>(edit rng: random.Rng, choices: [T]) -> T { copy choices[rng.below(choices.size)] }

// An easy tree has only what modes can always deal with.
fn random_inode(edit rng: random.Rng, kind: Kind, is_easy: Bool) -> Inode {
  usual = if kind is :folder { [0o700, 0o770, 0o711, 0o755] } else { [0o600, 0o640, 0o660, 0o644] }
  mode = Mode.of(if rng.below(3) == 0 { rng.below(0o10000) } else { pick(edit rng, usual) })
  if is_easy { return Inode { kind, mode, owner: 0, group: staff } }

  Inode {
    kind,
    mode,
    owner: pick(edit rng, [0, 7, 7, 7, 7, 7, 7, 8]),
    group: pick(edit rng, [staff, staff, staff, council, council, finance]),
    links: if kind is :file { pick(edit rng, [1, 1, 1, 1, 2, 2, 3]) } else { 1 },
    is_examined: kind is not :special,
  }
}

fn random_case(seed: u32, is_easy: Bool) -> Case {
  var rng = random.new(seed)
  var tree = Tree.new(random_inode(edit rng, :folder, is_easy))
  var folders: List<Size> = [0], papers = List<Size>()
  for number in 0..1 + rng.below(9) {
    kind: Kind = pick(edit rng, [
      Kind.folder,
      :folder,
      :folder,
      :file,
      :file,
      :file,
      :file,
      :special,
      :symlink,
    ])
    inode = random_inode(edit rng, kind, is_easy)
    at = tree.add(pick(edit rng, folders), "n{number}", inode)
    if kind is :folder { folders.push(at) }
    if kind is :file and rng.below(2) == 0 { papers.push(at) }
    if inode.links > 1 and rng.below(4) > 0 {
      alias = tree.add_link(pick(edit rng, folders), "alias{number}", tree.entries[at].inode)
      if rng.below(4) == 0 { papers.push(alias) }
    }
  }

  var owners = Map<Int, List<Int>>()
  for user in [7, 8] {
    owners[user] = [staff, council, finance].filter(_ => rng.below(3) > 0)
  }

  user = if is_easy { 0 } else { pick(edit rng, [0, 0, 7]) }
  request = Request { group: staff, papers, allows_others: rng.below(4) == 0, owners }
  Case { tree, request, operator: Account { user, groups: owners.get(user) else [] } }
}

// Returns none if there's no plan. A plan has to be approved.
fn plan_and_steps(case: Case) -> (Plan, List<Step>)? {
  plan = planner.plan(case.tree, case.request, restraints.find(case.tree, case.operator)) catch _ {
    expect case.operator.user != 0
    return none
  }

  approved = safety.approve(case.tree, case.request, plan) else panic("the plan breaks a rule")
  (plan, approved.steps.tightenings + approved.steps.openings)
}

fn with_modes(tree: Tree, modes: [Int]) -> Tree {
  var changed = Tree.new(Inode { ..tree.inodes[0], mode: Mode.of(modes[0]) })
  for entry in tree.entries[1..] {
    _ = if entry.inode < changed.inodes.size {
      changed.add_link(entry.parent, entry.name, entry.inode)
    } else {
      changed.add(entry.parent, entry.name, Inode {
        ..tree.inodes[entry.inode],
        mode: Mode.of(modes[entry.inode]),
      })
    }
  }

  changed
}

fn expect_rules_kept(case: Case) {
  (plan, all_steps) = plan_and_steps(case) else return
  (tree, papers) = (case.tree, case.request.papers)
  people = model.everyone(case.request.owners)
  before = model.original_modes(tree)
  var now = copy before
  for step in all_steps {
    inode = tree.inodes[step.inode]
    expect step.from.bits() == now[step.inode] and step.to.bits() / 64 == now[step.inode] / 64
    expect inode.links <= tree.entries.count(entry => entry.inode == step.inode)
    expect inode.kind != :symlink and (case.operator.user is 0 or case.operator.user == inode.owner)
    now[step.inode] = step.to.bits()
    model.expect_no_harm(tree, papers, people, now)
    if not case.request.allows_others { model.expect_outsiders_gain_nothing(tree, people, now) }
  }

  expect plan.outcomes.map(outcome => outcome.paper) == papers
  for person in people.filter(person => person.groups.has(staff)) {
    for outcome in plan.outcomes {
      expect outcome.obstacle is not none or model.may(tree, now, person, outcome.paper, read_bit)
    }
  }

  member = Person { user: model.stranger, groups: [staff] }
  granted = plan.outcomes.filter(outcome => outcome.obstacle is none).map(outcome => outcome.paper)
  for at in 0..tree.entries.size {
    expect model.may_be_shown(tree, granted, at) or not model.may(tree, now, member, at, read_bit)
  }
}

test "every state on the way keeps the rules" (seed: u32) {
  expect_rules_kept(random_case(seed, is_easy: false))
}

test "in a tree of root's and the group's, every request is met" (seed: u32) {
  case = random_case(seed, is_easy: true)
  expect_rules_kept(case)
  (plan, _) = plan_and_steps(case) else panic("root can always plan")
  expect plan.outcomes.all(outcome => outcome.obstacle is none)
}

test "a run that starts after any step goes on with just the remaining steps" (seed: u32) {
  expect_same_steps_on_resuming(random_case(seed, is_easy: false))
}

// These found a refused paper that was left readable by another name.
test "rare trees that once changed their plan on resuming" {
  expect_same_steps_on_resuming(random_case(each(u32(2196822957), 168536, 656973), is_easy: false))
}

fn expect_same_steps_on_resuming(case: Case) {
  (_, all_steps) = plan_and_steps(case) else return
  var now = model.original_modes(case.tree)
  for done, step in all_steps {
    now[step.inode] = step.to.bits()
    (_, remaining) =
      plan_and_steps(Case { ..case, tree: with_modes(case.tree, now) }) else panic("no plan")
    expect remaining == all_steps[done + 1..]
  }
}

test "the random trees have both shared and refused papers" {
  var shared = 0, refused = 0
  for seed in 0..500 {
    (plan, _) = plan_and_steps(random_case(u32(seed), is_easy: false)) else continue
    shared += plan.outcomes.count(outcome => outcome.obstacle is none)
    refused += plan.outcomes.count(outcome => outcome.obstacle is not none)
  }

  expect shared > 200 and refused > 200
}

// Some faults need a rare tree, and so more seeds than a generated test is given.
test "every state on the way keeps the rules, in thousands of trees" {
  set_time_limit(120s)
  for seed in 0..5000 { expect_rules_kept(random_case(u32(seed), is_easy: false)) }
}
