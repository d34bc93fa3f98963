// Checks that a plan keeps the rules. The planner only proposes: steps can't be shown or taken
// until they're Approved, and only `approve` makes that.
import ./access
import ./arrivals
import ./modes { Mode, no_rights }
import ./planner { Outcome, Plan, Request }
import ./rules {
  is_harmless, is_harmless_to, is_on_way, keeps_promises, may_be_read, shares_only_papers,
  stays_in_bounds,
}
import ./steps { Step, Steps }
import ./trees { Tree, top }

// The steps are kept with the tree and the plan that they were checked for.
pub type Approved {
  pub readonly tree: Tree,
  pub readonly request: Request,
  pub readonly plan: Plan,
  pub readonly steps: Steps,
}
  // Wherever the run stops, nobody has gained what they shouldn't.
  claim every count in 0..=@steps.count() {
    is_harmless(@tree, @request, @plan.outcomes, @steps.stopped_after(@tree.modes(), count))
  }
  // If it runs to its end, the group reads just what it should.
  claim @steps.stopped_after(@tree.modes(), @steps.count()) == @plan.modes
  claim shares_only_papers(@tree, @request.group, @plan)
  claim keeps_promises(@tree, @request.group, @plan)
  // Each listed paper is either shared or refused, and nothing else is shared.
  claim @plan.outcomes.map(outcome => outcome.paper) == @request.papers
  claim every step in @steps.tightenings + @steps.openings { stays_in_bounds(@tree, step) }

// Returns the steps that carry out the plan, or none if it would break a rule.
pub fn approve(take tree: Tree, take request: Request, take plan: Plan) -> Approved? {
  require plan.modes.size == tree.inodes.size
  claim if result is some(approved) {
    identical((approved.tree, approved.request, approved.plan), (old tree, old request, old plan))
  }

  if plan.outcomes.map(outcome => outcome.paper) != request.papers { return none }

  on_way = entries_on_way(tree, plan.outcomes)
  shareable = shareable_entries(tree, plan.outcomes, on_way)
  if not check_harmless(tree, request, plan, on_way, shareable) { return none }
  if not check_only_papers(tree, request.group, plan, on_way, shareable) { return none }
  if not check_promises(tree, request.group, plan) { return none }

  found = steps.between(tree.modes(), plan.modes)
  if not check_bounds(tree, found.tightenings) or not check_bounds(tree, found.openings) {
    return none
  }

  prove every count in 0..=found.count() {
    is_harmless(tree, request, plan.outcomes, found.stopped_after(tree.modes(), count))
  } by {
    rules.less_is_harmless(
      tree,
      request,
      plan.outcomes,
      found.stopped_after(tree.modes(), count),
      plan.modes,
    )
  }

  Approved { tree, request, plan, steps: found }
}

fn shareable_entries(tree: Tree, outcomes: [Outcome], on_way: [Bool]) -> List<Bool> {
  require on_way.size == tree.entries.size
  proved require every at in 0..on_way.size {
    if on_way[at] { is_on_way(tree, outcomes, at) }
  }

  claim result.size == tree.entries.size
  claim every at in 0..result.size {
    if result[at] { may_be_read(tree, outcomes, at) }
  }

  var is_shared = List.filled(tree.inodes.size, false)
  for outcome in outcomes {
    invariant every inode in 0..is_shared.size {
      if is_shared[inode] {
        any other in outcomes {
          other.obstacle is none and tree.entries.get(other.paper)?.inode == inode
        }
      }
    }

    if outcome.obstacle is none { is_shared[tree.entries[outcome.paper].inode] = true }
  }

  var hides_name = List.filled(tree.entries.size, false)
  for child in 1..tree.entries.size {
    invariant every done in 1..child { on_way[done] or hides_name[tree.entries[done].parent] }

    if not on_way[child] { hides_name[tree.entries[child].parent] = true }
  }

  List.filled_by(tree.entries.size, at => {
    if tree.inode_at(at).kind is :folder {
      not hides_name[at]
    } else {
      is_shared[tree.entries[at].inode]
    }
  })
}

fn entries_on_way(tree: Tree, outcomes: [Outcome]) -> List<Bool> {
  claim result.size == tree.entries.size
  claim every at in 0..result.size {
    if result[at] { is_on_way(tree, outcomes, at) }
  }

  var on_way = List.filled(tree.entries.size, false)
  for outcome in outcomes {
    if outcome.obstacle is not none { continue }
    var here = outcome.paper
    while not on_way[here] {
      on_way[here] = true
      if here == top { break }
      proof rules.parent_leads_to(tree, here, outcome.paper)
      here = tree.entries[here].parent
    }
  }

  on_way
}

fn check_harmless(
  tree: Tree,
  request: Request,
  plan: Plan,
  on_way: [Bool],
  shareable: [Bool],
) -> Bool {
  require plan.modes.size == tree.inodes.size
  require on_way.size == tree.entries.size, shareable.size == tree.entries.size
  proved require every at in 0..on_way.size {
    if on_way[at] { is_on_way(tree, plan.outcomes, at) }
  }

  proved require every at in 0..shareable.size {
    if shareable[at] { may_be_read(tree, plan.outcomes, at) }
  }

  claim if result { is_harmless(tree, request, plan.outcomes, plan.modes) }

  for at, here in arrivals.at_each_entry(tree, plan.modes, request.group) {
    inode = tree.inode_at(at)
    mode = plan.modes[tree.entries[at].inode]
    if inode.kind is :symlink { continue }
    if here.gaining(inode, mode, :writing) != :nobody { return false }
    may_pass = inode.kind is :folder and on_way[at]
    if here.gaining(inode, mode, :executing) != :nobody and not may_pass { return false }
    if here.gaining(inode, mode, :reading) == :nobody { continue }
    if not shareable[at] { return false }

    is_by_own_bits = inode.group == request.group
      and here.gaining(inode, Mode { ..mode, group: no_rights }, :reading) == :nobody
    if not (request.allows_others or here.only_members or is_by_own_bits) { return false }
  }

  true
}

fn check_only_papers(
  tree: Tree,
  group: Int,
  plan: Plan,
  on_way: [Bool],
  shareable: [Bool],
) -> Bool {
  require plan.modes.size == tree.inodes.size
  require on_way.size == tree.entries.size, shareable.size == tree.entries.size
  proved require every at in 0..on_way.size {
    if on_way[at] { is_on_way(tree, plan.outcomes, at) }
  }

  proved require every at in 0..shareable.size {
    if shareable[at] { may_be_read(tree, plan.outcomes, at) }
  }

  claim if result { shares_only_papers(tree, group, plan) }

  for at, is_reached in access.reached_by(tree, plan.modes, group) {
    inode = tree.inode_at(at)
    if not is_reached or inode.kind is :symlink { continue }
    rights = plan.modes[tree.entries[at].inode].rights_of(inode.group == group)
    if rights.can_write { return false }
    if rights.can_read and not shareable[at] { return false }
    if rights.can_execute and not (inode.kind is :folder and on_way[at]) { return false }
  }

  true
}

fn check_promises(tree: Tree, group: Int, plan: Plan) -> Bool {
  require plan.modes.size == tree.inodes.size
  claim if result { keeps_promises(tree, group, plan) }

  readable = access.readable_by_every_member(tree, plan.modes, group)
  plan.outcomes.all(outcome => outcome.obstacle is not none or readable[outcome.paper])
}

fn check_bounds(tree: Tree, all_steps: [Step]) -> Bool {
  claim if result {
    every step in all_steps { stays_in_bounds(tree, step) }
  }

  names = tree.name_counts()
  all_steps.all(step => {
    inode = tree.inodes[step.inode]
    (inode.kind is :folder or inode.links <= names[step.inode])
      and not inode.is_mounted
      and inode.kind is not :symlink
      and step.from.upper == inode.mode.upper
      and step.to.upper == inode.mode.upper
      and (step.to.is_within(step.from) or (inode.is_examined and inode.acl is none))
  })
}
