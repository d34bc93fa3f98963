// Checks that a plan keeps the rules. The planner only proposes: steps can't be shown or taken
// until they're Approved, and only `approve` makes that.
import ./access
import ./arrivals
import ./modes { Mode, no_rights }
import ./planner { Plan, Request }
import ./restraints { has_outside_links }
import ./rules {
  is_harmless, is_harmless_to, keeps_promises, leads_to, may_be_read, shares_only_papers,
}
import ./steps { Steps }
import ./trees { Tree, top }

pub type Approved { pub readonly steps: Steps }

// Returns the steps that carry out the plan, or none if it would break a rule.
pub fn approve(tree: Tree, request: Request, plan: Plan) -> Approved? {
  require plan.modes.size == tree.inodes.size

  // Wherever the run stops, nobody has gained what they shouldn't.
  claim if result is some(approved) {
    every count in 0..=approved.steps.count() {
      is_harmless(tree, request, approved.steps.stopped_after(tree.modes(), count))
    }
  }

  // If it runs to its end, the group reads just what it should.
  claim if result is some(approved) {
    approved.steps.stopped_after(tree.modes(), approved.steps.count()) == plan.modes
      and shares_only_papers(tree, request, plan.modes)
      and keeps_promises(tree, request.group, plan)
  }

  claim if result is some(approved) {
    every step in approved.steps.tightenings + approved.steps.openings {
      not has_outside_links(tree, step.inode)
    }
  }

  shareable = shareable_entries(tree, request.papers)
  if not check_harmless(tree, request, shareable, plan.modes) { return none }
  if not check_only_papers(tree, request, shareable, plan.modes) { return none }
  if not check_promises(tree, request.group, plan) { return none }
  if not check_outside_links(tree, plan.modes) { return none }

  found = steps.between(tree.modes(), plan.modes)
  prove every count in 0..=found.count() {
    is_harmless(tree, request, found.stopped_after(tree.modes(), count))
  } by {
    rules.less_is_harmless(tree, request, found.stopped_after(tree.modes(), count), plan.modes)
  }

  Approved { steps: found }
}

fn shareable_entries(tree: Tree, papers: [Size]) -> List<Bool> {
  claim result.size == tree.entries.size
  claim every at in 0..result.size {
    if result[at] { may_be_read(tree, papers, at) }
  }

  var is_listed = List.filled(tree.inodes.size, false)
  for paper in papers {
    invariant every inode in 0..is_listed.size {
      if is_listed[inode] {
        any listed in papers { tree.entries.get(listed)?.inode == inode }
      }
    }

    is_listed[tree.entries[paper].inode] = true
  }

  is_visible = visible_names(tree, papers)
  var hides_name = List.filled(tree.entries.size, false)
  for child in 1..tree.entries.size {
    invariant every done in 1..child { is_visible[done] or hides_name[tree.entries[done].parent] }

    if not is_visible[child] { hides_name[tree.entries[child].parent] = true }
  }

  List.filled_by(tree.entries.size, at => {
    if tree.inode_at(at).kind is :folder {
      not hides_name[at]
    } else {
      is_listed[tree.entries[at].inode]
    }
  })
}

fn visible_names(tree: Tree, papers: [Size]) -> List<Bool> {
  claim result.size == tree.entries.size
  claim every at in 0..result.size {
    if result[at] {
      any paper in papers { leads_to(tree, at, paper) }
    }
  }

  var is_visible = List.filled(tree.entries.size, false)
  for paper in papers {
    var here = paper
    while here != top and not is_visible[here] {
      is_visible[here] = true
      proof rules.parent_leads_to(tree, here, paper)
      here = tree.entries[here].parent
    }
  }

  is_visible
}

fn check_harmless(tree: Tree, request: Request, shareable: [Bool], modes: [Mode]) -> Bool {
  require modes.size == tree.inodes.size, shareable.size == tree.entries.size
  proved require every at in 0..shareable.size {
    if shareable[at] { may_be_read(tree, request.papers, at) }
  }

  claim if result { is_harmless(tree, request, modes) }

  for at, here in arrivals.at_each_entry(tree, modes, request.group) {
    inode = tree.inode_at(at)
    mode = modes[tree.entries[at].inode]
    if inode.kind is :symlink { continue }
    if here.gaining(inode, mode, :writing) != :nobody { return false }
    if here.gaining(inode, mode, :reading) == :nobody { continue }
    if not shareable[at] { return false }

    is_by_own_bits = inode.group == request.group
      and here.gaining(inode, Mode { ..mode, group: no_rights }, :reading) == :nobody
    if not (request.allows_others or here.only_members or is_by_own_bits) { return false }
  }

  true
}

fn check_only_papers(tree: Tree, request: Request, shareable: [Bool], modes: [Mode]) -> Bool {
  require modes.size == tree.inodes.size, shareable.size == tree.entries.size
  proved require every at in 0..shareable.size {
    if shareable[at] { may_be_read(tree, request.papers, at) }
  }

  claim if result { shares_only_papers(tree, request, modes) }

  readable = access.readable_by(tree, modes, request.group)
  every at in 0..readable.size {
    shareable[at] or not readable[at] or tree.inode_at(at).kind is :symlink
  }
}

fn check_promises(tree: Tree, group: Int, plan: Plan) -> Bool {
  require plan.modes.size == tree.inodes.size
  claim if result { keeps_promises(tree, group, plan) }

  readable = access.readable_by_every_member(tree, plan.modes, group)
  plan.outcomes.all(outcome => outcome.obstacle is not none or readable[outcome.paper])
}

fn check_outside_links(tree: Tree, modes: [Mode]) -> Bool {
  require modes.size == tree.inodes.size
  claim if result {
    every inode in 0..modes.size {
      modes[inode] == tree.inodes[inode].mode or not has_outside_links(tree, inode)
    }
  }

  names = tree.name_counts()
  every inode in 0..modes.size {
    modes[inode] == tree.inodes[inode].mode
      or tree.inodes[inode].kind is :folder
      or tree.inodes[inode].links <= names[inode]
  }
}
