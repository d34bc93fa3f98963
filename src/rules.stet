// The rules that a plan has to keep, stated for the prover. src/safety.stet checks a plan by them.
import ./access { can, reaches }
import ./modes { Mode, Right }
import ./planner { Outcome, Plan, Request }
import ./restraints { has_outside_links }
import ./steps { Step, are_within }
import ./trees { Tree, top }

// The group may read a paper that's reported as shared, by whichever name, and list a folder if
// each name in it is such a paper or on the way to one. A refused paper counts as an unlisted file.
pub spec fn may_be_read(tree: Tree, outcomes: [Outcome], at: Int) -> Bool {
  entry = tree.entries.get(at) else return false
  if tree.inodes.get(entry.inode)?.kind != :folder {
    return any outcome in outcomes {
      outcome.obstacle is none and tree.entries.get(outcome.paper)?.inode == entry.inode
    }
  }

  every child in 1..tree.entries.size {
    tree.entries[child].parent != at or is_on_way(tree, outcomes, child)
  }
}

spec fn may_be_passed(tree: Tree, outcomes: [Outcome], at: Int) -> Bool {
  entry = tree.entries.get(at) else return false
  tree.inodes.get(entry.inode)?.kind == :folder and is_on_way(tree, outcomes, at)
}

pub spec fn is_on_way(tree: Tree, outcomes: [Outcome], at: Int) -> Bool {
  any outcome in outcomes {
    outcome.obstacle is none and leads_to(tree, at, outcome.paper)
  }
}

pub spec fn leads_to(tree: Tree, at: Int, paper: Int) -> Bool {
  decreases max(paper, 0)

  if paper <= top or paper >= tree.entries.size { return at == paper }
  at == paper or leads_to(tree, at, tree.entries[paper].parent)
}

// Linux ignores the mode of a symbolic link.
spec fn has_mode(tree: Tree, at: Int) -> Bool {
  entry = tree.entries.get(at) else return false
  tree.inodes.get(entry.inode)?.kind != :symlink
}

spec fn gains(tree: Tree, modes: [Mode], groups: [Int], at: Int, right: Right) -> Bool {
  has_mode(tree, at)
    and can(tree, modes, groups, at, right)
    and not can(tree, tree.modes(), groups, at, right)
}

// Whatever groups someone is in, all that they gain is to read what is reported as shared, and to
// pass the folders on the way to it.
pub spec fn is_harmless(tree: Tree, request: Request, outcomes: [Outcome], modes: [Mode]) -> Bool {
  every at in 0..tree.entries.size {
    every groups: List<Int> { is_harmless_to(tree, request, outcomes, modes, groups, at) }
  }
}

pub spec fn is_harmless_to(
  tree: Tree,
  request: Request,
  outcomes: [Outcome],
  modes: [Mode],
  groups: [Int],
  at: Int,
) -> Bool {
  is_invited = groups.has(request.group) or request.allows_others
  may_gain = is_invited and may_be_read(tree, outcomes, at)
  not gains(tree, modes, groups, at, :writing)
    and (may_gain or not gains(tree, modes, groups, at, :reading))
    and (may_be_passed(tree, outcomes, at) or not gains(tree, modes, groups, at, :executing))
}

// Whatever they could do before, someone in just the group can now only read what's shared, and
// pass the folders on the way to it.
pub spec fn shares_only_papers(tree: Tree, group: Int, plan: Plan) -> Bool {
  every at in 0..tree.entries.size {
    may_pass = may_be_passed(tree, plan.outcomes, at)
    if has_mode(tree, at) {
      not can(tree, plan.modes, [group], at, :writing)
        and (may_be_read(tree, plan.outcomes, at)
          or not can(tree, plan.modes, [group], at, :reading))
        and (may_pass or not can(tree, plan.modes, [group], at, :executing))
    }
  }
}

// A step changes nothing that can be seen outside the tree, and keeps the first two octal digits:
// the set-ID and sticky bits, and the owner's. It adds no right where there may be an ACL, since
// the other rules can't say who would get it.
pub spec fn stays_in_bounds(tree: Tree, step: Step) -> Bool {
  inode = tree.inodes.get(step.inode) else return false
  not has_outside_links(tree, step.inode)
    and not inode.is_mounted
    and inode.kind != :symlink
    and step.from.bits() / 0o100 == inode.mode.bits() / 0o100
    and step.to.bits() / 0o100 == inode.mode.bits() / 0o100
    and (step.to.is_within(step.from) or (inode.is_examined and inode.acl is none))
}

// Each paper that isn't refused can be read by every member, whatever other groups they're in.
pub spec fn keeps_promises(tree: Tree, group: Int, plan: Plan) -> Bool {
  every outcome in plan.outcomes {
    every groups: List<Int> {
      if outcome.obstacle is none and groups.has(group) {
        can(tree, plan.modes, groups, outcome.paper, :reading)
      }
    }
  }
}

pub proof fn parent_leads_to(tree: Tree, at: Int, paper: Int) {
  require top < at < tree.entries.size, leads_to(tree, at, paper)
  claim leads_to(tree, tree.entries[at].parent, paper)
  decreases max(paper, 0)

  if at != paper { parent_leads_to(tree, at, tree.entries[paper].parent) }
}

// Taking bits away gives nobody anything, since which class applies doesn't depend on the bits.
pub proof fn less_is_harmless(
  tree: Tree,
  request: Request,
  outcomes: [Outcome],
  modes: [Mode],
  planned: [Mode],
) {
  require is_harmless(tree, request, outcomes, planned)
  require are_within(modes, tree.modes()) or are_within(modes, planned)
  claim is_harmless(tree, request, outcomes, modes)

  prove every at in 0..tree.entries.size {
    every groups: List<Int> { is_harmless_to(tree, request, outcomes, modes, groups, at) }
  } by {
    // While opening, they get no further than under the plan. While tightening, than before.
    if are_within(modes, planned) {
      reaches_less(tree, modes, planned, groups, at)
    } else {
      reaches_less(tree, modes, tree.modes(), groups, at)
    }
  }
}

proof fn reaches_less(tree: Tree, inner: [Mode], outer: [Mode], groups: [Int], at: Int) {
  require are_within(inner, outer)
  claim if reaches(tree, inner, groups, at) { reaches(tree, outer, groups, at) }
  decreases max(at, 0)

  if top < at < tree.entries.size {
    reaches_less(tree, inner, outer, groups, tree.entries[at].parent)
  }
}
