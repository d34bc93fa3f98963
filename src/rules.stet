// The rules that a plan has to keep, stated for the prover. src/safety.stet checks a plan by them.
import ./access { can, reaches }
import ./modes { Mode, Right }
import ./planner { Plan, Request }
import ./steps { are_within }
import ./trees { Tree, top }

// The group may read a file that's listed, by whichever name, and list a folder if each name in it
// is a listed one or on the way to one.
pub spec fn may_be_read(tree: Tree, papers: [Size], at: Int) -> Bool {
  entry = tree.entries.get(at) else return false
  if tree.inodes.get(entry.inode)?.kind != :folder {
    return any paper in papers { tree.entries.get(paper)?.inode == entry.inode }
  }

  every child in 1..tree.entries.size {
    tree.entries[child].parent != at or any paper in papers { leads_to(tree, child, paper) }
  }
}

pub spec fn leads_to(tree: Tree, at: Int, paper: Int) -> Bool {
  decreases max(paper, 0)

  if paper <= top or paper >= tree.entries.size { return at == paper }
  at == paper or leads_to(tree, at, tree.entries[paper].parent)
}

// Linux ignores the mode of a symbolic link.
spec fn has_mode(tree: Tree, at: Int) -> Bool {
  entry = tree.entries.get(at) else return false
  tree.inodes.get(entry.inode)?.kind != :symlink
}

spec fn gains(tree: Tree, modes: [Mode], groups: [Int], at: Int, right: Right) -> Bool {
  has_mode(tree, at)
    and can(tree, modes, groups, at, right)
    and not can(tree, tree.modes(), groups, at, right)
}

// Whatever groups someone is in, all that they gain is to read what the request shares with them.
pub spec fn is_harmless(tree: Tree, request: Request, modes: [Mode]) -> Bool {
  every at in 0..tree.entries.size {
    every groups: List<Int> { is_harmless_to(tree, request, modes, groups, at) }
  }
}

pub spec fn is_harmless_to(
  tree: Tree,
  request: Request,
  modes: [Mode],
  groups: [Int],
  at: Int,
) -> Bool {
  is_invited = groups.has(request.group) or request.allows_others
  may_gain = is_invited and may_be_read(tree, request.papers, at)
  not gains(tree, modes, groups, at, :writing)
    and (may_gain or not gains(tree, modes, groups, at, :reading))
}

// Someone in just the group can read nothing else, even what they could read before.
pub spec fn shares_only_papers(tree: Tree, request: Request, modes: [Mode]) -> Bool {
  every at in 0..tree.entries.size {
    if has_mode(tree, at) and can(tree, modes, [request.group], at, :reading) {
      may_be_read(tree, request.papers, at)
    }
  }
}

// Each paper that isn't refused can be read by every member, whatever other groups they're in.
pub spec fn keeps_promises(tree: Tree, group: Int, plan: Plan) -> Bool {
  every outcome in plan.outcomes {
    every groups: List<Int> {
      if outcome.obstacle is none and groups.has(group) {
        can(tree, plan.modes, groups, outcome.paper, :reading)
      }
    }
  }
}

pub proof fn parent_leads_to(tree: Tree, at: Int, paper: Int) {
  require top < at < tree.entries.size, leads_to(tree, at, paper)
  claim leads_to(tree, tree.entries[at].parent, paper)
  decreases max(paper, 0)

  if at != paper { parent_leads_to(tree, at, tree.entries[paper].parent) }
}

// Taking bits away gives nobody anything, since which class applies doesn't depend on the bits.
pub proof fn less_is_harmless(tree: Tree, request: Request, modes: [Mode], planned: [Mode]) {
  require is_harmless(tree, request, planned)
  require are_within(modes, tree.modes()) or are_within(modes, planned)
  claim is_harmless(tree, request, modes)

  prove every at in 0..tree.entries.size {
    every groups: List<Int> { is_harmless_to(tree, request, modes, groups, at) }
  } by {
    // While opening, they get no further than under the plan. While tightening, than before.
    if are_within(modes, planned) {
      reaches_less(tree, modes, planned, groups, at)
    } else {
      reaches_less(tree, modes, tree.modes(), groups, at)
    }
  }
}

proof fn reaches_less(tree: Tree, inner: [Mode], outer: [Mode], groups: [Int], at: Int) {
  require are_within(inner, outer)
  claim if reaches(tree, inner, groups, at) { reaches(tree, outer, groups, at) }
  decreases max(at, 0)

  if top < at < tree.entries.size {
    reaches_less(tree, inner, outer, groups, tree.entries[at].parent)
  }
}
