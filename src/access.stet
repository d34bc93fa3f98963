// Who can get to what through mode bits, by Linux's rule.
import ./modes { Mode, Right }
import ./restraints { root_user }
import ./trees { Tree, top }

// The spec functions are about someone who is in `groups`, isn't root and owns nothing in the tree.
// `modes` has a mode for each inode, so that they can also describe modes that are only planned.

// Whether the mode of the entry `at` gives that person the right. Only one class applies.
pub spec fn allows(tree: Tree, modes: [Mode], groups: [Int], at: Int, right: Right) -> Bool {
  entry = tree.entries.get(at) else return false
  inode = tree.inodes.get(entry.inode) else return false
  mode = modes.get(entry.inode) else return false
  if groups.has(inode.group) { mode.group.has(right) } else { mode.others.has(right) }
}

// Whether they can pass every folder from the top down to the entry.
pub spec fn reaches(tree: Tree, modes: [Mode], groups: [Int], at: Int) -> Bool {
  decreases max(at, 0)

  if at <= top or at >= tree.entries.size { return at == top }
  parent = tree.entries[at].parent
  reaches(tree, modes, groups, parent) and allows(tree, modes, groups, parent, :executing)
}

pub spec fn can(tree: Tree, modes: [Mode], groups: [Int], at: Int, right: Right) -> Bool {
  reaches(tree, modes, groups, at) and allows(tree, modes, groups, at, right)
}

// Returns, for each entry, whether someone in just this one group can get to it.
pub fn reached_by(tree: Tree, modes: [Mode], group: Int) -> List<Bool> {
  require modes.size == tree.inodes.size
  claim result.size == tree.entries.size
  claim every at in 0..result.size { result[at] == reaches(tree, modes, [group], at) }

  var reached: List<Bool> = [true]
  for at in 1..tree.entries.size {
    parent = tree.entries[at].parent
    reached.push(reached[parent] and allows_member(tree, modes, group, parent, :executing))
  }

  reached
}

// Returns, for each entry, whether someone in just this one group can read or list it.
pub fn readable_by(tree: Tree, modes: [Mode], group: Int) -> List<Bool> {
  require modes.size == tree.inodes.size
  claim result.size == tree.entries.size
  claim every at in 0..result.size { result[at] == can(tree, modes, [group], at, :reading) }

  reached = reached_by(tree, modes, group)
  List.filled_by(
    reached.size,
    at => reached[at] and allows_member(tree, modes, group, at, :reading),
  )
}

fn allows_member(tree: Tree, modes: [Mode], group: Int, at: Size, right: Right) -> Bool {
  mode = modes[tree.entries[at].inode]
  if tree.inode_at(at).group == group { mode.group.has(right) } else { mode.others.has(right) }
}

// Returns, for each entry, whether all members can read it, whatever other groups they're in.
pub fn readable_by_every_member(tree: Tree, modes: [Mode], group: Int) -> List<Bool> {
  require modes.size == tree.inodes.size
  claim result.size == tree.entries.size
  claim every at in 0..result.size {
    every groups: List<Int> {
      if result[at] and groups.has(group) { can(tree, modes, groups, at, :reading) }
    }
  }

  var reached: List<Bool> = [true]
  for at in 1..tree.entries.size {
    invariant reached.size == at
    invariant every done in 0..at {
      every groups: List<Int> {
        if reached[done] and groups.has(group) { reaches(tree, modes, groups, done) }
      }
    }

    parent = tree.entries[at].parent
    reached.push(reached[parent] and allows_every_member(tree, modes, group, parent, :executing))
  }

  List.filled_by(
    reached.size,
    at => reached[at] and allows_every_member(tree, modes, group, at, :reading),
  )
}

fn allows_every_member(tree: Tree, modes: [Mode], group: Int, at: Size, right: Right) -> Bool {
  mode = modes[tree.entries[at].inode]
  mode.group.has(right) and (tree.inode_at(at).group == group or mode.others.has(right))
}

// Whether a folder above the entry stops all who are in the entry's group, or else all who aren't.
pub fn is_out_of_reach(tree: Tree, modes: [Mode], at: Size, is_in_group: Bool) -> Bool {
  require modes.size == tree.inodes.size, at < tree.entries.size
  claim every groups: List<Int> {
    if result and groups.has(tree.inode_at(at).group) == is_in_group {
      not reaches(tree, modes, groups, at)
    }
  }

  inode = tree.inode_at(at)
  var here = at
  while here != top {
    here = tree.entries[here].parent
    folder = tree.inode_at(here)

    // A folder doesn't stop its own owner.
    if folder.owner != root_user and folder.owner != inode.owner { continue }
    mode = modes[tree.entries[here].inode]
    if not mode.group.can_execute and not mode.others.can_execute { return true }
    if folder.group == inode.group and not mode.rights_of(is_in_group).can_execute { return true }
  }

  false
}
