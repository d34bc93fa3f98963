// Who gets to an entry under new modes that couldn't get to it before. Opening a folder lets such
// newcomers in, and from then on the loose modes below it matter.
//
// Nothing here knows who is in which group. It allows for someone in any set of groups.
import ./access { allows, can, reaches }
import ./modes { Mode, Right }
import ./trees { Inode, Tree, top }

// An upper bound on a set of people. `outside(g)` is anyone who isn't in the group g.
pub type People = nobody | outside(Int) | anyone

pub spec fn People.includes(self, groups: [Int]) -> Bool {
  match self {
    :nobody => false
    :outside(group) => not groups.has(group)
    :anyone => true
  }
}

pub data Arrivals {
  group: Int,  // the group that's being let in
  newcomers: People = :nobody,
  only_members: Bool = false,  // whether everyone who gets here, new or not, is in `group`
}

// Whether a newcomer could be judged by the inode's bits for its group.
pub fn Arrivals.exposes_group_bits(self, inode: Inode) -> Bool {
  @newcomers != :nobody and @newcomers != :outside(inode.group)
}

// Whether a newcomer could be judged by the inode's bits for everyone else.
pub fn Arrivals.exposes_other_bits(self, inode: Inode) -> Bool {
  @newcomers != :nobody and @can_be_outside(inode)
}

fn Arrivals.can_be_outside(self, inode: Inode) -> Bool {
  not (@only_members and inode.group == @group)
}

// Returns who could gain a right to the inode here, if it were given the mode `after`.
pub fn Arrivals.gaining(self, inode: Inode, after: Mode, right: Right) -> People {
  has_group_bit = after.group.has(right)
  has_other_bit = after.others.has(right) and @can_be_outside(inode)
  is_new_group_bit = has_group_bit and not inode.mode.group.has(right)
  is_new_other_bit = has_other_bit and not inode.mode.others.has(right)
  by_group = is_new_group_bit or (has_group_bit and @exposes_group_bits(inode))
  by_others = is_new_other_bit or (has_other_bit and @exposes_other_bits(inode))

  if not by_group and not by_others { return :nobody }
  if not is_new_group_bit and not is_new_other_bit and @newcomers is :outside(_) {
    return @newcomers
  }

  if by_group { :anyone } else { :outside(inode.group) }
}

// Returns who arrives inside the folder here, if it were given the mode `after`.
pub fn Arrivals.inside(self, folder: Inode, after: Mode) -> Arrivals {
  Arrivals {
    group: @group,
    newcomers: @gaining(folder, after, :executing),
    only_members: @only_members or (folder.group == @group and not after.others.can_execute),
  }
}

// Whether `arrivals` is true of this person at the entry `at`.
pub spec fn Arrivals.covers(self, tree: Tree, after: [Mode], groups: [Int], at: Int) -> Bool {
  if not reaches(tree, after, groups, at) { return true }
  is_expected = reaches(tree, tree.modes(), groups, at) or @newcomers.includes(groups)
  is_expected and (groups.has(@group) or not @only_members)
}

// Returns who arrives at each entry under the modes `after`.
pub fn at_each_entry(tree: Tree, after: [Mode], group: Int) -> List<Arrivals> {
  require after.size == tree.inodes.size
  claim result.size == tree.entries.size
  claim every here in result { here.group == group }
  claim every at in 0..result.size {
    every groups: List<Int> { result[at].covers(tree, after, groups, at) }
  }

  var found: List<Arrivals> = [Arrivals { group }]
  for at in 1..tree.entries.size {
    parent = tree.entries[at].parent
    found.push(found[parent].inside(tree.inode_at(parent), after[tree.entries[parent].inode]))
  }

  found
}
