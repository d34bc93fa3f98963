// A slow and plain model of who can do what, written from SPEC.md, path_resolution(7) and acl(5).
// It works on octal modes, and shares no code with the program's own reasoning.
import ./sketches { council, finance, staff }
import ./trees { Tree }

pub data Person {
  user: Int,
  groups: List<Int>,
  // for each inode whose ACL has entries for them, what those give
  acl_bits: Map<Size, Int> = Map(),
}

// The entries of an ACL that the mode doesn't show. Each has an ID and an octal digit.
pub data FullAcl { own_group_bits: Int, users: List<(Int, Int)>, groups: List<(Int, Int)> }

// An entry for the user decides alone. Otherwise, those for their groups add up.
pub fn under_acls(person: Person, tree: Tree, acls: Map<Size, FullAcl>) -> Person {
  var acl_bits = Map<Size, Int>()
  for inode, acl in acls {
    for (group, bits) in acl.groups + [(tree.inodes[inode].group, acl.own_group_bits)] {
      if person.groups.has(group) { acl_bits.get_or_insert(inode, 0) |= bits }
    }

    for (user, bits) in acl.users {
      if user == person.user { acl_bits[inode] = bits }
    }
  }

  Person { ..person, acl_bits }
}

pub const read_bit = 4
pub const write_bit = 2
const pass_bit = 1

// A user who owns nothing.
pub const stranger = 99

// Strangers in every combination of the groups, and then the owners.
pub fn everyone(owners: Map<Int, List<Int>>) -> List<Person> {
  var people = List<Person>()
  for choice in 0..8 {
    var groups = List<Int>()
    for place, group in [staff, council, finance] {
      if ((choice >> place) & 1) == 1 { groups.push(group) }
    }

    people.push(Person { user: stranger, groups })
  }

  people + people_of(owners)
}

pub fn people_of(users: Map<Int, List<Int>>) -> List<Person> {
  users.map((user, groups) => Person { user, groups })
}

// An owner can give themselves any right.
fn has_bit(tree: Tree, modes: [Int], person: Person, at: Size, bit: Int) -> Bool {
  inode = tree.inode_at(at)
  if inode.owner == person.user { return true }

  mode = modes[tree.entries[at].inode]
  group_bits = (mode >> 3) & 7

  // The group's bits cap an ACL's entries. If they're all clear, Linux doesn't read the ACL.
  if group_bits != 0 and person.acl_bits.get(tree.entries[at].inode) is some(given) {
    return (given & group_bits & bit) != 0
  }

  bits = if person.groups.has(inode.group) { group_bits } else { mode }
  (bits & bit) != 0
}

fn reaches(tree: Tree, modes: [Int], person: Person, at: Size) -> Bool {
  parent = tree.entries[at].parent
  at == 0
    or (has_bit(tree, modes, person, parent, pass_bit) and reaches(tree, modes, person, parent))
}

// Whether the person has this right to the entry's inode, by any of its names.
pub fn may(tree: Tree, modes: [Int], person: Person, at: Size, bit: Int) -> Bool {
  for other, entry in tree.entries {
    if entry.inode != tree.entries[at].inode or tree.inode_at(at).kind is :symlink { continue }
    if reaches(tree, modes, person, other) and has_bit(tree, modes, person, other, bit) {
      return true
    }
  }

  false
}

pub fn is_paper(tree: Tree, papers: [Size], at: Size) -> Bool {
  papers.any(paper => tree.entries[paper].inode == tree.entries[at].inode)
}

pub fn may_be_shown(tree: Tree, papers: [Size], at: Size) -> Bool {
  if tree.inode_at(at).kind is not :folder { return is_paper(tree, papers, at) }
  for child in 1..tree.entries.size {
    if tree.entries[child].parent != at { continue }
    path = "{tree.path(child)}/"
    if not papers.any(paper => "{tree.path(paper)}/".starts_with(path)) { return false }
  }

  true
}

pub fn original_modes(tree: Tree) -> List<Int> { tree.inodes.map(inode => inode.mode.bits()) }

// Expects that `modes` gives nobody anything new, other than to read what may be shown.
pub fn expect_no_harm(tree: Tree, papers: [Size], people: [Person], modes: [Int]) {
  before = original_modes(tree)
  for person in people {
    for at in 0..tree.entries.size {
      if may(tree, modes, person, at, read_bit) and not may(tree, before, person, at, read_bit) {
        expect may_be_shown(tree, papers, at)
      }

      // Anything at all could be in a folder that wasn't looked into.
      if not tree.inode_at(at).is_examined and may(tree, modes, person, at, pass_bit) {
        expect may(tree, before, person, at, pass_bit)
      }

      if may(tree, modes, person, at, write_bit) and not may(tree, before, person, at, write_bit) {
        expect is_paper(tree, papers, at) and tree.inode_at(at).owner == person.user
      }
    }
  }
}

// Expects that people outside the group can read and list nothing new, but a paper that they own.
pub fn expect_outsiders_gain_nothing(tree: Tree, people: [Person], modes: [Int]) {
  before = original_modes(tree)
  for person in people.filter(person => not person.groups.has(staff)) {
    for at in 0..tree.entries.size {
      if may(tree, modes, person, at, read_bit) and not may(tree, before, person, at, read_bit) {
        expect tree.inode_at(at).kind == :file and tree.inode_at(at).owner == person.user
      }
    }
  }
}
