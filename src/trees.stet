// A picture of a tree at one moment. Names and inodes are kept apart, since hard links give one
// inode several names, and the mode belongs to the inode.
import ./acls { Acl }
import ./modes { Mode }

// A `special` file is a pipe, a socket or a device.
pub type Kind = file | folder | symlink | special

pub data Identity { device: Int, number: Int }

pub data Inode {
  identity: Identity = Identity { device: 0, number: 0 },
  kind: Kind,
  mode: Mode,
  owner: Int,
  group: Int,
  links: Int = 1,  // how many names it has, inside the tree or not
  acl: Acl? = none,
  is_mounted: Bool = false,  // whether it's mounted here from somewhere else
  is_examined: Bool = true,  // false if it wasn't opened, so that its ACL and contents are unknown
}

// One name. `parent` is a position in the tree's entries, and `inode` one in its inodes.
pub data Entry { name: Text, parent: Size, inode: Size }

// The position of the top folder, among both the entries and the inodes. It's its own parent.
pub const top = 0

pub type Tree {
  pub readonly entries: List<Entry>,
  pub readonly inodes: List<Inode>,
  first_names: List<Size>,                     // for each inode, the first entry that names it
  other_names: Map<Size, List<Size>> = Map(),  // the rest, for each inode that has several
}
  claim @entries.size > 0
  claim every entry in @entries { entry.inode < @inodes.size }
  claim @first_names.size == @inodes.size
  claim every inode, at in @first_names { @entries.get(at)?.inode == inode }
  // A folder comes before what's in it, so one pass can carry a fact down or up the tree.
  claim every at in 1..@entries.size { @entries[at].parent < at }

pub fn Tree.new(take folder: Inode) -> Tree {
  Tree {
    entries: [Entry { name: ".", parent: top, inode: top }],
    inodes: [folder],
    first_names: [top],
  }
}

// Adds an inode with its first name, and returns the position of that name.
pub fn Tree.add(edit self, parent: Size, name: Str, take inode: Inode) -> Size {
  require parent < @entries.size

  @inodes.push(inode)
  @first_names.push(@entries.size)
  @entries.push(Entry { name, parent, inode: @inodes.size - 1 })
  @entries.size - 1
}

// Adds another name for an inode, and returns the position of that name.
pub fn Tree.add_link(edit self, parent: Size, name: Str, inode: Size) -> Size {
  require parent < @entries.size, inode < @inodes.size

  @other_names.get_or_insert(inode, []).push(@entries.size)
  @entries.push(Entry { name, parent, inode })
  @entries.size - 1
}

pub fn Tree.inode_at(self, at: Size) -> read Inode { @inodes[@entries[at].inode] }

// Returns the mode of each inode.
pub fn Tree.modes(self) -> List<Mode> { @inodes.map(inode => inode.mode) }

// Returns how many names each inode has in the tree.
pub fn Tree.name_counts(self) -> List<Int> {
  claim result.size == @inodes.size
  claim every inode in 0..result.size {
    result[inode] == @entries.count(entry => entry.inode == inode)
  }

  var counts = List.filled(@inodes.size, 0)
  for entry in @entries { counts[entry.inode] += 1 }
  counts
}

// Returns the path from the top folder, such as "minutes/march.txt", or "." for the top itself.
pub fn Tree.path(self, at: Size) -> Text {
  if at == top { return "." }
  var names = List<Str>(), here = at
  while here != top {
    names.push(@entries[here].name)
    here = @entries[here].parent
  }

  names.reverse()
  names.join("/")
}

pub fn Tree.first_name(self, inode: Size) -> Size { @first_names[inode] }

pub fn Tree.other_names_of(self, inode: Size) -> [Size] { @other_names.get(inode) else [] }

// Returns one of the inode's paths.
pub fn Tree.path_of_inode(self, inode: Size) -> Text { @path(@first_names[inode]) }
