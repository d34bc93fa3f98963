// The inodes whose modes have to stay as they are.
import ./trees { Inode, Tree }

// An account, with all of its groups.
pub data Account { user: Int, groups: List<Int> = [] }

pub const root_user = 0

pub table Restraint | message: Str {
  outside_links     | "it has hard links outside the tree"
  mounted           | "it's a mount point"
  not_ours          | "it belongs to another user"
  setgid            | "a change by someone outside its group would clear its set-group-ID bit"
}

// Returns, for each inode, why `operator` mustn't or can't change its mode.
pub fn find(tree: Tree, operator: Account) -> List<Restraint?> {
  claim result.size == tree.inodes.size
  claim every inode in 0..result.size {
    (result[inode] == :outside_links) == has_outside_links(tree, inode)
  }

  names = tree.name_counts()
  List.filled_by(names.size, inode => restraint_on(tree.inodes[inode], names[inode], operator))
}

// A folder's links are only its subfolders' "..". A name in a folder that couldn't be examined
// counts as outside.
pub spec fn has_outside_links(tree: Tree, inode: Int) -> Bool {
  found = tree.inodes.get(inode) else return false
  found.kind != :folder and found.links > tree.entries.count(entry => entry.inode == inode)
}

fn restraint_on(inode: Inode, names_inside: Int, operator: Account) -> Restraint? {
  if inode.kind != :folder and inode.links > names_inside { return :outside_links }
  if inode.is_mounted { return :mounted }
  if operator.user == root_user { return none }
  if inode.owner != operator.user { return :not_ours }
  if inode.mode.is_setgid() and not operator.groups.has(inode.group) { return :setgid }
  none
}
