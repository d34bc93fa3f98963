// Looks at the disk again, since a plan is only safe in the tree that it was made for.
//
// Unlike a scan, this only enters the folders on the way to the shared papers. Every other folder
// is closed to newcomers, so what's in it doesn't matter.
import error
import file_details
import io
import system { FileTime }
import unix { Metadata }
import ./acls
import ./modes { Mode, no_rights }
import ./scan
import ./trees { Inode, Tree, top }

pub fn is_as_expected(metadata: Metadata, expected: Inode, mode: Mode) -> Bool {
  found = scan.inode_of(metadata)
  found.identity == expected.identity
    and found.kind == expected.kind
    and found.mode == mode
    and found.owner == expected.owner
    and found.group == expected.group
    and (found.kind is :folder or found.links == expected.links)
}

pub fn changed(tree: Tree, at: Size) -> error.Error {
  error.other("{tree.path(at)} has changed since it was examined")
}

// A name that's moved out of the tree becomes an outside link, and the count of links stays the
// same.
pub fn confirm_other_names(top_folder: io.Folder, tree: Tree, inode: Size) {
  for at in tree.other_names_of(inode) {
    metadata = file_details.metadata_in(top_folder, tree.path(at)) else fail changed(tree, at)
    if scan.inode_of(metadata).identity != tree.inodes[inode].identity { fail changed(tree, at) }
  }
}

// The part of a tree that a plan opens.
pub type Way {
  tree: read Tree,
  contents: Map<Size, List<Size>>,  // the entries in each folder above a paper, sorted by name
}

pub fn Way.new(tree: Tree, papers: [Size]) -> Way {
  var is_on_way = List.filled(tree.entries.size, false)
  for paper in papers { is_on_way[paper] = true }
  for at, entry in reverse tree.entries {
    if is_on_way[at] { is_on_way[entry.parent] = true }
  }

  var contents = Map<Size, List<Size>>()
  for at, entry in tree.entries {
    if at != top and is_on_way[entry.parent] { contents.get_or_insert(entry.parent, []).push(at) }
  }

  Way { tree, contents }
}

// Fails unless all that the folder at `at` leads to is as it was scanned, and has these modes.
pub fn Way.confirm(self, top_folder: io.Folder, at: Size, modes: [Mode]) {
  if at == top {
    @confirm_open(top_folder, at, modes)
  } else {
    @confirm_open(top_folder.subfolder(@tree.path(at)), at, modes)
  }
}

fn Way.confirm_open(self, folder: io.Folder, at: Size, modes: [Mode]) {
  // Comparing takes a while. The folders' times quickly tell if a file was saved meanwhile.
  times = @change_times(folder, at)
  @compare(folder, at, modes)
  if @change_times(folder, at) != times { fail changed(@tree, at) }
}

fn Way.change_times(self, folder: io.Folder, at: Size) -> List<FileTime> {
  var times: List<FileTime> = [file_details.metadata_of(folder).changed]
  for child in @children(at) {
    if not @contents.has(child) { continue }
    times.append(@change_times(folder.subfolder(@tree.entries[child].name), child))
  }

  times
}

fn Way.compare(self, folder: io.Folder, at: Size, modes: [Mode]) {
  inode = @tree.inode_at(at)
  is_same = is_as_expected(file_details.metadata_of(folder), inode, modes[@tree.entries[at].inode])
    and acls.of(folder.handle, folder.name) == inode.acl
    and folder.list_names() == @children(at).map(child => @tree.entries[child].name)
  if not is_same { fail changed(@tree, at) }

  for child in @children(at) {
    entry = @tree.entries[child]
    if not @is_unchanged(folder, child, modes[entry.inode]) { fail changed(@tree, child) }
    if @contents.has(child) { @compare(folder.subfolder(entry.name), child, modes) }
  }
}

fn Way.is_unchanged(self, parent: io.Folder, at: Size, mode: Mode) -> Bool {
  name = @tree.entries[at].name
  inode = @tree.inode_at(at)
  metadata = file_details.metadata_in(parent, name) else return false
  if not is_as_expected(metadata, inode, mode) { return false }

  // An ACL can be added with no change to the mode. `compare` reads that of a folder on the way.
  if @contents.has(at) or mode.group == no_rights or not inode.is_examined { return true }
  if inode.kind is :folder {
    acls.of(parent.subfolder(name).handle, parent.name_of(name)) == inode.acl
  } else {
    acls.of(parent.open(name).handle, parent.name_of(name)) == inode.acl
  }
}

fn Way.children(self, at: Size) -> [Size] {
  @contents.get(at) else panic("only a folder on the way is opened")
}
