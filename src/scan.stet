// Reads a tree from the disk. It works through open folders, so it never follows a symbolic link.
import file_details
import io
import system
import unix { Metadata }
import ./acls
import ./modes { Mode }
import ./trees { Identity, Inode, Kind, Tree, top }

pub fn read_tree(top_folder: io.Folder) -> Tree {
  var scan = Scan { tree: Tree.new(examine_folder(top_folder)) }
  scan.add_contents(top_folder, top, list(top_folder))
  scan.tree
}

type Scan { tree: Tree, linked: Map<Identity, Sighting> = Map() }

// The first time that the scan met a file that has several names.
data Sighting { inode: Size, changed: system.FileTime }

data Listed { name: Text, metadata: Metadata }

// A name that goes while it's being listed is left out, since it exposes nothing.
fn list(folder: io.Folder) -> List<Listed> {
  var listing = List<Listed>()
  for name in folder.list_names() {
    metadata = file_details.metadata_in(folder, name) else continue
    listing.push(Listed { name, metadata })
  }

  listing
}

fn Scan.add_contents(edit self, folder: io.Folder, at: Size, listing: [Listed]) {
  for listed in listing {
    if listed.metadata.kind is :folder {
      @add_folder(folder, at, listed.name, listed.metadata)
    } else {
      @add_file(folder, at, listed.name, listed.metadata)
    }
  }
}

fn Scan.add_folder(edit self, parent: io.Folder, parent_at: Size, name: Str, metadata: Metadata) {
  (folder, listing) = open_and_list(parent, name) catch io.Error { reason: :denied, .. } {
    _ = @tree.add(parent_at, name, inode_of(metadata))
    return
  }

  at = @tree.add(parent_at, name, examine_folder(folder))
  @add_contents(folder, at, listing)
}

fn open_and_list(parent: io.Folder, name: Str) -> (io.Folder, List<Listed>) {
  folder = parent.subfolder(name)
  listing = list(folder)
  (folder, listing)
}

fn Scan.add_file(edit self, parent: io.Folder, parent_at: Size, name: Str, metadata: Metadata) {
  identity = identity_of(metadata)
  if @linked.get(identity) is some(first) {
    // If it was moved during the scan, one name could be counted twice and hide an outside link.
    if first.changed != metadata.changed { fail parent.error(name, :changed) }
    _ = @tree.add_link(parent_at, name, first.inode)
    return
  }

  at = @tree.add(parent_at, name, examine_file(parent, name, metadata))
  if metadata.links > 1 {
    @linked[identity] = Sighting { inode: @tree.entries[at].inode, changed: metadata.changed }
  }
}

fn examine_folder(folder: io.Folder) -> Inode {
  acl = acls.of(folder.handle, folder.name)
  Inode { ..inode_of(file_details.metadata_of(folder)), acl, is_examined: true }
}

// Only a regular file is opened, since opening a pipe or a device can have effects.
fn examine_file(parent: io.Folder, name: Str, metadata: Metadata) -> Inode {
  if metadata.kind is not :file { return inode_of(metadata) }
  file = parent.open(name) catch io.Error { reason: :denied | :missing, .. } {
    return inode_of(metadata)
  }

  if not file_details.metadata_of(file).is_same_file(metadata) { fail file.error(:changed) }
  Inode { ..inode_of(metadata), acl: acls.of(file.handle, file.name), is_examined: true }
}

fn identity_of(metadata: Metadata) -> Identity {
  Identity { device: metadata.device, number: metadata.inode }
}

// Returns what can be known without opening it.
pub fn inode_of(metadata: Metadata) -> Inode {
  Inode {
    identity: identity_of(metadata),
    kind: kind_of(metadata.kind),
    mode: Mode.of(metadata.mode),
    owner: metadata.user,
    group: metadata.group,
    links: metadata.links,
    is_examined: false,
  }
}

table kind_of(kind: system.FileKind) -> Kind {
  :file   => :file
  :folder => :folder
  :link   => :symlink
  :pipe or :socket or :char_device or :block_device or :unknown => :special
}
