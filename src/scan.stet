// Reads a tree from the disk. It works through open folders, so it never follows a symbolic link.
//
// It stays on one mount. What's mounted inside the tree can be seen elsewhere too, and a bind mount
// could show one hard link twice, and so hide one that's outside.
import file_details
import io
import system { OpenFile }
import unix { Metadata }
import ./acls
import ./modes { Mode }
import ./trees { Identity, Inode, Kind, Tree, top }

pub fn read_tree(top_folder: io.Folder) -> Tree {
  metadata = file_details.metadata_of(top_folder)
  var scan = Scan {
    tree: Tree.new(examine(top_folder.handle, top_folder.name, metadata)),
    mount: mount_of(top_folder.handle, top_folder.name, metadata),
  }

  scan.add_contents(top_folder, top, list(top_folder))
  scan.tree
}

type Scan { tree: Tree, mount: Mount, linked: Map<Identity, Sighting> = Map() }

// Before Linux 5.8, mounts can only be told apart by their devices.
type Mount = numbered(Int) | device(Int)

// The first time that the scan met a file that has several names.
data Sighting { inode: Size, changed: system.FileTime }

data Listed { name: Text, metadata: Metadata }

// A name that goes while it's being listed is left out, since it exposes nothing.
fn list(folder: io.Folder) -> List<Listed> {
  var listing = List<Listed>()
  for name in folder.list_names() {
    metadata = file_details.metadata_in(folder, name) else continue
    listing.push(Listed { name, metadata })
  }

  listing
}

fn Scan.add_contents(edit self, folder: io.Folder, at: Size, listing: [Listed]) {
  for listed in listing {
    if listed.metadata.kind is :folder {
      @add_folder(folder, at, listed)
    } else {
      @add_file(folder, at, listed)
    }
  }
}

fn Scan.add_folder(edit self, parent: io.Folder, parent_at: Size, listed: Listed) {
  (folder, inode, listing) = @open_folder(
    parent, listed.name,
  ) catch io.Error { reason: :denied, .. } {
    _ = @tree.add(parent_at, listed.name, @unopened(listed.metadata))
    return
  }

  @add_contents(folder, @tree.add(parent_at, listed.name, inode), listing)
}

fn Scan.open_folder(self, parent: io.Folder, name: Str) -> (io.Folder, Inode, List<Listed>) {
  folder = parent.subfolder(name)
  inode = @opened(folder.handle, folder.name, file_details.metadata_of(folder))
  listing = if inode.is_mounted { [] } else { list(folder) }
  (folder, inode, listing)
}

fn Scan.add_file(edit self, parent: io.Folder, parent_at: Size, listed: Listed) {
  inode = @examine_file(parent, listed)
  if inode.links == 1 or inode.is_mounted {
    _ = @tree.add(parent_at, listed.name, inode)
  } else if @linked.get(inode.identity) is some(first) {
    // If it was moved during the scan, one name could be counted twice and hide an outside link.
    if first.changed != listed.metadata.changed { fail parent.error(listed.name, :changed) }
    _ = @tree.add_link(parent_at, listed.name, first.inode)
  } else {
    @linked[inode.identity] = Sighting {
      inode: @tree.inodes.size,
      changed: listed.metadata.changed,
    }

    _ = @tree.add(parent_at, listed.name, inode)
  }
}

// Only a regular file is opened, since opening a pipe or a device can have effects.
fn Scan.examine_file(self, parent: io.Folder, listed: Listed) -> Inode {
  if listed.metadata.kind is not :file { return @unopened(listed.metadata) }
  file = parent.open(listed.name) catch io.Error { reason: :denied | :missing, .. } {
    return @unopened(listed.metadata)
  }

  if not file_details.metadata_of(file).is_same_file(listed.metadata) { fail file.error(:changed) }
  @opened(file.handle, file.name, listed.metadata)
}

fn Scan.unopened(self, metadata: Metadata) -> Inode {
  Inode { ..inode_of(metadata), is_mounted: metadata.device != @tree.inodes[top].identity.device }
}

fn Scan.opened(self, handle: OpenFile, path: Str, metadata: Metadata) -> Inode {
  if mount_of(handle, path, metadata) != @mount {
    return Inode { ..inode_of(metadata), is_mounted: true }
  }

  examine(handle, path, metadata)
}

fn examine(handle: OpenFile, path: Str, metadata: Metadata) -> Inode {
  Inode { ..inode_of(metadata), acl: acls.of(handle, path), is_examined: true }
}

fn mount_of(handle: OpenFile, path: Str, metadata: Metadata) -> Mount {
  match FileInfo.id_of(handle) {
    :ok(identity) => :numbered(identity.mount)
    :unsupported => :device(metadata.device)
    :failed(reason) => fail io.Error { path, reason }
  }
}

// Returns what can be known without opening it.
pub fn inode_of(metadata: Metadata) -> Inode {
  Inode {
    identity: Identity { device: metadata.device, number: metadata.inode },
    kind: kind_of(metadata.kind),
    mode: Mode.of(metadata.mode),
    owner: metadata.user,
    group: metadata.group,
    links: metadata.links,
    is_examined: false,
  }
}

table kind_of(kind: system.FileKind) -> Kind {
  :file   => :file
  :folder => :folder
  :link   => :symlink
  :pipe or :socket or :char_device or :block_device or :unknown => :special
}
