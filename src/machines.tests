// Puts sketches on a test's disk, in the folder "tree".
import file_details
import io
import ./modes { Mode }
import ./trees { Tree, top }

pub fn disk_path(tree: Tree, at: Size) -> Path {
  folder: Path = "tree"
  if at == top { return folder }
  folder.inside(tree.path(at)) else panic("a sketch has plain names")
}

// A file's links that the sketch doesn't name are made in the folder "outside".
pub fn create(tree: Tree) {
  io.make_folders("outside")
  for at, entry in tree.entries {
    path = disk_path(tree, at)
    first = tree.entries.find_where(other => other.inode == entry.inode) else at
    if first < at {
      file_details.make_hard_link(disk_path(tree, first), path)
      continue
    }

    inode = tree.inode_at(at)
    match inode.kind {
      :folder => io.make_folders(path)
      :file => io.save(path, "text")
      :special => file_details.make_pipe(path, 0o600)
      :symlink => {
        file_details.make_symlink("/here/outside", path)
        continue
      }
    }

    file_details.chown(path, inode.owner, inode.group)
    file_details.chmod(path, inode.mode.bits())
    for extra in tree.entries.count(other => other.inode == entry.inode)..inode.links {
      file_details.make_hard_link(path, "outside/{at}-{extra}")
    }
  }

  io.sync_tree(".")
}

// Returns the mode that each of the sketch's inodes has on the disk now.
pub fn modes_on_disk(tree: Tree) -> List<Mode> {
  var found = tree.modes()
  for at, entry in tree.entries {
    metadata = file_details.metadata(disk_path(tree, at), follow: false) else panic("it's gone")
    if metadata.kind is not :link { found[entry.inode] = Mode.of(metadata.mode) }
  }

  found
}
