import system { FakeDisk }
import ./machines
import ./sketches { sketch }

with Fs, Disk, FileInfo, FileControl = FakeDisk.new()

// Otherwise the tree would have one file's mode and another's ACL.
test "a scan stops if the file that it opens isn't the one that it listed" {
  machines.create(sketch("./ 0700 staff\na 0600 staff"))
  io.save("outside/other", "text")
  top_folder = io.Folder.open_to_read("tree")
  listing = list(top_folder)
  io.rename("outside/other", "tree/a")

  metadata = file_details.metadata_of(top_folder)
  var scan = Scan { tree: Tree.new(inode_of(metadata)), mount: :device(metadata.device) }
  expect scan.add_contents(top_folder, top, listing) fails io.Error { reason: :changed, .. }
}
