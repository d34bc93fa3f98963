// The folders above the tree. They're never changed, and no plan counts on them to keep anyone out.
import file_details
import io
import system
import ./scan

// Returns the first folder above the tree whose mode stops someone who is in just this group.
pub fn closed_folder(top_path: Path, group: Int) -> Text? {
  real_path = io.real_path(top_path)
  for at, byte in real_path.bytes {
    if byte != '/' or real_path == "/" { continue }
    path = real_path[..max(at, 1)]
    metadata = file_details.metadata(system.any_path(path), follow: false)
      else fail io.Error { path, reason: :missing }

    folder = scan.inode_of(metadata)
    if not folder.mode.rights_of(folder.group == group).can_execute { return path }
  }

  none
}
