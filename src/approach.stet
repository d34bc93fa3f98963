// The folders above the tree. They're never changed, and no plan counts on them to keep anyone out.
import file_details
import io
import system
import ./acls { Grant }
import ./modes { no_rights }
import ./scan
import ./trees { Inode }

// `the_group` is whoever is in just the group.
pub type KeptOut = the_group | some_members

pub data Barrier { path: Text, keeps_out: KeptOut }

// Returns the first folder above the tree that stops the group, or else one that may stop a member.
pub fn find_barrier(top_path: Path, group: Int) -> Barrier? {
  real_path = io.real_path(top_path)
  var found: Barrier? = none
  for at, byte in real_path.bytes {
    if byte != '/' or real_path == "/" { continue }
    path = real_path[..max(at, 1)]
    metadata = file_details.metadata(system.any_path(path), follow: false)
      else fail io.Error { path, reason: :missing }

    folder = scan.inode_of(metadata)
    keeps_out = kept_out_by(folder, grants_of(path, folder), group) else continue
    found = Barrier { path, keeps_out }
    if keeps_out is :the_group { break }
  }

  found
}

// Returns the entries of the folder's ACL, or else the one that its mode amounts to.
fn grants_of(path: Str, folder: Inode) -> List<Grant> {
  by_mode: List<Grant> = [Grant { holder: :own_group, rights: folder.mode.group }]
  if folder.mode.group == no_rights { return by_mode }  // Linux ignores its ACL.

  opened = io.Folder.open_to_read(system.any_path(path)) catch io.Error { reason: :denied, .. } {
    return by_mode
  }

  acls.grants_of(opened.handle, path) else by_mode
}

// An entry for a user decides alone. Otherwise any of their groups' entries can let them pass, and
// the bits for everyone only count if there's no such entry.
fn kept_out_by(folder: Inode, grants: [Grant], group: Int) -> KeptOut? {
  ours = grants.filter(grant => {
    grant.holder == :group(group) or (grant.holder is :own_group and folder.group == group)
  })

  can_pass = if ours.is_empty() {
    folder.mode.others.can_execute
  } else {
    ours.any(grant => lets_pass(folder, grant))
  }

  if not can_pass { return :the_group }
  may_stop_member = grants.any(grant => {
    not lets_pass(folder, grant) and (ours.is_empty() or grant.holder is :user(_))
  })

  if may_stop_member { :some_members } else { none }
}

fn lets_pass(folder: Inode, grant: Grant) -> Bool {
  grant.rights.can_execute and folder.mode.group.can_execute
}
