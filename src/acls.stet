// POSIX access control lists. On a file that has one, the mode's group bits are only a cap on what
// the users and groups that it names may do.
import io
import system { OpenFile }
import unix

pub data Acl { named_users: List<Int> = [], named_groups: List<Int> = [] }

const attribute = "system.posix_acl_access"
const header = [u8(2), 0, 0, 0]
const entry_size = 8
const named_user_tag = 2
const named_group_tag = 8

// Parses the attribute: after the header, each entry has a tag, rights and an ID.
fn parse(value: [u8]) -> Acl? {
  entries = try value.strip_prefix(header)
  if entries.size % entry_size != 0 { return none }

  var acl = Acl {}
  for entry in entries.chunks(entry_size) {
    if entry.le16(0) == named_user_tag { acl.named_users.push(Int(try entry.le32(4))) }
    if entry.le16(0) == named_group_tag { acl.named_groups.push(Int(try entry.le32(4))) }
  }

  acl
}

// Returns the ACL of an open file or folder, if it has one. `path` is for a failure's message.
pub fn of(handle: OpenFile, path: Str) -> Acl? {
  match FileInfo.get_attribute(handle, attribute) {
    :ok(value) => parse(value) else fail io.Error { path, reason: :invalid }
    :failed(:missing | :unsupported) => none
    :failed(reason) => fail io.Error { path, reason }
  }
}

test "the users and groups that an ACL names are found" {
  named_user = [u8(2), 0, 6, 0, 7, 0, 0, 0]
  named_group = [u8(8), 0, 4, 0, 0xe8, 3, 0, 0]
  expect parse(concat([header, named_user, named_group]))
    == Acl { named_users: [7], named_groups: [1000] }
  expect parse(concat([header, named_group[..7]])) is none
  expect parse(named_group) is none
}
