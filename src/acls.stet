// POSIX access control lists. On a file that has one, the mode's group bits are only a cap on what
// the users and groups that it names may do.
import io
import system { OpenFile }
import unix
import ./modes { Rights }

pub data Acl { named_users: List<Int> = [], named_groups: List<Int> = [] }

// An entry that the mode doesn't show.
pub data Grant { holder: Holder, rights: Rights }
pub type Holder = own_group | user(Int) | group(Int)

const attribute = "system.posix_acl_access"
const header = [u8(2), 0, 0, 0]
const entry_size = 8
const named_user_tag = 2
const own_group_tag = 4
const named_group_tag = 8

// Parses the attribute: after the header, each entry has a tag, rights and an ID.
fn parse(value: [u8]) -> List<Grant>? {
  entries = try value.strip_prefix(header)
  if entries.size % entry_size != 0 { return none }

  var grants = List<Grant>()
  for entry in entries.chunks(entry_size) {
    (tag, id) = (try entry.le16(0), Int(try entry.le32(4)))
    rights = Rights.of_digit(try entry.le16(2))
    if tag == named_user_tag { grants.push(Grant { holder: :user(id), rights }) }
    if tag == own_group_tag { grants.push(Grant { holder: :own_group, rights }) }
    if tag == named_group_tag { grants.push(Grant { holder: :group(id), rights }) }
  }

  grants
}

fn Acl.naming(grants: [Grant]) -> Acl {
  var acl = Acl {}
  for grant in grants {
    match grant.holder {
      :user(id) => acl.named_users.push(id)
      :group(id) => acl.named_groups.push(id)
      :own_group => {}
    }
  }

  acl
}

// Returns the ACL of an open file or folder, if it has one. `path` is for a failure's message.
pub fn of(handle: OpenFile, path: Str) -> Acl? { Acl.naming(try grants_of(handle, path)) }

// Like `of`, but with the rights that each entry gives.
pub fn grants_of(handle: OpenFile, path: Str) -> List<Grant>? {
  match FileInfo.get_attribute(handle, attribute) {
    :ok(value) => parse(value) else fail io.Error { path, reason: :invalid }
    :failed(:missing | :unsupported) => none
    :failed(reason) => fail io.Error { path, reason }
  }
}

test "the users and groups that an ACL names are found" {
  named_user = [u8(2), 0, 6, 0, 7, 0, 0, 0]
  named_group = [u8(8), 0, 4, 0, 0xe8, 3, 0, 0]
  expect parse(concat([header, named_user, named_group])).map(grants => Acl.naming(grants))
    == Acl { named_users: [7], named_groups: [1000] }
  expect parse(concat([header, named_group[..7]])) is none
  expect parse(named_group) is none
}
