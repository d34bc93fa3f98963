// Asks the system about groups and users. It runs the system's own tools and doesn't read
// /etc/group, since a firm's accounts are often in a directory service.
import error
import exec
import unix
import ./restraints { Account, root_user }
import ./trees { Tree }

const lookup_timeout = 1m

// Returns the number of the group with this name. A number stands for itself.
pub fn group_id(name: Str) -> Int {
  if parse_id(name) is some(id) { return id }

  // getent would read this as a number too, and wrap it around to some other group's.
  if name.trim_start().trim_prefix("+").trim_prefix("-").bytes.all(byte => byte.is_digit()) {
    fail no_such_group(name)
  }

  answer = exec.run("/usr/bin/getent -- group {exec.any_argument(name)}", timeout: lookup_timeout)
  line = answer.output_if_ok() else fail no_such_group(name)
  parse_id(line.split(':').get(2) else []) else fail error.other("getent's answer is malformed")
}

fn no_such_group(name: Str) -> error.Error { error.other("there's no group named {name}") }

// Returns the account that the program is running as.
pub fn operator() -> Account {
  :ok(groups) = Process.groups() else fail error.other("can't find out which groups we're in")
  Account { user: Process.user(), groups: groups + [Process.group()] }
}

// Returns the groups of each user who owns something in the tree or is named by an ACL there, if
// the system knows that user.
pub fn groups_of_users(tree: Tree) -> Map<Int, List<Int>> {
  var users = Set<Int>()
  for inode in tree.inodes {
    _ = users.add(inode.owner)
    if inode.acl is some(acl) { users.extend(acl.named_users) }
  }

  var found = Map<Int, List<Int>>()
  for user in users {
    if user == root_user { continue }

    // Without the plus sign, `id` would prefer a user whose name is this number.
    answer = exec.run("/usr/bin/id -G +{user}", timeout: lookup_timeout)
    line = answer.output_if_ok() else continue
    found[user] = line.words().map(word => {
      parse_id(word) else fail error.other("id's answer is malformed")
    })
  }

  found
}

fn parse_id(digits: [u8]) -> Int? {
  id = try digits.parse_digits(10)
  if id < 0xffff_ffff { id } else { none }
}
