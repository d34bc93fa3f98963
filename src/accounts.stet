// Asks the system about groups. It runs the system's own tools and doesn't read /etc/group, since
// a firm's accounts are often in a directory service.
import error
import exec
import unix
import ./restraints { Account }

const lookup_timeout = 1m

// Returns the number of the group with this name. A number stands for itself.
pub fn group_id(name: Str) -> Int {
  if parse_id(name) is some(id) { return id }

  answer = exec.run("/usr/bin/getent -- group {exec.any_argument(name)}", timeout: lookup_timeout)
  line = answer.output_if_ok() else fail error.other("there's no group named {name}")
  parse_id(line.split(':').get(2) else []) else fail error.other("getent's answer is malformed")
}

// Returns the account that the program is running as.
pub fn operator() -> Account {
  :ok(groups) = Process.groups() else fail error.other("can't find out which groups we're in")
  Account { user: Process.user(), groups: groups + [Process.group()] }
}

fn parse_id(digits: [u8]) -> Int? {
  id = try digits.parse_digits(10)
  if id < 0xffff_ffff { id } else { none }
}
