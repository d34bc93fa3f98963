import ./planner { Obstacle }
import ./sketches { position, sketch, staff }

// Asks for the paper "a", and proposes these modes for the sketch's inodes.
fn is_approved(text: Str, proposed: [modes.Bits], allows_others: Bool = false) -> Bool {
  tree = sketch(text)
  paper = position(tree, "a")
  plan = plan_of(proposed, [Outcome { paper, obstacle: none }])
  approve(tree, Request { group: staff, papers: [paper], allows_others }, plan) is not none
}

const loose_neighbor = "./ 0700 staff\na 0600 staff\nb 0640 staff"

test "a good plan is approved" { expect is_approved(loose_neighbor, [0o710, 0o640, 0o600]) }

test "a plan mustn't expose a neighbor, or its name" {
  expect not is_approved(loose_neighbor, [0o710, 0o640, 0o640])
  expect not is_approved(loose_neighbor, [0o750, 0o640, 0o600])
}

test "a plan mustn't expose a neighbor to members who are in its group too" {
  expect not is_approved("./ 0700 staff\na 0640 staff\nb 0640 finance", [0o710, 0o640, 0o640])
}

test "a plan mustn't leave an unlisted file readable" {
  expect not is_approved("./ 0710 staff\na 0640 staff\nb 0640 staff", [0o710, 0o640, 0o640])
}

test "a plan mustn't let anyone new write" {
  expect not is_approved(loose_neighbor, [0o710, 0o660, 0o600])
  expect not is_approved(loose_neighbor, [0o730, 0o640, 0o600])
}

test "a plan mustn't let anyone new run a file, or pass a folder that isn't on the way" {
  neighbor = each("b 0610 finance", "b/ 0610 finance", "b/ 0610 finance mounted")
  expect not is_approved("./ 0700 staff\na 0640 staff\n{neighbor}", [0o710, 0o640, 0o610])
  expect not is_approved("./ 0700 staff\na 0600 finance", [0o710, 0o654])
}

test "a plan mustn't add to the mode of what has an ACL, or may have one" {
  word = each("acl=finance", "unexamined")
  expect not is_approved("./ 0700 staff\na 0600 staff {word}", [0o710, 0o640])
  expect not is_approved("./ 0700 staff {word}\na 0640 staff", [0o710, 0o640])
}

test "a plan mustn't give a paper to outsiders unless that's allowed" {
  expect not is_approved(loose_neighbor, [0o711, 0o644, 0o600])
  expect is_approved(loose_neighbor, [0o711, 0o644, 0o600], allows_others: true)
}

test "a plan has to share each paper that it doesn't refuse, with every member" {
  expect not is_approved(loose_neighbor, [0o700, 0o640, 0o600])
  expect not is_approved("./ 0700 council\na 0640 staff", [0o701, 0o640])
}

test "a plan mustn't change a file that has a link outside the tree" {
  expect not is_approved("./ 0700 staff\na 0600 staff links=2", [0o710, 0o640])
}

test "a plan mustn't change a mount point or a symbolic link" {
  word = each("mounted", "symlink")
  expect not is_approved("{loose_neighbor} {word}", [0o710, 0o640, 0o600])
}

test "a plan mustn't change the owner's bits, or the set-ID and sticky bits" {
  var proposed: List<modes.Bits> = [0o710, 0o640, 0o600]
  proposed[each(0..3)] ^= 0o100 << each(0..6)
  expect not is_approved(loose_neighbor, proposed)
}

test "a plan mustn't leave the group a right that it had, to write, to run or to stray" {
  (top_bits, paper_bits, folder_bits) =
    each((0o730, 0o640, 0o700), (0o710, 0o660, 0o700), (0o710, 0o650, 0o700), (0o710, 0o640, 0o710))
  tree = "./ 0770 staff\na 0670 staff\nd/ 0770 staff"
  expect is_approved(tree, [0o710, 0o640, 0o700])
  expect not is_approved(tree, [top_bits, paper_bits, folder_bits])
}

test "a plan has to account for just the listed papers, and to hide one that it refuses" {
  tree = sketch(loose_neighbor)
  both = Request { group: staff, papers: [1, 2] }
  (shared_a, shared_b) =
    (Outcome { paper: 1, obstacle: none }, Outcome { paper: 2, obstacle: none })
  refused_b = Outcome { paper: 2, obstacle: Obstacle { at: 2, cause: :other_group } }
  expect approve(tree, both, plan_of([0o710, 0o640, 0o600], [shared_a, refused_b])) is not none
  expect approve(tree, both, plan_of([0o710, 0o640, 0o640], [shared_a, refused_b])) is none
  expect approve(tree, both, plan_of([0o750, 0o640, 0o600], [shared_a, refused_b])) is none
  expect approve(tree, both, plan_of([0o710, 0o640, 0o600], [shared_a])) is none

  sharing_both = plan_of([0o750, 0o640, 0o640], [shared_a, shared_b])
  expect approve(tree, both, sharing_both) is not none
  expect approve(tree, Request { group: staff, papers: [1] }, sharing_both) is none
}

fn plan_of(proposed: [modes.Bits], outcomes: List<Outcome>) -> Plan {
  Plan { modes: proposed.map(bits => Mode.of(bits)), outcomes }
}
