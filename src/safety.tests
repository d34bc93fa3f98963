import ./planner { Outcome }
import ./sketches { position, sketch, staff }

// Asks for the paper "a", and proposes these modes for the sketch's inodes.
fn is_approved(text: Str, proposed: [modes.Bits], allows_others: Bool = false) -> Bool {
  tree = sketch(text)
  paper = position(tree, "a")
  plan = Plan {
    modes: proposed.map(bits => Mode.of(bits)),
    outcomes: [Outcome { paper, obstacle: none }],
  }

  approve(tree, Request { group: staff, papers: [paper], allows_others }, plan) is not none
}

const loose_neighbor = "./ 0700 staff\na 0600 staff\nb 0640 staff"

test "a good plan is approved" { expect is_approved(loose_neighbor, [0o710, 0o640, 0o600]) }

test "a plan mustn't expose a neighbor, or its name" {
  expect not is_approved(loose_neighbor, [0o710, 0o640, 0o640])
  expect not is_approved(loose_neighbor, [0o750, 0o640, 0o600])
}

test "a plan mustn't expose a neighbor to members who are in its group too" {
  expect not is_approved("./ 0700 staff\na 0640 staff\nb 0640 finance", [0o710, 0o640, 0o640])
}

test "a plan mustn't leave an unlisted file readable" {
  expect not is_approved("./ 0710 staff\na 0640 staff\nb 0640 staff", [0o710, 0o640, 0o640])
}

test "a plan mustn't let anyone new write" {
  expect not is_approved(loose_neighbor, [0o710, 0o660, 0o600])
  expect not is_approved(loose_neighbor, [0o730, 0o640, 0o600])
}

test "a plan mustn't give a paper to outsiders unless that's allowed" {
  expect not is_approved(loose_neighbor, [0o711, 0o644, 0o600])
  expect is_approved(loose_neighbor, [0o711, 0o644, 0o600], allows_others: true)
}

test "a plan has to share each paper that it doesn't refuse, with every member" {
  expect not is_approved(loose_neighbor, [0o700, 0o640, 0o600])
  expect not is_approved("./ 0700 council\na 0640 staff", [0o701, 0o640])
}

test "a plan mustn't change a file that has a link outside the tree" {
  expect not is_approved("./ 0700 staff\na 0600 staff links=2", [0o710, 0o640])
}
