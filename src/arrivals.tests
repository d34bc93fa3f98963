import ./sketches { council, sketch, staff }

// Returns who arrives at the sketch's last entry if its inodes are given these modes.
fn at_last(text: Str, after: [modes.Bits]) -> Arrivals {
  found = at_each_entry(sketch(text), after.map(bits => Mode.of(bits)), staff)
  found[found.size - 1]
}

test "nobody is new behind a folder that was open already, or stays closed" {
  expect at_last("./ 0711 staff\nf 0644 staff", [0o755, 0o644]).newcomers == :nobody
  expect at_last("./ 0700 staff\nd/ 0700 staff\nd/f 0644 staff", [0o710, 0o700, 0o644]).newcomers
    == :nobody
}

test "a folder that opens to the group lets in members, who may be in any other group" {
  expect at_last("./ 0700 staff\nf 0644 staff", [0o710, 0o644])
    == Arrivals { group: staff, newcomers: :anyone, only_members: true }
}

test "the council isn't new in its own folder, even beyond one that was open" {
  tree = "./ 0770 council\nd/ 0755 finance\nd/f 0660 council"
  expect at_last(tree, [0o771, 0o711, 0o660])
    == Arrivals { group: staff, newcomers: :outside(council) }
}

test "the council is new beyond a folder that kept it out" {
  tree = "./ 0770 council\nd/ 0770 finance\nd/f 0660 council"
  expect at_last(tree, [0o771, 0o771, 0o660]).newcomers == :anyone
}
