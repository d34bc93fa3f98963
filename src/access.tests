import ./sketches { sketch, staff }

fn readable_paths(text: Str) -> Text {
  tree = sketch(text)
  var paths = List<Text>()
  for at, is_readable in readable_by(tree, tree.modes(), staff) {
    if is_readable { paths.push(tree.path(at)) }
  }

  paths.join(" ")
}

test "a loose file doesn't matter behind a closed folder" {
  expect readable_paths("./ 0700 staff\nloose 0666 staff") == ""
  expect readable_paths("./ 0710 staff\nloose 0666 staff") == "loose"
}

test "a folder can be listed without being passed" {
  expect readable_paths("./ 0740 staff\nloose 0644 staff") == "."
}

test "the group's own bits apply, even if everyone else has more" {
  expect readable_paths("./ 0711 staff\nours 0604 staff\ntheirs 0604 council\nshut 0640 council")
    == "theirs"
}

test "a hard link is a way around a closed folder" {
  tree = """
    ./ 0710 staff
    shut/ 0700 staff
    shut/secret 0640 staff links=2
    ajar/ 0710 staff
    ajar/alias = shut/secret
    """
  expect readable_paths(tree) == "ajar/alias"
}
