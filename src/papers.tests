import ./sketches { position, sketch }

const sample = """
  ./ 0700 staff
  a 0600 staff
  d/ 0700 staff
  d/a 0600 staff
  link 0777 staff symlink
  pipe 0600 staff special
  dark/ 0700 staff unexamined
  """

test "a list has a path on each line, or after each NUL" {
  expect parse("").is_empty()
  expect parse("a\n\n #b c \nd") == ["a", " #b c ", "d"]
  expect parse("\u{feff}a\r\nb\r\n") == ["a", "b"]
  expect parse("a\nb\r\0c\0") == ["a\nb\r", "c"]
  expect parse([0x4d, 0xe4]).map(path => system.raw_name_bytes(path)) == [[0x4d, 0xe4]]
}

// Returns a list as an editor would save it: with a byte-order mark, and so many bytes to a letter.
fn saved(paths: [Text], width: Size, is_big_endian: Bool) -> List<u8> {
  text = "\u{feff}" + paths.join("\r\n")
  if width == 1 { return copy text.bytes }
  text.char_list().flat_map(char => {
    low_first = List.filled_by(width, at => u8.wrap(Int(char) >> (8 * at)))
    if is_big_endian { low_first.reversed() } else { low_first }
  })
}

test "in any encoding, a list gives the paths that were written, or else an error" (
  numbers: List<u16>,
) {
  paths = numbers.map(number => "März/{number}")
  (width, is_big_endian) = (each(1, 2, 4), each(true, false))
  found = parse(saved(paths, width, is_big_endian)) catch _ {
    expect width > 1
    return
  }

  expect found == paths
}

test "a paper is found once, however it's spelled" {
  tree = sketch(sample)
  expect find(tree, ["d/a", "./d//a", "a", "d/./a"])
    == Papers { entries: [position(tree, "d/a"), position(tree, "a")] }
}

table BadPath | path: Str   | mistake: Mistake {
  absolute    | "/a"        | :not_below_top
  upward      | "d/../a"    | :not_below_top
  absent      | "d/b"       | :missing
  below_file  | "a/a"       | :missing
  final_slash | "a/"        | :missing
  symlink     | "link"      | :through_symlink
  past_link   | "link/a"    | :through_symlink
  folder      | "d"         | :not_a_file
  whole_tree  | "."         | :not_a_file
  pipe        | "pipe"      | :not_a_file
  in_the_dark | "dark/file" | :unexamined
}

test "a line that names no paper says why" {
  bad = each(BadPath.all)
  expect find(sketch(sample), [bad.path])
    == Papers { bad_lines: [BadLine { path: bad.path, mistake: bad.mistake }] }
}
