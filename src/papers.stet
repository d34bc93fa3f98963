// The list of papers: which entries of the tree its lines name.
import error
import system
import ./trees { Tree, top }

// Why a line of the list names no paper.
pub table Mistake | message: Str {
  not_below_top   | "a path has to start at the top of the tree, and can't use .."
  missing         | "there's no such file"
  through_symlink | "the path has a symbolic link in it"
  not_a_file      | "it isn't a regular file"
  other_mount     | "the path goes through a mount point"
  unexamined      | "a folder on the way couldn't be examined"
}

pub data BadLine { path: Text, mistake: Mistake }

// `entries` has each listed name once, in the list's order.
pub data Papers { entries: List<Size> = [], bad_lines: List<BadLine> = [] }

// Splits a list at NULs, which no name can hold, or at newlines if it has none. Empty lines are
// left out, and so are the byte-order mark and carriage returns of a list that was made on Windows.
pub fn parse(list: [u8]) -> List<Text> {
  // These encodings are full of NULs, and each letter would be taken for a path.
  if list is [0xff, 0xfe, ..] | [0xfe, 0xff, ..] | [0, 0, 0xfe, 0xff, ..] {
    fail error.other("the list is in UTF-16 or UTF-32, so save it as UTF-8")
  }

  lines = if list.has(0) {
    list.split(0).list()
  } else {
    (list.strip_prefix("\u{feff}") else list).split('\n')
      .map(line => line.strip_suffix("\r") else line)
  }

  lines.filter(line => not line.is_empty()).map(line => system.decode_file_name(line))
}

pub fn find(tree: Tree, paths: [Text]) -> Papers {
  var children = Map<(Size, Text), Size>()
  for at in 1..tree.entries.size {
    children[(tree.entries[at].parent, tree.entries[at].name)] = at
  }

  var found = Set<Size>(), bad_lines = List<BadLine>()
  for path in paths {
    at = find_one(tree, children, path) catch mistake {
      bad_lines.push(BadLine { path, mistake })
      continue
    }

    _ = found.add(at)
  }

  Papers { entries: found.keys(), bad_lines }
}

fn find_one(tree: Tree, children: Map<(Size, Text), Size>, path: Str) -> Size {
  claim if succeeds { tree.inode_at(result).kind is :file }

  if path.starts_with("/") or path.split('/').has("..") { fail Mistake.not_below_top }

  var at: Size = top
  for name in path.split('/') {
    if tree.inode_at(at).kind is not :folder { fail Mistake.missing }
    if name is "" | "." { continue }
    if tree.inode_at(at).is_mounted { fail Mistake.other_mount }
    if not tree.inode_at(at).is_examined { fail Mistake.unexamined }
    at = children.get((at, name)) else fail Mistake.missing
    if tree.inode_at(at).kind is :symlink { fail Mistake.through_symlink }
  }

  if tree.inode_at(at).kind is not :file { fail Mistake.not_a_file }
  at
}
