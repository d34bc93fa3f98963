// The lines that the program prints. Each begins with a word that says what kind of line it is.
import system
import ./access
import ./trees { Inode, Tree }

// Says what someone in just this group can read now.
pub fn current_access(tree: Tree, group: Int) -> Text {
  modes = tree.modes()
  reached = access.reached_by(tree, modes, group)
  readable = access.readable_by(tree, modes, group)
  var text = ""
  for at in 0..tree.entries.size {
    inode = tree.inode_at(at)
    if not reached[at] or inode.kind is :symlink { continue }
    if not inode.is_examined {
      text.add(line("unsure", "{name(tree, at)}: it couldn't be examined"))
    } else if readable[at] {
      text.add(line(if inode.kind is :folder { "listable" } else { "readable" }, name(tree, at)))
    }
  }

  text
}

fn line(word: Str, rest: Str) -> Text { "{word.pad_end(8)} {rest}\n" }

fn name(tree: Tree, at: Size) -> Text { escaped(tree.path(at)) }

// Other people choose the names, so one mustn't be able to forge a line or steer the terminal.
fn escaped(path: Str) -> Text {
  var text = ""
  for char in path.chars {
    bytes = system.raw_name_bytes("{char}")
    is_stray_byte = bytes.size != char.utf8_size()
    if char.is_unsafe_to_print() or char is '\\' | '\n' | '\t' or is_stray_byte {
      for byte in bytes { text.add("\\x{byte.hex(2)}") }
    } else {
      text.push_char(char)
    }
  }

  text
}

expect escaped("März 2026/a.txt") == "März 2026/a.txt"
expect escaped("a\nreadable b\\") == `a\x0areadable b\x5c`
expect escaped(system.decode_file_name([0x4d, 0xe4, 0x1b, 0x0d])) == `M\xe4\x1b\x0d`
