// Builds trees for tests from a few lines of text.
import ./acls { Acl }
import ./modes { Mode }
import ./trees { Inode, Kind, Tree, top }

// The group that's being let in, and two others.
pub const staff = 100
pub const council = 50
pub const finance = 60

// Each line is a path, a mode and a group, as in "minutes/ 0750 staff". A folder's path ends in a
// slash, and the first line is for "./". After those may come:
// - `symlink` or `special`, for that kind of file
// - `links=N`, `owner=N`, `acl=GROUP`, `acl_user=N`, `unexamined` or `mounted`
// The line "b = a" makes b a hard link to a.
pub fn sketch(text: Str) -> Tree {
  lines = text.lines().map(line => line.words().list())
  var tree = Tree.new(inode_of(lines[0]))
  for words in lines[1..] {
    (before, after) = words[0].trim_suffix("/").cut_last('/')
    parent = if after is none { top } else { position(tree, before) }
    name = after else before
    if words[1] == "=" {
      _ = tree.add_link(parent, name, tree.entries[position(tree, words[2])].inode)
    } else {
      _ = tree.add(parent, name, inode_of(words))
    }
  }

  tree
}

pub fn position(tree: Tree, path: Str) -> Size {
  for at in 0..tree.entries.size {
    if tree.path(at) == path { return at }
  }

  panic("the sketch has no such path")
}

fn inode_of(words: [Str]) -> Inode {
  var inode = Inode {
    kind: if words[0].ends_with("/") { :folder } else { :file },
    mode: Mode.of(words[1].parse_digits(8) else panic("a mode is octal")),
    owner: 0,
    group: group_named(words[2]),
  }

  for word in words[3..] {
    (key, value) = word.cut('=')
    match key {
      "links" => inode.links = number(value)
      "owner" => inode.owner = number(value)
      "acl" => inode.acl = Acl { named_groups: [group_named(value else "")] }
      "acl_user" => inode.acl = Acl { named_users: [number(value)] }
      "unexamined" => inode.is_examined = false
      "mounted" => inode = Inode { ..inode, is_mounted: true, is_examined: false }
      else => inode.kind = Kind.from_name(key) else panic("an unknown word in a sketch")
    }
  }

  inode
}

fn number(text: Str?) -> Int { text?.to_int() else panic("expected a number") }

fn group_named(name: Str) -> Int {
  match name {
    "staff" => staff
    "council" => council
    "finance" => finance
    else => panic("an unknown group in a sketch")
  }
}
