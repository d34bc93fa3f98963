// The lines that the program prints. Each begins with a word that says what kind of line it is.
import system
import ./access
import ./approach { Barrier }
import ./leftovers { Leftover }
import ./modes { no_rights }
import ./planner { Obstacle }
import ./proposals { Proposal }
import ./steps { Step }
import ./trees { Inode, Tree }

// Says what someone in just this group can read now.
pub fn current_access(tree: Tree, group: Int) -> Text {
  modes = tree.modes()
  reached = access.reached_by(tree, modes, group)
  readable = access.readable_by(tree, modes, group)
  var text = ""
  for at in 0..tree.entries.size {
    inode = tree.inode_at(at)
    if not reached[at] or inode.kind is :symlink { continue }
    if doubt_about(inode) is some(doubt) {
      text.add(line("unsure", "{name(tree, at)}: {doubt}"))
    } else if readable[at] {
      text.add(line(if inode.kind is :folder { "listable" } else { "readable" }, name(tree, at)))
    }
  }

  text
}

// Says why the mode may not tell what the group can read of this inode, or below it.
fn doubt_about(inode: Inode) -> Str? {
  has_group_bits = inode.mode.group != no_rights
  if inode.acl is not none and has_group_bits { return "it has an ACL" }
  if not inode.is_examined and (has_group_bits or inode.mode.others != no_rights) {
    return "it couldn't be examined"
  }

  none
}

pub fn barrier(found: Barrier?) -> Text {
  folder = found else return ""
  effect = match folder.keeps_out {
    :the_group => "it keeps the group out"
    :some_members => "it may keep some members out"
  }

  line("blocked", "{escaped(folder.path)}: {effect}, but is above the tree and is left unchanged")
}

pub fn step(tree: Tree, change: Step) -> Text {
  word = if change.to.is_within(change.from) { "tighten" } else { "open" }
  path = escaped(tree.path_of_inode(change.inode))
  line(word, "{change.from.octal()} -> {change.to.octal()} {path}")
}

// Names the files that have links outside the tree and those that some members keep, and says what
// came of each line of the list.
pub fn findings(proposal: Proposal) -> Text {
  tree = proposal.approved.tree
  var text = ""
  for at, entry in tree.entries {
    if proposal.restraints[entry.inode] == :outside_links {
      text.add(
        line(
          "linked",
          "{name(tree, at)}: it has hard links outside the tree, and is left unchanged",
        )
      )
    }
  }

  for leftover in proposal.leftovers { text.add(kept(tree, leftover)) }

  for outcome in proposal.approved.plan.outcomes {
    paper = name(tree, outcome.paper)
    text.add(match outcome.obstacle {
      none => line("shared", paper)
      some(obstacle) => line("refused", "{paper}: {explain(tree, obstacle)}")
    })
  }

  for bad in proposal.bad_lines {
    text.add(line("refused", "{escaped(bad.path)}: {bad.mistake.message}"))
  }

  text
}

fn kept(tree: Tree, leftover: Leftover) -> Text {
  inode = tree.inode_at(leftover.at)
  reason = match leftover.capacity {
    :owner => "user {inode.owner} owns it, so no mode keeps them out"
    :own_group => "members who are also in group {inode.group} keep their rights to it"
    :acl => "its ACL may still give some members rights to it"
  }

  line("kept", "{name(tree, leftover.at)}: {reason}")
}

fn explain(tree: Tree, obstacle: Obstacle) -> Text {
  culprit = name(tree, obstacle.at)
  inode = tree.inode_at(obstacle.at)
  subject = if inode.kind is :folder { "the folder {culprit}" } else { "it" }
  match obstacle.cause {
    :other_group => "it belongs to group {inode.group}, so others could read it too (use chgrp, or --allow-others)"
    :has_acl => "{subject} has an ACL, so modes alone don't say who may use it"
    :unexamined => "it couldn't be examined"
    :owner_let_in =>
      "opening the way would let user {inode.owner} get to {culprit}, which they own (use chown)"
    :cannot_share(restraint) => "{subject} needs another mode, but {restraint.message}"
    :cannot_close(restraint) =>
      "opening the way would expose {culprit}, which can't be tightened since {restraint.message}"
  }
}

fn line(word: Str, rest: Str) -> Text { "{word.pad_end(8)} {rest}\n" }

fn name(tree: Tree, at: Size) -> Text { escaped(tree.path(at)) }

// Other people choose the names, so one mustn't be able to forge a line or steer the terminal.
fn escaped(path: Str) -> Text {
  var text = ""
  for char in path.chars {
    bytes = system.raw_name_bytes("{char}")
    is_stray_byte = bytes.size != char.utf8_size()
    if char.is_unsafe_to_print() or char is '\\' | '\n' | '\t' or is_stray_byte {
      for byte in bytes { text.add("\\x{byte.hex(2)}") }
    } else {
      text.push_char(char)
    }
  }

  text
}

expect escaped("März 2026/a.txt") == "März 2026/a.txt"
expect escaped("a\nreadable b\\") == `a\x0areadable b\x5c`
expect escaped(system.decode_file_name([0x4d, 0xe4, 0x1b, 0x0d])) == `M\xe4\x1b\x0d`
