import exec { FakeExec, FakeStreams, Script, Scripts }
import system { FakeDisk, FakeStdout }
import ./machines
import ./proposals { Job }
import ./restraints { Account }
import ./sketches { sketch, staff }

with Fs, Disk, FileInfo, FileControl = FakeDisk.new(), Stdout = FakeStdout.new()
with Exec, Scripts = FakeExec.new(), Net = FakeStreams.new()

fn propose(paths: List<Text>, operator: Account = Account { user: 0 }) -> Approved {
  job = Job { group: staff, paths, allows_others: false, operator }
  proposals.make(io.Folder.open_to_read("tree"), job).approved
}

fn apply(approved: Approved) { carry_out(io.Folder.open_to_edit("tree"), approved) }

fn share(paths: List<Text>, operator: Account) { apply(propose(paths, operator)) }

fn why_it_stops(approved: Approved) -> Text {
  apply(approved) catch e { return "{e}" }
  "it doesn't"
}

fn modes_now(tree: Tree) -> Text {
  machines.modes_on_disk(tree).map(mode => mode.octal()).join(" ")
}

test "an operator who isn't root tightens what they can't read, and changes nothing of another's" {
  tree = sketch("""
    ./ 0700 staff owner=7
    a 0600 staff owner=7
    dark/ 0350 staff owner=7
    roots 0600 staff
    unreadable 0044 staff owner=7
    """)
  machines.create(tree)
  Fs.user = 7
  Exec.register("/usr/bin/id", Script { steps: [:stdout("100\n")] })
  share(["a", "roots"], Account { user: 7, groups: [staff] })
  expect modes_now(tree) == "0710 0640 0300 0600 0000"
}

test "on a disk that can't be synced as a whole, the files are synced" {
  tree = sketch("./ 0700 staff\na 0600 staff\nb 0640 staff")
  machines.create(tree)
  for _ in 0..2 { FileControl.sync_filesystem.answer_next(:failed(:invalid)) }
  share(["a"], Account { user: 0 })
  Disk.restart(each(0..8))
  expect modes_now(tree) == "0710 0640 0600"
}

// What someone else may do to the file "a" once the tree has been scanned.
type Meddling = link_outside | chgrp | chown | chmod | put_lookalike

fn meddle(meddling: Meddling, mode: modes.Bits) {
  match meddling {
    :link_outside => file_details.make_hard_link("tree/a", "outside/a")
    :chgrp => file_details.chown("tree/a", none, sketches.finance)
    :chown => file_details.chown("tree/a", 7, none)
    :chmod => file_details.chmod("tree/a", mode ^ 0o100)
    :put_lookalike => {
      io.save("outside/a", "other text")
      file_details.chown("outside/a", 0, staff)
      file_details.chmod("outside/a", mode)
      io.rename("outside/a", "tree/a")
    }
  }
}

test "a file that has changed in any way since the scan is left alone" {
  // Each plan has one step: to open a paper, to tighten a file, or to tighten a pipe by its name.
  (line, list) = each(("a 0600 staff", "a b"), ("a 0640 staff", "b"), ("a 0640 staff special", "b"))
  tree = sketch("./ 0710 staff\n{line}\nb 0640 staff\nhidden 0600 staff")
  machines.create(tree)
  approved = propose(list.words().map(word => "{word}"))
  meddle(each(Meddling.all), tree.inodes[1].mode.bits())
  before = modes_now(tree)
  expect why_it_stops(approved) == `"a" has changed since it was examined`
  expect modes_now(tree) == before
}

test "nothing is opened if a name comes or goes before the tightening ends, wherever it is" {
  tree = sketch("./ 0700 staff\na 0600 staff\nshut/ 0750 staff\nshut/old 0600 staff")
  machines.create(tree)
  approved = propose(["a"])
  match each("add", "remove", "rename") {
    "add" => io.save("tree/shut/new", "text")
    "remove" => io.remove("tree/shut/old")
    else => io.rename("tree/shut/old", "tree/shut/new")
  }

  expect why_it_stops(approved) == "the tree changed while it was being tightened"
  expect modes_now(sketch("./ 0700 staff\na 0600 staff")) == "0700 0600"
}

fn save_draft(path: Path) {
  io.save(path, "secret")
  file_details.chmod(path, 0o644)
}

test "a folder stays shut if it would expose a file that was saved after the scan" {
  // With each top, the modes at which the run has to stop. The last one lets its owner through.
  (top_line, stopped_at) = each(
    ("./ 0700 staff", "0700 0755 0750 0640"),
    ("./ 0750 staff", "0750 0700 0750 0640"),
    ("./ 0770 council", "0770 0700 0750 0640"),
    ("./ 0701 council", "0701 0700 0750 0640"),
    ("./ 0701 finance", "0701 0700 0750 0640"),
    ("./ 0700 staff owner=7", "0700 0700 0750 0640"),
  )
  tree = sketch("{top_line}\nd/ 0700 council\nd/e/ 0750 staff\nd/e/a 0600 staff")
  machines.create(tree)
  Exec.register("/usr/bin/id", Script { steps: [:stdout("100\n")] })
  approved = propose(["d/e/a"])
  save_draft("tree/d/e/draft")
  expect why_it_stops(approved) == `"d/e" has changed since it was examined`
  expect modes_now(tree) == stopped_at
}

test "a step that adds just one bit to a folder doesn't show a new file either" {
  // The first would be made listable, and the second passable for members outside the council.
  (mode, group) = each(("0710", "staff"), ("0754", "council"))
  tree = sketch("./ 0750 staff\nd/ {mode} {group}\nd/a 0640 staff")
  machines.create(tree)
  approved = propose(["d/a"])
  save_draft("tree/d/draft")
  expect why_it_stops(approved) == `"d" has changed since it was examined`
  expect modes_now(tree) == "0750 {mode} 0640" and Stdout.out.is_empty()
}

test "a folder stays shut if a neighbor that needed no step has changed since the scan" {
  tree = sketch("./ 0700 staff\na 0600 staff\nb 0640 staff")
  machines.create(tree)
  approved = propose(["b"])
  meddle(each(Meddling.all), 0o600)
  expect why_it_stops(approved) == `"a" has changed since it was examined`
  expect modes_now(tree).starts_with("0700")
}

test "a folder stays shut if it or a neighbor has been given an ACL since the scan" {
  tree = sketch("./ 0770 council\nb 0660 council\nc/ 0770 council\npaper 0640 staff")
  machines.create(tree)
  approved = propose(["paper"])

  // This disk has no ACLs, so the test answers for it. The entries are asked about in their order.
  at = each(0..3)
  for _ in 0..at { FileInfo.get_attribute.answer_next(:failed(:missing)) }
  FileInfo.get_attribute.answer_next(:ok([2, 0, 0, 0, 8, 0, 7, 0, u8(staff), 0, 0, 0]))
  expect why_it_stops(approved) == "\"{tree.path(at)}\" has changed since it was examined"
  expect modes_now(tree) == "0770 0660 0770 0640"
}

test "work behind a closed folder doesn't stop the opening" {
  tree = sketch("./ 0770 council\na 0600 staff\ncases/ 0770 council")
  machines.create(tree)
  approved = propose(["a"])
  save_draft("tree/cases/draft")
  apply(approved)
  expect modes_now(tree) == "0771 0640 0770"
}

test "a folder is shut again if its step can't be printed" {
  tree = sketch("./ 0700 staff\na 0640 staff")
  machines.create(tree)
  Stdout.write_unbuffered.answer_next(:failed(:closed))
  expect apply(propose(["a"])) fails io.Error { reason: :closed, .. }
  expect modes_now(tree) == "0700 0640"
}

// Notes the top folder's mode at each line, since it stays that way until the line has been read.
type SlowReader { top_modes: List<Int> = [] }

SlowReader is Stdout {
  fn write(edit self, _data: [u8]) { panic("the steps aren't buffered") }
  fn flush(edit self) -> Stdout.flush { :done }

  fn write_unbuffered(edit self, _data: [u8], _more_ms: Int) -> Stdout.write_unbuffered {
    metadata = file_details.metadata("tree", follow: false) catch _ { none }
    @top_modes.push(metadata?.mode else panic("it's gone"))
    :done
  }
}

test "a folder that has to be shut again doesn't wait for the output to be read" {
  machines.create(sketch("./ 0700 staff\na 0640 staff"))
  approved = propose(["a"])

  // The top is given an ACL once the first look and the step have asked about it and the paper.
  for _ in 0..3 { FileInfo.get_attribute.answer_next(:failed(:missing)) }
  for _ in 0..2 {
    FileInfo.get_attribute.answer_next(:ok([2, 0, 0, 0, 8, 0, 7, 0, 60, 0, 0, 0]))
  }

  var reader = SlowReader {}
  with Stdout = edit reader {
    expect why_it_stops(approved) == `"." has changed since it was examined`
  }

  expect reader.top_modes == [0o700, 0o700]
}

test "a file is left alone if one of its names has been moved out of the tree since the scan" {
  (mode, list) = each(("0600", "a"), ("0640", "b"))
  tree = "./ 0710 staff\na {mode} staff links=2\nb 0640 staff\nshut/ 0700 staff"
  machines.create(sketch("{tree}\nshut/alias = a"))
  approved = propose(["b", list])
  io.rename("tree/shut/alias", "outside/alias")
  if each(true, false) { io.save("tree/shut/alias", "another file") }
  expect why_it_stops(approved) == `"shut/alias" has changed since it was examined`
  expect modes_now(sketch(tree)) == "0710 {mode} 0640 0700"
}
