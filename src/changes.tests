import exec { FakeExec, FakeStreams, Script, Scripts }
import system { FakeDisk, FakeStdout }
import ./machines
import ./proposals { Job }
import ./restraints { Account }
import ./sketches { sketch, staff }

with Fs, Disk, FileInfo, FileControl = FakeDisk.new(), Stdout = FakeStdout.new()
with Exec, Scripts = FakeExec.new(), Net = FakeStreams.new()

fn share(paths: List<Text>, operator: Account) {
  top_folder = io.Folder.open_to_edit("tree")
  carry_out(top_folder, proposals.make(top_folder, Job {
    group: staff,
    paths,
    allows_others: false,
    operator,
  }))
}

fn modes_now(tree: Tree) -> Text {
  machines.modes_on_disk(tree).map(mode => mode.octal()).join(" ")
}

test "an operator who isn't root tightens what they can't read, and changes nothing of another's" {
  tree = sketch("""
    ./ 0700 staff owner=7
    a 0600 staff owner=7
    dark/ 0350 staff owner=7
    roots 0600 staff
    unreadable 0044 staff owner=7
    """)
  machines.create(tree)
  Fs.user = 7
  Exec.register("/usr/bin/id", Script { steps: [:stdout("100\n")] })
  share(["a", "roots"], Account { user: 7, groups: [staff] })
  expect modes_now(tree) == "0710 0640 0300 0600 0000"
}

test "on a disk that can't be synced as a whole, the files are synced" {
  tree = sketch("./ 0700 staff\na 0600 staff\nb 0640 staff")
  machines.create(tree)
  for _ in 0..2 { FileControl.sync_filesystem.answer_next(:failed(:invalid)) }
  share(["a"], Account { user: 0 })
  Disk.restart(each(0..8))
  expect modes_now(tree) == "0710 0640 0600"
}
