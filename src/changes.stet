// Takes approved steps on the disk. Nothing else in the program changes a file.
import error
import file_details { Opened }
import io
import unix { Metadata }
import ./access
import ./acls { Acl }
import ./modes { Mode }
import ./planner
import ./rechecks { Way, is_as_expected }
import ./report
import ./safety { Approved }
import ./scan
import ./steps { Step }
import ./trees { Inode, Tree, top }

// Takes the steps, and prints each once it's taken. It stops at the first that fails.
pub fn carry_out(top_folder: io.Folder, approved: Approved) {
  // There's a sync between the last tightening and the first opening.
  claim before open_up(_, _) { tighten returned _ and sync returned _ }
  claim before sync(_) { take_step.calls.size >= approved.steps.tightenings.size }
  claim before take_step {
    take_step.calls.size < approved.steps.tightenings.size or sync returned _
  }

  // The steps are taken in their order, with none left out, and none after one that failed.
  claim before take_step(tree: tree, step: step) {
    identical(tree, approved.tree)
      and step == approved.steps.nth(take_step.calls.size)
      and take_step never failed
      and take_back never called
  }

  claim if succeeds {
    take_step.calls.size == approved.steps.count()
      and take_step never failed
      and take_back never called
  }

  // Only the latest step is taken back, which leads to modes that were approved too.
  claim before take_back(tree: tree, step: step) {
    identical(tree, approved.tree)
      and step == approved.steps.nth(take_step.calls.size - 1)
      and take_back never called
  }

  tighten(top_folder, approved)

  // After a power cut, the disk mustn't hold an opening without the tightenings. Those may be from
  // an earlier run that was killed, so this is needed even if there were none in this one.
  sync(top_folder)
  open_up(top_folder, approved)
}

fn tighten(top_folder: io.Folder, approved: Approved) {
  steps = approved.steps
  take_steps(top_folder, approved.tree, steps.tightenings)
  if steps.tightenings.is_empty() or steps.openings.is_empty() { return }

  // That may have taken a while, and the openings are only safe in the tree that was planned for.
  found = scan.read_tree(top_folder)
  modes = tightened_modes(approved)
  is_same = found.entries == approved.tree.entries and found.entries.all(entry => {
    found.inodes[entry.inode]
      == Inode { ..approved.tree.inodes[entry.inode], mode: modes[entry.inode] }
  })

  if not is_same {
    fail error.other("the tree changed while it was being tightened")
  }
}

fn tightened_modes(approved: Approved) -> List<Mode> {
  var modes = approved.tree.modes()
  for step in approved.steps.tightenings { modes[step.inode] = step.to }
  modes
}

fn open_up(top_folder: io.Folder, approved: Approved) {
  claim if succeeds { take_step.calls.size == approved.steps.openings.size }
  claim before take_step(step: step) {
    last may_let_someone_in(step: step) returned false
      or (last Way.confirm(at: at) returned _
        and approved.tree.entries.get(at)?.inode == step.inode)
  }

  tree = approved.tree
  steps = approved.steps
  if steps.openings.is_empty() { return }

  way = Way(tree, planner.shared_papers(approved.plan.outcomes))
  var modes = tightened_modes(approved)
  for done, step in steps.openings {
    invariant take_step.calls.size == done

    if may_let_someone_in(tree, modes, step) {
      let_in(top_folder, tree, way, edit modes, step)
    } else {
      take_steps(top_folder, tree, [step])
      modes[step.inode] = step.to
    }
  }

  sync(top_folder)
}

// Opens a folder if all that it leads to is as planned. Linux can't look and open in one call, so
// this looks once more afterward, and shuts the folder again unless all is still well.
fn let_in(top_folder: io.Folder, tree: Tree, way: Way, edit modes: [Mode], step: Step) {
  claim after take_step returned _ {
    take_back called
      or any Way.confirm(at: at) returned _ { tree.entries.get(at)?.inode == step.inode }
  }

  // Printing can wait for as long as nobody reads, so the folder's fate is settled first.
  claim before io.write_stdout {
    after take_step returned _ { take_back called or Way.confirm returned _ }
  }

  at = tree.first_name(step.inode)
  way.confirm(top_folder, at, modes)
  take_step(top_folder, tree, step)
  modes[step.inode] = step.to
  {
    way.confirm(top_folder, at, modes)
    io.write_stdout(report.step(tree, step))
  } catch e {
    take_back(top_folder, tree, step)
    sync(top_folder)
    io.write_stdout(report.step(tree, step))
    io.write_stdout(report.step(tree, step.undone()))
    fail e
  }
}

// Whether the step opens a folder to someone who can get to it. If a folder further up still keeps
// them out, it's the later step on that one that lets them in.
fn may_let_someone_in(tree: Tree, modes: [Mode], step: Step) -> Bool {
  tree.inodes[step.inode].kind is :folder and [true, false].any(is_in_group => {
    step.to.rights_of(is_in_group) != step.from.rights_of(is_in_group)
      and not access.is_out_of_reach(tree, modes, tree.first_name(step.inode), is_in_group)
  })
}

// Syncing the whole disk is one call, and covers the files that we can't open.
fn sync(top_folder: io.Folder) {
  claim if succeeds {
    FileControl.sync_filesystem returned :done or io.Folder.sync_tree returned _
  }

  match FileControl.sync_filesystem(top_folder.handle) {
    :done => {}
    :failed(:invalid) => top_folder.sync_tree()  // This kind of disk can't be synced as a whole.
    :failed(reason) => fail top_folder.error("", reason)
    :timed_out | :canceled | :malformed => fail error.other("the disk didn't answer a sync")
  }
}

fn take_steps(top_folder: io.Folder, tree: Tree, steps: [Step]) {
  for step in steps {
    take_step(top_folder, tree, step)
    io.write_stdout(report.step(tree, step))
  }
}

fn take_step(top_folder: io.Folder, tree: Tree, step: Step) {
  claim before file_details.set_metadata(mode: mode) {
    mode == step.to.bits() and was_just_seen(tree, step.inode, step.from)
  }

  // A right is only added to a file that was just seen to have no ACL, or that can't be asked.
  claim before file_details.set_metadata {
    step.to.is_within(step.from)
      or tree.inodes.get(step.inode)?.is_examined == false
      or last acls.of returned none
  }

  claim if succeeds { file_details.set_metadata returned _ }

  change(top_folder, tree, step)
}

fn take_back(top_folder: io.Folder, tree: Tree, step: Step) {
  claim before file_details.set_metadata(mode: mode) {
    mode == step.from.bits() and was_just_seen(tree, step.inode, step.to)
  }

  change(top_folder, tree, step.undone())
}

// Whether the latest look at an open file, or at a name, found this inode as it was scanned.
spec fn was_just_seen(tree: Tree, inode: Int, mode: Mode) -> Bool {
  (last file_details.metadata_of returned opened and describes(opened, tree, inode, mode))
    or (last file_details.metadata_in returned some(named) and describes(named, tree, inode, mode))
}

spec fn describes(metadata: Metadata, tree: Tree, inode: Int, mode: Mode) -> Bool {
  scanned = tree.inodes.get(inode) else return false
  (metadata.device, metadata.inode) == (scanned.identity.device, scanned.identity.number)
    and (metadata.mode, metadata.user, metadata.group)
      == (mode.bits(), scanned.owner, scanned.group)
    and (scanned.kind == :folder or metadata.links == scanned.links)
}

fn change(top_folder: io.Folder, tree: Tree, step: Step) {
  // What's changed is the open file, or the name, that was last looked at.
  claim before file_details.set_metadata<io.File>(file, path) {
    path == "" and last file_details.metadata_of<io.File>(file) returned _
  }

  claim before file_details.set_metadata<io.Folder>(folder, path) {
    (path == "" and last file_details.metadata_of<io.Folder>(folder) returned _)
      or last file_details.metadata_in(folder, path) returned _
  }

  rechecks.confirm_other_names(top_folder, tree, step.inode)
  path = tree.path_of_inode(step.inode)
  expected = tree.inodes[step.inode]
  outcome = if step.inode == top {
    change_open(top_folder, acls.of(top_folder.handle, top_folder.name), expected, step)
  } else if not expected.is_examined {
    top_folder.with_parent(path, (parent, name) => change_named(parent, name, expected, step))
  } else if expected.kind is :folder {
    folder = top_folder.subfolder(path)
    change_open(folder, acls.of(folder.handle, folder.name), expected, step)
  } else {
    file = top_folder.open(path)
    change_open(file, acls.of(file.handle, file.name), expected, step)
  }

  match outcome {
    :done => {}
    :stale => fail rechecks.changed(tree, tree.first_name(step.inode))
    :ignored => fail error.other("the disk didn't keep the new mode of {path}")
  }
}

// Some disks accept a new mode and ignore it.
type Outcome = done | stale | ignored

// The check and the change are made on one open file, so swapping its name can't redirect them.
fn change_open(file: any Opened, acl: Acl?, expected: Inode, step: Step) -> Outcome {
  // An ACL can be added with no change to the mode. It mustn't keep a folder from being shut again.
  if acl is not none and not step.to.is_within(step.from) { return :stale }
  if not is_as_expected(file_details.metadata_of(file), expected, step.from) { return :stale }
  file_details.set_metadata(file, mode: step.to.bits())
  if file_details.metadata_of(file).mode == step.to.bits() { :done } else { :ignored }
}

// For what can't be opened, such as a socket. Those are only ever tightened.
fn change_named(parent: io.Folder, name: Str, expected: Inode, step: Step) -> Outcome {
  before = file_details.metadata_in(parent, name) else return :stale
  if not is_as_expected(before, expected, step.from) { return :stale }
  file_details.set_metadata(parent, name, mode: step.to.bits())
  after = file_details.metadata_in(parent, name) else return :stale
  if not after.is_same_file(before) { return :stale }
  if after.mode == step.to.bits() { :done } else { :ignored }
}
