// The command line, and the order in which each command does its work.
import cli
import error
import file_details
import io
import unix
import ./accounts
import ./approach { Barrier }
import ./changes
import ./papers
import ./proposals { Job, Proposal }
import ./report
import ./scan

// Sets modes so that a group can read exactly a chosen set of files.
data Options {
  group: Text,  // the group that's to read, by name or number
  command: Command,
}

type Command =
  | show(tree: cli.File)                                  // print what the group can read now
  | plan(tree: cli.File, list: cli.FileOrDash, Sharing)   // print the changes, and make none
  | apply(tree: cli.File, list: cli.FileOrDash, Sharing)  // make the changes

data Sharing {
  allow_others: Bool,  // share a paper even if people outside the group could then read it
}

Options is cli.Cli { group as "-g --group GROUP", command as "COMMAND" }

// Nothing changes but modes. The other exceptions lock and sync the tree, or look up accounts.
claim never uses files except [
  files.read,
  file_details.set_metadata,
  io.Folder.open_to_edit,
  io.Folder.lock,
  io.Folder.sync_tree,
  FileControl.sync_filesystem,
  accounts.group_id,
  accounts.groups_of_users,
]

claim before file_details.set_metadata(
  modified: modified,
  accessed: accessed,
  user: user,
  group: group,
) {
  modified is none and accessed is none and user is none and group is none
}

// A mode is only ever set for an approved step. The claims in src/changes.stet say which, and when.
claim never uses file_details.set_metadata except [changes.take_step, changes.take_back]
claim never uses changes.take_step except [changes.carry_out]
claim never uses changes.take_back except [changes.carry_out]

const all_met: u8 = 0
const some_refused: u8 = 1
const could_not_start: u8 = 2
const stopped_partway: u8 = 3

fn show(top_path: Path, group: Int) -> u8 {
  tree = scan.read_tree(io.Folder.open_to_read(top_path))
  io.write_stdout(report.barrier(approach.find_barrier(top_path, group)))
  io.write_stdout(report.current_access(tree, group))
  all_met
}

fn plan(top_path: Path, job: Job) -> u8 {
  claim never uses files except [files.read, accounts.groups_of_users]

  proposal = proposals.make(io.Folder.open_to_read(top_path), job)
  barrier = approach.find_barrier(top_path, job.group)
  steps = proposal.approved.steps
  for step in steps.tightenings + steps.openings {
    io.write_stdout(report.step(proposal.approved.tree, step))
  }

  conclude(proposal, barrier)
}

fn apply(top_path: Path, job: Job) -> u8 {
  // An error that's passed on has changed nothing, and a run that didn't finish says so.
  claim if fails { changes.carry_out never called }
  claim if succeeds { result == stopped_partway or changes.carry_out returned _ }
  claim before changes.carry_out(approved: approved) {
    last proposals.make(job: job) returned made and identical(made.approved, approved)
  }

  top_folder = io.Folder.open_to_edit(top_path)

  // One run's opening is only safe if no other run is opening what this one has tightened.
  _lock = top_folder.lock(wait: 0s) catch io.Error { reason: :busy, .. } {
    fail error.other("the tree is locked by another run")
  }

  proposal = proposals.make(top_folder, job)
  barrier = approach.find_barrier(top_path, job.group)
  {
    changes.carry_out(top_folder, proposal.approved)
    conclude(proposal, barrier)
  } catch e {
    io.report(stopped_partway, "open-only: stopped partway, and can be run again: {e}")
  }
}

fn conclude(proposal: Proposal, barrier: Barrier?) -> u8 {
  io.write_stdout(report.findings(proposal) + report.barrier(barrier))
  is_blocked = barrier is not none and not proposal.approved.plan.outcomes.is_empty()
  if proposal.meets_every_request() and not is_blocked { all_met } else { some_refused }
}

fn read_job(list_path: Path?, group: Int, sharing: Sharing) -> Job {
  paths = papers.parse(io.reader_or_stdin(list_path).read_all())
  Job { group, paths, allows_others: sharing.allow_others, operator: accounts.operator() }
}

fn run(options: Options) -> u8 {
  group = accounts.group_id(options.group)
  match options.command {
    :show(tree) => show(tree.path(), group)
    :plan(tree, list, sharing) => plan(tree.path(), read_job(list.path(), group, sharing))
    :apply(tree, list, sharing) => apply(tree.path(), read_job(list.path(), group, sharing))
  }
}

fn main() -> u8 {
  options = cli.read<Options>("open-only") catch e { return cli.report(e) }
  run(options) catch e { io.report(could_not_start, "open-only: {e}") }
}
