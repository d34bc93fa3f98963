// The command line, and the order in which each command does its work.
import cli
import io
import ./accounts
import ./report
import ./scan

// Sets modes so that a group can read exactly a chosen set of files.
data Options {
  group: Text,  // the group that's to read, by name or number
  command: Command,
}

type Command =
  | show(tree: cli.File)  // print what the group can read now

Options is cli.Cli { group as "-g --group GROUP", command as "COMMAND" }

const could_not_start: u8 = 2

fn show(top_path: Path, group: Int) -> u8 {
  tree = scan.read_tree(io.Folder.open_to_read(top_path))
  io.write_stdout(report.current_access(tree, group))
  0
}

fn run(options: Options) -> u8 {
  group = accounts.group_id(options.group)
  match options.command {
    :show(tree) => show(tree.path(), group)
  }
}

fn main() -> u8 {
  options = cli.read<Options>("open-only") catch e { return cli.report(e) }
  run(options) catch e { io.report(could_not_start, "open-only: {e}") }
}
