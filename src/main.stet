// untangle FOLDER
//
// Surveys a project that was copied into itself, and prints which levels hold work of their own.
import cli
import io
import unix { Process }
import ./descent
import ./handles
import ./report
import ./survey { Survey }

// Surveys a project that was copied into itself, and finds the work that's unique to each level.
// It changes nothing.
data Options { folder: cli.File }

Options is cli.Cli { folder as "FOLDER" }

// If the system won't tell its limit, one folder at a time always works.
fn handle_capacity() -> handles.Capacity {
  if Process.resource_limit(:files) is :ok(soft, _) { handles.capacity_for(soft) } else { 1 }
}

fn main() -> u8 {
  // The survey changes nothing.
  claim never uses files except [files.read]

  options = cli.read<Options>("untangle") catch e { return cli.report(e) }
  tree = descent.descend(io.Folder.open_to_read(options.folder.path()), handle_capacity()) catch e {
    return io.report(2, "untangle: {e}")
  }

  found = Survey.of(tree)
  io.with_stdout(print => print(report.report(found))) catch e {
    return io.report(3, "untangle: the report is incomplete: {e}")
  }

  if found.is_complete() { 0 } else { 1 }
}
