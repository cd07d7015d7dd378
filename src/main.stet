// untangle FOLDER
//
// Surveys a project that was copied into itself, and prints which levels hold work of their own.
import cli
import io
import unix { Process }
import ./descent
import ./handles
import ./nesting

// Surveys a project that was copied into itself, and finds the work that's unique to each level.
// It changes nothing.
data Options { folder: cli.File }

Options is cli.Cli { folder as "FOLDER" }

// If the system won't tell its limit, one folder at a time always works.
fn handle_capacity() -> handles.Capacity {
  if Process.resource_limit(:files) is :ok(soft, _) { handles.capacity_for(soft) } else { 1 }
}

fn main() -> u8 {
  options = cli.read<Options>("untangle") catch e { return cli.report(e) }
  tree = descent.descend(io.Folder.open_to_read(options.folder.path()), handle_capacity()) catch e {
    return io.report(2, "untangle: {e}")
  }

  files = tree.folders.sum(folder => folder.files.size)
  Console.print("{tree.folders.size} folders, {files} files, {tree.contents.size} distinct")
  Console.print("{nesting.find_levels(tree).levels.size} levels")
  0
}
