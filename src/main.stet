// untangle FOLDER [--skip NAME]... [--rescue OUT]
//
// Surveys a project that was copied into itself, and prints which levels hold work of their own, or
// copies that work out.
import cli
import io
import unix { Process }
import ./descent
import ./handles { Handles }
import ./out { Out }
import ./refusal
import ./report
import ./rescue
import ./survey { Survey }

// Surveys a project that was copied into itself, and finds the work that's unique to each level.
// It never changes the project.
data Options {
  folder: cli.File,
  rescue: cli.File?,  // copy that work to the new folder OUT, and say which folders can then go
  skip: List<cli.AnyText>,  // don't count files or folders with this name as work
}
  where skip.all(name => is_name(name.text())),
    "--skip takes one name, with no slash, and not an empty one, . or .."

Options is cli.Cli {
  folder as "FOLDER", rescue as "--rescue OUT", skip as "--skip NAME"
}

fn is_name(text: Str) -> Bool { text is not "" | "." | ".." and not text.has('/') }

data Answer { report: Text, is_complete: Bool }

// If the system won't tell its limit, one folder at a time always works.
fn handle_capacity() -> handles.Capacity {
  if Process.resource_limit(:files) is :ok(soft, _) { handles.capacity_for(soft) } else { 1 }
}

fn run_survey(folder: Path, skipped: Set<Text>) -> Answer {
  found = Survey.of(descent.descend(io.Folder.open_to_read(folder), handle_capacity()), skipped)
  Answer { report: report.report(found), is_complete: found.is_complete() }
}

fn run_rescue(folder: Path, out: cli.File, skipped: Set<Text>) -> Answer {
  // It writes only by making OUT, once that's known to be outside the project, and saving in it.
  claim never uses files except [files.read, Out.make, Out.save, Out.end]
  claim before Out.make(path) { path == out.path() and refusal.check_outside returned _ }

  // A refusal has made nothing.
  claim if fails { Out.make never returned _ }

  top = io.Folder.open_to_read(folder)
  refusal.check_early(out.setting(), folder)
  found = Survey.of(descent.descend(top, handle_capacity(), :rescue), skipped)
  refusal.check_outside(out.setting(), found.tree)

  var sources = Handles.new(io.Folder.open_to_read(folder).into_handle(), handle_capacity())
  attempts = rescue.rescue(found, edit sources, Out.make(out.path()))
  Answer {
    report: report.rescue_report(found, attempts),
    is_complete: found.is_complete() and attempts.all(each => each.outcome is :rescued),
  }
}

fn main() -> u8 {
  // Without --rescue, nothing is written.
  claim never uses files except [files.read, run_rescue]
  claim before run_rescue(_, given, _) {
    any cli.read<Options>(_, _, _, _, _) returned options {
      options.rescue is some(named) and identical(named, given)
    }
  }

  options = cli.read<Options>("untangle") catch e { return cli.report(e) }
  folder = options.folder.path()
  skipped = Set.of(options.skip.map(name => name.text()))
  answer = {
    if options.rescue is some(out) {
      run_rescue(folder, out, skipped)
    } else {
      run_survey(folder, skipped)
    }
  } catch e {
    return io.report(2, "untangle: {e}")
  }

  io.with_stdout(print => print(answer.report)) catch e {
    return io.report(3, "untangle: the report is incomplete: {e}")
  }

  if answer.is_complete { 0 } else { 1 }
}
