import file_details
import io
import system { Disk, FakeDisk, FileTime, Fs }
import unix { FileControl, FileInfo }
import ./descent
import ./samples { nested }

with Fs, Disk, FileInfo, FileControl = FakeDisk.new()

// Makes a project with one backup, which has these files as its own work.
fn back_up(work: Str) {
  for word in nested("ship", ["x=1 y=2", "x=1 y=2 {work}"]).words() {
    (path, some(text)) = word.cut('=') else panic("each word is a file")
    Fs.write_file("ship/{path}", text)
  }
}

fn survey_ship() -> Survey {
  Survey.of(descent.descend(io.Folder.open_to_read("ship"), 8, :rescue))
}

fn outcomes_of(found: Survey, out: Out) -> List<Outcome> {
  var open = Handles.new(io.Folder.open_to_read("ship").into_handle(), 8)
  rescue(found, edit open, out).map(each => each.outcome)
}

fn files_in_out() -> List<Text> {
  Fs.files.keys().filter(path => path.starts_with("saved/")).sorted()
}

test "a rescued file has the original's bytes, time and bits, but no set-user-ID bit" {
  back_up("")
  bytes = List.filled_by(each(0, 1, piece_bytes, piece_bytes + 1), at => u8(at % 251))
  modified = FileTime.from_seconds(1000, 7)
  Fs.files["ship/ship/parts/hull"] = bytes
  file_details.chmod("ship/ship/parts/hull", 0o4571)
  file_details.set_times("ship/ship/parts/hull", modified, FileTime.from_seconds(2000))

  expect outcomes_of(survey_ship(), Out.make("saved")) == [:rescued]
  expect Fs.files["saved/level-1/parts/hull"] == bytes
  expect file_details.metadata("saved/level-1/parts/hull", false) is some(saved)
    and (saved.mode, saved.modified, saved.links) == (0o571, modified, 1)
}

test "a link is saved as its target's text, which only its owner may read or write" {
  back_up("")
  Fs.write_file("diary", "secret")
  file_details.make_symlink("../../diary", "ship/ship/link")
  expect outcomes_of(survey_ship(), Out.make("saved")) == [:rescued]
  expect io.stat_no_follow("saved/level-1/link")?.kind == :file
  expect io.read_text("saved/level-1/link") == "../../diary"
  expect file_details.metadata("saved/level-1/link", false)?.mode == 0o600
}

type Change = rewritten | removed | made_a_link

test "a file that has changed since the survey isn't rescued, and its twin still is" {
  back_up("a=tin b=tin")
  found = survey_ship()
  Fs.time += 1_000_000_000  // The fake disk's clock doesn't move by itself.
  reason: FsError = match each(Change.all) {
    :rewritten => {
      io.open_to_write("ship/ship/b").write_at(0, each("tin", "oak"))
      :changed
    }
    :removed => {
      io.remove("ship/ship/b")
      :missing
    }
    :made_a_link => {
      io.remove("ship/ship/b")
      file_details.make_symlink("a", "ship/ship/b")
      :denied
    }
  }

  expect outcomes_of(found, Out.make("saved")) == [:rescued, :unreadable(reason)]
  expect files_in_out() == ["saved/level-1/a"]
}

test "a link that has changed since the survey isn't rescued" {
  back_up("")
  file_details.make_symlink("x", "ship/ship/link")
  found = survey_ship()
  io.remove("ship/ship/link")
  if each(false, true) {
    file_details.make_symlink("y", "ship/ship/link")
  } else {
    io.save("ship/ship/link", "x")
  }

  expect outcomes_of(found, Out.make("saved")) == [:unreadable(:changed)]
  expect io.list_names("saved") == []
}

test "a file that doesn't fit doesn't stop a smaller one" {
  back_up("a={"steel".repeat(10_000)} b=tin")
  Fs.free_bytes = 20_000
  expect outcomes_of(survey_ship(), Out.make("saved")) == [:unwritable(:full), :rescued]
  expect files_in_out() == ["saved/level-1/b"]
}

test "running out of open files while writing closes a folder and tries again" {
  back_up("a=tin parts/b=oak")
  (found, out) = (survey_ship(), Out.make("saved"))
  for answer in [Disk.write_at.done, :failed(:too_many)] { Disk.write_at.answer_next(answer) }
  expect outcomes_of(found, out) == [:rescued, :rescued]
  expect io.read_text("saved/level-1/parts/b") == "oak"
}
