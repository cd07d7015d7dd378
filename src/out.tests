import system { FakeDisk, FileTime }
import unix { FileInfo }

with Fs, Disk, FileInfo, FileControl = FakeDisk.new()

fn details_with(bits: disk.Bits = 0o644) -> disk.Details {
  disk.Details {
    bits,
    modified: FileTime.from_seconds(-5, 123),
    accessed: FileTime.from_seconds(9),
  }
}

fn Out.put(self, path: Str, text: Str) {
  var folders = path.split('/').list()
  name = folders.pop() else panic("a path has a name")
  @save(folders, name, details_with(), add => add(text))
}

fn all_in_out() -> List<Text> { io.walk("saved", _ => true).map(entry => entry.name) }

fn metadata(path: Path) -> unix.Metadata {
  file_details.metadata(path, false) else panic("it was just made")
}

test "a file gets its pieces, its time and its bits, in private folders, whatever the umask" {
  Fs.default_umask = each(0, 0o077, 0o777)
  details = details_with(each(0o444, 0o777, 0o751, 0))
  Out.make("saved")
    .save(["a", "b"], "hull", details, add => for piece in ["st", "eel"] { add(piece) })

  expect Fs.files["saved/a/b/hull"] == "steel".bytes
  expect metadata("saved/a/b/hull").mode == details.bits
  expect metadata("saved/a/b/hull").modified == details.modified
  expect metadata(each("saved", "saved/a", "saved/a/b")).mode == 0o700
}

test "neither OUT nor a file in it replaces anything" {
  out = Out.make("saved")
  out.put("a/hull", "steel")
  expect Out.make("saved") fails io.Error { reason: :exists, .. }
  expect out.put("a/hull", "tin") fails Unwritable { reason: :exists }
  expect all_in_out() == ["a", "a/hull"] and io.read_text("saved/a/hull") == "steel"
}

const last_call = 40

test "an OUT that couldn't be finished isn't left" {
  call = each(0..=last_call)
  Fs.failing_calls = [call]
  was_made = {
    _ = Out.make("saved")
    true
  } catch _ {
    false
  }

  if call == last_call { expect Fs.failing_calls != [] }  // So no call was left out.
  Fs.failing_calls = []
  expect io.exists("saved") == was_made
}

test "a link that has taken the new OUT's place isn't used" {
  io.make_folders("ship")
  file_details.make_symlink("ship", "saved")
  Fs.mkdir.answer_next(:done)
  FileControl.chmod_in.answer_next(:done)
  expect Out.make(each("saved", "./saved")) fails io.Error { reason: :changed, .. }
  expect io.exists("saved")
}

test "a path may be longer than the system takes, and a name as long" {
  name = "n".repeat(255)
  path = "{name}/".repeat(20)
  out = Out.make("saved")
  for last in [name[..], draft_name] { out.put(path + last, "steel") }
  expect Fs.files.keys().sorted() == ["saved/{path}{name}", "saved/{path}{draft_name}"]
}

test "a file whose source fails halfway leaves nothing" {
  expect Out.make("saved").save(["a"], "hull", details_with(), add => {
    add("st")
    fail FsError.changed
  }) fails FsError.changed

  expect all_in_out() == []
}

test "whichever call fails, a file is either on the disk or has left no trace" {
  out = Out.make("saved")
  out.put("a/keel", "oak")
  (call, first) = (each(0..=last_call), each("a", "b"))
  Fs.failing_calls = [call]
  was_saved = {
    out.put("{first}/c/hull", "steel")
    true
  } catch _ {
    false
  }

  if call == last_call { expect Fs.failing_calls != [] }  // So no call was left out.

  Fs.failing_calls = []
  out.put("d/mast", "pine")
  if was_saved {
    Disk.restart(each(0..3))
    expect io.read_text("saved/{first}/c/hull") == "steel"
  } else {
    expect all_in_out() == ["a", "a/keel", "d", "d/mast"]
  }
}
