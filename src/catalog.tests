import file_details
import io
import system { Disk, FakeDisk, Fs }
import unix { FileControl, FileInfo }
import ./descent
import ./tree { File }

with Fs, Disk, FileInfo, FileControl = FakeDisk.new()

fn files_of_ship() -> Map<Text, File> {
  descent.descend(io.Folder.open_to_read("ship"), 1).folders[0].files
}

// Sizes on both sides of where a piece ends.
table Length | bytes: Int {
  empty      | 0
  short      | 1
  almost     | piece_bytes - 1
  one_piece  | piece_bytes
  over       | piece_bytes + 1
  two_pieces | 2 * piece_bytes
}

test "two files get one id exactly when their bytes are the same" {
  first = List.filled(each(Length.all).bytes, u8(0))
  var second = List.filled(each(Length.all).bytes, u8(0))
  if each(false, true) and not second.is_empty() { second[second.size - 1] = 1 }
  Fs.files["ship/a"] = first
  Fs.files["ship/b"] = second

  files = files_of_ship()
  expect files["a"] is :compared(a) and files["b"] is :compared(b) and (a == b) == (first == second)
}

test "files with the same size and hash are still told apart" {
  (hull, twin) = ("hull of titanium", "000299705K9KTp8l")
  expect xxh.xxh64(hull) == xxh.xxh64(twin)
  for (name, text) in [("a", hull), ("b", twin), ("c", hull), ("d", twin)] {
    Fs.files["ship/{name}"] = copy text.bytes
  }

  files = files_of_ship()
  expect files["a"] != files["b"] and files["a"] == files["c"] and files["b"] == files["d"]
}

test "a link equals a link with the same target, and never a file" {
  Fs.files["ship/hull"] = copy "hull".bytes
  file_details.make_symlink("hull", "ship/a")
  file_details.make_symlink("hull", "ship/b")
  file_details.make_symlink("keel", "ship/c")
  files = files_of_ship()
  expect files["a"] == files["b"] and files["a"] != files["c"] and files["a"] != files["hull"]
}

test "a pipe and a file that can't be read aren't compared" {
  Fs.files["ship/secret"] = []
  file_details.chmod("ship/secret", 0)
  file_details.make_pipe("ship/pipe", 0o600)
  files = files_of_ship()
  expect files["secret"] == :unchecked(:unreadable(:denied))
  expect files["pipe"] == :unchecked(:special)
}

test "a file that ends before its size isn't compared" {
  Fs.files["ship/hull"] = copy "hull".bytes
  Disk.read_at.answer_next(:ok(2))
  expect files_of_ship()["hull"] == :unchecked(:unreadable(:changed))
}

test "an original that has changed no longer counts as a copy" {
  for name in ["a", "b"] { Fs.files["ship/{name}"] = copy "hull".bytes }
  top = io.Folder.open_to_read("ship").into_handle()
  var found = Tree.new("ship", disk.identity_of(top))
  var open = Handles.new(top, 1), catalog = Catalog.new()
  first = catalog.identify_file(edit found, edit open, found.top(), "a")

  io.save("ship/a", "keel")
  expect catalog.identify_file(edit found, edit open, found.top(), "b") != first
  expect found.folders[0].files["a"] == :unchecked(:unreadable(:changed))
}
