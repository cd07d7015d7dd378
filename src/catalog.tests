import file_details
import io
import system { Disk, FakeDisk, Fs }
import unix { FileControl, FileInfo }
import ./descent
import ./tree { File }

with Fs, Disk, FileInfo, FileControl = FakeDisk.new()

fn files_of_ship() -> Map<Text, File> {
  descent.descend(io.Folder.open_to_read("ship"), 1).folders[0].files
}

fn fingerprint_in_ship(name: Str) -> Fingerprint {
  var buffer = List.filled(piece_bytes, u8(0))
  fingerprint_of(disk.open_file(io.Folder.open_to_read("ship").handle, name), edit buffer)
}

// Sizes on both sides of where a piece ends.
table Length | bytes: Int {
  empty      | 0
  short      | 1
  almost     | piece_bytes - 1
  one_piece  | piece_bytes
  over       | piece_bytes + 1
  two_pieces | 2 * piece_bytes
}

test "two files get one id exactly when their bytes are the same" {
  first = List.filled(each(Length.all).bytes, u8(0))
  var second = List.filled(each(Length.all).bytes, u8(0))
  if each(false, true) and not second.is_empty() { second[second.size - 1] = 1 }
  Fs.files["ship/a"] = first
  Fs.files["ship/b"] = second

  files = files_of_ship()
  expect files["a"] is :compared(a) and files["b"] is :compared(b) and (a == b) == (first == second)
}

test "files with the same size and hash are still told apart" {
  (hull, twin) = ("hull of titanium", "000299705K9KTp8l")
  expect xxh.xxh64(hull) == xxh.xxh64(twin)
  for (name, text) in [("a", hull), ("b", twin), ("c", hull), ("d", twin)] {
    Fs.files["ship/{name}"] = copy text.bytes
  }

  files = files_of_ship()
  expect files["a"] != files["b"] and files["a"] == files["c"] and files["b"] == files["d"]
}

// Returns zeros, but for a change in the 40 bytes from `at` that leaves their hash as it was.
// XXH64 multiplies each word by a prime, so a word that holds the prime's inverse, with the right
// sign, flips just one bit of its state. The top bit of the word 32 bytes on flips that back.
fn twin_of_zeros(size: Size, at: Size) -> List<u8> {
  inverse: u32 = 0x168d4baf
  zeros = List.filled(size, u8(0))
  for word in [inverse, 0 -% inverse] {
    var twin = copy zeros
    for offset, byte in word.le_bytes() { twin[at + 4 + offset] = byte }
    twin[at + 39] = 0x80
    if xxh.xxh64(twin) == xxh.xxh64(zeros) { return twin }
  }

  panic("one of the two signs always fits")
}

test "long files with the same hash are told apart, wherever they differ" {
  size = 3 * piece_bytes + each(0, 64)
  at = each(0, piece_bytes - 64, piece_bytes, 2 * piece_bytes + 4096, size - 64)
  (zeros, twin) = (List.filled(size, u8(0)), twin_of_zeros(size, at))
  for (name, bytes) in [("a", zeros), ("b", twin), ("c", zeros), ("d", twin)] {
    Fs.files["ship/{name}"] = bytes
  }

  expect fingerprint_in_ship("a") == fingerprint_in_ship("b")
  files = files_of_ship()
  expect files.all((_, file) => file is :compared(_))
  expect files["a"] != files["b"] and files["a"] == files["c"] and files["b"] == files["d"]
}

test "a link equals a link with the same target, and never a file" {
  Fs.files["ship/hull"] = copy "hull".bytes
  file_details.make_symlink("hull", "ship/a")
  file_details.make_symlink("hull", "ship/b")
  file_details.make_symlink("keel", "ship/c")
  files = files_of_ship()
  expect files["a"] == files["b"] and files["a"] != files["c"] and files["a"] != files["hull"]
}

test "links whose targets aren't UTF-8 are told apart" {
  io.make_folders("ship")
  for name in ["a", "b"] { file_details.make_symlink("hull", "ship/{name}") }
  FileInfo.read_link_in.answer_next(:ok([0xfe]))
  FileInfo.read_link_in.answer_next(:ok([0xff]))
  files = files_of_ship()
  expect files["a"] is :compared(a) and files["b"] is :compared(b) and a != b
}

test "a link that can't be read isn't compared" {
  io.make_folders("ship")
  file_details.make_symlink("hull", "ship/a")
  FileInfo.read_link_in.answer_next(:failed(:other))
  expect files_of_ship()["a"] == :unchecked(:unreadable(:other))
}

test "a file isn't compared if any look at its stamp fails" {
  Fs.files["ship/hull"] = copy "hull".bytes
  metadata = file_details.metadata("ship/hull", false) else panic("it was just made")
  if each(false, true) { FileInfo.stat_of.answer_next(:ok(metadata)) }
  FileInfo.stat_of.answer_next(:failed(:other))
  expect files_of_ship()["hull"] == :unchecked(:unreadable(:other))
}

test "a pipe and a file that can't be read aren't compared" {
  Fs.files["ship/secret"] = []
  file_details.chmod("ship/secret", 0)
  file_details.make_pipe("ship/pipe", 0o600)
  files = files_of_ship()
  expect files["secret"] == :unchecked(:unreadable(:denied))
  expect files["pipe"] == :unchecked(:special)
}

test "a file that ends before its size isn't compared" {
  Fs.files["ship/hull"] = copy "hull".bytes
  Disk.read_at.answer_next(:ok(2))
  expect files_of_ship()["hull"] == :unchecked(:unreadable(:changed))
}

test "an original that has changed no longer counts as a copy" {
  for name in ["a", "b"] { Fs.files["ship/{name}"] = copy "hull".bytes }
  top = io.Folder.open_to_read("ship").into_handle()
  var found = Tree.new("ship", disk.identity_of(top))
  var open = Handles.new(top, 1), catalog = Catalog.new()
  first = catalog.identify_file(edit found, edit open, found.top(), "a")

  io.save("ship/a", "keel")
  expect catalog.identify_file(edit found, edit open, found.top(), "b") != first
  expect found.folders[0].files["a"] == :unchecked(:unreadable(:changed))
}

test "only a rescue keeps stamps, and it keeps a copy's too" {
  for name in ["a", "b"] { Fs.files["ship/{name}"] = copy "hull".bytes }
  purpose = each(Purpose.all)
  found = descent.descend(io.Folder.open_to_read("ship"), 1, purpose)
  stamp = disk.open_file(io.Folder.open_to_read("ship").handle, "b").stamp
  match purpose {
    :survey => expect found.stamps.is_empty()
    :rescue => expect found.stamps.size == 2 and found.stamps[(found.top(), "b")] == stamp
  }
}

test "a rescue compares a deep file with its latest copy, and a survey with its first" {
  (purpose, depth) = (each(Purpose.all), each(short_trip, short_trip + 1))
  for name in ["a", "b", "c"] {
    Fs.files["ship/{"n/".repeat(depth)}{name}"] = copy "hull".bytes
  }

  files = descent.descend(io.Folder.open_to_read("ship"), 1, purpose).folders[depth].files
  expect files["a"] is :compared(_) and files["a"] == files["b"] and files["a"] == files["c"]

  readings = Disk.open.calls.count(call => call.args.at is :below(_, name) and name == "a".bytes)
  expect readings == if purpose is :rescue and depth > short_trip { 2 } else { 3 }
}
