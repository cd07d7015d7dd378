// Builds small trees for the tests of other modules.
import io
import system { Disk, FakeDisk, Fs }
import unix { FileControl, FileInfo }
import ./descent
import ./tree { Tree }

// Lays out levels, each at `route` in the last. A level is words such as "parts/hull=v1", and a
// word with no "=" is an empty folder. Returns the words for the whole nest.
pub fn nested(route: Str, levels: [Str]) -> Text {
  var words = List<Text>()
  for number, level in levels {
    for word in level.words() { words.push("{route}/".repeat(number) + word) }
  }

  words.join(" ")
}

pub fn put_ship(edit disk: FakeDisk, words: Str) {
  disk.folders["ship"] = true
  for word in words.words() {
    match word.cut('=') {
      (path, some(text)) => disk.write_file("ship/{path}", text)
      (path, none) => disk.folders["ship/{path}"] = true
    }
  }
}

// `denied` are the paths of any files and folders that can't be opened.
pub fn tree_of(words: Str, denied: [Text] = []) -> Tree {
  var disk = FakeDisk.new()
  put_ship(edit disk, words)
  disk.denied = denied.map(path => "ship/{path}")
  with Fs, Disk, FileInfo, FileControl = take disk {
    descent.descend(io.Folder.open_to_read("ship"), 8)
  }
}
