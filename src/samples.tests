// Builds small trees for the tests of other modules.
import io
import system { Disk, FakeDisk, Fs }
import unix { FileControl, FileInfo }
import ./descent
import ./nesting { Level }
import ./tree { Tree }

// Lays out levels, each at `route` in the last. A level is words such as "parts/hull=v1", and a
// word with no "=" is an empty folder. Returns the words for the whole nest.
pub fn nested(route: Str, levels: [Str]) -> Text {
  var words = List<Text>()
  for number, level in levels {
    for word in level.words() { words.push("{route}/".repeat(number) + word) }
  }

  words.join(" ")
}

// Returns the words for the same files, once they're put in the folder at `path`.
pub fn in_folder(path: Str, words: Str) -> Text {
  words.words().map(word => "{path}/{word}").join(" ")
}

// A copy that's put at `route` inside one of the levels that were made before it.
pub data Branch<R, T> { inside: u8, route: R, holds: T }

// Returns what each level of a branching nest holds, by its whole path, such as "old/may/".
pub fn branching_nest<R, T: Copy>(
  top: T,
  branches: [Branch<R, T>],
  path_of: fn(R) -> Str,
) -> Map<Text, T> {
  var levels = Map<Text, T>.of_pairs([("", top)])
  for branch in branches {
    outer = levels.keys()[branch.inside % levels.size]
    levels["{outer}{path_of(branch.route)}/"] = branch.holds
  }

  levels
}

// Returns the whole path of each level that was found, in the same form.
pub fn tops_of(levels: [Level]) -> List<Text> {
  var tops = List<Text>()
  for level in levels {
    tops.push(if level.outer is some(outer) { "{tops[outer]}{level.route.join("/")}/" } else { "" })
  }

  tops
}

pub fn put_ship(edit disk: FakeDisk, words: Str) {
  disk.folders["ship"] = true
  for word in words.words() {
    match word.cut('=') {
      (path, some(text)) => disk.write_file("ship/{path}", text)
      (path, none) => disk.folders["ship/{path}"] = true
    }
  }
}

// `denied` are the paths of any files and folders that can't be opened.
pub fn tree_of(words: Str, denied: [Text] = []) -> Tree {
  var disk = FakeDisk.new()
  put_ship(edit disk, words)
  disk.denied = denied.map(path => "ship/{path}")
  with Fs, Disk, FileInfo, FileControl = take disk {
    descent.descend(io.Folder.open_to_read("ship"), 8)
  }
}
