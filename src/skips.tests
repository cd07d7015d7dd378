import ./nesting
import ./samples { nested, tree_of }

// Returns the whole path of each file that's skipped.
fn skipped_in(words: Str, names: [Text]) -> List<Text> {
  found = tree_of(words)
  skips = Skips.find(found, nesting.find_levels(found).levels, Set.of(names))
  var paths = List<Text>(), skipped = List<Text>()
  for id: FolderId, folder in found.folders {
    path = if folder.parent is some(parent) { "{paths[Int(parent)]}{folder.name}/" } else { "" }
    for name, _ in folder.files {
      if skips.takes(id, name) { skipped.push(path + name) }
    }

    paths.push(path)
  }

  skipped.sorted()
}

test "a name takes a file, or all that's in a folder, at any depth" {
  words = "hull=1 cache=2 art/cache/a=3 art/cache/far/down/b=4 art/logo=5 parts/tmp=6"
  expect skipped_in(words, ["cache"]) == ["art/cache/a", "art/cache/far/down/b", "cache"]
  expect skipped_in(words, ["down", "tmp"]) == ["art/cache/far/down/b", "parts/tmp"]
  expect skipped_in(words, []) == []
}

test "only a whole name matches, byte for byte" {
  name = each("hul", "ull", "Hull", "h*", "h?ll", "hull ", "hull.txt", "part")
  expect skipped_in("hull=1 parts/hull=2", [name]) == []
}

test "a path begins below the top of its own level" {
  level = "a=1 b=2 c=3 backup/notes=4"
  words = nested("backup/ship", [level, level])
  expect skipped_in(words, ["ship"]) == []
  expect skipped_in(words, ["backup"]) == ["backup/notes", "backup/ship/backup/notes"]
}
