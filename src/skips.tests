import ./nesting
import ./samples { in_folder, nested, tops_of, tree_of }

// Returns the whole path of each file that's skipped.
fn skipped_in(words: Str, names: [Text], denied: [Text] = []) -> List<Text> {
  found = tree_of(words, denied)
  skips = Skips.find(found, nesting.find_levels(found).levels, Set.of(names))
  var paths = List<Text>(), skipped = List<Text>()
  for id: FolderId, folder in found.folders {
    path = if folder.parent is some(parent) { "{paths[Int(parent)]}{folder.name}/" } else { "" }
    for name, _ in folder.files {
      if skips.status_of(id, name) is :skipped { skipped.push(path + name) }
    }

    paths.push(path)
  }

  skipped.sorted()
}

test "a name takes a file, or all that's in a folder, at any depth" {
  words = "hull=1 cache=2 art/cache/a=3 art/cache/far/down/b=4 art/logo=5 parts/tmp=6"
  expect skipped_in(words, ["cache"]) == ["art/cache/a", "art/cache/far/down/b", "cache"]
  expect skipped_in(words, ["down", "tmp"]) == ["art/cache/far/down/b", "parts/tmp"]
  expect skipped_in(words, []) == []
}

test "only a whole name matches, byte for byte" {
  name = each("hul", "ull", "Hull", "h*", "h?ll", "hull ", "hull.txt", "part")
  expect skipped_in("hull=1 parts/hull=2", [name]) == []
}

test "a path begins below the top of its own level" {
  level = "a=1 b=2 c=3 backup/notes=4"
  words = nested("backup/ship", [level, level])
  expect skipped_in(words, ["ship"]) == []
  expect skipped_in(words, ["backup"]) == ["backup/notes", "backup/ship/backup/notes"]
}

type Name = ship | old
type Route = List<Name> where 1 <= it.size <= 3
type Rest = List<Name> where it.size <= 2
type Kind = file | unreadable_file | folder | locked_folder | whole_copy

// Something whose path is the backups' route, up to three times over, and then `rest`.
data Entry { repeats: u8, rest: Rest, kind: Kind }
type Entries = List<Entry> where it.size <= 8

test "the names that lead to a backup skip nothing in it, whether or not it's a level" (
  names: Route,
  entries: Entries,
  skipped: Name,
) {
  route = names.map(name => "{name}").join("/")
  same = "a=1 b=2 c=3 d=4 e=5"
  var kinds = Map<Text, Kind>.of_pairs([(route, :whole_copy)])
  for entry in entries {
    steps = List.filled(1 + entry.repeats % 3, route) + entry.rest.map(name => "{name}")
    kinds[steps.join("/")] = entry.kind
  }

  var words = "{same}", denied = List<Text>(), paths = List<Text>()
  for path, kind in kinds {
    is_leaf = not kinds.any((other, _) => other.starts_with("{path}/"))
    if kind is :whole_copy {
      words += " " + in_folder(path, same)
      paths += same.words().map(word => "{path}/{word.cut('=').0}")
    } else if kind is :folder or not is_leaf {
      words += " {path}/sketch{paths.size}={path}"
      paths.push("{path}/sketch{paths.size}")
    } else {
      words += if kind is :locked_folder { " {path}" } else { " {path}={path}" }
      paths.push(path)
      if kind is not :file { denied.push(path) }
    }
  }

  levels = nesting.find_levels(tree_of(words, denied)).levels
  tops = tops_of(levels)
  expected = paths.filter(path => {
    number = tops.find_last_where(top => path.starts_with(top)) else panic("level 0 has it")
    whole = if kinds.get(path) is some(:locked_folder) { "{path}/" } else { path }
    var rest = whole.trim_prefix(tops[number])
    while rest.strip_prefix("{levels[number].route.join("/")}/") is some(after) { rest = after }
    rest.split('/').has(skipped.name)
  })

  expect skipped_in(words, [skipped.name], denied) == expected.sorted()
}
