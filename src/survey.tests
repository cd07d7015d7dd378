// Checks the whole survey against plain models, which work on whole paths and whole contents.
import io
import system { Disk, FakeDisk, Fs }
import unix { FileControl, FileInfo }
import ./descent
import ./report
import ./samples { nested, put_ship, tops_of, tree_of }
import ./versions

// There are few of each, so that levels often have the same ones.
type Material = steel | tin | oak
type Route = ship | old
data Generation { hull: Material?, engines: Material? }

fn Generation.files(self) -> List<(Text, Text)> {
  var files: List<(Text, Text)> = [("readme", "hello"), ("parts/list", "bolts")]
  if @hull is some(material) { files.push(("hull", material.name)) }
  if @engines is some(material) { files.push(("parts/engines", material.name)) }
  files
}

fn Generation.has(self, text: Str) -> Bool { @files().any(((_, each)) => each == text) }

test "a nest's verdicts and versions match a plain model" (
  top: Generation,
  copies: List<Generation>,
  first: Route,
  rest: Route?,
) {
  levels = [top] + copies.first_items(8)
  route = if rest is some(name) { "{first}/{name}" } else { "{first}" }
  words = levels.map(level => level.files().map(((path, text)) => "{path}={text}").join(" "))
  found = Survey.of(tree_of(nested(route, words.map(each => each[..]))))

  var expected = List<Verdict>()
  for number, level in levels {
    is_redundant = level.files().all(((_, text)) => levels[..number].any(above => above.has(text)))
    expected.push(if is_redundant { :redundant } else { :kept })
  }

  expect found.verdicts == expected
  for number, can_go in found.is_removable { expect can_go == not expected[number..].has(:kept) }

  var listed = 0
  for history in versions.histories_of(found, versions.homes_of(found)) {
    path = found.paths.names(history.path).join("/")
    for version in history.versions {
      (_, text) = levels[version.levels[0]].files().first_where(((each, _)) => each == path)
        else panic("the level has no such file")
      for number, level in levels {
        expect version.levels.has(number) == level.files().has((path, text))
      }

      expect expected[version.kept.level] is :kept and version.kept.level <= version.levels[0]
      expect levels[version.kept.level].files()
        .has((found.paths.names(version.kept.path).join("/"), text))
      listed += version.levels.size
    }
  }

  expect listed == levels.sum(level => level.files().size)
}

// Pretends to throw away all that the survey allows, and expects every content to be left.
fn expect_nothing_lost(found: Survey, words: Str) {
  roots = tops_of(found.nest.levels)
  var left = Set<Text>(), all = Set<Text>()
  for word in words.words() {
    (path, some(text)) = word.cut('=') else continue
    all.add(text)
    owner = roots.find_last_where(root => path.starts_with(root)) else panic("level 0 has it")
    var is_gone = found.verdicts[owner] is :redundant
    for number, root in roots {
      if found.is_removable[number] and path.starts_with(root) { is_gone = true }
    }

    if not is_gone { left.add(text) }
  }

  expect left == all
}

type FileName = hull | keel

test "in any tree, throwing away what's redundant loses nothing" (
  files: List<(List<Route>, FileName, Material)>,
) {
  var texts = Map<Text, Text>()
  for (folders, name, material) in files {
    texts[folders.first_items(3).map(folder => "{folder}/").join("") + name.name] = material.name
  }

  words = texts.map((path, text) => "{path}={text}").join(" ")
  found = Survey.of(tree_of(words))
  expect_nothing_lost(found, words)
  expect report.report(found).starts_with("Found {texts.size} file")
}

const last_call = 130

test "whichever system call fails, nothing is lost and the survey says that it's incomplete" {
  words = nested("old", ["a=1 b/c=2", "a=1 b/c=3", "a=4 b/c=3", "a=4 b/c=2"])
  call = each(0..=last_call)
  var disk = FakeDisk.new()
  put_ship(edit disk, words)
  disk.failing_calls = [call]

  with Fs, Disk, FileInfo, FileControl = take disk {
    found = Survey.of(descent.descend(io.Folder.open_to_read("ship"), 1)) catch _ {
      expect call < 4  // Only opening and listing the top can stop the survey.
      return
    }

    expect_nothing_lost(found, words)
    if found.is_complete() { expect found.verdicts == [:kept, :kept, :kept, :redundant] }
    if call == last_call { expect Fs.failing_calls != [] }  // So no call was left out.
  }
}

test "any problem keeps its level, and is reported" (problem: tree.Problem) {
  var found = tree_of(nested("old", ["a=1 b=2", "a=1 b=2", "a=1 b=2"]))
  found.put_file(FolderId.at(found.folders, 2), "odd", :unchecked(problem))
  survey = Survey.of(found)
  expect survey.verdicts == [:kept, :redundant, :kept] and not survey.is_removable.has(true)
  expect not survey.is_complete()
  expect report.report(survey).contains("Not compared\n  level 2  odd: ")
}

test "a skipped problem still keeps its level and is reported, but the survey is complete" (
  problem: tree.Problem,
) {
  var found = tree_of(nested("old", ["a=1 b=2", "a=1 b=2", "a=1 b=2"]))
  found.put_file(FolderId.at(found.folders, 2), "odd", :unchecked(problem))
  survey = Survey.of(found, Set.of(["odd"]))
  expect survey.verdicts == [:kept, :redundant, :kept] and not survey.is_removable.has(true)
  expect survey.is_complete()
  expect report.report(survey).contains("Not compared\n  level 2  odd: ")
}
