import ./nesting { Level, find_levels }
import ./samples { in_folder, nested, tree_of }

fn places(levels: [Level]) -> List<Text> {
  levels.filter_map(level => "{level.route.join("/")} in {try level.outer}")
}

fn copies(words: Str) -> List<Text> { places(find_levels(tree_of(words)).levels) }
fn lookalikes(words: Str) -> List<Text> { places(find_levels(tree_of(words)).lookalikes) }

const ship = "hull=steel engines=ion art/logo=comet"

test "exact copies are found, whatever the route" {
  route = each("ship", "backup", "backup/ship", "art/old/ship", "a/a")
  expect copies(nested(route, [ship, ship, ship])) == ["{route} in 0", "{route} in 1"]
}

test "a repeated folder name alone proves nothing" {
  expect copies("ship/ship/ship") == []
  expect copies(nested("ship", ["hull=steel", "crew=ann", "menu=soup"])) == []
  expect copies(nested("ship", ["hull=steel art", "keel=steel art", "mast=steel art"])) == []
}

test "the same file names with no bytes in common make only a lookalike" {
  words = nested("ship", ["hull=a init=", "hull=b init=", "hull=c init="])
  expect copies(words) == [] and lookalikes(words) == ["ship in 0"]
}

test "a level in which every file was edited still lines up" {
  var levels: List<Str> = [ship, ship, ship, ship]
  levels[each(0..4)] = "hull=paper engines=warp art/logo=star"
  expect copies(nested("old/ship", levels)) == ["old/ship in 0", "old/ship in 1", "old/ship in 2"]
}

test "a copy that was cut short is a level, unless it has no files" {
  expect copies(nested("old/ship", [ship, ship, "hull=steel"])).size == 2
  expect copies(nested("old/ship", [ship, ship, "art"])).size == 1
}

test "a project may have grown a lot since its only copy" {
  expect copies(nested("old/ship", ["{ship} a=1 b=2 c=3 d=4 e=5", ship])) == ["old/ship in 0"]
}

test "each copy may have a name of its own" {
  words = "{ship} " + in_folder("may", nested("april", [ship, "hull=tin engines=ion art"]))
  expect copies(words) == ["may in 0", "april in 1"]
}

test "copies side by side are numbered before the copies in them" {
  words = nested("old/a", [ship, nested("old/c", [ship, ship])]) + " " + in_folder("old/b", ship)
  expect copies(words) == ["old/a in 0", "old/b in 0", "old/c in 1"]
}

test "many backups beside a copy don't hide it" {
  words =
    [1, 2, 3, 4, 5, 6, 7, 8, 9].map(day => in_folder("old/day{day}", "hull=steel old")).join(" ")
  expect copies("hull=steel {words}").size == 9
}

test "a folder that merely shares a file or two isn't a copy" {
  expect copies("{ship} license=mit docs/license=mit") == []
  library = nested("vendor/lib", [
    "license=mit readme=a make=b src/c=c",
    "license=mit readme=x make=y src/c=z",
  ])
  expect copies(library) == [] and lookalikes(library) == []
}

test "the nest is followed across a reorganization of the project" {
  moved = "body/hull=steel drive/engines=ion"
  expect copies(nested("old/ship", [moved, ship, ship])) == ["old/ship in 0", "old/ship in 1"]
  expect copies(nested("old", [moved, moved, ship, ship])) == ["old in 0", "old in 1", "old in 2"]
}

test "a subfolder that was copied into itself isn't a copy of the project" {
  expect copies("hull=steel art/logo=comet art/art/logo=comet") == []
}

test "the folder on the way to a copy doesn't count against it" {
  smaller = "readme=hello parts/list=bolts"
  words = nested("ship/old", ["{smaller} hull=steel parts/engines=tin", smaller])
  expect copies(words) == ["ship/old in 0"]
}

test "a real copy doesn't vouch for a lookalike at another route" {
  namesake = "hull=a engines=b art/logo=c"
  real = nested("old", [ship, ship])
  beside = "{real} " + in_folder("ship", namesake)
  expect copies(beside) == ["old in 0"] and lookalikes(beside) == ["ship in 0"]

  inside = "{real} " + in_folder("old/rival/old", namesake)
  expect copies(inside) == ["old in 0"] and lookalikes(inside) == ["rival/old in 1"]
}

test "a lookalike is a level if a copy is inside it, at any route" {
  edited = "hull=a engines=b art/logo=c"
  words = nested("ship", [ship, nested("old", [edited, edited])])
  expect copies(words) == ["ship in 0", "old in 1"] and lookalikes(words) == []
}

test "where the name or the route repeats, half of the smaller side's names have to match" {
  expect copies(nested("ship", ["a=1 b=2 c=3 d=4 e=5", "a=1 b=2 x=6 y=7"])) == ["ship in 0"]
  expect copies(nested("ship", ["a=1 b=2 c=3 d=4 e=5", "a=1 b=2 x=6 y=7 z=8"])) == []
  expect copies(nested("old", ["a=1 b=2 c=3 d=4 e=5", "a=1 b=2 x=6 y=7 old"])) == ["old in 0"]
}

test "where neither repeats, most of the larger side's names have to match" {
  expect copies(nested("old", ["a=1 b=2 c=3", "a=1 b=2"])) == ["old in 0"]
  expect copies(nested("old", ["a=1 b=2 c=3 d=4", "a=1 b=2"])) == []
  expect copies(nested("old", ["a=1 b=2", "a=1 b=2 c=3 d=4"])) == []
}

test "where neither repeats, a third of the shared files have to be identical" {
  expect copies(nested("old", ["a=1 b=2 c=3", "a=1 b=x c=y"])) == ["old in 0"]
  expect copies(nested("old", ["a=1 b=2 c=3 d=4", "a=1 b=x c=y d=z"])) == []
  empty = nested("old", ["init=", "init="])
  expect copies(empty) == [] and lookalikes(empty) == []
}

test "a file that was moved doesn't make a copy unless the nest goes on below" {
  levels: List<Str> = ["body/hull=steel drive/engines=ion", ship, each("", "menu=soup")]
  expect copies(nested("old", levels)) == []
}

// The files that an editor saves, under new names each day.
fn autosaves(day: Int, count: Int) -> Text {
  List.filled_by(count, number => "autosave/{day}-{number}=draft{day}-{number}").join(" ")
}

test "a nest is found even if most of each level's names are its own" {
  levels = List.filled_by(4, day => "{ship} {autosaves(day, 10)}")
  words = nested("old/ship", levels.map(level => level[..]))
  expect copies(words) == ["old/ship in 0", "old/ship in 1", "old/ship in 2"]
}

table Route | path: Str {
  namesake  | "ship"
  plain     | "backup"
  two_steps | "backup/ship"
}

// The project on one day. Its hull and engines may be edited, and its logo never is.
data Day { hull: u8, engines: u8, autosaves: u8 }

fn Day.words(self, number: Int) -> Text {
  "hull={@hull % 3} parts/engines={@engines % 3} logo=comet {autosaves(number, @autosaves % 16)}"
}

fn expect_a_level_each(route: Route, generations: [Text]) {
  words = nested(route.path, generations.map(each => each[..]))
  expect copies(words) == List.filled_by(generations.size - 1, outer => "{route.path} in {outer}")
}

type Days = List<Day> where 3 <= it.size <= 8

test "three or more generations with a file in common are each a level, whatever else they hold" (
  route: Route,
  days: Days,
) {
  expect_a_level_each(route, List.filled_by(days.size, number => days[number].words(number)))
}

test "the nest is followed across a fresh start of the project" {
  words = nested("backup/ship", ["sail=silk", "sail=silk", ship, ship, ship])
  expect copies(words) == [0, 1, 2, 3].map(outer => "backup/ship in {outer}")
}

// The project is begun again for each era, and may be backed up once before that, while it's
// empty or is something else altogether.
type Interlude = empty | false_start
type EraDays = List<Day> where 2 <= it.size <= 3
data Era { interlude: Interlude?, days: EraDays }
type Eras = List<Era> where 1 <= it.size <= 3

test "each generation is a level, however often the project was begun again" (
  route: Route,
  latest: Days,
  eras: Eras,
  is_top_new: Bool,
) {
  // Where the copy isn't named after the project, a new top looks like any folder around a nest.
  var generations: List<Text> = if is_top_new and route is not :plain { ["plan=new"] } else { [] }
  for day in latest { generations.push(day.words(generations.size)) }
  for number, era in eras {
    match era.interlude {
      some(:empty) => generations.push("")
      some(:false_start) => generations.push("idea{number}=idea{number}")
      none => {}
    }

    for day in era.days {
      files = day.words(generations.size).words().map(word => "era{number}-{word}-era{number}")
      generations.push(files.join(" "))
    }
  }

  expect_a_level_each(route, generations)
}

test "a package that's inside a folder of its own name isn't a copy, even once it's backed up" {
  project = "{ship} lib/init=outer lib/lib/init=inner"
  expect copies(project) == []
  expect copies(nested("backup/ship", [project, project])) == ["backup/ship in 0"]
}

const project_paths: List<Text> = [
  "init", "readme", "lib/init", "lib/readme", "lib/lib/init", "lib/lib/lib/init", "art/lib/init",
  "art/lib/art/lib/init",
]

// What a project has at a path.
type Filling = nothing | empty_file | own_text | common_text

test "backing a project up adds the backups as levels, and none of its own folders" (
  route: Route,
  fillings: [Filling; 8],
) {
  var project = "hull=steel"
  for at, path in project_paths {
    match fillings[at] {
      :nothing => {}
      :empty_file => project.add(" {path}=")
      :own_text => project.add(" {path}={at}")
      :common_text => project.add(" {path}=common")
    }
  }

  if copies(project) == [] { expect_a_level_each(route, [project, project, project]) }
}

test "a copy is known by files up to 64 folders down, and is found at any depth" {
  project = List.filled_by(64, depth => "part{depth}/").join("") + "hull=steel"
  expect copies(nested("ship", [project, project])) == ["ship in 0"]
  expect copies(nested("ship", ["body/{project}", "body/{project}"])) == []

  route = List.filled_by(100, depth => "old{depth}").join("/")
  expect copies(nested(route, [ship, ship, ship])) == ["{route} in 0", "{route} in 1"]
}

fn expect_no_copy(words: Str) { expect copies(words) == [] and lookalikes(words) == [] }

const package = "lib/init=one lib/lib/init=two"

test "a package isn't proved a copy by a backup that has only the project's layout" {
  expect_no_copy("hull=steel {package} backup/hull=tin backup/old/init=one")
}

fn numbered_files(stem: Str, count: Int) -> Text {
  List.filled_by(count, at => "{stem}{at + 1}={stem}{at + 1}").join(" ")
}

test "a package isn't proved a copy by a backup in which most names differ" {
  library = "{package} lib/a=a lib/b=b lib/c=c lib/d=d"
  (now, before) = (numbered_files("new", 20), numbered_files("old", 20))
  expect_no_copy(nested("backup", ["{library} {now}", "{library} {before}"]))
}

test "a package with the project's license isn't a copy just because its name repeats" {
  project = "hull=hull readme=readme crew=crew LICENSE=LICENSE"
  expect_no_copy(nested("lib", [project, "LICENSE=LICENSE a=a b=b", "z=z"]))
}

// Where a script puts each backup.
type Filing =
  | at_the_top
  | wrapped
  | namesake
  | in_a_folder
  | by_month
  | by_month_at_the_top
  | named_like_the_first

fn Filing.route(self, day: Int) -> Text {
  match self {
    :at_the_top => "backup-{day}"
    :wrapped => "day-{day}/files"
    :namesake => "copy-{day}/ship"
    :in_a_folder => "backup/{day}"
    :by_month => "backup/month{day / 2}/{day}"
    :by_month_at_the_top => "month{day / 2}/{day}"
    :named_like_the_first => if day <= 1 { "{day}" } else { "archive-{day}/1" }
  }
}

// How a backup differs from the project, which is `ship`.
table Age   | words: Str                               | is_nearly_the_same: Bool {
  same      | "hull=steel engines=ion art/logo=comet"  | true
  edited    | "hull=tin engines=ion art/logo=comet"    | true
  smaller   | "hull=steel engines=ion"                 | true
  larger    | "hull=steel engines=ion a=1 b=2 c=3 d=4" | true
  old       | "hull=tin engines=sail art/logo=comet"   | false
  ancient   | "hull=tin engines=sail art/logo=star"    | false
  first_day | "hull=paper"                             | false
}

type RunLength = Int where 1 <= it <= 10
data Run { filing: Filing, age: Age, length: RunLength, has_logs: Bool }
type Runs = List<Run> where 1 <= it.size <= 3

test "a backup that's nearly the same as the project isn't hidden by any others" (runs: Runs) {
  var words = "{ship}", expected = List<Text>(), day = 0
  for run in runs {
    for _ in 0..run.length {
      day += 1
      route = run.filing.route(day)
      backup = in_folder(route, run.age.words)
      if run.age.is_nearly_the_same { expected += copies("{ship} {backup}") }
      words += if run.has_logs { " {backup} {route}.log=log{day}" } else { " {backup}" }
    }
  }

  found = copies(words)
  expect expected.filter(each => not found.has(each)) == []
}

// What a backup has of each of the earlier ones.
type Trace = nothing | empty_folder | log | whole_copy

test "backups are found whatever each one has of the earlier ones" {
  (filing, kept) = (each(Filing.all), each(Trace.all))
  var words = "{ship}", traces = ""
  for day in 0..12 {
    route = filing.route(day)
    words += " {route}.log=log{day} " + in_folder(route, "{Age.edited.words} {traces}")
    match kept {
      :nothing => {}
      :empty_folder => traces += " {route}"
      :log => traces += " {route}.log=log{day}"
      :whole_copy => traces += " " + in_folder(route, Age.edited.words)
    }
  }

  expect copies(words).filter(each => each.ends_with(" in 0")).sorted()
    == List.filled_by(12, day => "{filing.route(day)} in 0").sorted()
}

test "backups with a backup/ of their own are found, as they are without it" {
  (filing, age) = (each(Filing.in_a_folder, :by_month), each(Age.same, :edited, :old))
  inner = each("backup", "backup/readme=help", "backup/0.log=begun", numbered_files("backup/x", 9))
  has_logs = each(false, true)
  var plain = "{ship} crew=ann backup/readme=help", inner_folders = ""
  for day in 0..20 {
    route = filing.route(day)
    plain += " " + in_folder(route, "{age.words} crew=ann")
    if has_logs { plain += " {route}.log=log{day}" }
    inner_folders += " " + in_folder(route, inner)
  }

  expect copies(plain).size == 20 and copies(plain + inner_folders) == copies(plain)
}

test "one identical file is enough for such backups, if they have logs or are filed by month" {
  (filing, has_logs) = each((Filing.in_a_folder, true), (Filing.by_month, false))
  var words = "{ship}"
  for day in 0..20 {
    words += " " + in_folder(filing.route(day), "{Age.old.words} backup/state=day{day}")
    if has_logs { words += " {filing.route(day)}.log=log{day}" }
  }

  expect copies(words).size == 20
}

test "packages that share only a license aren't copies, wherever their own files are" {
  project = "license=mit readme=ours {numbered_files("src/ours", 6)}"
  (stem, files) = each(
    ("p", "readme=theirs src/a=a"),
    ("src/vendor/p", "readme=theirs src/a=a"),
    ("src/vendor/p", "src/a=a"),
  )

  packages = List.filled_by(5, at => in_folder("{stem}{at}", "license=mit {files}"))
  expect_no_copy("{project} {packages.join(" ")}")
}

test "the project's own folders still count against a copy" {
  expect_no_copy("a=1 b=2 art/logo=comet docs/manual=read old/a=1 old/b=2")
  expect_no_copy("license=mit p/license=mit p/a=1 p/b=2 docs/license=mit")

  same = "license=mit ignore=tmp"
  expect_no_copy(nested("src/lib", ["{same} src/a=1 src/b=2 src/c=3", "{same} src/x=4"]))
}

test "the folder around a backup isn't a copy just because another backup has the same name" {
  words = nested("ship", [ship, ship]) + " " + in_folder("old/ship", ship)
  expect copies(words) == ["old/ship in 0", "ship in 0"]
}

test "a copy may share its files only in a folder that's laid out like the project, or holds one" {
  library = "lib/init=1 lib/lib/init=2"
  expect copies(nested("old/2026", [library, library])).has("old/2026 in 0")

  parts = "{numbered_files("parts/bolt", 9)} parts/spare/hull=oak"
  expect copies(nested("old", ["{ship} {parts}", parts])) == ["old in 0"]
}
