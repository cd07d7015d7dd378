// Reads the printed report as its user would, since that's what they act on.
import ./samples { Branch, branching_nest, in_folder, nested, tree_of }
import ./sections { rows_by_level }

fn report_on(words: Str, skipped: [Text] = []) -> Text {
  report(Survey.of(tree_of(words), Set.of(skipped)))
}

test "the report on copies side by side" {
  (ship, older) = ("hull=steel engines=ion", "hull=tin engines=ion")
  june = in_folder("june", nested("june", [ship, ship, ship]))
  words = nested("may", [ship, ship, older]) + " " + june
  expected = """
    Found 12 files in 6 folders, 3 deep.
    The project holds 5 nested copies of itself: 4 redundant, 1 to keep.

    Nesting
      level 0  the project itself
      level 1  june in the level before
      level 2  may in level 0
      level 3  june in level 1
      level 4  may in level 2
      level 5  june in level 3

    Verdicts
      level 0  keep       the project itself
      level 1  redundant  safe to remove, with all that's inside
      level 2  redundant  but don't remove it: a kept level is inside
      level 3  redundant  safe to remove, with all that's inside
      level 4  keep       has work that's nowhere higher up
      level 5  redundant  safe to remove, with all that's inside

    Work with no copy higher up
      level 4  only here  hull

    Versions of hull
      5 bytes  kept in level 0  found in levels 0-3, 5
      3 bytes  kept in level 4  found in level 4

    1 file has no version but the one in level 0.

    """
  expect report_on(words) == expected
}

test "a lookalike is placed in the level that it's in" {
  words = nested("old", ["hull=steel", "hull=steel rival/old/hull=tin"])
  expect report_on("{words} keel=oak old/keel=oak").ends_with("to prove it\n  level 1  rival/old\n")
}

test "work that one level has twice is still only there" {
  text = report_on(nested("ship", ["hull=steel a=plan b=plan", "hull=steel a=diary b=diary"]))
  expect rows_by_level(text, "Work with no copy higher up")
    == [(0, "only here a"), (0, "only here b"), (1, "only here a"), (1, "only here b")]
}

test "an old hull is shown even if its backup is too small to be taken for a copy" {
  (small, grown) = ("hull=tin engines=ion", "hull=steel engines=ion a=1 b=2 c=3 d=4")
  monday = nested("backup/mon", [grown, small])
  text = report_on("{monday} " + in_folder("backup/tue", monday))
  expect text.contains("1 redundant, 0 to keep") and text.contains("  backup/mon/hull\n")
}

test "what's beside the copies is listed once, and only if the rest of level 0 lacks it" {
  files = "hull=steel art/old/logo=comet old/2026/x/hull=steel old/a#=diary old/2026/b=diary"
  text = report_on(nested("old/2026/ship", [files, files]).replace("#", "\u{1b}"))
  expect rows_by_level(text, "Beside the copies, but not in one, so keep it") == [(0, `old/a\x1b`)]
}

test "no name can steer the terminal, in any section" {
  same = "a=1 b=2 c=3"
  words = nested("old#", ["{same} body#=steel", "{same} hull#=steel", same])
  var found = tree_of("{words} rival#/ship/a=9".replace("#", "\u{1b}"))
  inner = found.follow(found.top(), ["old\u{1b}", "old\u{1b}"]) else panic("it was just made")
  link = found.add_content(:link("far\u{1b}"))
  found.put_file(inner, "link\u{1b}", :compared(link))
  found.put_file(inner, "pipe\u{1b}", :unchecked(:special))

  text = report(Survey.of(found))
  expect not text.contains("\u{1b}")
  expect text.contains(
    each(
      `old\x1b in the level before`,
      `level 2  only here  link\x1b`,
      `Versions of hull\x1b`,
      `kept in level 0 as body\x1b`,
      `link to far\x1b`,
      `level 0  rival\x1b/ship`,
      `level 2  pipe\x1b: it's a pipe`,
    )
  )
}

test "a blank at the end of a name shows in every section" {
  (same, blank) = ("a=1 b=2 c=3", "\u{a0}")
  words =
    nested("old#/ship", ["{same} body#=steel old#/log#=x", "{same} hull#=steel", "{same} new#=tin"])
  var found = tree_of("{words} rival#/ship/a=9".replace("#", blank))
  inner = found.follow(found.top(), ["old{blank}", "ship", "old{blank}", "ship"])
    else panic("it was just made")
  link = found.add_content(:link("far{blank}/away{blank}"))
  found.put_file(inner, "link{blank}", :compared(link))
  found.put_file(inner, "pipe{blank}", :unchecked(:special))

  survey = Survey.of(found)
  work = versions.unique_work(survey, versions.homes_of(survey))
  outcome = each(rescue.Outcome.rescued, :unwritable(:full))
  text = report(survey) + rescue_report(survey, work.map(each => Attempt { work: each, outcome }))
  expect not text.contains(blank)
  for name in ["old", "body", "log", "hull", "new", "rival", "far", "away", "link", "pipe"] {
    expect text.contains(name + `\xc2\xa0`)
  }
}

test "a skipped file with no copy keeps its level, though it isn't listed as work" {
  same = "a=1 b=2 c=3"
  words =
    nested("old", ["{same} .git/index=new", same, "{same} .git/index=old", "{same} .git/index=old"])
  expected = """
    Verdicts
      level 0  keep       the project itself
      level 1  redundant  but don't remove it: a kept level is inside
      level 2  keep       has skipped files that are nowhere higher up
      level 3  redundant  safe to remove, with all that's inside

    3 files have no version but the one in level 0.

    """
  expect report_on(words, [".git"]).ends_with(expected)
}

test "a skipped file is never named as the copy of one that isn't" {
  same = "a=1 b=2 c=3"
  text = report_on(nested("old", ["{same} build/hull=tin parts/spare=tin", "{same} hull=tin"]), [
    "build",
  ])
  expect text.contains("3 bytes  kept in level 0 as parts/spare  found in level 1")
}

test "what's beside the copies is still listed if its only other copy is skipped" {
  same = "a=1 b=2 c=3"
  words =
    nested("backup/ship", ["{same} backup/cache=diary backup/notes=diary cache/notes=diary", same])
  expect rows_by_level(report_on(words, ["cache"]), "Beside the copies, but not in one, so keep it")
    == [(0, "backup/notes")]
}

// Follows the report's directions to each level's folder.
fn folders_in(text: Str) -> List<Text> {
  var folders: List<Text> = [""]
  for (number, row) in rows_by_level(text, "Nesting") {
    (route, some(place)) = row.cut_text(" in ") else continue
    outer = if place == "the level before" {
      number - 1
    } else {
      place.trim_prefix("level ").to_int() else panic("a level has a number")
    }

    folders.push("{folders[outer]}{route}/")
  }

  folders
}

table Backup | route: Str {
  daily      | "daily"
  may        | "old/may"
  june       | "old/june"
}

type Hull = steel | tin | oak | glass | paper

type Copies = List<Branch<Backup, Hull>> where 1 <= it.size <= 10

test "in a branching nest, the report leads to each level and says what a plain model does" (
  copies: Copies,
) {
  hulls = branching_nest(Hull.steel, copies, backup => backup.route)
  text = report_on(hulls.map((at, hull) => "{at}hull={hull} {at}a=1 {at}b=2 {at}c=3").join(" "))
  folders = folders_in(text)
  expect folders.sorted() == hulls.keys().sorted()
  expect folders.map(folder => folders.count(outer => folder.starts_with(outer))).is_sorted()

  kept =
    folders.filter(folder => folders.first_where(each => hulls[each] == hulls[folder]) == folder)
  var verdicts = List<(Int, Text)>(), work = List<(Int, Text)>()
  for number, folder in folders {
    verdicts.push(
      (
        number,
        if number == 0 {
          "keep the project itself"
        } else if kept.has(folder) {
          "keep has work that's nowhere higher up"
        } else if kept.any(inner => inner.starts_with(folder)) {
          "redundant but don't remove it: a kept level is inside"
        } else {
          "redundant safe to remove, with all that's inside"
        },
      )
    )

    if hulls.count((_, hull) => hull == hulls[folder]) == 1 {
      work.push((number, "only here hull"))
    } else if number > 0 and kept.has(folder) {
      work.push((number, "also lower down hull"))
    }
  }

  expect rows_by_level(text, "Verdicts") == verdicts
  expect rows_by_level(text, "Work with no copy higher up") == work
}

// Before each backup, the hull is replaced and the project grows by some files.
data Day { hull: Hull, new_files: u8 }
type Days = List<Day> where 1 <= it.size <= 5

test "a backup's work that the project lacks is pointed out, whichever backups are levels" (
  days: Days,
  today: Hull,
) {
  var files = Map<Text, Text>.of_pairs([("engines", "ion")])
  for number, day in days {
    files["hull"] = day.hull.name
    for added in 0..day.new_files % 8 { files["part{number}-{added}"] = "bolt{number}-{added}" }
    for (path, text) in files.map((path, text) => ("backup/day{number}/{path}", text)) {
      files[path] = text
    }
  }

  files["hull"] = today.name
  text = report_on(files.map((path, text) => "{path}={text}").join(" "))
  if text.contains("so keep all of it") { return }

  // Someone saves each file that the report points out, and then removes backup/.
  folders = folders_in(text)
  var saved: List<Text> = [today.name]
  for title in ["Work with no copy higher up", "Beside the copies, but not in one, so keep it"] {
    for (number, row) in rows_by_level(text, title) {
      path = row.words().last() else panic("a row ends with a path")
      saved.push(files[folders[number] + path])
    }
  }

  expect days.all(day => saved.has(day.hull.name))
}

table Namesake | route: Str {
  direct       | "ship"
  in_old       | "old/ship"
  far_down     | "art/2026/ship"
}

// What a folder has under one of the project's names.
type Entry = nothing | same_file | empty_file | folder

// Folders that are named like the project.
type Drawing = List<Branch<Namesake, [Entry; 4]>> where 1 <= it.size <= 6

fn names_in(folder: Str, paths: [Text]) -> Set<Text> {
  Set.of(paths.filter_map(path => "{(try path.strip_prefix(folder)).cut('/').0}"))
}

test "a level is called safe to remove only if its nest begins with most of the project's names" (
  top: [Entry; 4],
  drawing: Drawing,
) {
  drawn = branching_nest(top, drawing, place => place.route)
  var files = Map<Text, Text>()
  for at, entries in drawn {
    files["{at}license"] = "mit"
    for index, name in ["hull", "keel", "mast", "art"] {
      path = "{at}{name}"
      match entries[index] {
        :nothing => {}
        :folder => files["{path}/license"] = "mit"
        _ if drawn.keys().any(inner => inner.starts_with("{path}/")) => {}
        :same_file => files[path] = "mit"
        :empty_file => files[path] = ""
      }
    }
  }

  text = report_on(files.map((path, text) => "{path}={text}").join(" "))
  (folders, verdicts) = (folders_in(text), rows_by_level(text, "Verdicts"))
  var names = names_in("", files.keys())
  names.retain(name => not folders.any(folder => folder.starts_with("{name}/")))

  for (number, verdict) in verdicts {
    if verdict.starts_with("keep") { continue }
    first = folders[1..].first_where(outer => folders[number].starts_with(outer))
      else panic("a folder is within itself")
    holds_a_kept_level = verdicts.any(((inner, row)) => {
      row.starts_with("keep") and folders[inner].starts_with(folders[number])
    })

    expect verdict
      == if holds_a_kept_level {
        "redundant but don't remove it: a kept level is inside"
      } else if 2 * names.intersection(names_in(first, files.keys())).size > names.size {
        "redundant safe to remove, with all that's inside"
      } else {
        "redundant but check first: it may be a folder in use"
      }
  }
}

// What becomes of a file. Level 0 has the bytes of a `copied` one, and any other has its own.
type Fate = copied | rescued | unwritable | unreadable | not_compared

// A file in one of two nests, in the outer or the inner level.
data Extra { is_in_old: Bool, is_deeper: Bool, is_skipped: Bool, fate: Fate }
type Extras = List<Extra> where it.size <= 5

fn Extra.nest(self) -> Str {
  if @is_in_old { "old" } else { "ship" }
}

fn Extra.is_left(self) -> Bool {
  @fate is not :copied and (@is_skipped or @fate is not :rescued)
}

test "a folder's advice says that only skipped files aren't rescued just when that's so" (
  extras: Extras,
  is_ship_doubtful: Bool,
) {
  same = "a=1 b=2 c=3 d=4"
  namesake: Str = if is_ship_doubtful { "a=1 b=2" } else { same }
  var words =
    nested("ship", [same, namesake, namesake]) + " " + in_folder("old", nested("old", [same, same]))
  var denied = List<Text>(), fates = Map<Text, Fate>()
  for at, extra in extras {
    level = "{extra.nest()}/".repeat(if extra.is_deeper { 2 } else { 1 })
    path = "{level}art/{if extra.is_skipped { "cache" } else { "drafts" }}/{at}"
    words += if extra.fate is :copied { " {path}=1" } else { " {path}=draft{at}" }
    fates["{at}"] = extra.fate
    if extra.fate is :not_compared { denied.push(path) }
  }

  survey = Survey.of(tree_of(words, denied), Set.of(["cache"]))
  attempts = versions.unique_work(survey, versions.homes_of(survey))
    .filter(work => work.level > 0)
    .map(work => Attempt {
      work,
      outcome: match fates[work.name] {
        :unwritable => :unwritable(:full)
        :unreadable => :unreadable(:changed)
        else => :rescued
      },
    })

  rows = rescue_report(survey, attempts).lines().map(line => line.words().list().join(" "))
  for route in ["ship", "old"] {
    left = extras.filter(extra => extra.nest() == route and extra.is_left())
    is_in_doubt = route == "ship" and is_ship_doubtful
    advised: Str = if left.any(extra => not extra.is_skipped) {
      "keep: not all of it is rescued"
    } else if left.is_empty() and is_in_doubt {
      "check first: it may be a folder in use"
    } else if left.is_empty() {
      "safe to remove, with all that's inside"
    } else if is_in_doubt {
      "keep: only skipped files aren't rescued, and it may be a folder in use"
    } else {
      "keep: only skipped files aren't rescued"
    }

    expect rows.has("{route} {advised}")
  }
}
