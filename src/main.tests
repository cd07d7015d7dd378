// These tests run the real main on a simulated machine.
import sim
import server/scenarios {
  CommandResult, main_host, read_file, run_command, start_command, write_file,
}
import ./nesting
import ./samples { Branch, branching_nest, in_folder, nested, put_ship, tops_of, tree_of }
import ./sections { rows_under }

fn with_ship(words: Str, scene: fn()) {
  scenarios.run(main, autostart: false, () => {
    main_host().edit_disk(disk => put_ship(edit disk, words))
    scene()
  })
}

// Calls `run` again and again, and pauses the tool one file operation later each time, to call
// `meddle`. Both get that operation's number. Returns their results, up to and including the first
// run that ended before its pause.
fn pause_at_each_operation<A, B>(
  run: concurrent fn(Int) -> A,
  meddle: concurrent fn(Int) -> B,
) -> List<(A, B?)> {
  var results = List<(A, B?)>()
  for operation in 1..1000 {
    (ran, meddled) =
      sim.pause_at_file_operation(operation, 1m, () => run(operation), _ => meddle(operation))
    is_last = meddled is none
    results.push((ran, meddled))
    if is_last { break }
  }

  results
}

const ship = "hull=steel parts/engines=ion"

test "the report on a small nest" with scenarios {
  old_hull = "hull=tin parts/engines=ion"
  with_ship(nested("backup/ship", [ship, ship, old_hull, old_hull, ship]), () => {
    expected = """
      Found 10 files in 14 folders, 9 deep.
      The project holds 4 nested copies of itself: 3 redundant, 1 to keep.

      Nesting
        level 0     the project itself
        levels 1-4  backup/ship in the level before

      Verdicts
        level 0     keep       the project itself
        level 1     redundant  but don't remove it: a kept level is inside
        level 2     keep       has work that's nowhere higher up
        levels 3-4  redundant  safe to remove, with all that's inside

      Work with no copy higher up
        level 2  also lower down  hull

      Versions of hull
        5 bytes  kept in level 0  found in levels 0-1, 4
        3 bytes  kept in level 2  found in levels 2-3

      1 file has no version but the one in level 0.

      """
    expect run_command("ship") == CommandResult { stdout: expected }
  })
}

test "files that were added, deleted and renamed" with scenarios {
  levels: List<Str> = [
    "keel=oak new=fresh body=steel",
    "keel=oak hull=steel",
    "keel=oak hull=steel lost=diary",
  ]

  with_ship(nested("old", levels), () => {
    expected = """
      Work with no copy higher up
        level 0  only here  new
        level 2  only here  lost

      Versions of hull
        5 bytes  kept in level 0 as body  found in levels 1-2

      Versions of lost
        5 bytes  kept in level 2  found in level 2

      3 files have no version but the one in level 0.

      """
    expect run_command("ship").stdout.ends_with(expected)
  })
}

test "a repeated name with no identical file is only a lookalike" with scenarios {
  with_ship(nested("ship", ["notes=a", "notes=b"]), () => {
    expected = """
      Found 2 files in 2 folders, 1 deep.
      No nested copy of this folder was found, so keep all of it.

      Laid out like a copy, but with no identical file to prove it
        level 0  ship

      """
    expect run_command("ship") == CommandResult { stdout: expected }
  })
}

test "what can't be read keeps its level, and the exit code is 1" with scenarios {
  path = each("parts", "parts/engines")
  with_ship(nested("old", [ship, ship, ship]), () => {
    main_host().edit_disk(disk => { disk.denied = ["ship/old/old/{path}"] })
    result = run_command("ship")
    expect result.exit_code == 1
    expect result.stdout.contains("level 1  redundant  but don't remove it")
    expect result.stdout.contains("level 2  keep       not all of it could be compared")
    expect result.stdout.ends_with("Not compared\n  level 2  {path}: access is denied\n")
  })
}

test "an empty folder" with scenarios {
  with_ship("", () => expect run_command("ship").stdout.starts_with("Found 0 files in 1 folder, 0"))
}

test "a survey that can't start exits with 2" with scenarios {
  with_ship(ship, () => {
    expect run_command("boat")
      == CommandResult { exit_code: 2, stderr: "untangle: \"boat\": no such file or folder\n" }
    expect run_command("ship/hull").exit_code == 2
    expect run_command("").exit_code == 2
    expect run_command("--help").stdout.contains("usage")
  })
}

test "a reader that goes away ends the tool with 141" with scenarios {
  with_ship(ship, () => {
    process = start_command("ship")
    process.close_output()
    expect process.wait_for_exit(1m) == 141
  })
}

test "a file that's overwritten between its two readings isn't taken for a copy" with scenarios {
  with_ship(nested("old", [ship, ship]), () => {
    runs = pause_at_each_operation(
      _ => {
        write_file("ship/hull", "steel")
        run_command("ship")
      },
      _ => write_file("ship/hull", "cardboard"),
    )

    var outcomes =
      runs.map(((result, _)) => (result.exit_code, result.stdout.contains("level 1  redundant")))

    // First it sees the new hull, then it notices the change, and last it has already compared.
    outcomes.dedup()
    expect outcomes == [(0, false), (1, false), (0, true)]
  })
}

type Edit = first_byte | last_byte | longer | shorter

fn edited(text: Str, how: Edit) -> Text {
  match how {
    :first_byte => "!{text[1..]}"
    :last_byte => "{text[..text.size - 1]}!"
    :longer => "{text}!"
    :shorter => text[1..]
  }
}

test "a file that's written to while it's being read is reported" with scenarios {
  hull = "steel".repeat(each(1, 20_000))  // The long one is read in two pieces.
  (level, how) = (each(0, 1), each(Edit.all))
  path = "ship/{"old/".repeat(level)}hull"
  with_ship(nested("old", ["a=1 b=2 hull={hull}", "a=1 b=2 hull={hull}"]), () => {
    runs = pause_at_each_operation(
      _ => {
        write_file(path, hull)
        run_command("ship")
      },
      _ => write_file(path, edited(hull, how)),
    )

    var outcomes = List<(Int, Bool)>()
    for (result, _) in runs {
      expect (result.exit_code == 1)
        == result.stdout.ends_with("level {level}  hull: it changed during the survey\n")
      outcomes.push((result.exit_code, result.stdout.contains("level 1  redundant")))
    }

    outcomes.dedup()
    expect outcomes == [(0, false), (1, false), (0, true)]
  })
}

test "a package that's named after its project isn't called safe to remove" with scenarios {
  project = "LICENSE=LICENSE README=README setup.py=setup.py build/lib/ship/main.py=main.py"
  with_ship("{project} ship/LICENSE=LICENSE ship/main.py=main.py", () => {
    expected = """
      Found 6 files in 5 folders, 3 deep.
      The project holds 1 nested copy of itself: 1 redundant, 0 to keep.

      Nesting
        level 0  the project itself
        level 1  ship in the level before

      Verdicts
        level 0  keep       the project itself
        level 1  redundant  but check first: it may be a folder in use

      Work with no copy higher up
        level 0  only here  README
        level 0  only here  setup.py

      Versions of main.py
        7 bytes  kept in level 0 as build/lib/ship/main.py  found in level 1

      4 files have no version but the one in level 0.

      """
    expect run_command("ship") == CommandResult { stdout: expected }
  })
}

test "a level with exactly half of the project's names is doubtful" with scenarios {
  with_ship(nested("backup/ship", ["a=a b=b c=c d=d", "a=a b=b"]), () => {
    expected = """
      Found 6 files in 3 folders, 2 deep.
      The project holds 1 nested copy of itself: 1 redundant, 0 to keep.

      Nesting
        level 0  the project itself
        level 1  backup/ship in the level before

      Verdicts
        level 0  keep       the project itself
        level 1  redundant  but check first: it may be a folder in use

      Work with no copy higher up
        level 0  only here  c
        level 0  only here  d

      4 files have no version but the one in level 0.

      """
    expect run_command("ship") == CommandResult { stdout: expected }
  })
}

test "only the top folder's names count, and not the one that leads to the copy" with scenarios {
  project = "a=a b=b parts/c=parts/c parts/d=parts/d"
  with_ship(nested("backup/ship", [project, "a=a parts/c=parts/c"]), () => {
    expected = """
      Found 6 files in 5 folders, 3 deep.
      The project holds 1 nested copy of itself: 1 redundant, 0 to keep.

      Nesting
        level 0  the project itself
        level 1  backup/ship in the level before

      Verdicts
        level 0  keep       the project itself
        level 1  redundant  safe to remove, with all that's inside

      Work with no copy higher up
        level 0  only here  b
        level 0  only here  parts/d

      4 files have no version but the one in level 0.

      """
    expect run_command("ship") == CommandResult { stdout: expected }
  })
}

test "doubt passes inward, even through a kept level" with scenarios {
  with_ship(nested("ship", ["a=a b=b c=c d=d", "a=a b=b", "a=a b=old", "a=a b=b"]), () => {
    expected = """
      Found 10 files in 4 folders, 3 deep.
      The project holds 3 nested copies of itself: 2 redundant, 1 to keep.

      Nesting
        level 0     the project itself
        levels 1-3  ship in the level before

      Verdicts
        level 0  keep       the project itself
        level 1  redundant  but don't remove it: a kept level is inside
        level 2  keep       has work that's nowhere higher up
        level 3  redundant  but check first: it may be a folder in use

      Work with no copy higher up
        level 0  only here  c
        level 0  only here  d
        level 2  only here  b

      Versions of b
        1 byte   kept in level 0  found in levels 0-1, 3
        3 bytes  kept in level 2  found in level 2

      3 files have no version but the one in level 0.

      """
    expect run_command("ship") == CommandResult { stdout: expected }
  })
}

test "a doubtful folder's copy in a full backup is safe to remove" with scenarios {
  project = "a=a b=b c=c d=d ship/a=a"
  with_ship(nested("backup/ship", [project, project]), () => {
    expected = """
      Found 10 files in 5 folders, 3 deep.
      The project holds 3 nested copies of itself: 3 redundant, 0 to keep.

      Nesting
        level 0  the project itself
        level 1  backup/ship in the level before
        level 2  ship in level 0
        level 3  ship in level 1

      Verdicts
        level 0  keep       the project itself
        level 1  redundant  safe to remove, with all that's inside
        level 2  redundant  but check first: it may be a folder in use
        level 3  redundant  safe to remove, with all that's inside

      4 files have no version but the one in level 0.

      """
    expect run_command("ship") == CommandResult { stdout: expected }
  })
}

fn four_ships() -> Text {
  nested("backup/ship", [
    "hull.txt=steel parts/engines.txt=ion",
    "hull.txt=steel parts/engines.txt=ion",
    "hull.txt=tin parts/engines.txt=warp",
    "hull.txt=tin parts/engines.txt=sail",
  ])
}

fn changes_so_far() -> Int {
  var count = 0
  main_host().edit_disk(disk => { count = disk.changes_tried })
  count
}

fn expect_refusal(arguments: Str, reason: Str) {
  before = changes_so_far()
  expect run_command(arguments) == CommandResult { exit_code: 2, stderr: "untangle: {reason}\n" }
  expect changes_so_far() == before
}

test "a rescue copies the work out, and a second one is refused" with scenarios {
  with_ship(four_ships(), () => {
    expected = """
      Found 8 files in 11 folders, 7 deep.
      The project holds 3 nested copies of itself: 1 redundant, 2 to keep.
      Rescued 3 files.

      Rescued
        level-2/hull.txt
        level-2/parts/engines.txt
        level-3/parts/engines.txt

      After the rescue
        backup/ship  safe to remove, with all that's inside

      """
    expect run_command("ship --rescue saved") == CommandResult { stdout: expected }
    expect read_file("saved/level-2/hull.txt") == "tin"
    expect read_file("saved/level-2/parts/engines.txt") == "warp"
    expect read_file("saved/level-3/parts/engines.txt") == "sail"

    expect_refusal("ship --rescue saved", `"saved": it already exists`)
    only_the_work = """
      Found 3 files in 5 folders, 2 deep.
      No nested copy of this folder was found, so keep all of it.

      """
    before = changes_so_far()
    expect run_command("saved") == CommandResult { stdout: only_the_work }
    expect changes_so_far() == before
  })
}

test "a refusal says why, and makes nothing" with scenarios {
  with_ship(four_ships(), () => {
    expect_refusal(
      "ship --rescue ship/backup/ship/saved",
      `"ship/backup/ship/saved" would be inside the project`,
    )
    expect_refusal("ship --rescue new/saved", `"new": no such file or folder`)
    expect_refusal("boat --rescue saved", `"boat": no such file or folder`)
  })
}

test "copies side by side each get a row, and what's beside them is still listed" with scenarios {
  project = "crew=crew hull=steel logo=logo readme=readme map=map backups/notes=notes"
  monday = nested("backups/monday", [project, "crew=crew hull=tin logo=logo readme=readme map=map"])
  tuesday = in_folder("backups/tue", "crew=few hull=tin logo=few readme=readme map=map")
  with_ship("{monday} {tuesday}", () => {
    expected = """
      Found 16 files in 4 folders, 2 deep.
      The project holds 2 nested copies of itself: 0 redundant, 2 to keep.
      Rescued 3 files.

      Rescued
        level-1/hull
        level-2/crew
        level-2/logo

      After the rescue
        backups/monday  safe to remove, with all that's inside
        backups/tue     safe to remove, with all that's inside

      Beside the copies, but not in one, so keep it
        level 0  backups/notes

      """
    expect run_command("ship --rescue saved") == CommandResult { stdout: expected }
  })
}

test "a doubtful folder isn't called safe after a rescue" with scenarios {
  with_ship(nested("ship", ["a=a b=b c=c d=d", "a=a b=b", "a=a b=old"]), () => {
    expected = """
      Found 8 files in 3 folders, 2 deep.
      The project holds 2 nested copies of itself: 1 redundant, 1 to keep.
      Rescued 1 file.

      Rescued
        level-2/b

      After the rescue
        ship  check first: it may be a folder in use

      """
    expect run_command("ship --rescue saved") == CommandResult { stdout: expected }
  })
}

test "what level 0 has under another name isn't rescued" with scenarios {
  same = "crew=crew readme=readme"
  with_ship(nested("backup/ship", ["{same} hull=steel hull.old=tin", "{same} hull=tin"]), () => {
    expected = """
      Found 7 files in 3 folders, 2 deep.
      The project holds 1 nested copy of itself: 1 redundant, 0 to keep.
      Rescued 0 files.

      After the rescue
        backup/ship  safe to remove, with all that's inside

      """
    expect run_command("ship --rescue saved") == CommandResult { stdout: expected }
  })
}

test "OUT is made even if there's no nest" with scenarios {
  with_ship(ship, () => {
    expected = """
      Found 2 files in 2 folders, 1 deep.
      No nested copy of this folder was found, so keep all of it.
      Rescued 0 files.

      """
    expect run_command("ship --rescue saved") == CommandResult { stdout: expected }
    expect run_command("saved").stdout.starts_with("Found 0 files in 1 folder")
  })
}

test "a rescue that partly fails says what's left, and exits with 1" with scenarios {
  big = "steel".repeat(10_000)
  words = nested("old#", [ship, ship, "{ship} a#={big} b#=tin"]).replace("#", "\u{1b}")
  with_ship("{words} rival/ship/hull=oak", () => {
    main_host().edit_disk(disk => { disk.max_file_size = 1000 })
    expected = """
      Found 9 files in 8 folders, 3 deep.
      The project holds 2 nested copies of itself: 1 redundant, 1 to keep.
      Rescued 1 file.

      Rescued
        level-2/b#

      Not rescued
        level-2/a#: it's too large

      After the rescue
        old#  keep: not all of it is rescued

      Laid out like a copy, but with no identical file to prove it
        level 0  rival/ship

      """
    result = run_command("ship --rescue saved")
    expect result.exit_code == 1 and result.stdout == expected.replace("#", `\x1b`)
  })
}

test "a rescue exits with 1 if anything wasn't compared" with scenarios {
  level = each(0, 2)
  with_ship(nested("old", [ship, ship, ship]), () => {
    main_host().edit_disk(disk => { disk.denied = ["ship/{"old/".repeat(level)}parts/engines"] })
    advised: Str = if level == 0 {
      "safe to remove, with all that's inside"
    } else {
      "keep: not all of it is rescued"
    }

    result = run_command("ship --rescue saved")
    expect result.exit_code == 1
    expect result.stdout.ends_with(
      "old  {advised}\n\nNot compared\n  level {level}  parts/engines: access is denied\n"
    )
    if level == 0 { expect read_file("saved/level-1/parts/engines") == "ion" }
  })
}

test "OUT stays if the report's reader has gone away" with scenarios {
  with_ship(four_ships(), () => {
    process = start_command("ship --rescue saved")
    process.close_output()
    expect process.wait_for_exit(1m) == 141 and read_file("saved/level-2/hull.txt") == "tin"
  })
}

fn files_below(folder: Str) -> Map<Text, Text> {
  var found = Map<Text, Text>()
  main_host().edit_disk(disk => {
    for path, bytes in disk.files {
      if path.strip_prefix(folder) is some(rest) { found[rest] = bytes.utf8_lossy() }
    }
  })

  found
}

// Pretends to remove every folder that the report calls safe, and expects every content to be left.
fn expect_nothing_lost(text: Str) {
  safe = rows_under(text, "After the rescue")
    .filter_map(row => "{try row.strip_suffix(" safe to remove, with all that's inside")}/")
  tops = rows_under(text, "After the rescue").map(row => "{row.cut(' ').0}/")
  var left = Set.of(files_below("saved/level-").values())
  for path, contents in files_below("ship/") {
    if not tops.any(top => path.starts_with(top)) { left.add(contents) }
  }

  for path, contents in files_below("ship/") {
    if safe.any(top => path.starts_with(top)) { expect left.has(contents) }
  }
}

// Tuesday's only work is what Monday's backup has twice.
fn two_backups() -> Text {
  same = "a=1 b=2 c=3"
  nested("mon", [same, "{same} hull=tin parts/twin=tin"])
    + " "
    + in_folder("tue", "{same} hull=tin")
}

test "whichever system call fails, removing what a rescue calls safe loses nothing" with scenarios {
  last_call = 220
  call = each(0..=last_call)
  with_ship(two_backups(), () => {
    project = files_below("ship/")
    main_host().edit_disk(disk => { disk.failing_calls = [call] })
    result = run_command("ship --rescue saved")
    main_host().edit_disk(disk => {
      if call == last_call { expect disk.failing_calls != [] }  // So no call was left out.
      disk.failing_calls = []
      expect disk.is_folder("saved") == (result.exit_code != 2)
    })

    rescued = rows_under(result.stdout, "Rescued")
    expect files_below("saved/").keys().sorted() == rescued
    expect files_below("").size == project.size + rescued.size
    expect (result.exit_code == 1) == result.stdout.contains("\nNot ")

    scenarios.power_loss()
    expect files_below("ship/") == project
    saved = files_below("saved/")
    for path in rescued {
      (_, some(in_level)) = path.cut('/') else panic("a path begins with its level")
      expect saved.get(path) == project["mon/{in_level}"]
    }

    if call == last_call { expect saved.size == rescued.size }
    expect_nothing_lost(result.stdout)
  })
}

test "after a kill or a power cut, a file under its final name is whole" with scenarios {
  last_operation = 220
  (operation, loses_power) = (each(1..=last_operation), each(false, true))
  with_ship(two_backups(), () => {
    (_, killed) = sim.pause_at_file_operation(
      operation,
      1m,
      () => start_command("ship --rescue saved").wait_for_exit(2m),
      caller => sim.kill(caller),
    )

    if operation == last_operation { expect killed is none }  // So no operation was left out.
    if loses_power { scenarios.power_loss() }
    expect files_below("saved/level-").all((_, contents) => contents == "tin")
  })
}

test "a file that's written to during a rescue is never saved in part" with scenarios {
  hull = "steel".repeat(60_000)  // It's copied in two pieces.
  changed = "!{hull[2..]}!"
  with_ship(nested("old", ["a=1 b=2", "a=1 b=2 hull={hull}"]), () => {
    runs = pause_at_each_operation(
      operation => {
        write_file("ship/old/hull", hull)
        result = run_command("ship --rescue saved{operation}")
        saved = read_file("saved{operation}/level-1/hull")
        (result.exit_code, result.stdout.contains("safe to remove"), saved)
      },
      _ => write_file("ship/old/hull", changed),
    )

    var outcomes = runs.map(((outcome, _)) => outcome)
    outcomes.dedup()
    expect outcomes == [(0, true, changed), (1, false, none), (0, true, hull)]
  })
}

test "of two rescues to the same OUT, one is refused" with scenarios {
  with_ship(nested("old", ["a=1 b=2", "a=1 b=2 hull=tin"]), () => {
    runs = pause_at_each_operation(
      operation => run_command("ship --rescue saved{operation}"),
      operation => run_command("ship --rescue saved{operation}"),
    )

    for at, run in runs {
      (first, some(second)) = run else break
      expect [first.exit_code, second.exit_code].sorted() == [0, 2]
      expect files_below("saved{at + 1}/") == Map.of_pairs([("level-1/hull", "tin")])
    }
  })
}

type Route = daily | may
type Material = steel | tin | oak | glass

// Each copy has a hull and a keel.
type Copies = List<Branch<Route, [Material; 2]>> where 1 <= it.size <= 6

test "a rescue of a branching nest matches a plain model" (copies: Copies, too_big: Material?)
    with scenarios {
  levels = branching_nest([Material.steel, :steel], copies, route => route.name)
  var words = ""
  for at, materials in levels {
    words += "{at}a=1 {at}b=2 {at}c=3 "
    for index, name in ["hull", "keel"] {
      words += "{at}{name}={materials[index].name.repeat(if too_big == materials[index] { 9 } else { 1 })} "
    }
  }

  with_ship(words, () => {
    main_host().edit_disk(disk => { disk.max_file_size = 10 })
    work = rows_under(run_command("ship").stdout, "Work with no copy higher up")
      .filter(row => not row.starts_with("level 0"))
      .map(row => "level-{row.words().list()[1]}/{row.last_bytes(4)}")
    text = run_command("ship --rescue saved").stdout
    (rescued, missed) = (rows_under(text, "Rescued"), rows_under(text, "Not rescued"))
    expect rescued == work.filter(path => files_below("saved/").has(path))
    expect missed
      == work.filter(path => not rescued.has(path)).map(path => "{path}: it's too large")
    expect_nothing_lost(text)

    var advised = List<Text>()
    for route in Route.all {
      if not levels.has("{route}/") { continue }
      is_needed = levels.any((at, materials) => {
        at.starts_with("{route}/") and materials.any(each => each != :steel and too_big == each)
      })

      advised.push(
        if is_needed {
          "{route} keep: not all of it is rescued"
        } else {
          "{route} safe to remove, with all that's inside"
        }
      )
    }

    expect rows_under(text, "After the rescue") == advised
  })
}

fn two_hulls(top: Str, backup: Str) -> Text {
  nested("backup/ship", [
    "crew=crew hull=steel readme=readme {top}",
    "crew=crew hull=tin readme=readme {backup}",
  ])
}

// The report on `two_hulls`, after its first line, if all the other files are skipped.
const two_hulls_report = """
  The project holds 1 nested copy of itself: 0 redundant, 1 to keep.

  Nesting
    level 0  the project itself
    level 1  backup/ship in the level before

  Verdicts
    level 0  keep  the project itself
    level 1  keep  has work that's nowhere higher up

  Work with no copy higher up
    level 0  only here  hull
    level 1  only here  hull

  Versions of hull
    5 bytes  kept in level 0  found in level 0
    3 bytes  kept in level 1  found in level 1

  2 files have no version but the one in level 0.

  """

test "skipped files are counted, but they aren't work and have no versions" with scenarios {
  with_ship(two_hulls(".git/HEAD=main .git/index=new", ".git/HEAD=main .git/index=old"), () => {
    expect run_command("ship --skip .git")
      == CommandResult { stdout: "Found 10 files in 5 folders, 3 deep.\n{two_hulls_report}" }
  })
}

test "a hull whose only copy higher up is skipped is work" with scenarios {
  with_ship(two_hulls("build/hull=tin", "build/hull=tin"), () => {
    expect run_command("ship --skip build")
      == CommandResult { stdout: "Found 8 files in 5 folders, 3 deep.\n{two_hulls_report}" }
  })
}

test "a name that only leads to a level, or matches nothing, skips nothing" with scenarios {
  with_ship(two_hulls("", ""), () => {
    expect run_command("ship --skip ship --skip backup --skip hul --skip Hull --skip 'h*'")
      == CommandResult { stdout: "Found 6 files in 3 folders, 2 deep.\n{two_hulls_report}" }
  })
}

test "several names are skipped, at any depth and beside the copies" with scenarios {
  same = "crew=crew hull=hull parts/engines=parts/engines parts/cache/a=parts/cache/a"
  beside = "backup/.DS_Store=backup/.DS_Store backup/notes=backup/notes"
  with_ship(nested("backup/ship", ["{same} parts/cache/b=parts/cache/b {beside}", same]), () => {
    expected = """
      Found 11 files in 7 folders, 4 deep.
      The project holds 1 nested copy of itself: 1 redundant, 0 to keep.

      Nesting
        level 0  the project itself
        level 1  backup/ship in the level before

      Verdicts
        level 0  keep       the project itself
        level 1  redundant  safe to remove, with all that's inside

      Beside the copies, but not in one, so keep it
        level 0  backup/notes

      Work with no copy higher up
        level 0  only here  backup/notes

      4 files have no version but the one in level 0.

      """
    expect run_command("ship --skip cache --skip .DS_Store") == CommandResult { stdout: expected }
  })
}

test "a rescue copies no skipped file" with scenarios {
  with_ship(two_hulls("build/hull=steel", "build/hull=tin"), () => {
    expected = """
      Found 8 files in 5 folders, 3 deep.
      The project holds 1 nested copy of itself: 0 redundant, 1 to keep.
      Rescued 1 file.

      Rescued
        level-1/hull

      After the rescue
        backup/ship  safe to remove, with all that's inside

      """
    expect run_command("ship --skip build --rescue saved") == CommandResult { stdout: expected }
    expect files_below("saved/") == Map.of_pairs([("level-1/hull", "tin")])
    expect run_command("saved").stdout.starts_with("Found 1 file in 2 folders, 1 deep.\nNo nested")
  })
}

test "a skipped file that's left with no copy is no failure, but keeps its folder" with scenarios {
  is_readable = each(true, false)
  with_ship(two_hulls(".git/index=new", ".git/index=old"), () => {
    if not is_readable {
      main_host().edit_disk(disk => { disk.denied = ["ship/backup/ship/.git/index"] })
    }

    expected = """
      Found 8 files in 5 folders, 3 deep.
      The project holds 1 nested copy of itself: 0 redundant, 1 to keep.
      Rescued 1 file.

      Rescued
        level-1/hull

      After the rescue
        backup/ship  keep: only skipped files aren't rescued

      """
    problems: Str = if is_readable {
      ""
    } else {
      "\nNot compared\n  level 1  .git/index: access is denied\n"
    }

    expect run_command("ship --skip .git --rescue saved")
      == CommandResult { stdout: expected + problems }
  })
}

test "a NAME that no file could have is refused, and nothing is made" with scenarios {
  name = each("''", ".", "..", "parts/cache", "cache/", "/")
  with_ship("hull=hull parts/cache/a=parts/cache/a", () => {
    expect_refusal(
      "ship --skip .git --skip {name} {each("", "--rescue saved")}",
      "--skip takes one name, with no slash, and not an empty one, . or .. (see --help)",
    )
  })
}

test "any other NAME is taken as it is" with scenarios {
  name = each("...", "-old", "--help", "*")
  with_ship(two_hulls("", "{name}=clutter"), () => {
    expect run_command("ship --skip '{name}'").stdout.ends_with(two_hulls_report)
  })
}

table Spot   | path: Str {
  hull       | "hull"
  build_hull | "build/hull"
  deep       | "parts/build/x/keel"
  cache      | "parts/cache"
}

type SkippedName = build | cache | parts | hull | daily | may

// What a level has at each Spot.
type Stock = [Material?; 4]
type Stocks = List<Branch<Route, Stock>> where 1 <= it.size <= 5

// Each level has enough of the same files to be recognized.
fn texts_of(stock: Stock) -> Map<Text, Text> {
  var texts = Map.of(["a", "b", "c", "d", "e", "f"], name => ("{name}", "{name}"))
  for spot in Spot.all {
    if stock[Int(spot)] is some(material) { texts[spot.path] = material.name }
  }

  texts
}

data ModelFile { level: Int, path: Text, text: Text, is_skipped: Bool }

fn ModelFile.is_copy_of(self, file: ModelFile) -> Bool {
  @text == file.text and (file.is_skipped or not @is_skipped)
}

test "with any names skipped, a survey and a rescue match a plain model" (
  top: Stock,
  copies: Stocks,
  skipped: List<SkippedName>,
) with scenarios {
  stocks = branching_nest(top, copies, route => route.name)
  words = stocks
    .map((at, stock) => texts_of(stock).map((path, text) => "{at}{path}={text}").join(" "))
    .join(" ")

  // The levels have the numbers that they'd have with nothing skipped.
  tops = tops_of(nesting.find_levels(tree_of(words)).levels)
  expect tops.sorted() == stocks.keys().sorted()

  var files = List<ModelFile>()
  for level, at in tops {
    texts = texts_of(stocks[at])
    for path in texts.keys().sorted() {
      is_skipped = skipped.any(each => path.split('/').has(each.name))
      files.push(ModelFile { level, path, text: texts[path], is_skipped })
    }
  }

  uncopied = files.filter(file => {
    file.level > 0 and not files.any(other => other.level < file.level and other.is_copy_of(file))
  })

  work = uncopied.filter(file => not file.is_skipped)
  kept = Set.of(uncopied.map(file => file.level))
  only_in_project = files.filter(file => {
    not file.is_skipped and files.all(other => other.level == 0 or not other.is_copy_of(file))
  })

  paths = Set.of(files.filter(file => not file.is_skipped).map(file => file.path))
  with_versions = paths.keys().filter(path => {
    files.any(
      file => file.path == path and not files.any(own => {
        own.level == 0 and own.path == path and own.text == file.text
      })
    )
  })

  stranded = files.filter(file => {
    not files.any(other => (other.level == 0 or work.has(other)) and other.is_copy_of(file))
  })

  advised = tops.filter(at => at.count("/") == 1).map(at => {
    is_needed = stranded.any(file => tops[file.level].starts_with(at))
    "{at.trim_suffix("/")} {if is_needed { "keep: only skipped files aren't rescued" } else { "safe to remove, with all that's inside" }}"
  })

  options = skipped.map(each => "--skip {each}").join(" ")
  with_ship(words, () => {
    (plain, text) = (run_command("ship").stdout, run_command("ship {options}").stdout)
    expect text.lines()[0] == plain.lines()[0]
    expect rows_under(text, "Nesting") == rows_under(plain, "Nesting")
    expect text.contains(": {tops.size - 1 - kept.size} redundant, {kept.size} to keep.")
    expect rows_under(text, "Work with no copy higher up")
        .map(row => "{row.words().list()[1]} {row.cut_last(' ').1 else ""}")
      == (only_in_project + work).map(file => "{file.level} {file.path}")
    expect text.lines().filter_map(line => "{try line.strip_prefix("Versions of ")}")
      == with_versions.sorted()
    expect text.contains("\n{paths.size - with_versions.size} files have no version but")

    result = run_command("ship {options} --rescue saved")
    expect result.exit_code == 0 and not result.stdout.contains("Not rescued")
    expect files_below("saved/")
      == Map.of(work, file => ("level-{file.level}/{file.path}", file.text))
    expect rows_under(result.stdout, "After the rescue") == advised
    expect_nothing_lost(result.stdout)
  })
}

// A project whose hull was edited each day, and copied to `{stem}1`, `{stem}2` and so on.
fn daily_backups(stem: Str, days: Size, same: Str) -> Text {
  backups = List.filled_by(days, at => in_folder("{stem}{at + 1}", "{same} hull=hull{at + 1}"))
  "{same} hull=hull{days} {backups.join(" ")}"
}

test "backups side by side are found, though they outnumber the project's files" with scenarios {
  with_ship(daily_backups("backup-", 5, "crew=crew logo=logo"), () => {
    expected = """
      Found 18 files in 6 folders, 1 deep.
      The project holds 5 nested copies of itself: 1 redundant, 4 to keep.
      Rescued 4 files.

      Rescued
        level-1/hull
        level-2/hull
        level-3/hull
        level-4/hull

      After the rescue
        backup-1  safe to remove, with all that's inside
        backup-2  safe to remove, with all that's inside
        backup-3  safe to remove, with all that's inside
        backup-4  safe to remove, with all that's inside
        backup-5  safe to remove, with all that's inside

      """
    expect run_command("ship --rescue saved") == CommandResult { stdout: expected }
  })
}

test "23 backups of a hull and 20 parts give 22 old hulls" with scenarios {
  parts = List.filled_by(20, at => "parts/{at}=part{at}").join(" ")
  with_ship(daily_backups("backup-", 23, parts), () => {
    expect run_command("ship --rescue saved").stdout.contains("holds 23 nested copies")
    expect files_below("saved/").values().sorted()
      == List.filled_by(22, at => "hull{at + 1}").sorted()
  })
}

test "backups with logs beside them are found, though each has its own backup/" with scenarios {
  backups = daily_backups("backup/", 6, "crew=crew logo=logo backup/readme=readme")
  logs = List.filled_by(6, at => "backup/{at + 1}.log={at + 1}.log").join(" ")
  with_ship("{backups} {logs}", () => {
    expected = """
      Found 34 files in 14 folders, 3 deep.
      The project holds 6 nested copies of itself: 1 redundant, 5 to keep.
      Rescued 5 files.

      Rescued
        level-1/hull
        level-2/hull
        level-3/hull
        level-4/hull
        level-5/hull

      After the rescue
        backup/1  safe to remove, with all that's inside
        backup/2  safe to remove, with all that's inside
        backup/3  safe to remove, with all that's inside
        backup/4  safe to remove, with all that's inside
        backup/5  safe to remove, with all that's inside
        backup/6  safe to remove, with all that's inside

      Beside the copies, but not in one, so keep it
        level 0  backup/1.log
        level 0  backup/2.log
        level 0  backup/3.log
        level 0  backup/4.log
        level 0  backup/5.log
        level 0  backup/6.log
        level 0  backup/readme

      """
    expect run_command("ship --rescue saved") == CommandResult { stdout: expected }
  })
}

test "old backups that aren't levels don't hide the recent ones" with scenarios {
  var words = "crew=crew logo=logo hull=hull6"
  for day in 1..=6 {
    age = if day <= 4 { "{day}" } else { "" }
    words += " " + in_folder("backup-{day}", "crew=crew{age} logo=logo{age} hull=hull{day}")
  }

  with_ship(words, () => {
    expected = """
      Found 21 files in 7 folders, 1 deep.
      The project holds 2 nested copies of itself: 1 redundant, 1 to keep.
      Rescued 1 file.

      Rescued
        level-1/hull

      After the rescue
        backup-5  check first: it may be a folder in use
        backup-6  check first: it may be a folder in use

      """
    expect run_command("ship --rescue saved") == CommandResult { stdout: expected }
  })
}

test "packages side by side that share only a license aren't levels" with scenarios {
  packages = List.filled_by(5, at => {
    in_folder("p{at + 1}", "LICENSE=LICENSE README=readme{at + 1} setup.py=setup{at + 1}")
  })

  with_ship("LICENSE=LICENSE README=README setup.py=setup.py {packages.join(" ")}", () => {
    expected = """
      Found 18 files in 6 folders, 1 deep.
      No nested copy of this folder was found, so keep all of it.

      """
    expect run_command("ship") == CommandResult { stdout: expected }
  })
}

test "skipping the project's name doesn't hide an early backup" with scenarios {
  built = "crew=crew hull=hull ship=ship"
  with_ship(
    nested("backup/ship", [built, built, "sketch=sketch", "idea=idea bin/ship=demo"]),
    () => {
      expected = """
        Found 9 files in 8 folders, 7 deep.
        The project holds 1 nested copy of itself: 0 redundant, 1 to keep.
        Rescued 2 files.

        Rescued
          level-1/backup/ship/backup/ship/idea
          level-1/backup/ship/sketch

        After the rescue
          backup/ship  keep: only skipped files aren't rescued

        """
      expect run_command("ship --skip ship --rescue saved") == CommandResult { stdout: expected }
    },
  )
}

test "skipping the backups' folder takes its log, but not the early backup in it" with scenarios {
  same = "crew=crew hull=hull"
  with_ship(nested("backup/ship", [same, "{same} backup/log=backup/log", "sketch=sketch"]), () => {
    expected = """
      Found 6 files in 5 folders, 4 deep.
      The project holds 1 nested copy of itself: 0 redundant, 1 to keep.

      Nesting
        level 0  the project itself
        level 1  backup/ship in the level before

      Verdicts
        level 0  keep  the project itself
        level 1  keep  has work that's nowhere higher up

      Work with no copy higher up
        level 1  only here  backup/ship/sketch

      Versions of backup/ship/sketch
        6 bytes  kept in level 1  found in level 1

      2 files have no version but the one in level 0.

      """
    expect run_command("ship --skip backup") == CommandResult { stdout: expected }
  })
}

test "at a level's route, an unreadable file is skipped, but not such a folder" with scenarios {
  (entry, exit_code) = each(("backup/ship=game", 0), ("backup/ship/sketch=sketch", 1))
  with_ship(two_hulls("", entry), () => {
    main_host().edit_disk(disk => { disk.denied = ["ship/backup/ship/backup/ship"] })
    result = run_command("ship --skip {each("ship", "backup")} {each("", "--rescue saved")}")
    expect result.exit_code == exit_code
    expect result.stdout.ends_with("Not compared\n  level 1  backup/ship: access is denied\n")
  })
}

test "a copy whose name ends in a space can't be taken for the folder beside it" with scenarios {
  with_ship("crew=crew hull=hull logo=logo map=map old/sketch=old/sketch", () => {
    for name in ["crew", "hull", "logo", "map"] { write_file("ship/old /{name}", name) }
    write_file("ship/old /my art  / red hull", "red")
    expected = """
      Found 10 files in 4 folders, 2 deep.
      The project holds 1 nested copy of itself: 0 redundant, 1 to keep.
      Rescued 1 file.

      Rescued
        level-1/my art\\x20\\x20/\\x20red hull

      After the rescue
        old\\x20  safe to remove, with all that's inside

      """
    expect run_command("ship --rescue saved") == CommandResult { stdout: expected }
    expect read_file("saved/level-1/my art  / red hull") == "red"
  })
}

test "a doubtful folder with a skipped cache doesn't read like a real backup" with scenarios {
  backup = nested("backup/ship", ["a=a b=b c=c d=d", "a=a b=b c=c d=tin cache/x=cache/x"])
  exact = in_folder("old", "a=a b=b c=c d=d")
  doubtful = in_folder("ship", "a=a b=b cache/y=cache/y")
  with_ship("{backup} {exact} {doubtful}", () => {
    expected = """
      Found 16 files in 7 folders, 3 deep.
      The project holds 3 nested copies of itself: 1 redundant, 2 to keep.
      Rescued 1 file.

      Rescued
        level-1/d

      After the rescue
        backup/ship  keep: only skipped files aren't rescued
        old          safe to remove, with all that's inside
        ship         keep: only skipped files aren't rescued, and it may be a folder in use

      """
    expect run_command("ship --skip cache --rescue saved") == CommandResult { stdout: expected }
  })
}

test "a backup at old/ship is found beside one at ship, though old/ has notes" with scenarios {
  same = "crew=crew logo=logo"
  namesake = nested("ship", ["{same} hull=steel old/notes=notes", "{same} hull=tin"])
  in_old = in_folder("old/ship", "{same} hull=oak")
  with_ship("{namesake} {in_old}", () => {
    expected = """
      Found 10 files in 4 folders, 2 deep.
      The project holds 2 nested copies of itself: 0 redundant, 2 to keep.
      Rescued 2 files.

      Rescued
        level-1/hull
        level-2/hull

      After the rescue
        old/ship  safe to remove, with all that's inside
        ship      safe to remove, with all that's inside

      Beside the copies, but not in one, so keep it
        level 0  old/notes

      """
    expect run_command("ship --rescue saved") == CommandResult { stdout: expected }
  })
}

test "backups side by side are numbered by their names, so 10 comes before 9" with scenarios {
  same = "crew=crew logo=logo"
  var words = "{same} hull=steel"
  for (day, hull) in [(8, "tin"), (9, "tin"), (10, "iron")] {
    words += " " + in_folder("backup-{day}", "{same} hull={hull}")
  }

  with_ship(words, () => {
    text = run_command("ship").stdout
    expect rows_under(text, "Nesting") == [
      "level 0 the project itself",
      "level 1 backup-10 in the level before",
      "level 2 backup-8 in level 0",
      "level 3 backup-9 in level 0",
    ]
    expect rows_under(text, "Work with no copy higher up")
      == ["level 0 only here hull", "level 1 only here hull", "level 2 also lower down hull"]
  })
}

test "empty files count toward the half of a backup that has to be unchanged" with scenarios {
  same = "crew=crew init= todo="
  backups = List.filled_by(7, at => in_folder("backup-{at + 1}", "{same} hull=tin logo=star"))
  with_ship("{same} hull=steel logo=comet {backups.join(" ")}", () => {
    text = run_command("ship --rescue saved").stdout
    expect rows_under(text, "Rescued") == ["level-1/hull", "level-1/logo"]
    expect rows_under(text, "After the rescue")
      == List.filled_by(7, at => "backup-{at + 1} safe to remove, with all that's inside")
  })
}

test "paths are sorted as they're printed, and not by their own bytes" with scenarios {
  with_ship(nested("backup/ship", ["crew=crew logo=logo", "crew=crew logo=logo"]), () => {
    for at, name in ["a\tb", `a\b`, "a\u{a0}", "aZ"] {
      write_file("ship/backup/ship/{name}", "{at + 1}")
    }

    expect rows_under(run_command("ship --rescue saved").stdout, "Rescued")
      == ["level-1/aZ", `level-1/a\\b`, `level-1/a\x09b`, `level-1/a\xc2\xa0`]
  })
}
