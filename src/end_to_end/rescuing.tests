// What a rescue copies, which folders can then go, and when it's refused.
import server/scenarios { CommandResult, main_host, read_file, run_command }
import ../main { with_ship }
import ../samples { Branch, branching_nest, in_folder, nested }
import ../sections { rows_under }
import ./helpers {
  Material, Route, changes_so_far, expect_nothing_lost, expect_refusal, files_below, four_ships,
  pause_at_each_operation, ship,
}

// Each copy has a hull and a keel.
type Copies = List<Branch<Route, [Material; 2]>> where 1 <= it.size <= 6

test "a rescue copies the work out, and a second one is refused" with scenarios {
  with_ship(four_ships(), () => {
    expected = """
      Found 8 files in 11 folders, 7 deep.
      The project holds 3 nested copies of itself: 1 redundant, 2 to keep.
      Rescued 3 files.

      Rescued
        level-2/hull.txt
        level-2/parts/engines.txt
        level-3/parts/engines.txt

      After the rescue
        backup/ship  safe to remove, with all that's inside

      """
    expect run_command("ship --rescue saved") == CommandResult { stdout: expected }
    expect read_file("saved/level-2/hull.txt") == "tin"
    expect read_file("saved/level-2/parts/engines.txt") == "warp"
    expect read_file("saved/level-3/parts/engines.txt") == "sail"

    expect_refusal("ship --rescue saved", `"saved": it already exists`)
    only_the_work = """
      Found 3 files in 5 folders, 2 deep.
      No nested copy of this folder was found, so keep all of it.

      """
    before = changes_so_far()
    expect run_command("saved") == CommandResult { stdout: only_the_work }
    expect changes_so_far() == before
  })
}

test "copies side by side each get a row, and what's beside them is still listed" with scenarios {
  project = "crew=crew hull=steel logo=logo readme=readme map=map backups/notes=notes"
  monday = nested("backups/monday", [project, "crew=crew hull=tin logo=logo readme=readme map=map"])
  tuesday = in_folder("backups/tue", "crew=few hull=tin logo=few readme=readme map=map")
  with_ship("{monday} {tuesday}", () => {
    expected = """
      Found 16 files in 4 folders, 2 deep.
      The project holds 2 nested copies of itself: 0 redundant, 2 to keep.
      Rescued 3 files.

      Rescued
        level-1/hull
        level-2/crew
        level-2/logo

      After the rescue
        backups/monday  safe to remove, with all that's inside
        backups/tue     safe to remove, with all that's inside

      Beside the copies, but not in one, so keep it
        level 0  backups/notes

      """
    expect run_command("ship --rescue saved") == CommandResult { stdout: expected }
  })
}

test "what level 0 has under another name isn't rescued" with scenarios {
  same = "crew=crew readme=readme"
  with_ship(nested("backup/ship", ["{same} hull=steel hull.old=tin", "{same} hull=tin"]), () => {
    expected = """
      Found 7 files in 3 folders, 2 deep.
      The project holds 1 nested copy of itself: 1 redundant, 0 to keep.
      Rescued 0 files.

      After the rescue
        backup/ship  safe to remove, with all that's inside

      """
    expect run_command("ship --rescue saved") == CommandResult { stdout: expected }
  })
}

test "OUT is made even if there's no nest" with scenarios {
  with_ship(ship, () => {
    expected = """
      Found 2 files in 2 folders, 1 deep.
      No nested copy of this folder was found, so keep all of it.
      Rescued 0 files.

      """
    expect run_command("ship --rescue saved") == CommandResult { stdout: expected }
    expect run_command("saved").stdout.starts_with("Found 0 files in 1 folder")
  })
}

test "a rescue of a branching nest matches a plain model" (copies: Copies, too_big: Material?)
    with scenarios {
  levels = branching_nest([Material.steel, :steel], copies, route => route.name)
  var words = ""
  for at, materials in levels {
    words += "{at}a=1 {at}b=2 {at}c=3 "
    for index, name in ["hull", "keel"] {
      words += "{at}{name}={materials[index].name.repeat(if too_big == materials[index] { 9 } else { 1 })} "
    }
  }

  with_ship(words, () => {
    main_host().edit_disk(disk => { disk.max_file_size = 10 })
    work = rows_under(run_command("ship").stdout, "Work with no copy higher up")
      .filter(row => not row.starts_with("level 0"))
      .map(row => "level-{row.words().list()[1]}/{row.last_bytes(4)}")
    text = run_command("ship --rescue saved").stdout
    (rescued, missed) = (rows_under(text, "Rescued"), rows_under(text, "Not rescued"))
    expect rescued == work.filter(path => files_below("saved/").has(path))
    expect missed
      == work.filter(path => not rescued.has(path)).map(path => "{path}: it's too large")
    expect_nothing_lost(text)

    var advised = List<Text>()
    for route in Route.all {
      if not levels.has("{route}/") { continue }
      is_needed = levels.any((at, materials) => {
        at.starts_with("{route}/") and materials.any(each => each != :steel and too_big == each)
      })

      advised.push(
        if is_needed {
          "{route} keep: not all of it is rescued"
        } else {
          "{route} safe to remove, with all that's inside"
        }
      )
    }

    expect rows_under(text, "After the rescue") == advised
  })
}

test "a refusal says why, and makes nothing" with scenarios {
  with_ship(four_ships(), () => {
    expect_refusal(
      "ship --rescue ship/backup/ship/saved",
      `"ship/backup/ship/saved" would be inside the project`,
    )
    expect_refusal("ship --rescue new/saved", `"new": no such file or folder`)
    expect_refusal("boat --rescue saved", `"boat": no such file or folder`)
  })
}

test "of two rescues to the same OUT, one is refused" with scenarios {
  with_ship(nested("old", ["a=1 b=2", "a=1 b=2 hull=tin"]), () => {
    runs = pause_at_each_operation(
      operation => run_command("ship --rescue saved{operation}"),
      operation => run_command("ship --rescue saved{operation}"),
    )

    for at, run in runs {
      (first, some(second)) = run else break
      expect [first.exit_code, second.exit_code].sorted() == [0, 2]
      expect files_below("saved{at + 1}/") == Map.of_pairs([("level-1/hull", "tin")])
    }
  })
}
