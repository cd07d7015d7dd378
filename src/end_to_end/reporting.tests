// What a survey prints, and how it prints names.
import server/scenarios { CommandResult, read_file, run_command, write_file }
import ../main { with_ship }
import ../samples { in_folder, nested }
import ../sections { rows_under }
import ./helpers { ship }

test "the report on a small nest" with scenarios {
  old_hull = "hull=tin parts/engines=ion"
  with_ship(nested("backup/ship", [ship, ship, old_hull, old_hull, ship]), () => {
    expected = """
      Found 10 files in 14 folders, 9 deep.
      The project holds 4 nested copies of itself: 3 redundant, 1 to keep.

      Nesting
        level 0     the project itself
        levels 1-4  backup/ship in the level before

      Verdicts
        level 0     keep       the project itself
        level 1     redundant  but don't remove it: a kept level is inside
        level 2     keep       has work that's nowhere higher up
        levels 3-4  redundant  safe to remove, with all that's inside

      Work with no copy higher up
        level 2  also lower down  hull

      Versions of hull
        5 bytes  kept in level 0  found in levels 0-1, 4
        3 bytes  kept in level 2  found in levels 2-3

      1 file has no version but the one in level 0.

      """
    expect run_command("ship") == CommandResult { stdout: expected }
  })
}

test "files that were added, deleted and renamed" with scenarios {
  levels: List<Str> = [
    "keel=oak new=fresh body=steel",
    "keel=oak hull=steel",
    "keel=oak hull=steel lost=diary",
  ]

  with_ship(nested("old", levels), () => {
    expected = """
      Work with no copy higher up
        level 0  only here  new
        level 2  only here  lost

      Versions of hull
        5 bytes  kept in level 0 as body  found in levels 1-2

      Versions of lost
        5 bytes  kept in level 2  found in level 2

      3 files have no version but the one in level 0.

      """
    expect run_command("ship").stdout.ends_with(expected)
  })
}

test "backups side by side are numbered by their names, so 10 comes before 9" with scenarios {
  same = "crew=crew logo=logo"
  var words = "{same} hull=steel"
  for (day, hull) in [(8, "tin"), (9, "tin"), (10, "iron")] {
    words += " " + in_folder("backup-{day}", "{same} hull={hull}")
  }

  with_ship(words, () => {
    text = run_command("ship").stdout
    expect rows_under(text, "Nesting") == [
      "level 0 the project itself",
      "level 1 backup-10 in the level before",
      "level 2 backup-8 in level 0",
      "level 3 backup-9 in level 0",
    ]
    expect rows_under(text, "Work with no copy higher up")
      == ["level 0 only here hull", "level 1 only here hull", "level 2 also lower down hull"]
  })
}

test "a copy whose name ends in a space can't be taken for the folder beside it" with scenarios {
  with_ship("crew=crew hull=hull logo=logo map=map old/sketch=old/sketch", () => {
    for name in ["crew", "hull", "logo", "map"] { write_file("ship/old /{name}", name) }
    write_file("ship/old /my art  / red hull", "red")
    expected = """
      Found 10 files in 4 folders, 2 deep.
      The project holds 1 nested copy of itself: 0 redundant, 1 to keep.
      Rescued 1 file.

      Rescued
        level-1/my art\\x20\\x20/\\x20red hull

      After the rescue
        old\\x20  safe to remove, with all that's inside

      """
    expect run_command("ship --rescue saved") == CommandResult { stdout: expected }
    expect read_file("saved/level-1/my art  / red hull") == "red"
  })
}

test "paths are sorted as they're printed, and not by their own bytes" with scenarios {
  with_ship(nested("backup/ship", ["crew=crew logo=logo", "crew=crew logo=logo"]), () => {
    for at, name in ["a\tb", `a\b`, "a\u{a0}", "aZ"] {
      write_file("ship/backup/ship/{name}", "{at + 1}")
    }

    expect rows_under(run_command("ship --rescue saved").stdout, "Rescued")
      == ["level-1/aZ", `level-1/a\\b`, `level-1/a\x09b`, `level-1/a\xc2\xa0`]
  })
}
