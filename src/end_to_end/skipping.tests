// What --skip takes, and what that changes. skipping_model.tests tries it on drawn nests.
import server/scenarios { CommandResult, main_host, run_command }
import ../main { with_ship }
import ../samples { nested }
import ./helpers { expect_refusal, files_below }

fn two_hulls(top: Str, backup: Str) -> Text {
  nested("backup/ship", [
    "crew=crew hull=steel readme=readme {top}",
    "crew=crew hull=tin readme=readme {backup}",
  ])
}

// The report on `two_hulls`, after its first line, if all the other files are skipped.
const two_hulls_report = """
  The project holds 1 nested copy of itself: 0 redundant, 1 to keep.

  Nesting
    level 0  the project itself
    level 1  backup/ship in the level before

  Verdicts
    level 0  keep  the project itself
    level 1  keep  has work that's nowhere higher up

  Work with no copy higher up
    level 0  only here  hull
    level 1  only here  hull

  Versions of hull
    5 bytes  kept in level 0  found in level 0
    3 bytes  kept in level 1  found in level 1

  2 files have no version but the one in level 0.

  """

test "a NAME that no file could have is refused, and nothing is made" with scenarios {
  name = each("''", ".", "..", "parts/cache", "cache/", "/")
  with_ship("hull=hull parts/cache/a=parts/cache/a", () => {
    expect_refusal(
      "ship --skip .git --skip {name} {each("", "--rescue saved")}",
      "--skip takes one name, with no slash, and not an empty one, . or .. (see --help)",
    )
  })
}

test "any other NAME is taken as it is" with scenarios {
  name = each("...", "-old", "--help", "*")
  with_ship(two_hulls("", "{name}=clutter"), () => {
    expect run_command("ship --skip '{name}'").stdout.ends_with(two_hulls_report)
  })
}

test "several names are skipped, at any depth and beside the copies" with scenarios {
  same = "crew=crew hull=hull parts/engines=parts/engines parts/cache/a=parts/cache/a"
  beside = "backup/.DS_Store=backup/.DS_Store backup/notes=backup/notes"
  with_ship(nested("backup/ship", ["{same} parts/cache/b=parts/cache/b {beside}", same]), () => {
    expected = """
      Found 11 files in 7 folders, 4 deep.
      The project holds 1 nested copy of itself: 1 redundant, 0 to keep.

      Nesting
        level 0  the project itself
        level 1  backup/ship in the level before

      Verdicts
        level 0  keep       the project itself
        level 1  redundant  safe to remove, with all that's inside

      Beside the copies, but not in one, so keep it
        level 0  backup/notes

      Work with no copy higher up
        level 0  only here  backup/notes

      4 files have no version but the one in level 0.

      """
    expect run_command("ship --skip cache --skip .DS_Store") == CommandResult { stdout: expected }
  })
}

test "a name that only leads to a level, or matches nothing, skips nothing" with scenarios {
  with_ship(two_hulls("", ""), () => {
    expect run_command("ship --skip ship --skip backup --skip hul --skip Hull --skip 'h*'")
      == CommandResult { stdout: "Found 6 files in 3 folders, 2 deep.\n{two_hulls_report}" }
  })
}

test "skipping the project's name doesn't hide an early backup" with scenarios {
  built = "crew=crew hull=hull ship=ship"
  with_ship(
    nested("backup/ship", [built, built, "sketch=sketch", "idea=idea bin/ship=demo"]),
    () => {
      expected = """
        Found 9 files in 8 folders, 7 deep.
        The project holds 1 nested copy of itself: 0 redundant, 1 to keep.
        Rescued 2 files.

        Rescued
          level-1/backup/ship/backup/ship/idea
          level-1/backup/ship/sketch

        After the rescue
          backup/ship  keep: only skipped files aren't rescued

        """
      expect run_command("ship --skip ship --rescue saved") == CommandResult { stdout: expected }
    },
  )
}

test "skipping the backups' folder takes its log, but not the early backup in it" with scenarios {
  same = "crew=crew hull=hull"
  with_ship(nested("backup/ship", [same, "{same} backup/log=backup/log", "sketch=sketch"]), () => {
    expected = """
      Found 6 files in 5 folders, 4 deep.
      The project holds 1 nested copy of itself: 0 redundant, 1 to keep.

      Nesting
        level 0  the project itself
        level 1  backup/ship in the level before

      Verdicts
        level 0  keep  the project itself
        level 1  keep  has work that's nowhere higher up

      Work with no copy higher up
        level 1  only here  backup/ship/sketch

      Versions of backup/ship/sketch
        6 bytes  kept in level 1  found in level 1

      2 files have no version but the one in level 0.

      """
    expect run_command("ship --skip backup") == CommandResult { stdout: expected }
  })
}

test "at a level's route, an unreadable file is skipped, but not such a folder" with scenarios {
  (entry, exit_code) = each(("backup/ship=game", 0), ("backup/ship/sketch=sketch", 1))
  with_ship(two_hulls("", entry), () => {
    main_host().edit_disk(disk => { disk.denied = ["ship/backup/ship/backup/ship"] })
    result = run_command("ship --skip {each("ship", "backup")} {each("", "--rescue saved")}")
    expect result.exit_code == exit_code
    expect result.stdout.ends_with("Not compared\n  level 1  backup/ship: access is denied\n")
  })
}

test "skipped files are counted, but they aren't work and have no versions" with scenarios {
  with_ship(two_hulls(".git/HEAD=main .git/index=new", ".git/HEAD=main .git/index=old"), () => {
    expect run_command("ship --skip .git")
      == CommandResult { stdout: "Found 10 files in 5 folders, 3 deep.\n{two_hulls_report}" }
  })
}

test "a hull whose only copy higher up is skipped is work" with scenarios {
  with_ship(two_hulls("build/hull=tin", "build/hull=tin"), () => {
    expect run_command("ship --skip build")
      == CommandResult { stdout: "Found 8 files in 5 folders, 3 deep.\n{two_hulls_report}" }
  })
}

test "a rescue copies no skipped file" with scenarios {
  with_ship(two_hulls("build/hull=steel", "build/hull=tin"), () => {
    expected = """
      Found 8 files in 5 folders, 3 deep.
      The project holds 1 nested copy of itself: 0 redundant, 1 to keep.
      Rescued 1 file.

      Rescued
        level-1/hull

      After the rescue
        backup/ship  safe to remove, with all that's inside

      """
    expect run_command("ship --skip build --rescue saved") == CommandResult { stdout: expected }
    expect files_below("saved/") == Map.of_pairs([("level-1/hull", "tin")])
    expect run_command("saved").stdout.starts_with("Found 1 file in 2 folders, 1 deep.\nNo nested")
  })
}

test "a skipped file that's left with no copy is no failure, but keeps its folder" with scenarios {
  is_readable = each(true, false)
  with_ship(two_hulls(".git/index=new", ".git/index=old"), () => {
    if not is_readable {
      main_host().edit_disk(disk => { disk.denied = ["ship/backup/ship/.git/index"] })
    }

    expected = """
      Found 8 files in 5 folders, 3 deep.
      The project holds 1 nested copy of itself: 0 redundant, 1 to keep.
      Rescued 1 file.

      Rescued
        level-1/hull

      After the rescue
        backup/ship  keep: only skipped files aren't rescued

      """
    problems: Str = if is_readable {
      ""
    } else {
      "\nNot compared\n  level 1  .git/index: access is denied\n"
    }

    expect run_command("ship --skip .git --rescue saved")
      == CommandResult { stdout: expected + problems }
  })
}
