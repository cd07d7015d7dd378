// Which folders are levels. src/recognition.tests tries each case of the rule.
import server/scenarios { CommandResult, run_command }
import ../main { with_ship }
import ../samples { in_folder, nested }
import ../sections { rows_under }
import ./helpers { files_below }

// A project whose hull was edited each day, and copied to `{stem}1`, `{stem}2` and so on.
fn daily_backups(stem: Str, days: Size, same: Str) -> Text {
  backups = List.filled_by(days, at => in_folder("{stem}{at + 1}", "{same} hull=hull{at + 1}"))
  "{same} hull=hull{days} {backups.join(" ")}"
}

test "a repeated name with no identical file is only a lookalike" with scenarios {
  with_ship(nested("ship", ["notes=a", "notes=b"]), () => {
    expected = """
      Found 2 files in 2 folders, 1 deep.
      No nested copy of this folder was found, so keep all of it.

      Laid out like a copy, but with no identical file to prove it
        level 0  ship

      """
    expect run_command("ship") == CommandResult { stdout: expected }
  })
}

test "backups side by side are found, though they outnumber the project's files" with scenarios {
  with_ship(daily_backups("backup-", 5, "crew=crew logo=logo"), () => {
    expected = """
      Found 18 files in 6 folders, 1 deep.
      The project holds 5 nested copies of itself: 1 redundant, 4 to keep.
      Rescued 4 files.

      Rescued
        level-1/hull
        level-2/hull
        level-3/hull
        level-4/hull

      After the rescue
        backup-1  safe to remove, with all that's inside
        backup-2  safe to remove, with all that's inside
        backup-3  safe to remove, with all that's inside
        backup-4  safe to remove, with all that's inside
        backup-5  safe to remove, with all that's inside

      """
    expect run_command("ship --rescue saved") == CommandResult { stdout: expected }
  })
}

test "23 backups of a hull and 20 parts give 22 old hulls" with scenarios {
  parts = List.filled_by(20, at => "parts/{at}=part{at}").join(" ")
  with_ship(daily_backups("backup-", 23, parts), () => {
    expect run_command("ship --rescue saved").stdout.contains("holds 23 nested copies")
    expect files_below("saved/").values().sorted()
      == List.filled_by(22, at => "hull{at + 1}").sorted()
  })
}

test "backups with logs beside them are found, though each has its own backup/" with scenarios {
  backups = daily_backups("backup/", 6, "crew=crew logo=logo backup/readme=readme")
  logs = List.filled_by(6, at => "backup/{at + 1}.log={at + 1}.log").join(" ")
  with_ship("{backups} {logs}", () => {
    expected = """
      Found 34 files in 14 folders, 3 deep.
      The project holds 6 nested copies of itself: 1 redundant, 5 to keep.
      Rescued 5 files.

      Rescued
        level-1/hull
        level-2/hull
        level-3/hull
        level-4/hull
        level-5/hull

      After the rescue
        backup/1  safe to remove, with all that's inside
        backup/2  safe to remove, with all that's inside
        backup/3  safe to remove, with all that's inside
        backup/4  safe to remove, with all that's inside
        backup/5  safe to remove, with all that's inside
        backup/6  safe to remove, with all that's inside

      Beside the copies, but not in one, so keep it
        level 0  backup/1.log
        level 0  backup/2.log
        level 0  backup/3.log
        level 0  backup/4.log
        level 0  backup/5.log
        level 0  backup/6.log
        level 0  backup/readme

      """
    expect run_command("ship --rescue saved") == CommandResult { stdout: expected }
  })
}

test "old backups that aren't levels don't hide the recent ones" with scenarios {
  var words = "crew=crew logo=logo hull=hull6"
  for day in 1..=6 {
    age = if day <= 4 { "{day}" } else { "" }
    words += " " + in_folder("backup-{day}", "crew=crew{age} logo=logo{age} hull=hull{day}")
  }

  with_ship(words, () => {
    expected = """
      Found 21 files in 7 folders, 1 deep.
      The project holds 2 nested copies of itself: 1 redundant, 1 to keep.
      Rescued 1 file.

      Rescued
        level-1/hull

      After the rescue
        backup-5  check first: it may be a folder in use
        backup-6  check first: it may be a folder in use

      """
    expect run_command("ship --rescue saved") == CommandResult { stdout: expected }
  })
}

test "empty files count toward the half of a backup that has to be unchanged" with scenarios {
  same = "crew=crew init= todo="
  backups = List.filled_by(7, at => in_folder("backup-{at + 1}", "{same} hull=tin logo=star"))
  with_ship("{same} hull=steel logo=comet {backups.join(" ")}", () => {
    text = run_command("ship --rescue saved").stdout
    expect rows_under(text, "Rescued") == ["level-1/hull", "level-1/logo"]
    expect rows_under(text, "After the rescue")
      == List.filled_by(7, at => "backup-{at + 1} safe to remove, with all that's inside")
  })
}

test "packages side by side that share only a license aren't levels" with scenarios {
  packages = List.filled_by(5, at => {
    in_folder("p{at + 1}", "LICENSE=LICENSE README=readme{at + 1} setup.py=setup{at + 1}")
  })

  with_ship("LICENSE=LICENSE README=README setup.py=setup.py {packages.join(" ")}", () => {
    expected = """
      Found 18 files in 6 folders, 1 deep.
      No nested copy of this folder was found, so keep all of it.

      """
    expect run_command("ship") == CommandResult { stdout: expected }
  })
}

test "a backup at old/ship is found beside one at ship, though old/ has notes" with scenarios {
  same = "crew=crew logo=logo"
  namesake = nested("ship", ["{same} hull=steel old/notes=notes", "{same} hull=tin"])
  in_old = in_folder("old/ship", "{same} hull=oak")
  with_ship("{namesake} {in_old}", () => {
    expected = """
      Found 10 files in 4 folders, 2 deep.
      The project holds 2 nested copies of itself: 0 redundant, 2 to keep.
      Rescued 2 files.

      Rescued
        level-1/hull
        level-2/hull

      After the rescue
        old/ship  safe to remove, with all that's inside
        ship      safe to remove, with all that's inside

      Beside the copies, but not in one, so keep it
        level 0  old/notes

      """
    expect run_command("ship --rescue saved") == CommandResult { stdout: expected }
  })
}
