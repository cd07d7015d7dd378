// A rescue that fails, is killed or meets a changing file loses nothing, and saves nothing in part.
import sim
import server/scenarios { main_host, read_file, run_command, start_command, write_file }
import ../main { with_ship }
import ../samples { in_folder, nested }
import ../sections { rows_under }
import ./helpers { expect_nothing_lost, files_below, pause_at_each_operation, ship }

// Tuesday's only work is what Monday's backup has twice.
fn two_backups() -> Text {
  same = "a=1 b=2 c=3"
  nested("mon", [same, "{same} hull=tin parts/twin=tin"])
    + " "
    + in_folder("tue", "{same} hull=tin")
}

test "a rescue that partly fails says what's left, and exits with 1" with scenarios {
  big = "steel".repeat(10_000)
  words = nested("old#", [ship, ship, "{ship} a#={big} b#=tin"]).replace("#", "\u{1b}")
  with_ship("{words} rival/ship/hull=oak", () => {
    main_host().edit_disk(disk => { disk.max_file_size = 1000 })
    expected = """
      Found 9 files in 8 folders, 3 deep.
      The project holds 2 nested copies of itself: 1 redundant, 1 to keep.
      Rescued 1 file.

      Rescued
        level-2/b#

      Not rescued
        level-2/a#: it's too large

      After the rescue
        old#  keep: not all of it is rescued

      Laid out like a copy, but with no identical file to prove it
        level 0  rival/ship

      """
    result = run_command("ship --rescue saved")
    expect result.exit_code == 1 and result.stdout == expected.replace("#", `\x1b`)
  })
}

test "whichever system call fails, removing what a rescue calls safe loses nothing" with scenarios {
  last_call = 220
  call = each(0..=last_call)
  with_ship(two_backups(), () => {
    project = files_below("ship/")
    main_host().edit_disk(disk => { disk.failing_calls = [call] })
    result = run_command("ship --rescue saved")
    main_host().edit_disk(disk => {
      if call == last_call { expect disk.failing_calls != [] }  // So no call was left out.
      disk.failing_calls = []
      expect disk.is_folder("saved") == (result.exit_code != 2)
    })

    rescued = rows_under(result.stdout, "Rescued")
    expect files_below("saved/").keys().sorted() == rescued
    expect files_below("").size == project.size + rescued.size
    expect (result.exit_code == 1) == result.stdout.contains("\nNot ")

    scenarios.power_loss()
    expect files_below("ship/") == project
    saved = files_below("saved/")
    for path in rescued {
      (_, some(in_level)) = path.cut('/') else panic("a path begins with its level")
      expect saved.get(path) == project["mon/{in_level}"]
    }

    if call == last_call { expect saved.size == rescued.size }
    expect_nothing_lost(result.stdout)
  })
}

test "after a kill or a power cut, a file under its final name is whole" with scenarios {
  last_operation = 220
  (operation, loses_power) = (each(1..=last_operation), each(false, true))
  with_ship(two_backups(), () => {
    (_, killed) = sim.pause_at_file_operation(
      operation,
      1m,
      () => start_command("ship --rescue saved").wait_for_exit(2m),
      caller => sim.kill(caller),
    )

    if operation == last_operation { expect killed is none }  // So no operation was left out.
    if loses_power { scenarios.power_loss() }
    expect files_below("saved/level-").all((_, contents) => contents == "tin")
  })
}

test "a file that's written to during a rescue is never saved in part" with scenarios {
  hull = "steel".repeat(60_000)  // It's copied in two pieces.
  changed = "!{hull[2..]}!"
  with_ship(nested("old", ["a=1 b=2", "a=1 b=2 hull={hull}"]), () => {
    runs = pause_at_each_operation(
      operation => {
        write_file("ship/old/hull", hull)
        result = run_command("ship --rescue saved{operation}")
        saved = read_file("saved{operation}/level-1/hull")
        (result.exit_code, result.stdout.contains("safe to remove"), saved)
      },
      _ => write_file("ship/old/hull", changed),
    )

    var outcomes = runs.map(((outcome, _)) => outcome)
    outcomes.dedup()
    expect outcomes == [(0, true, changed), (1, false, none), (0, true, hull)]
  })
}
