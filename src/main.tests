// These tests run the real main on a simulated machine. Here are those of how it starts and ends.
// The rest are in end_to_end/, which has a file for each subject.
import server/scenarios { CommandResult, main_host, read_file, run_command, start_command }
import ./samples { put_ship }
import ./end_to_end/helpers { four_ships, ship }

// Runs `scene` on a machine whose folder ship/ has these files, as src/samples.tests words them.
pub fn with_ship(words: Str, scene: fn()) {
  scenarios.run(main, autostart: false, () => {
    main_host().edit_disk(disk => put_ship(edit disk, words))
    scene()
  })
}

test "an empty folder" with scenarios {
  with_ship("", () => expect run_command("ship").stdout.starts_with("Found 0 files in 1 folder, 0"))
}

test "a survey that can't start exits with 2" with scenarios {
  with_ship(ship, () => {
    expect run_command("boat")
      == CommandResult { exit_code: 2, stderr: "untangle: \"boat\": no such file or folder\n" }
    expect run_command("ship/hull").exit_code == 2
    expect run_command("").exit_code == 2
    expect run_command("--help").stdout.contains("usage")
  })
}

test "a reader that goes away ends the tool with 141" with scenarios {
  with_ship(ship, () => {
    process = start_command("ship")
    process.close_output()
    expect process.wait_for_exit(1m) == 141
  })
}

test "OUT stays if the report's reader has gone away" with scenarios {
  with_ship(four_ships(), () => {
    process = start_command("ship --rescue saved")
    process.close_output()
    expect process.wait_for_exit(1m) == 141 and read_file("saved/level-2/hull.txt") == "tin"
  })
}
