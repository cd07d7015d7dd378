// What can't be read, or changes while it's compared, is reported and keeps its level.
import server/scenarios { main_host, read_file, run_command, write_file }
import ../main { with_ship }
import ../samples { nested }
import ./helpers { pause_at_each_operation, ship }

type Edit = first_byte | last_byte | longer | shorter

fn edited(text: Str, how: Edit) -> Text {
  match how {
    :first_byte => "!{text[1..]}"
    :last_byte => "{text[..text.size - 1]}!"
    :longer => "{text}!"
    :shorter => text[1..]
  }
}

test "what can't be read keeps its level, and the exit code is 1" with scenarios {
  path = each("parts", "parts/engines")
  with_ship(nested("old", [ship, ship, ship]), () => {
    main_host().edit_disk(disk => { disk.denied = ["ship/old/old/{path}"] })
    result = run_command("ship")
    expect result.exit_code == 1
    expect result.stdout.contains("level 1  redundant  but don't remove it")
    expect result.stdout.contains("level 2  keep       not all of it could be compared")
    expect result.stdout.ends_with("Not compared\n  level 2  {path}: access is denied\n")
  })
}

test "a rescue exits with 1 if anything wasn't compared" with scenarios {
  level = each(0, 2)
  with_ship(nested("old", [ship, ship, ship]), () => {
    main_host().edit_disk(disk => { disk.denied = ["ship/{"old/".repeat(level)}parts/engines"] })
    advised: Str = if level == 0 {
      "safe to remove, with all that's inside"
    } else {
      "keep: not all of it is rescued"
    }

    result = run_command("ship --rescue saved")
    expect result.exit_code == 1
    expect result.stdout.ends_with(
      "old  {advised}\n\nNot compared\n  level {level}  parts/engines: access is denied\n"
    )
    if level == 0 { expect read_file("saved/level-1/parts/engines") == "ion" }
  })
}

test "a file that's overwritten between its two readings isn't taken for a copy" with scenarios {
  with_ship(nested("old", [ship, ship]), () => {
    runs = pause_at_each_operation(
      _ => {
        write_file("ship/hull", "steel")
        run_command("ship")
      },
      _ => write_file("ship/hull", "cardboard"),
    )

    var outcomes =
      runs.map(((result, _)) => (result.exit_code, result.stdout.contains("level 1  redundant")))

    // First it sees the new hull, then it notices the change, and last it has already compared.
    outcomes.dedup()
    expect outcomes == [(0, false), (1, false), (0, true)]
  })
}

test "a file that's written to while it's being read is reported" with scenarios {
  hull = "steel".repeat(each(1, 20_000))  // The long one is read in two pieces.
  (level, how) = (each(0, 1), each(Edit.all))
  path = "ship/{"old/".repeat(level)}hull"
  with_ship(nested("old", ["a=1 b=2 hull={hull}", "a=1 b=2 hull={hull}"]), () => {
    runs = pause_at_each_operation(
      _ => {
        write_file(path, hull)
        run_command("ship")
      },
      _ => write_file(path, edited(hull, how)),
    )

    var outcomes = List<(Int, Bool)>()
    for (result, _) in runs {
      expect (result.exit_code == 1)
        == result.stdout.ends_with("level {level}  hull: it changed during the survey\n")
      outcomes.push((result.exit_code, result.stdout.contains("level 1  redundant")))
    }

    outcomes.dedup()
    expect outcomes == [(0, false), (1, false), (0, true)]
  })
}
