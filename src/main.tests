// These tests run the real main on a simulated machine.
import server/scenarios { CommandResult, run_command }

test "the folder is surveyed, or the reason is given" with scenarios {
  scenarios.run(main, autostart: false, files: [("ship/hull", "v1"), ("ship/a/b", "v2")], () => {
    expect run_command("ship")
      == CommandResult { stdout: "2 folders, 2 files, 2 distinct\n1 levels\n" }
    expect run_command("boat")
      == CommandResult { exit_code: 2, stderr: "untangle: \"boat\": no such file or folder\n" }
    expect run_command("ship/hull").exit_code == 2
    expect run_command("").exit_code == 2
    expect run_command("--help").stdout.contains("usage")
  })
}
