// A level that may be a folder in use is never called safe to remove.
import server/scenarios { CommandResult, run_command }
import ../main { with_ship }
import ../samples { in_folder, nested }

test "a package that's named after its project isn't called safe to remove" with scenarios {
  project = "LICENSE=LICENSE README=README setup.py=setup.py build/lib/ship/main.py=main.py"
  with_ship("{project} ship/LICENSE=LICENSE ship/main.py=main.py", () => {
    expected = """
      Found 6 files in 5 folders, 3 deep.
      The project holds 1 nested copy of itself: 1 redundant, 0 to keep.

      Nesting
        level 0  the project itself
        level 1  ship in the level before

      Verdicts
        level 0  keep       the project itself
        level 1  redundant  but check first: it may be a folder in use

      Work with no copy higher up
        level 0  only here  README
        level 0  only here  setup.py

      Versions of main.py
        7 bytes  kept in level 0 as build/lib/ship/main.py  found in level 1

      4 files have no version but the one in level 0.

      """
    expect run_command("ship") == CommandResult { stdout: expected }
  })
}

test "a level with exactly half of the project's names is doubtful" with scenarios {
  with_ship(nested("backup/ship", ["a=a b=b c=c d=d", "a=a b=b"]), () => {
    expected = """
      Found 6 files in 3 folders, 2 deep.
      The project holds 1 nested copy of itself: 1 redundant, 0 to keep.

      Nesting
        level 0  the project itself
        level 1  backup/ship in the level before

      Verdicts
        level 0  keep       the project itself
        level 1  redundant  but check first: it may be a folder in use

      Work with no copy higher up
        level 0  only here  c
        level 0  only here  d

      4 files have no version but the one in level 0.

      """
    expect run_command("ship") == CommandResult { stdout: expected }
  })
}

test "only the top folder's names count, and not the one that leads to the copy" with scenarios {
  project = "a=a b=b parts/c=parts/c parts/d=parts/d"
  with_ship(nested("backup/ship", [project, "a=a parts/c=parts/c"]), () => {
    expected = """
      Found 6 files in 5 folders, 3 deep.
      The project holds 1 nested copy of itself: 1 redundant, 0 to keep.

      Nesting
        level 0  the project itself
        level 1  backup/ship in the level before

      Verdicts
        level 0  keep       the project itself
        level 1  redundant  safe to remove, with all that's inside

      Work with no copy higher up
        level 0  only here  b
        level 0  only here  parts/d

      4 files have no version but the one in level 0.

      """
    expect run_command("ship") == CommandResult { stdout: expected }
  })
}

test "doubt passes inward, even through a kept level" with scenarios {
  with_ship(nested("ship", ["a=a b=b c=c d=d", "a=a b=b", "a=a b=old", "a=a b=b"]), () => {
    expected = """
      Found 10 files in 4 folders, 3 deep.
      The project holds 3 nested copies of itself: 2 redundant, 1 to keep.

      Nesting
        level 0     the project itself
        levels 1-3  ship in the level before

      Verdicts
        level 0  keep       the project itself
        level 1  redundant  but don't remove it: a kept level is inside
        level 2  keep       has work that's nowhere higher up
        level 3  redundant  but check first: it may be a folder in use

      Work with no copy higher up
        level 0  only here  c
        level 0  only here  d
        level 2  only here  b

      Versions of b
        1 byte   kept in level 0  found in levels 0-1, 3
        3 bytes  kept in level 2  found in level 2

      3 files have no version but the one in level 0.

      """
    expect run_command("ship") == CommandResult { stdout: expected }
  })
}

test "a doubtful folder's copy in a full backup is safe to remove" with scenarios {
  project = "a=a b=b c=c d=d ship/a=a"
  with_ship(nested("backup/ship", [project, project]), () => {
    expected = """
      Found 10 files in 5 folders, 3 deep.
      The project holds 3 nested copies of itself: 3 redundant, 0 to keep.

      Nesting
        level 0  the project itself
        level 1  backup/ship in the level before
        level 2  ship in level 0
        level 3  ship in level 1

      Verdicts
        level 0  keep       the project itself
        level 1  redundant  safe to remove, with all that's inside
        level 2  redundant  but check first: it may be a folder in use
        level 3  redundant  safe to remove, with all that's inside

      4 files have no version but the one in level 0.

      """
    expect run_command("ship") == CommandResult { stdout: expected }
  })
}

test "a doubtful folder isn't called safe after a rescue" with scenarios {
  with_ship(nested("ship", ["a=a b=b c=c d=d", "a=a b=b", "a=a b=old"]), () => {
    expected = """
      Found 8 files in 3 folders, 2 deep.
      The project holds 2 nested copies of itself: 1 redundant, 1 to keep.
      Rescued 1 file.

      Rescued
        level-2/b

      After the rescue
        ship  check first: it may be a folder in use

      """
    expect run_command("ship --rescue saved") == CommandResult { stdout: expected }
  })
}

test "a doubtful folder with a skipped cache doesn't read like a real backup" with scenarios {
  backup = nested("backup/ship", ["a=a b=b c=c d=d", "a=a b=b c=c d=tin cache/x=cache/x"])
  exact = in_folder("old", "a=a b=b c=c d=d")
  doubtful = in_folder("ship", "a=a b=b cache/y=cache/y")
  with_ship("{backup} {exact} {doubtful}", () => {
    expected = """
      Found 16 files in 7 folders, 3 deep.
      The project holds 3 nested copies of itself: 1 redundant, 2 to keep.
      Rescued 1 file.

      Rescued
        level-1/d

      After the rescue
        backup/ship  keep: only skipped files aren't rescued
        old          safe to remove, with all that's inside
        ship         keep: only skipped files aren't rescued, and it may be a folder in use

      """
    expect run_command("ship --skip cache --rescue saved") == CommandResult { stdout: expected }
  })
}
