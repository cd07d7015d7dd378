// The projects and the checks that several of the files here use.
import sim
import server/scenarios { CommandResult, main_host, run_command }
import ../samples { nested }
import ../sections { rows_under }

pub const ship = "hull=steel parts/engines=ion"

pub fn four_ships() -> Text {
  nested("backup/ship", [
    "hull.txt=steel parts/engines.txt=ion",
    "hull.txt=steel parts/engines.txt=ion",
    "hull.txt=tin parts/engines.txt=warp",
    "hull.txt=tin parts/engines.txt=sail",
  ])
}

// The models draw from these. There are few of each, so that levels often have the same ones.
pub type Route = daily | may
pub type Material = steel | tin | oak | glass

pub fn files_below(folder: Str) -> Map<Text, Text> {
  var found = Map<Text, Text>()
  main_host().edit_disk(disk => {
    for path, bytes in disk.files {
      if path.strip_prefix(folder) is some(rest) { found[rest] = bytes.utf8_lossy() }
    }
  })

  found
}

pub fn changes_so_far() -> Int {
  var count = 0
  main_host().edit_disk(disk => { count = disk.changes_tried })
  count
}

pub fn expect_refusal(arguments: Str, reason: Str) {
  before = changes_so_far()
  expect run_command(arguments) == CommandResult { exit_code: 2, stderr: "untangle: {reason}\n" }
  expect changes_so_far() == before
}

// Pretends to remove every folder that the report calls safe, and expects every content to be left.
pub fn expect_nothing_lost(text: Str) {
  safe = rows_under(text, "After the rescue")
    .filter_map(row => "{try row.strip_suffix(" safe to remove, with all that's inside")}/")
  tops = rows_under(text, "After the rescue").map(row => "{row.cut(' ').0}/")
  var left = Set.of(files_below("saved/level-").values())
  for path, contents in files_below("ship/") {
    if not tops.any(top => path.starts_with(top)) { left.add(contents) }
  }

  for path, contents in files_below("ship/") {
    if safe.any(top => path.starts_with(top)) { expect left.has(contents) }
  }
}

// Calls `run` again and again, and pauses the tool one file operation later each time, to call
// `meddle`. Both get that operation's number. Returns their results, up to and including the first
// run that ended before its pause.
pub fn pause_at_each_operation<A, B>(
  run: concurrent fn(Int) -> A,
  meddle: concurrent fn(Int) -> B,
) -> List<(A, B?)> {
  var results = List<(A, B?)>()
  for operation in 1..1000 {
    (ran, meddled) =
      sim.pause_at_file_operation(operation, 1m, () => run(operation), _ => meddle(operation))
    is_last = meddled is none
    results.push((ran, meddled))
    if is_last { break }
  }

  results
}
