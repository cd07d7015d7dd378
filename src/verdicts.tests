import ./status { Status }
import ./tree { ContentId }

fn files_with(contents: [Int], status: Status) -> List<Held> {
  contents.map(content => Held { content: ContentId(content), status })
}

// Each level is directly inside the one before it.
fn chain(contents: [List<Int>]) -> List<Holdings> {
  List.filled_by(contents.size, number => Holdings {
    files: files_with(contents[number], :unskipped),
    has_unchecked: false,
    outer: Size.of(number - 1),
  })
}

test "of two levels with the same work, the higher one is kept" {
  expect judge(chain([[1, 2], [1, 3], [1, 3], [2]])) == [:kept, :kept, :redundant, :redundant]
}

test "the copies may be spread over several kept levels" {
  expect judge(chain([[1], [2], [2, 1, 1]])) == [:kept, :kept, :redundant]
}

test "the project is kept, even if it's empty" {
  expect judge(chain([[], []])) == [:kept, :redundant]
  expect judge([]) == []
}

test "a level with something unchecked is kept" {
  var levels = chain([[1], [1], [1]])
  levels[1].has_unchecked = true
  expect judge(levels) == [:kept, :kept, :redundant]
}

test "a skipped file is no copy of one that isn't skipped" {
  var levels = chain([[1], [1, 2], [2]])
  levels[0].files += files_with([2], :skipped)
  expect judge(levels) == [:kept, :kept, :redundant]
}

test "a skipped file needs a copy too, which may be skipped or not" {
  var levels = chain([[1], [1], [1], [1]])
  for number, content in [2, 1, 3, 3] { levels[number].files += files_with([2, content], :skipped) }
  expect judge(levels) == [:kept, :redundant, :kept, :redundant]
}

test "a redundant level can't be removed whole while a kept one is inside it" {
  levels = chain([[1], [1], [1], [2], [2], [1]])
  expect find_removable(levels, judge(levels)) == [false, false, false, false, true, true]
}

test "a kept level doesn't hold back the copy beside it" {
  var levels = chain([[1], [1], [2]])
  levels[2].outer = 0
  expect find_removable(levels, judge(levels)) == [false, true, false]
}
