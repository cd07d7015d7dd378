import ./rescue { Outcome }
import ./samples { in_folder, nested, tree_of }
import ./tree { Tree }
import ./versions

// Returns the advice on each copy, if the attempts end like this, in the survey's order.
fn advice_after(found: Tree, outcomes: [Outcome], skipped: [Text] = []) -> List<Advice> {
  survey = Survey.of(found, Set.of(skipped))
  work = versions.unique_work(survey, versions.homes_of(survey)).filter(each => each.level > 0)
  expect work.size == outcomes.size
  attempts = List.filled_by(work.size, at => Attempt { work: work[at], outcome: outcomes[at] })
  copy advise(survey, attempts)[1..]
}

const ship = "a=1 b=2 c=3 d=4"

test "work that wasn't rescued keeps each folder around it, and no other" {
  found = tree_of(nested("old", [ship, ship, "{ship} hull=tin", ship]))
  expect advice_after(found, [:rescued]) == [:safe, :safe, :safe]
  expect advice_after(found, [each(:unwritable(:full), :unreadable(:denied))])
    == [:keep, :keep, :safe]
}

test "a redundant level is kept if its copy in another branch wasn't rescued" {
  older = "{ship} hull=tin"
  found = tree_of(nested("mon", [ship, older]) + " " + in_folder("tue", older))
  expect advice_after(found, [:rescued]) == [:safe, :safe]
  expect advice_after(found, [:unwritable(:full)]) == [:keep, :keep]
}

test "a rescued twin covers a file that couldn't be written, but not one that may have changed" {
  found = tree_of(nested("ship", [ship, "{ship} hull=tin twin=tin"]))
  expect advice_after(found, [:rescued, :unwritable(:full)]) == [:safe]
  expect advice_after(found, [:rescued, :unreadable(each(:changed, :denied))]) == [:keep]
}

test "what wasn't compared keeps the folders around it, even doubtful ones" (
  problem: tree.Problem,
) {
  var found = tree_of(nested("ship", [ship, "a=1 b=2", "a=1 b=2"]))
  found.put_file(FolderId.at(found.folders, 1), "odd", :unchecked(problem))
  expect advice_after(found, []) == [:keep, :check_first]
}

test "a skipped copy in level 0 doesn't cover work that wasn't rescued" {
  found = tree_of(nested("old", ["{ship} build/hull=tin", "{ship} hull=tin"]))
  expect advice_after(found, [:rescued], ["build"]) == [:safe]
  expect advice_after(found, [:unwritable(:full)], ["build"]) == [:keep]
}

test "a skipped file keeps its folder, unless level 0 has a copy or a twin was rescued" {
  (text, advised) =
    each(("1", Advice.safe), ("new", :safe), ("tin", :safe), ("old", :keep_for_skipped(false)))
  found = tree_of(nested("old", ["{ship} .git/index=new", "{ship} hull=tin .git/index={text}"]))
  expect advice_after(found, [:rescued], [".git"]) == [advised]
}
