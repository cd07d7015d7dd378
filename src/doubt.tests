import ./samples { nested, tree_of }

fn doubts(words: Str) -> List<Bool> {
  found = tree_of(words)
  find_doubtful(found, nesting.find_levels(found).levels)
}

test "a level is doubtful if the project has no names to count" {
  expect doubts(nested("src/ship", ["src/hull=steel", "src/hull=steel"])) == [false, true]
}

test "a name counts whatever its kind or its contents" {
  expect doubts(nested("ship", ["a=1 b=2 c/x=3 d=4 e=5 f=6 g=7", "a=1 b c=3 d=new"]))
    == [false, false]
}

test "a lookalike is no level, so its name counts" {
  words = nested("old/ship", ["a=1 b=2 c=3", "a=1 b=2"])
  expect doubts(words) == [false, false]
  expect doubts("{words} rival/ship/a=9") == [false, true]
}

test "a level with all of the project's names is doubtful inside a doubtful one" {
  whole = "a=1 b=2 c=3 d=4"
  expect doubts(nested("ship", [whole, "a=1", whole])) == [false, true, true]
}
