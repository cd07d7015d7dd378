import ./overlap { overlap_of }
import ./recognition { layout_matches }
import ./samples { tree_of }

// A plain model of an Inventory, which searches afresh for each question.
fn contents_below(tree: Tree, outer: FolderId, id: FolderId, left_out: FolderId) -> Set<ContentId> {
  var contents = Set<ContentId>()
  if id == left_out { return contents }
  if id != outer {
    counts = overlap_of(tree, outer, id, []).counts
    if counts.identical_files > 0 or layout_matches(counts, repeats: true) { return contents }
  }

  for _, file in tree.folders[id].files {
    if file is :compared(content) and tree.contents[content] != :bytes(0) { contents.add(content) }
  }

  for _, subfolder in tree.folders[id].subfolders {
    contents.add_all(contents_below(tree, outer, subfolder, left_out))
  }

  contents
}

const folders: List<Text> = ["", "a/", "a/a/", "a/a/a/", "a/b/", "b/", "b/b/", "c/", "c/c/"]

// Each pair is a folder and one below it.
const pairs: List<(Text, Text)> = [
  ("a", "a/a"),
  ("a", "a/a/a"),
  ("a", "a/b"),
  ("a/a", "a/a/a"),
  ("b", "b/b"),
  ("c", "c/c"),
]

fn folder_at(tree: Tree, path: Str) -> FolderId {
  tree.follow(tree.top(), path.split('/').list()) else panic("it's one of the folders")
}

type FileName = hull | keel | mast | sail | deck

test "an inventory answers each question as a fresh search would, whatever it was asked before" (
  files: [(FileName, u8); 9],
  questions: [u8; 6],
) {
  var words = List<Text>()
  for at, (name, size) in files { words.push("{folders[at]}{name}={"x".repeat(size % 6)}") }

  found = tree_of(words.join(" "))
  var inventory = Inventory.new(found.top())
  for question in questions {
    pair = pairs[question % pairs.size]
    (inner, innermost) = (folder_at(found, pair.0), folder_at(found, pair.1))
    outside = contents_below(found, found.top(), found.top(), inner)
    expect inventory.shares_bytes_with(found, found.ends(), inner, innermost)
      == outside.has_any(contents_below(found, inner, inner, innermost))
  }
}
