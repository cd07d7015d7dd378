// Decides which levels may be folders in use, and not backups. It goes by names alone.
import ./nesting { Level, is_nest_of }
import ./tree { Folder, FolderId, Tree }

spec fn holds_a_level(tree: Tree, levels: [Level], id: FolderId) -> Bool {
  any level in levels { tree.is_within(level.root, id) }
}

// Whether the top folder has this name, for anything but a folder that is or holds a level.
spec fn is_project_name(tree: Tree, levels: [Level], name: Text) -> Bool {
  top = tree.folders[0]
  top.files.has(name)
    or (top.subfolders.get(name) is some(id) and not holds_a_level(tree, levels, id))
}

// How many of the project's names are directly in this folder.
spec fn project_names_in(tree: Tree, levels: [Level], at: Int) -> Int {
  folder = tree.folders.get(at) else return 0
  (folder.files.keys() + folder.subfolders.keys()).count(
    name => is_project_name(tree, levels, name)
  )
}

// Whether a level is, or is anywhere inside, one that's directly in level 0 and has no more than
// half of the project's names.
pub spec fn is_doubtful(tree: Tree, levels: [Level], number: Int) -> Bool {
  0 <= number < levels.size and any first in levels {
    first.outer == 0
      and tree.is_within(levels[number].root, first.root)
      and 2 * project_names_in(tree, levels, Int(first.root)) <= project_names_in(tree, levels, 0)
  }
}

pub fn find_doubtful(tree: Tree, levels: [Level]) -> List<Bool> {
  proved require is_nest_of(tree, levels)

  claim result.size == levels.size
  claim every number, doubted in result { doubted == is_doubtful(tree, levels, number) }

  names = project_names(tree, levels)
  total = count_names(tree.folders[0], names)
  var doubts = List<Bool>()
  for number, level in levels {
    invariant doubts.size == number
    invariant every done, doubted in doubts { doubted == is_doubtful(tree, levels, done) }

    doubted = match level.outer {
      none => false
      some(0) => 2 * count_names(tree.folders[level.root], names) <= total
      some(outer) => doubts[outer]
    }

    prove doubted == is_doubtful(tree, levels, number)
    doubts.push(doubted)
  }

  doubts
}

// This goes through the folder's names, since a wide project may hold many small levels.
fn count_names(folder: Folder, names: Set<Text>) -> Int {
  (folder.files.keys() + folder.subfolders.keys()).count(name => names.has(name))
}

fn project_names(tree: Tree, levels: [Level]) -> Set<Text> {
  claim every name: Text { result.has(name) == is_project_name(tree, levels, name) }

  holders = tree.folders_around(levels.map(level => level.root))
  top = tree.folders[0]
  var names = Set.of(top.files.keys())
  for name, id in top.subfolders {
    if not holders.has(id) { names.add(name) }
  }

  names
}
