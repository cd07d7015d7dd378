// Decides which levels may be folders in use, and not backups. It goes by names alone.
import ./nesting { Level }
import ./tree { FolderId, Tree }

spec fn holds_a_level(tree: Tree, levels: [Level], id: FolderId) -> Bool {
  any level in levels { tree.is_within(level.root, id) }
}

// Whether the top folder has this name, for anything but a folder that is or holds a level.
spec fn is_project_name(tree: Tree, levels: [Level], name: Text) -> Bool {
  top = tree.folders[0]
  top.files.has(name)
    or (top.subfolders.get(name) is some(id) and not holds_a_level(tree, levels, id))
}

// How many of the project's names are directly in this folder.
spec fn project_names_in(tree: Tree, levels: [Level], at: Int) -> Int {
  folder = tree.folders.get(at) else return 0
  (folder.files.keys() + folder.subfolders.keys()).count(
    name => is_project_name(tree, levels, name)
  )
}

// Whether a level is, or is anywhere inside, one that's directly in level 0 and has no more than
// half of the project's names.
pub spec fn is_doubtful(tree: Tree, levels: [Level], number: Int) -> Bool {
  0 <= number < levels.size and any first in levels {
    first.outer == 0
      and tree.is_within(levels[number].root, first.root)
      and 2 * project_names_in(tree, levels, Int(first.root)) <= project_names_in(tree, levels, 0)
  }
}
