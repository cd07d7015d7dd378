// Decides which files --skip takes. It goes by names alone, and only once the levels are known.
import ./nesting { Level, is_nest_of }
import ./tree { FolderId, Tree }

// Whether folder `outer` is on the path to folder `id` from the top of the level that `id` is part
// of. That top itself isn't, and nor is anything above it.
spec fn is_on_path(tree: Tree, levels: [Level], outer: FolderId, id: FolderId) -> Bool {
  tree.is_within(id, outer) and every level in levels {
    if tree.is_within(id, level.root) { not tree.is_within(level.root, outer) }
  }
}

spec fn is_skipped_folder(tree: Tree, levels: [Level], names: Set<Text>, id: FolderId) -> Bool {
  any outer: FolderId, folder in tree.folders {
    names.has(folder.name) and is_on_path(tree, levels, outer, id)
  }
}

// A file is skipped if it has one of the `names`, or is directly in one of the `folders`.
pub type Skips { pub readonly names: Set<Text>, folders: Set<FolderId> }

// Whether it takes just the files that have one of its names in their path from their level's top.
pub spec fn Skips.is_of(self, tree: Tree, levels: [Level]) -> Bool {
  every id: FolderId, _ in tree.folders {
    @folders.has(id) == is_skipped_folder(tree, levels, @names, id)
  }
}

pub fn Skips.find(tree: Tree, levels: [Level], names: Set<Text>) -> Skips {
  proved require is_nest_of(tree, levels)

  claim result.is_of(tree, levels) and identical(result.names, names)

  tops = Set.of(levels.map(level => level.root))
  var folders = Set<FolderId>()
  for id: FolderId, folder in tree.folders {
    invariant every done: FolderId {
      folders.has(done) == (Int(done) < Int(id) and is_skipped_folder(tree, levels, names, done))
    }

    if not tops.has(id) and (names.has(folder.name) or folders.has(tree.parent_of(id))) {
      folders.add(id)
    }
  }

  Skips { names, folders }
}

pub fn Skips.takes(self, folder: FolderId, name: Text) -> Bool {
  @names.has(name) or @folders.has(folder)
}
