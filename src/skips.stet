// Decides which files --skip takes. It goes by names alone, and only once the levels are known.
import ./nesting { Level, have_their_routes, is_nest_of }
import ./starts { Starts, is_start, is_unentered_start }
import ./status { Status }
import ./tree { FolderId, Tree }

// Whether folder `outer` is on the path to folder `id` from the nearest start around `id`. That
// start itself isn't, and nor is anything above it.
spec fn is_on_path(tree: Tree, levels: [Level], outer: FolderId, id: FolderId) -> Bool {
  tree.is_within(id, outer) and every start: FolderId, _ in tree.folders {
    if is_start(tree, levels, start) and tree.is_within(id, start) {
      not tree.is_within(start, outer)
    }
  }
}

spec fn is_skipped_folder(tree: Tree, levels: [Level], names: Set<Text>, id: FolderId) -> Bool {
  any outer: FolderId, folder in tree.folders {
    names.has(folder.name) and is_on_path(tree, levels, outer, id)
  }
}

// A file is skipped if it has one of the `names`, or is directly in one of the `folders`, unless
// it's really a start that wasn't entered.
pub type Skips { pub readonly names: Set<Text>, folders: Set<FolderId>, starts: Starts }

// Whether it takes just the files that have one of its names in their path from the nearest start.
pub spec fn Skips.is_of(self, tree: Tree, levels: [Level]) -> Bool {
  every id: FolderId, _ in tree.folders {
    every name: Text {
      (@status_of(id, name) is :skipped)
        == ((@names.has(name) or is_skipped_folder(tree, levels, @names, id))
          and not is_unentered_start(tree, levels, id, name))
    }
  }
}

pub fn Skips.find(tree: Tree, levels: [Level], names: Set<Text>) -> Skips {
  proved require is_nest_of(tree, levels), have_their_routes(tree, levels)

  claim result.is_of(tree, levels) and identical(result.names, names)

  starts = Starts.find(tree, levels)
  var folders = Set<FolderId>()
  for id: FolderId, folder in tree.folders {
    invariant every done: FolderId {
      folders.has(done) == (Int(done) < Int(id) and is_skipped_folder(tree, levels, names, done))
    }

    prove every outer: FolderId {
      is_on_path(tree, levels, outer, id)
        == (not is_start(tree, levels, id)
          and (outer == id
            or (tree.above(id) is some(parent) and is_on_path(tree, levels, outer, parent))))
    }

    if not starts.folders.has(id) and (names.has(folder.name) or folders.has(tree.parent_of(id))) {
      folders.add(id)
    }
  }

  Skips { names, folders, starts }
}

pub fn Skips.status_of(self, folder: FolderId, name: Text) -> Status {
  is_named = @names.has(name) or @folders.has(folder)
  if is_named and not @starts.unentered.has((folder, name)) { :skipped } else { :unskipped }
}
