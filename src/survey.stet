// Lines the levels up: which files each one holds, at which paths, and what that means for it.
import ./nesting { Level, Nest, is_nest_of, owns }
import ./tree { File, FolderId, Tree }
import ./verdicts { Holdings, Verdict }

// A path from the top of a level. It has the same id in every level.
pub type PathId = index of Paths.steps

data Step { parent: PathId?, name: Text }

// Each path is stored as its last name and its parent, since whole paths can be very long.
pub type Paths { steps: List<Step> = [], ids: Map<Step, PathId> = Map() }

fn Paths.id_of(edit self, parent: PathId?, name: Str) -> PathId {
  step = Step { parent, name }
  if @ids.get(step) is some(id) { return id }
  @steps.push(step)
  id = PathId.at(@steps, @steps.size - 1)
  @ids[step] = id
  id
}

pub fn Paths.text(self, id: PathId) -> Text {
  var names = List<Str>(), next: PathId? = id
  while next is some(at) {
    names.push(@steps[at].name)
    next = @steps[at].parent
  }

  names.reversed().join("/")
}

pub data OwnFile { path: PathId, file: File }

// The lists have an item for each level.
pub data Survey {
  tree: Tree,
  nest: Nest,
  paths: Paths,
  // A level's own files are those that aren't in a level inside it.
  files: List<List<OwnFile>>,
  verdicts: List<Verdict>,
  is_removable: List<Bool>,
}

pub fn Survey.of(take tree: Tree) -> Survey {
  claim identical(result.tree, tree) and is_nest_of(tree, result.nest.levels)

  // Every folder is part of exactly one level, and a level has just the files of its folders.
  claim every id: FolderId, _ in tree.folders {
    any number in 0..result.nest.levels.size {
      every other in 0..result.nest.levels.size {
        owns(tree, result.nest.levels, other, id) == (other == number)
      }
    }
  }

  claim result.files.size == result.nest.levels.size
  claim every number, owned in result.files {
    owned.map(own => own.file) == files_of(tree, result.nest.levels, number, tree.folders.size)
  }

  nest = nesting.find_levels(tree)
  var paths = Paths {}
  files = share_out_files(tree, nest.levels, edit paths)
  holdings = List.filled_by(files.size, number => holdings_of(nest.levels[number], files[number]))
  judged = verdicts.judge(holdings)
  is_removable = verdicts.find_removable(holdings, judged)
  Survey { tree, nest, paths, files, verdicts: judged, is_removable }
}

pub fn Survey.is_complete(self) -> Bool {
  @files.all(level => level.all(own => own.file is :compared(_)))
}

// Where a folder is: in which level, and at which path, or none if it's the level's top.
data Position { level: Size, path: PathId? }

// The files that level `number` has in the tree's first `count` folders.
spec fn files_of(tree: Tree, levels: [Level], number: Int, count: Int) -> [File] {
  decreases max(count, 0)

  if not 0 < count <= min(tree.folders.size, 1 << 32) { return [] }
  id = FolderId(count - 1)
  earlier = files_of(tree, levels, number, count - 1)
  if owns(tree, levels, number, id) { earlier + tree.folders[id].files.values() } else { earlier }
}

// Gives every file in the tree to the nearest level above it.
fn share_out_files(tree: Tree, levels: [Level], edit paths: Paths) -> List<List<OwnFile>> {
  proved require is_nest_of(tree, levels)

  claim result.size == levels.size
  claim every id: FolderId, _ in tree.folders {
    any number in 0..levels.size { owns(tree, levels, number, id) }
  }

  claim every number, owned in result {
    owned.map(own => own.file) == files_of(tree, levels, number, tree.folders.size)
  }

  var numbers = Map<FolderId, Size>()
  for number, level in levels {
    invariant every done in 0..number { numbers.has(levels[done].root) }
    invariant every root, done in numbers { done < number and levels[done].root == root }

    numbers[level.root] = number
  }

  var files = List.filled(levels.size, List<OwnFile>())
  var positions =
    SideTable<FolderId, Position>.filled(tree.folders, Position { level: 0, path: none })
  for id: FolderId, folder in tree.folders {
    invariant files.size == levels.size and positions.items.size == tree.folders.size
    invariant every done: FolderId {
      if Int(done) < Int(id) { owns(tree, levels, positions[done].level, done) }
    }

    invariant every number, owned in files {
      owned.map(own => own.file) == files_of(tree, levels, number, Int(id))
    }

    position = if numbers.get(id) is some(level) {
      Position { level, path: none }
    } else {
      above = positions[tree.parent_of(id)]
      Position { level: above.level, path: paths.id_of(above.path, folder.name) }
    }

    positions[id] = position
    prove every number in 0..levels.size {
      owns(tree, levels, number, id) == (number == position.level)
    }

    for name, file in folder.files {
      invariant files.size == levels.size
      invariant every number, owned in files {
        owned.map(own => own.file)
            + (if number == position.level {
              _rest.entry_list().map(entry => entry.value)
            } else {
              []
            })
          == files_of(tree, levels, number, Int(id) + 1)
      }

      files[position.level].push(OwnFile { path: paths.id_of(position.path, name), file })
    }
  }

  files
}

fn holdings_of(level: Level, files: [OwnFile]) -> Holdings {
  // The judge hears of every file.
  claim every own in files {
    if own.file is :compared(content) {
      result.contents.has(Int(content))
    } else {
      result.has_unchecked
    }
  }

  var holdings = Holdings { contents: [], has_unchecked: false, outer: level.outer }
  for own in files {
    match own.file {
      :compared(content) => holdings.contents.push(Int(content))
      :unchecked(_) => holdings.has_unchecked = true
    }
  }

  holdings
}
