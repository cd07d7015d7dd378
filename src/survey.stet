// Lines the levels up: which files each one holds, at which paths, and what that means for it.
import ./doubt
import ./nesting { Level, Nest, is_nest_of, owns }
import ./paths { PathId, Paths }
import ./skips { Skips }
import ./status { Held, Status }
import ./tree { ContentId, File, FolderId, Tree }
import ./verdicts { Holdings, Verdict }

part proofs/survey

pub data OwnFile { folder: FolderId, path: PathId, file: File, status: Status }

// Returns what a file holds, if that can be work: it was compared, and it isn't skipped.
pub fn OwnFile.work(self) -> ContentId? {
  if @file is :compared(content) and @status is :unskipped { content } else { none }
}

// The lists have an item for each level.
pub type Survey {
  pub readonly tree: Tree,
  pub readonly nest: Nest,
  pub readonly skips: Skips,
  pub readonly paths: Paths,
  // A level's own files are those that aren't in a level inside it.
  pub readonly files: List<List<OwnFile>>,
  pub readonly verdicts: List<Verdict>,
  // Whether the level's whole folder could go with no work lost. It may still be in use.
  pub readonly is_removable: List<Bool>,
  pub readonly is_doubtful: List<Bool>,
}
  claim is_nest_of(@tree, @nest.levels)
  claim @skips.is_of(@tree, @nest.levels)
  claim are_listed(@tree, @nest.levels, @skips, @paths, @files, @tree.folders.size)
  claim every number, doubted in @is_doubtful {
    doubted == doubt.is_doubtful(@tree, @nest.levels, number)
  }

// Whether this folder itself has such a file, with that status.
pub spec fn Survey.has(self, id: FolderId, file: File, status: Status) -> Bool {
  Int(id) < @tree.folders.size and any name, each in @tree.folders[id].files {
    each == file and @skips.status_of(id, name) == status
  }
}

// Whether it has a copy that such a file may rely on. One that wasn't compared has none.
pub spec fn Survey.has_copy(self, id: FolderId, file: File, status: Status) -> Bool {
  file is :compared(_) and any its: Status { its.serves(status) and @has(id, file, its) }
}

pub spec fn Survey.level_has(self, number: Int, file: File, status: Status) -> Bool {
  any id: FolderId {
    owns(@tree, @nest.levels, number, id) and @has(id, file, status)
  }
}

pub spec fn Survey.level_has_copy(self, number: Int, file: File, status: Status) -> Bool {
  any id: FolderId {
    owns(@tree, @nest.levels, number, id) and @has_copy(id, file, status)
  }
}

// Whether no level higher up has a copy of such a file.
pub spec fn Survey.is_new_at(self, number: Int, file: File, status: Status) -> Bool {
  every higher in 0..number { not @level_has_copy(higher, file, status) }
}

// Whether a level has a file with no copy higher up.
spec fn Survey.is_needed(self, number: Int) -> Bool {
  any file: File {
    any status: Status {
      @level_has(number, file, status) and @is_new_at(number, file, status)
    }
  }
}

// Whether each of a level's files has a copy in a kept level higher up.
spec fn Survey.is_covered(self, number: Int) -> Bool {
  every file: File {
    every status: Status {
      if @level_has(number, file, status) {
        any higher in 0..min(number, @verdicts.size) {
          @verdicts[higher] is :kept and @level_has_copy(higher, file, status)
        }
      }
    }
  }
}

// Whether a folder's files go if someone removes all that the survey allows: the redundant levels'
// own files, and each level that's removable, doubtful or not, with all that's inside it.
spec fn Survey.gives_up(self, id: FolderId) -> Bool {
  any number, level in @nest.levels {
    (@verdicts.get(number) is some(:redundant) and owns(@tree, @nest.levels, number, id))
      or (@is_removable.get(number) == true and @tree.is_within(id, level.root))
  }
}

spec fn Survey.leaves_a_copy(self, file: File, status: Status) -> Bool {
  any id: FolderId { @has_copy(id, file, status) and not @gives_up(id) }
}

// Whether each file that may go has a copy that stays. If the file isn't skipped, nor is that copy,
// so it stays even if all the skipped files are cleared out too.
spec fn Survey.loses_nothing(self) -> Bool {
  every id: FolderId {
    every file: File {
      every status: Status {
        if @has(id, file, status) and @gives_up(id) { @leaves_a_copy(file, status) }
      }
    }
  }
}

pub fn Survey.of(take tree: Tree, skipped_names: Set<Text> = Set()) -> Survey {
  claim identical(result.tree, tree) and is_nest_of(tree, result.nest.levels)
  claim identical(result.skips.names, skipped_names)
  claim result.files.size == result.nest.levels.size
    and result.verdicts.size == result.nest.levels.size
    and result.is_removable.size == result.nest.levels.size
    and result.is_doubtful.size == result.nest.levels.size

  // Every folder is part of exactly one level, and a level has just the files of its folders.
  claim every id: FolderId, _ in tree.folders { has_one_level(tree, result.nest.levels, id) }
  claim every number, owned in result.files {
    owned.map(own => own.file) == files_of(tree, result.nest.levels, number, tree.folders.size)
  }

  // Each file of a redundant level has a copy in a kept level higher up.
  claim every number, verdict in result.verdicts {
    if verdict is :redundant { number > 0 and result.is_covered(number) }
  }

  // No level is kept without a reason.
  claim every number, verdict in result.verdicts {
    if verdict is :kept and number > 0 { result.is_needed(number) }
  }

  // No kept level is anywhere inside a level that's removable, whether or not that's doubtful.
  claim every outer, around in result.nest.levels {
    every inner, level in result.nest.levels {
      if result.is_removable[outer] and tree.is_within(level.root, around.root) {
        result.verdicts[inner] is :redundant
      }
    }
  }

  claim result.loses_nothing()

  nest = nesting.find_levels(tree)
  skips = Skips.find(tree, nest.levels, skipped_names)
  var paths = Paths.new()
  files = share_out_files(tree, nest.levels, skips, edit paths)
  holdings = List.filled_by(files.size, number => holdings_of(nest.levels[number], files[number]))
  judged = verdicts.judge(holdings)
  is_removable = verdicts.find_removable(holdings, judged)
  is_doubtful = doubt.find_doubtful(tree, nest.levels)
  survey = Survey { tree, nest, skips, paths, files, verdicts: judged, is_removable, is_doubtful }
  proof holdings_match_the_tree(survey, holdings)
  prove every number, verdict in survey.verdicts {
    if verdict is :kept and number > 0 { survey.is_needed(number) }
  } by {
    reasons_to_keep(survey, holdings, number)
  }

  prove every number, verdict in survey.verdicts {
    if verdict is :redundant { survey.is_covered(number) }
  } by {
    copies_are_kept(survey, holdings, number)
  }

  proof nothing_is_lost(survey)
  survey
}

// Whether every file that isn't skipped was compared.
pub fn Survey.is_complete(self) -> Bool {
  @files.all(level => level.all(own => own.status is :skipped or own.file is :compared(_)))
}

pub fn Survey.project_files(self) -> Set<Held> {
  claim every held: Held {
    result.has(held) == @level_has(0, :compared(held.content), held.status)
  }

  Set.of(holdings_of(@nest.levels[0], @files[0]).files)
}

// Where a folder is: in which level, and at which path, or none if it's the level's top.
data Position { level: Size, path: PathId? }

spec fn has_one_level(tree: Tree, levels: [Level], id: FolderId) -> Bool {
  any number in 0..levels.size {
    owns(tree, levels, number, id) and every other in 0..levels.size {
      if owns(tree, levels, other, id) { other == number }
    }
  }
}

// The files that level `number` has in the tree's first `count` folders.
spec fn files_of(tree: Tree, levels: [Level], number: Int, count: Int) -> [File] {
  decreases max(count, 0)

  if not 0 < count <= tree.folders.size { return [] }
  id = FolderId(count - 1)
  earlier = files_of(tree, levels, number, count - 1)
  if owns(tree, levels, number, id) { earlier + tree.folders[id].files.values() } else { earlier }
}

// Whether `own` stands for the file with this name in its folder.
spec fn stands_for(tree: Tree, skips: Skips, paths: Paths, own: OwnFile, name: Text) -> Bool {
  paths.ends_with(own.path, name)
    and Int(own.folder) < tree.folders.size
    and tree.folders[own.folder].files.get(name) == own.file
    and own.status == skips.status_of(own.folder, name)
}

// Whether the levels list nothing but their own files, and all those of the first `count` folders.
spec fn are_listed(
  tree: Tree,
  levels: [Level],
  skips: Skips,
  paths: Paths,
  files: [List<OwnFile>],
  count: Int,
) -> Bool {
  files.size == levels.size
    and (every number, owned in files {
      every own in owned {
        owns(tree, levels, number, own.folder)
          and any name: Text { stands_for(tree, skips, paths, own, name) }
      }
    })
    and every number, owned in files {
      every id: FolderId, folder in tree.folders {
        if Int(id) < count and owns(tree, levels, number, id) {
          every name, _ in folder.files {
            any own in owned {
              own.folder == id and stands_for(tree, skips, paths, own, name)
            }
          }
        }
      }
    }
}

// Gives every file in the tree to the nearest level above it.
fn share_out_files(
  tree: Tree,
  levels: [Level],
  skips: Skips,
  edit paths: Paths,
) -> List<List<OwnFile>> {
  proved require is_nest_of(tree, levels)

  claim are_listed(tree, levels, skips, paths, result, tree.folders.size)
  claim result.size == levels.size
  claim every id: FolderId, _ in tree.folders { has_one_level(tree, levels, id) }

  claim every number, owned in result {
    owned.map(own => own.file) == files_of(tree, levels, number, tree.folders.size)
  }

  numbers = nesting.numbers_by_top(levels)
  var files = List.filled(levels.size, List<OwnFile>())
  var positions =
    SideTable<FolderId, Position>.filled(tree.folders, Position { level: 0, path: none })
  for id: FolderId, folder in tree.folders {
    invariant files.size == levels.size and positions.items.size == tree.folders.size
    invariant every done: FolderId {
      if Int(done) < Int(id) { owns(tree, levels, positions[done].level, done) }
    }

    invariant every number, owned in files {
      owned.map(own => own.file) == files_of(tree, levels, number, Int(id))
    }

    invariant are_listed(tree, levels, skips, paths, files, Int(id))

    position = if numbers.get(id) is some(level) {
      Position { level, path: none }
    } else {
      above = positions[tree.parent_of(id)]
      Position { level: above.level, path: paths.id_of(above.path, folder.name) }
    }

    positions[id] = position
    prove every number in 0..levels.size {
      owns(tree, levels, number, id) == (number == position.level)
    }

    for name, file in folder.files {
      invariant files.size == levels.size
      invariant every number, owned in files {
        owned.map(own => own.file)
            + (if number == position.level {
              _rest.entry_list().map(entry => entry.value)
            } else {
              []
            })
          == files_of(tree, levels, number, Int(id) + 1)
      }

      invariant are_listed(tree, levels, skips, paths, files, Int(id))
      invariant every done, _ in folder.files {
        _rest.has(done) or any own in files[position.level] {
          own.folder == id and stands_for(tree, skips, paths, own, done)
        }
      }

      files[position.level].push(OwnFile {
        folder: id,
        path: paths.id_of(position.path, name),
        file,
        status: skips.status_of(id, name),
      })
    }
  }

  files
}

// Whether the judge hears of every one of these files, and of nothing else.
spec fn sums_up(holdings: Holdings, files: [OwnFile]) -> Bool {
  holdings.has_unchecked == (any own in files { own.file is :unchecked(_) })
    and (every own in files {
      if own.file is :compared(content) { holdings.files.has(Held { content, status: own.status }) }
    })
    and every held in holdings.files {
      any own in files {
        own.file == :compared(held.content) and own.status == held.status
      }
    }
}

fn holdings_of(level: Level, files: [OwnFile]) -> Holdings {
  claim sums_up(result, files) and result.outer == level.outer

  var holdings = Holdings { files: [], has_unchecked: false, outer: level.outer }
  for own in files {
    match own.file {
      :compared(content) => holdings.files.push(Held { content, status: own.status })
      :unchecked(_) => holdings.has_unchecked = true
    }
  }

  holdings
}
