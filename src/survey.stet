// Lines the levels up: which files each one holds, at which paths, and what that means for it.
import ./doubt
import ./nesting { Level, Nest, is_nest_of, owns }
import ./paths { PathId, Paths }
import ./skips { Skips }
import ./tree { ContentId, File, FolderId, Tree }
import ./verdicts { Holdings, Verdict }

part proofs/survey

pub data OwnFile { folder: FolderId, path: PathId, file: File, is_skipped: Bool }

// Returns what a file holds, if that can be work: it was compared, and it isn't skipped.
pub fn OwnFile.work(self) -> ContentId? {
  if @file is :compared(content) and not @is_skipped { content } else { none }
}

// The lists have an item for each level.
pub type Survey {
  pub readonly tree: Tree,
  pub readonly nest: Nest,
  pub readonly skips: Skips,
  pub readonly paths: Paths,
  // A level's own files are those that aren't in a level inside it.
  pub readonly files: List<List<OwnFile>>,
  pub readonly verdicts: List<Verdict>,
  // Whether the level's whole folder could go with no work lost. It may still be in use.
  pub readonly is_removable: List<Bool>,
  pub readonly is_doubtful: List<Bool>,
}
  claim is_nest_of(@tree, @nest.levels)
  claim @skips.is_of(@tree, @nest.levels)
  claim are_listed(@tree, @nest.levels, @skips, @paths, @files, @tree.folders.size)
  claim every number, doubted in @is_doubtful {
    doubted == doubt.is_doubtful(@tree, @nest.levels, number)
  }

// Whether a folder that's part of level `number` has such a file.
pub spec fn Survey.level_has(self, number: Int, file: File) -> Bool {
  any id: FolderId {
    owns(@tree, @nest.levels, number, id) and @tree.has(id, file)
  }
}

// Whether this folder itself has such a file that's skipped, or one that isn't.
pub spec fn Survey.has_as(self, id: FolderId, file: File, is_skipped: Bool) -> Bool {
  Int(id) < @tree.folders.size and any name, each in @tree.folders[id].files {
    each == file and @skips.takes(id, name) == is_skipped
  }
}

pub spec fn Survey.level_has_as(self, number: Int, file: File, is_skipped: Bool) -> Bool {
  any id: FolderId {
    owns(@tree, @nest.levels, number, id) and @has_as(id, file, is_skipped)
  }
}

spec fn Survey.has_kept_copy_above(self, number: Int, file: File) -> Bool {
  file is :compared(_) and any higher in 0..min(number, @verdicts.size) {
    @verdicts[higher] is :kept and @level_has(higher, file)
  }
}

spec fn Survey.has_kept_unskipped_copy_above(self, number: Int, file: File) -> Bool {
  any higher in 0..min(number, @verdicts.size) {
    @verdicts[higher] is :kept and @level_has_as(higher, file, false)
  }
}

// Whether no level higher up has such a file, unless it's skipped there.
pub spec fn Survey.is_new_at(self, number: Int, file: File) -> Bool {
  every higher in 0..number { not @level_has_as(higher, file, false) }
}

// Whether a level has something that wasn't compared, or that's nowhere higher up. For a file that
// isn't skipped, a skipped copy doesn't count.
spec fn Survey.is_needed(self, number: Int) -> Bool {
  (any file: File {
    @level_has(number, file)
      and (file is :unchecked(_) or every higher in 0..number { not @level_has(higher, file) })
  })
    or any file: File {
      @level_has_as(number, file, false) and @is_new_at(number, file)
    }
}

// Whether a folder's files go if someone removes all that the survey allows: the redundant levels'
// own files, and each level that's removable, doubtful or not, with all that's inside it.
spec fn Survey.gives_up(self, id: FolderId) -> Bool {
  any number, level in @nest.levels {
    (@verdicts.get(number) is some(:redundant) and owns(@tree, @nest.levels, number, id))
      or (@is_removable.get(number) == true and @tree.is_within(id, level.root))
  }
}

spec fn Survey.leaves(self, file: File) -> Bool {
  any id: FolderId { @tree.has(id, file) and not @gives_up(id) }
}

spec fn Survey.leaves_unskipped(self, file: File) -> Bool {
  any id: FolderId { @has_as(id, file, false) and not @gives_up(id) }
}

// Whether each file that may go was compared, and has a copy that stays.
spec fn Survey.loses_nothing(self) -> Bool {
  every id: FolderId {
    every file: File {
      if @tree.has(id, file) and @gives_up(id) { file is :compared(_) and @leaves(file) }
    }
  }
}

// Whether each file that may go, and isn't skipped, has a copy that stays even if all the skipped
// files are cleared out too.
spec fn Survey.relies_on_nothing_skipped(self) -> Bool {
  every id: FolderId {
    every file: File {
      if @has_as(id, file, false) and @gives_up(id) { @leaves_unskipped(file) }
    }
  }
}

pub fn Survey.of(take tree: Tree, skipped_names: Set<Text> = Set()) -> Survey {
  claim identical(result.tree, tree) and is_nest_of(tree, result.nest.levels)
  claim identical(result.skips.names, skipped_names)
  claim result.files.size == result.nest.levels.size
    and result.verdicts.size == result.nest.levels.size
    and result.is_removable.size == result.nest.levels.size
    and result.is_doubtful.size == result.nest.levels.size

  // Every folder is part of exactly one level, and a level has just the files of its folders.
  claim every id: FolderId, _ in tree.folders { has_one_level(tree, result.nest.levels, id) }
  claim every number, owned in result.files {
    owned.map(own => own.file) == files_of(tree, result.nest.levels, number, tree.folders.size)
  }

  // Each file of a redundant level has a copy in a kept level higher up.
  claim every number, verdict in result.verdicts {
    if verdict is :redundant {
      number > 0 and every file: File {
        if result.level_has(number, file) { result.has_kept_copy_above(number, file) }
      }
    }
  }

  // No level is kept without a reason.
  claim every number, verdict in result.verdicts {
    if verdict is :kept and number > 0 { result.is_needed(number) }
  }

  // No kept level is anywhere inside a level that's removable, whether or not that's doubtful.
  claim every outer, around in result.nest.levels {
    every inner, level in result.nest.levels {
      if result.is_removable[outer] and tree.is_within(level.root, around.root) {
        result.verdicts[inner] is :redundant
      }
    }
  }

  claim result.loses_nothing()
  claim result.relies_on_nothing_skipped()

  nest = nesting.find_levels(tree)
  skips = Skips.find(tree, nest.levels, skipped_names)
  var paths = Paths.new()
  files = share_out_files(tree, nest.levels, skips, edit paths)
  holdings = List.filled_by(files.size, number => holdings_of(nest.levels[number], files[number]))
  judged = verdicts.judge(holdings)
  is_removable = verdicts.find_removable(holdings, judged)
  is_doubtful = doubt.find_doubtful(tree, nest.levels)
  survey = Survey { tree, nest, skips, paths, files, verdicts: judged, is_removable, is_doubtful }
  proof holdings_match_the_tree(survey, holdings)
  prove every number, verdict in survey.verdicts {
    if verdict is :kept and number > 0 { survey.is_needed(number) }
  } by {
    reasons_to_keep(survey, holdings, number)
  }

  prove every number, verdict in survey.verdicts {
    every file: File {
      if verdict is :redundant {
        (not survey.level_has(number, file) or survey.has_kept_copy_above(number, file))
          and (not survey.level_has_as(number, file, false)
            or survey.has_kept_unskipped_copy_above(number, file))
      }
    }
  } by {
    copies_are_kept(survey, holdings, number, file)
  }

  proof nothing_is_lost(survey)
  proof nothing_skipped_is_relied_on(survey)
  survey
}

// Whether every file that isn't skipped was compared.
pub fn Survey.is_complete(self) -> Bool {
  @files.all(level => level.all(own => own.is_skipped or own.file is :compared(_)))
}

// Returns what level 0 holds in its skipped files, or in the others.
pub fn Survey.project_contents(self, is_skipped: Bool) -> Set<ContentId> {
  claim every content: ContentId {
    result.has(content) == @level_has_as(0, :compared(content), is_skipped)
  }

  var contents = Set<ContentId>()
  for at, own in @files[0] {
    invariant every content: ContentId {
      contents.has(content) == any each in @files[0][..at] {
        each.file == :compared(content) and each.is_skipped == is_skipped
      }
    }

    if own.is_skipped == is_skipped and own.file is :compared(content) { contents.add(content) }
  }

  contents
}

// Where a folder is: in which level, and at which path, or none if it's the level's top.
data Position { level: Size, path: PathId? }

spec fn has_one_level(tree: Tree, levels: [Level], id: FolderId) -> Bool {
  any number in 0..levels.size {
    owns(tree, levels, number, id) and every other in 0..levels.size {
      if owns(tree, levels, other, id) { other == number }
    }
  }
}

// The files that level `number` has in the tree's first `count` folders.
spec fn files_of(tree: Tree, levels: [Level], number: Int, count: Int) -> [File] {
  decreases max(count, 0)

  if not 0 < count <= tree.folders.size { return [] }
  id = FolderId(count - 1)
  earlier = files_of(tree, levels, number, count - 1)
  if owns(tree, levels, number, id) { earlier + tree.folders[id].files.values() } else { earlier }
}

// Whether `own` stands for the file with this name in its folder.
spec fn stands_for(tree: Tree, skips: Skips, paths: Paths, own: OwnFile, name: Text) -> Bool {
  paths.ends_with(own.path, name)
    and Int(own.folder) < tree.folders.size
    and tree.folders[own.folder].files.get(name) == own.file
    and own.is_skipped == skips.takes(own.folder, name)
}

// Whether the levels list nothing but their own files, and all those of the first `count` folders.
spec fn are_listed(
  tree: Tree,
  levels: [Level],
  skips: Skips,
  paths: Paths,
  files: [List<OwnFile>],
  count: Int,
) -> Bool {
  files.size == levels.size
    and (every number, owned in files {
      every own in owned {
        owns(tree, levels, number, own.folder)
          and any name: Text { stands_for(tree, skips, paths, own, name) }
      }
    })
    and every number, owned in files {
      every id: FolderId, folder in tree.folders {
        if Int(id) < count and owns(tree, levels, number, id) {
          every name, _ in folder.files {
            any own in owned {
              own.folder == id and stands_for(tree, skips, paths, own, name)
            }
          }
        }
      }
    }
}

// Gives every file in the tree to the nearest level above it.
fn share_out_files(
  tree: Tree,
  levels: [Level],
  skips: Skips,
  edit paths: Paths,
) -> List<List<OwnFile>> {
  proved require is_nest_of(tree, levels)

  claim are_listed(tree, levels, skips, paths, result, tree.folders.size)
  claim result.size == levels.size
  claim every id: FolderId, _ in tree.folders { has_one_level(tree, levels, id) }

  claim every number, owned in result {
    owned.map(own => own.file) == files_of(tree, levels, number, tree.folders.size)
  }

  numbers = nesting.numbers_by_top(levels)
  var files = List.filled(levels.size, List<OwnFile>())
  var positions =
    SideTable<FolderId, Position>.filled(tree.folders, Position { level: 0, path: none })
  for id: FolderId, folder in tree.folders {
    invariant files.size == levels.size and positions.items.size == tree.folders.size
    invariant every done: FolderId {
      if Int(done) < Int(id) { owns(tree, levels, positions[done].level, done) }
    }

    invariant every number, owned in files {
      owned.map(own => own.file) == files_of(tree, levels, number, Int(id))
    }

    invariant are_listed(tree, levels, skips, paths, files, Int(id))

    position = if numbers.get(id) is some(level) {
      Position { level, path: none }
    } else {
      above = positions[tree.parent_of(id)]
      Position { level: above.level, path: paths.id_of(above.path, folder.name) }
    }

    positions[id] = position
    prove every number in 0..levels.size {
      owns(tree, levels, number, id) == (number == position.level)
    }

    for name, file in folder.files {
      invariant files.size == levels.size
      invariant every number, owned in files {
        owned.map(own => own.file)
            + (if number == position.level {
              _rest.entry_list().map(entry => entry.value)
            } else {
              []
            })
          == files_of(tree, levels, number, Int(id) + 1)
      }

      invariant are_listed(tree, levels, skips, paths, files, Int(id))
      invariant every done, _ in folder.files {
        _rest.has(done) or any own in files[position.level] {
          own.folder == id and stands_for(tree, skips, paths, own, done)
        }
      }

      files[position.level].push(OwnFile {
        folder: id,
        path: paths.id_of(position.path, name),
        file,
        is_skipped: skips.takes(id, name),
      })
    }
  }

  files
}

// Whether the judge hears of every one of these files, and of nothing else.
spec fn sums_up(holdings: Holdings, files: [OwnFile]) -> Bool {
  holdings.has_unchecked == (any own in files { own.file is :unchecked(_) })
    and (every own in files {
      if own.file is :compared(content) {
        if own.is_skipped {
          holdings.skipped.has(Int(content))
        } else {
          holdings.contents.has(Int(content))
        }
      }
    })
    and (every id in holdings.contents {
      any own in files {
        not own.is_skipped and own.file is :compared(content) and Int(content) == id
      }
    })
    and every id in holdings.skipped {
      any own in files {
        own.is_skipped and own.file is :compared(content) and Int(content) == id
      }
    }
}

fn holdings_of(level: Level, files: [OwnFile]) -> Holdings {
  claim sums_up(result, files) and result.outer == level.outer

  var holdings = Holdings { contents: [], has_unchecked: false, outer: level.outer }
  for own in files {
    match own.file {
      :compared(content) if own.is_skipped => holdings.skipped.push(Int(content))
      :compared(content) => holdings.contents.push(Int(content))
      :unchecked(_) => holdings.has_unchecked = true
    }
  }

  holdings
}
