// Follows each file through the levels: its distinct versions, and where each of them is kept.
// Skipped files have no part in any of this.
import ./nesting { owns }
import ./paths { PathId }
import ./survey { OwnFile, Survey }
import ./tree { ContentId, FolderId }
import ./wording { shown_path }

pub data Place { level: Size, path: PathId }

// The highest file that has some content. Its level is always kept.
pub data Home { place: Place, is_in_other_levels: Bool = false }

// `levels` have this content at the history's path, and `kept` is a copy that isn't redundant.
pub data Version { content: ContentId, levels: List<Size>, kept: Place }

// The versions are in the order of the highest level that has each.
pub data History { path: PathId, versions: List<Version> }

// Whether each content's home is in a level that has it, in a file that isn't skipped.
spec fn are_held(survey: Survey, homes: Map<ContentId, Home>) -> Bool {
  every content, home in homes {
    survey.level_has(home.place.level, :compared(content), :unskipped)
  }
}

// Whether none of these files is higher up than its content's home.
spec fn have_homes(files: [OwnFile], level: Int, homes: Map<ContentId, Home>) -> Bool {
  every own in files {
    if own.work() is some(content) {
      homes.get(content) is some(home) and home.place.level <= level
    }
  }
}

pub spec fn are_homes_of(survey: Survey, homes: Map<ContentId, Home>) -> Bool {
  are_held(survey, homes) and every level, files in survey.files { have_homes(files, level, homes) }
}

pub fn homes_of(survey: Survey) -> Map<ContentId, Home> {
  claim are_homes_of(survey, result)

  var homes = Map<ContentId, Home>()
  for level, files in survey.files {
    for at, own in files {
      invariant are_held(survey, homes) and every _, home in homes { home.place.level <= level }
      invariant every done in 0..level { have_homes(survey.files[done], done, homes) }
      invariant have_homes(files[..at], level, homes)

      content = own.work() else continue
      edit home = homes.get_or_insert(content, Home { place: Place { level, path: own.path } })
      if home.place.level != level { home.is_in_other_levels = true }
    }
  }

  homes
}

// A file with no copy higher up. It's `name` in `folder`, at `path` from the top of its level.
pub data Work { level: Size, path: PathId, folder: FolderId, name: Text, content: ContentId }

// Whether a backup has this file, it isn't skipped, and any copies higher up are.
pub spec fn is_work(survey: Survey, level: Int, id: FolderId, name: Text) -> Bool {
  level > 0
    and Int(id) < survey.tree.folders.size
    and owns(survey.tree, survey.nest.levels, level, id)
    and survey.tree.folders[id].files.get(name) is some(:compared(content))
    and survey.skips.status_of(id, name) is :unskipped
    and survey.is_new_at(level, :compared(content), :unskipped)
}

pub spec fn Work.is_at(self, level: Int, id: FolderId, name: Text) -> Bool {
  @level == level and @folder == id and @name == name
}

// Returns it by level, and then in the order of the paths as they're printed.
pub fn unique_work(survey: Survey, homes: Map<ContentId, Home>) -> List<Work> {
  proved require are_homes_of(survey, homes)

  claim every each in result { survey.skips.status_of(each.folder, each.name) is :unskipped }

  // Whatever is skipped, no other work is left out.
  claim every level in 0..survey.files.size {
    every id: FolderId {
      every name: Text {
        if is_work(survey, level, id, name) {
          any each in result { each.is_at(level, id, name) }
        }
      }
    }
  }

  var work = List<Work>()
  for level in 0..survey.files.size { work.append(work_in(survey, homes, level)) }

  work
}

fn work_in(survey: Survey, homes: Map<ContentId, Home>, level: Size) -> List<Work> {
  proved require are_homes_of(survey, homes), level < survey.files.size

  claim every each in result { survey.skips.status_of(each.folder, each.name) is :unskipped }
  claim every id: FolderId {
    every name: Text {
      if is_work(survey, level, id, name) {
        any each in result { each.is_at(level, id, name) }
      }
    }
  }

  var found = List<(Text, Work)>()
  for at, own in survey.files[level] {
    invariant every each in found {
      survey.skips.status_of(each.1.folder, each.1.name) is :unskipped
    }

    invariant every done in survey.files[level][..at] {
      every name: Text {
        if survey.paths.ends_with(done.path, name) and is_work(survey, level, done.folder, name) {
          any each in found { each.1.is_at(level, done.folder, name) }
        }
      }
    }

    content = own.work() else continue
    home = homes[content]

    // All of level 0 has no copy higher up, so only what no backup has is worth a line.
    if home.place.level != level or (level == 0 and home.is_in_other_levels) { continue }
    name = survey.paths.last_name(own.path)
    work = Work { level, path: own.path, folder: own.folder, name, content }
    found.push((shown_path(survey.paths.names(own.path)), work))
  }

  found.sort_by(((printed, _)) => printed[..])
  found.map(((_, work)) => work)
}

// A folder such as backup/ is part of level 0, and so is a backup in it that wasn't taken for a
// copy. Returns a path to each content that level 0 has only in such folders.
pub fn work_beside_copies(survey: Survey) -> List<PathId> {
  var backup_folders = Set<Text>()
  for level in survey.nest.levels {
    if level.outer == 0 and level.route.size > 1 { backup_folders.add(level.route[0]) }
  }

  is_beside = survey.paths.are_inside(backup_folders)
  var beside = Map<ContentId, PathId>(), elsewhere = Set<ContentId>()
  for own in survey.files[0] {
    content = own.work() else continue
    if not is_beside[own.path] {
      elsewhere.add(content)
    } else if not beside.has(content) {
      beside[content] = own.path
    }
  }

  beside.retain((content, _) => not elsewhere.has(content))
  beside.values()
}

pub fn histories_of(survey: Survey, homes: Map<ContentId, Home>) -> List<History> {
  var holders = Map<PathId, Map<ContentId, List<Size>>>()
  for level, files in survey.files {
    for own in files {
      content = own.work() else continue
      holders.get_or_insert(own.path, Map()).get_or_insert(content, []).push(level)
    }
  }

  holders.map((path, by_content) => History {
    path,
    versions: by_content.map((content, levels) => {
      // If the highest level with this version is redundant, it's kept under another name.
      highest = Place { level: levels[0], path }
      kept = if survey.verdicts[highest.level] is :kept { highest } else { homes[content].place }
      Version { content, levels, kept }
    }),
  })
}

// Whether there's more to say than that the project has this file.
pub fn History.differs(self) -> Bool { @versions.size > 1 or @versions[0].levels[0] != 0 }
