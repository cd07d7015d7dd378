// Follows each file through the levels: its distinct versions, and where each of them is kept.
// Skipped files have no part in any of this.
import ./survey { PathId, Survey }
import ./tree { ContentId, FolderId }
import ./wording { shown }

pub data Place { level: Size, path: PathId }

// The highest file that has some content. Its level is always kept.
pub data Home { place: Place, is_in_other_levels: Bool = false }

// `levels` have this content at the history's path, and `kept` is a copy that isn't redundant.
pub data Version { content: ContentId, levels: List<Size>, kept: Place }

// The versions are in the order of the highest level that has each.
pub data History { path: PathId, versions: List<Version> }

pub fn homes_of(survey: Survey) -> Map<ContentId, Home> {
  var homes = Map<ContentId, Home>()
  for level, files in survey.files {
    for own in files {
      content = own.work() else continue
      edit home = homes.get_or_insert(content, Home { place: Place { level, path: own.path } })
      if home.place.level != level { home.is_in_other_levels = true }
    }
  }

  homes
}

// A file with no copy higher up. It's in `folder`, at `path` from the top of its level.
pub data Work { level: Size, path: Text, folder: FolderId, content: ContentId }

// Returns it by level, and then in the order of the paths as they're printed.
pub fn unique_work(survey: Survey, homes: Map<ContentId, Home>) -> List<Work> {
  var work = List<Work>()
  for level, files in survey.files {
    var found = List<(Text, Work)>()
    for own in files {
      content = own.work() else continue
      home = homes[content]

      // All of level 0 has no copy higher up, so only what no backup has is worth a line.
      if home.place.level != level or (level == 0 and home.is_in_other_levels) { continue }
      path = survey.paths.text(own.path)
      found.push((shown(path), Work { level, path, folder: own.folder, content }))
    }

    found.sort_by(((printed, _)) => printed[..])
    for (_, each) in take found { work.push(each) }
  }

  work
}

// A folder such as backup/ is part of level 0, and so is a backup in it that wasn't taken for a
// copy. Returns a path to each content that level 0 has only in such folders.
pub fn work_beside_copies(survey: Survey) -> List<PathId> {
  var backup_folders = Set<Text>()
  for level in survey.nest.levels {
    if level.outer == 0 and level.route.cut('/') is (first, some(_)) { backup_folders.add(first) }
  }

  is_beside = survey.paths.are_inside(backup_folders)
  var beside = Map<ContentId, PathId>(), elsewhere = Set<ContentId>()
  for own in survey.files[0] {
    content = own.work() else continue
    if not is_beside[own.path] {
      elsewhere.add(content)
    } else if not beside.has(content) {
      beside[content] = own.path
    }
  }

  beside.retain((content, _) => not elsewhere.has(content))
  beside.values()
}

pub fn histories_of(survey: Survey, homes: Map<ContentId, Home>) -> List<History> {
  var holders = Map<PathId, Map<ContentId, List<Size>>>()
  for level, files in survey.files {
    for own in files {
      content = own.work() else continue
      holders.get_or_insert(own.path, Map()).get_or_insert(content, []).push(level)
    }
  }

  holders.map((path, by_content) => History {
    path,
    versions: by_content.map((content, levels) => {
      // If the highest level with this version is redundant, it's kept under another name.
      highest = Place { level: levels[0], path }
      kept = if survey.verdicts[highest.level] is :kept { highest } else { homes[content].place }
      Version { content, levels, kept }
    }),
  })
}

// Whether there's more to say than that the project has this file.
pub fn History.differs(self) -> Bool { @versions.size > 1 or @versions[0].levels[0] != 0 }
