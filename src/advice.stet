// Decides which folders can go after a rescue.
import ./doubt { is_doubtful }
import ./nesting { owns }
import ./rescue { Attempt }
import ./status { Held, Status }
import ./survey { Survey }
import ./tree { ContentId, File, FolderId }

pub type Advice = keep | keep_for_skipped(may_be_in_use: Bool) | check_first | safe

spec fn was_rescued(attempts: [Attempt], content: ContentId) -> Bool {
  any each in attempts { each.outcome is :rescued and each.work.content == content }
}

// Whether such a file was compared, and has a copy in level 0 or among what was rescued.
spec fn is_saved(survey: Survey, attempts: [Attempt], file: File, status: Status) -> Bool {
  file is :compared(content)
    and (was_rescued(attempts, content) or survey.level_has_copy(0, file, status))
}

// Whether this folder itself has a file with that status that isn't saved.
spec fn lacks_a_copy(survey: Survey, attempts: [Attempt], id: FolderId, status: Status) -> Bool {
  Int(id) < survey.tree.folders.size and any name, file in survey.tree.folders[id].files {
    survey.skips.status_of(id, name) == status and not is_saved(survey, attempts, file, status)
  }
}

spec fn has_unreadable(attempts: [Attempt], id: FolderId) -> Bool {
  any each in attempts { each.outcome is :unreadable(_) and each.work.folder == id }
}

// Whether this folder itself has a file that's neither skipped nor saved, or that the rescue
// couldn't read.
spec fn has_unsaved_work(survey: Survey, attempts: [Attempt], id: FolderId) -> Bool {
  lacks_a_copy(survey, attempts, id, :unskipped) or has_unreadable(attempts, id)
}

// Whether a folder goes if someone removes every level that's called safe.
spec fn goes(survey: Survey, advice: [Advice], id: FolderId) -> Bool {
  any number, level in survey.nest.levels {
    advice.get(number) is some(:safe) and survey.tree.is_within(id, level.root)
  }
}

spec fn a_copy_stays(survey: Survey, advice: [Advice], file: File, status: Status) -> Bool {
  any id: FolderId {
    owns(survey.tree, survey.nest.levels, 0, id)
      and survey.has_copy(id, file, status)
      and not goes(survey, advice, id)
  }
}

// Returns the advice on each level's folder, with all that's inside it.
pub fn advise(survey: Survey, attempts: [Attempt]) -> List<Advice> {
  claim result.size == survey.nest.levels.size
  claim every number, level in survey.nest.levels {
    (result[number] is :keep)
      == (number == 0 or any id: FolderId {
        survey.tree.is_within(id, level.root) and has_unsaved_work(survey, attempts, id)
      })
  }

  claim every number, level in survey.nest.levels {
    (result[number] is :keep_for_skipped(_))
      == (result[number] is not :keep and any id: FolderId {
        survey.tree.is_within(id, level.root) and lacks_a_copy(survey, attempts, id, :skipped)
      })
  }

  claim every number, advised in result {
    advised is :keep
      or (advised is :check_first | :keep_for_skipped(true))
        == is_doubtful(survey.tree, survey.nest.levels, number)
  }

  // The harm: with all that's called safe removed at once, each file that went is still somewhere.
  // One that isn't skipped is, even if all the skipped files are cleared out too.
  claim every id: FolderId {
    every file: File {
      every status: Status {
        if survey.has(id, file, status) and goes(survey, result, id) {
          file is :compared(content)
            and (was_rescued(attempts, content) or a_copy_stays(survey, result, file, status))
        }
      }
    }
  }

  // Someone who won't miss the skipped files loses nothing else with a folder that's kept for them.
  claim every number, level in survey.nest.levels {
    every id: FolderId {
      every file: File {
        if result[number] is :keep_for_skipped(_)
            and survey.tree.is_within(id, level.root)
            and survey.has(id, file, :unskipped) {
          file is :compared(content)
            and (was_rescued(attempts, content) or survey.level_has(0, file, :unskipped))
        }
      }
    }
  }

  with_work = survey.tree.folders_around(folders_with_unsaved_work(survey, attempts))
  with_skipped =
    survey.tree.folders_around(folders_lacking_a_copy(survey, attempts, :skipped).keys())
  prove every outer: FolderId {
    with_skipped.has(outer) == any id: FolderId {
      survey.tree.is_within(id, outer) and lacks_a_copy(survey, attempts, id, :skipped)
    }
  }

  var advice = List<Advice>()
  for number, level in survey.nest.levels {
    invariant advice.size == number
    invariant every done, advised in advice {
      (advised is :keep_for_skipped(_))
        == (advised is not :keep and with_skipped.has(survey.nest.levels[done].root))
    }

    advice.push(
      if number == 0 or with_work.has(level.root) {
        :keep
      } else if with_skipped.has(level.root) {
        :keep_for_skipped(survey.is_doubtful[number])
      } else if survey.is_doubtful[number] {
        :check_first
      } else {
        :safe
      }
    )
  }

  // No folder of level 0 is inside another level.
  prove every id: FolderId {
    if owns(survey.tree, survey.nest.levels, 0, id) { not goes(survey, advice, id) }
  }

  prove every file: File {
    every status: Status {
      if survey.level_has_copy(0, file, status) { a_copy_stays(survey, advice, file, status) }
    }
  }

  advice
}

fn folders_with_unsaved_work(survey: Survey, attempts: [Attempt]) -> List<FolderId> {
  claim every id: FolderId { result.has(id) == has_unsaved_work(survey, attempts, id) }

  var found = folders_lacking_a_copy(survey, attempts, :unskipped)

  // Such a file may have new bytes by now, so a twin that was rescued is no copy of it.
  for at, each in attempts {
    invariant every id: FolderId {
      found.has(id)
        == (lacks_a_copy(survey, attempts, id, :unskipped) or has_unreadable(attempts[..at], id))
    }

    if each.outcome is :unreadable(_) { found.add(each.work.folder) }
  }

  found.keys()
}

fn folders_lacking_a_copy(survey: Survey, attempts: [Attempt], status: Status) -> Set<FolderId> {
  claim every id: FolderId { result.has(id) == lacks_a_copy(survey, attempts, id, status) }

  saved = saved_files(survey, attempts)
  var found = Set<FolderId>()
  for id: FolderId, folder in survey.tree.folders {
    invariant every done: FolderId {
      found.has(done) == (Int(done) < Int(id) and lacks_a_copy(survey, attempts, done, status))
    }

    is_all_saved = folder.files.all((name, file) => {
      survey.skips.status_of(id, name) != status
        or (file is :compared(content) and Held { content, status }.has_copy_in(saved))
    })

    if not is_all_saved { found.add(id) }
  }

  found
}

// Returns level 0's files, and those that were rescued.
fn saved_files(survey: Survey, attempts: [Attempt]) -> Set<Held> {
  claim every file: Held {
    (any each in result { each.is_copy_of(file) })
      == is_saved(survey, attempts, :compared(file.content), file.status)
  }

  var saved = survey.project_files()
  for each in attempts {
    if each.outcome is :rescued {
      saved.add(Held { content: each.work.content, status: :unskipped })
    }
  }

  saved
}
