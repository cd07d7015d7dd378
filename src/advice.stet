// Decides which folders can go after a rescue.
import ./rescue { Attempt }
import ./survey { Survey }
import ./tree { ContentId, FolderId }

pub type Advice = keep | check_first | safe

// Returns the advice on each level's folder, with all that's inside it.
pub fn advise(survey: Survey, attempts: [Attempt]) -> List<Advice> {
  needed = survey.tree.folders_around(folders_with_unsaved_files(survey, attempts))
  var advice = List<Advice>()
  for number, level in survey.nest.levels {
    advice.push(
      if number == 0 or needed.has(level.root) {
        :keep
      } else if survey.is_doubtful[number] {
        :check_first
      } else {
        :safe
      }
    )
  }

  advice
}

fn folders_with_unsaved_files(survey: Survey, attempts: [Attempt]) -> List<FolderId> {
  saved = saved_contents(survey, attempts)
  var found = Set<FolderId>()
  for id: FolderId, folder in survey.tree.folders {
    if not folder.files.values().all(file => file is :compared(content) and saved.has(content)) {
      found.add(id)
    }
  }

  // Such a file may have new bytes by now, so a twin that was rescued is no copy of it.
  for each in attempts {
    if each.outcome is :unreadable(_) { found.add(each.work.folder) }
  }

  found.keys()
}

fn saved_contents(survey: Survey, attempts: [Attempt]) -> Set<ContentId> {
  var saved = survey.project_contents()
  for each in attempts {
    if each.outcome is :rescued { saved.add(each.work.content) }
  }

  saved
}
