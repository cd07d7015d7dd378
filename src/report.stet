// Writes a survey or a rescue out for a person to read.
import unicode
import ./advice { Advice }
import ./doubt { is_doubtful }
import ./paths { PathId }
import ./rescue { Attempt, folder_in_out }
import ./survey { Survey }
import ./tree { Content, ContentId, Problem }
import ./versions { History, Home }
import ./wording { counted, shown, shown_path }

pub fn report(survey: Survey) -> Text {
  var text = summary(survey)
  if survey.nest.levels.size > 1 {
    text += section("Nesting", by_level(survey, number => [whereabouts(survey, number)]))

    homes = versions.homes_of(survey)
    text += section("Verdicts", by_level(survey, number => verdict_cells(survey, homes, number)))
    text += work_beside_copies(survey)
    text += section("Work with no copy higher up", unique_work(survey, homes))
    text += version_sections(survey, versions.histories_of(survey, homes))
  }

  text + closing_sections(survey)
}

pub fn rescue_report(survey: Survey, attempts: [Attempt]) -> Text {
  var rescued = List<List<Text>>(), missed = List<List<Text>>()
  for each in attempts {
    path = "{folder_in_out(each.work.level)}/{path_text(survey, each.work.path)}"
    is_link = survey.tree.contents[each.work.content] is :link(_)
    match each.outcome {
      :rescued => rescued.push([if is_link { "{path}: a link, saved as text" } else { path }])
      :unreadable(:changed) => missed.push(["{path}: it changed since the survey read it"])
      :unreadable(reason) | :unwritable(reason) => missed.push(["{path}: {reason}"])
    }
  }

  summary(survey)
    + "Rescued {counted(rescued.size, "file", "files")}.\n"
    + section("Rescued", rescued)
    + section("Not rescued", missed)
    + section("After the rescue", advice_rows(survey, advice.advise(survey, attempts)))
    + work_beside_copies(survey)
    + closing_sections(survey)
}

fn closing_sections(survey: Survey) -> Text {
  section("Laid out like a copy, but with no identical file to prove it", lookalikes(survey))
    + section("Not compared", problems(survey))
}

fn summary(survey: Survey) -> Text {
  folders = survey.tree.folders
  files = counted(folders.sum(folder => folder.files.size), "file", "files")
  deepest = folders.max_by(folder => folder.depth) else panic("a tree has a top")
  size = "Found {files} in {counted(folders.size, "folder", "folders")}, "
    + "{deepest.depth.with_commas()} deep.\n"

  copies = survey.nest.levels.size - 1
  if copies == 0 {
    return size + "No nested copy of this folder was found, so keep all of it.\n"
  }

  redundant = survey.verdicts.count(verdict => verdict is :redundant)
  size
    + "The project holds {counted(copies, "nested copy", "nested copies")} of itself: "
    + "{redundant.with_commas()} redundant, {(copies - redundant).with_commas()} to keep.\n"
}

// A section with no rows is left out.
fn section(title: Str, rows: [List<Text>]) -> Text {
  if rows.is_empty() { return "" }
  var text = "\n{title}\n"
  for line in unicode.format_table(rows, []).lines() { text.add("  {line}\n") }
  text
}

fn path_text(survey: Survey, path: PathId) -> Text { shown_path(survey.paths.names(path)) }

// Makes one row of each run of levels whose cells are the same.
fn by_level(survey: Survey, cells_of: fn(Size) -> List<Text>) -> List<List<Text>> {
  cells = List.filled_by(survey.nest.levels.size, number => cells_of(number))
  var rows = List<List<Text>>(), run = List<Size>()
  for number, row in cells {
    run.push(number)
    if cells.get(number + 1) is some(next) and next == row { continue }
    rows.push([wording.levels(run)] + row)
    run.clear()
  }

  rows
}

fn whereabouts(survey: Survey, number: Size) -> Text {
  level = survey.nest.levels[number]
  outer = level.outer else return "the project itself"
  "{shown_path(level.route)} in {if outer == number - 1 { "the level before" } else { "level {outer}" }}"
}

fn verdict_cells(survey: Survey, homes: Map<ContentId, Home>, number: Size) -> List<Text> {
  // A level is called safe to remove just if removing it loses nothing, and it isn't doubtful.
  claim result.has("safe to remove, with all that's inside")
    == (survey.verdicts[number] is :redundant
      and survey.is_removable[number]
      and not is_doubtful(survey.tree, survey.nest.levels, number))

  match survey.verdicts[number] {
    :redundant if not survey.is_removable[number] => [
      "redundant",
      "but don't remove it: a kept level is inside",
    ]
    :redundant if survey.is_doubtful[number] => [
      "redundant",
      "but check first: it may be a folder in use",
    ]
    :redundant => ["redundant", "safe to remove, with all that's inside"]
    :kept if number == 0 => ["keep", "the project itself"]
    :kept if survey.files[number].any(own => own.file is :unchecked(_)) => [
      "keep",
      "not all of it could be compared",
    ]
    :kept if has_unique_work(survey, homes, number) => ["keep", "has work that's nowhere higher up"]
    :kept => ["keep", "has skipped files that are nowhere higher up"]
  }
}

fn has_unique_work(survey: Survey, homes: Map<ContentId, Home>, number: Size) -> Bool {
  survey.files[number].any(
    own => own.work() is some(content) and homes[content].place.level == number
  )
}

fn advice_rows(survey: Survey, advised: [Advice]) -> List<List<Text>> {
  var rows = List<List<Text>>()
  for number, level in survey.nest.levels {
    if level.outer == 0 {
      rows.push([shown_path(level.route), in_words(advised[number])])
    }
  }

  rows
}

table in_words(advised: Advice) -> Str {
  :keep                    => "keep: not all of it is rescued"
  :keep_for_skipped(false) => "keep: only skipped files aren't rescued"
  :keep_for_skipped(true)  => "keep: only skipped files aren't rescued, and it may be a folder in use"
  :check_first             => "check first: it may be a folder in use"
  :safe                    => "safe to remove, with all that's inside"
}

fn work_beside_copies(survey: Survey) -> Text {
  paths = versions.work_beside_copies(survey).map(path => path_text(survey, path))
  rows: List<List<Text>> = paths.sorted().map(path => ["level 0", path])
  section("Beside the copies, but not in one, so keep it", rows)
}

fn unique_work(survey: Survey, homes: Map<ContentId, Home>) -> List<List<Text>> {
  proved require versions.are_homes_of(survey, homes)

  versions.unique_work(survey, homes).map(work => {
    is_elsewhere = homes[work.content].is_in_other_levels
    extent: Str = if is_elsewhere { "also lower down" } else { "only here" }
    ["level {work.level}", extent, path_text(survey, work.path)]
  })
}

fn version_sections(survey: Survey, histories: [History]) -> Text {
  var sections = List<(Text, List<List<Text>>)>()
  for history in histories {
    if history.differs() {
      sections.push((path_text(survey, history.path), version_rows(survey, history)))
    }
  }

  var text = ""
  for (path, rows) in sections.sorted() { text += section("Versions of {path}", rows) }

  same = histories.size - sections.size
  if same == 0 { return text }
  text + "\n{counted(same, "file has", "files have")} no version but the one in level 0.\n"
}

fn version_rows(survey: Survey, history: History) -> List<List<Text>> {
  history.versions.map(version => {
    kept = version.kept
    renamed = if kept.path == history.path { "" } else { " as {path_text(survey, kept.path)}" }

    [
      describe(survey.tree.contents[version.content]),
      "kept in level {kept.level}{renamed}",
      "found in {wording.levels(version.levels)}",
    ]
  })
}

fn describe(content: Content) -> Text {
  match content {
    :bytes(size) => counted(size, "byte", "bytes")
    :link(target) => "link to {shown(target)}"
  }
}

fn lookalikes(survey: Survey) -> List<List<Text>> {
  survey.nest.lookalikes.map(each => {
    outer = each.outer else panic("a lookalike is inside a level")
    ["level {outer}", shown_path(each.route)]
  })
}

fn problems(survey: Survey) -> List<List<Text>> {
  var rows = List<List<Text>>()
  for number, files in survey.files {
    for own in files {
      :unchecked(problem) = own.file else continue
      rows.push(["level {number}", "{path_text(survey, own.path)}: {explain(problem)}"])
    }
  }

  rows
}

fn explain(problem: Problem) -> Text {
  match problem {
    :unreadable(:changed) | :unreadable_folder(:changed) => "it changed during the survey"
    :unreadable(reason) | :unreadable_folder(reason) => "{reason}"
    :special => "it's a pipe, a socket or a device"
    :seen_before => "it's another of these folders, mounted a second time"
  }
}
