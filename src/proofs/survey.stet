// Lemmas that carry what's proved about Holdings over to the tree's folders and files.
part of survey

// Whether the judge hears just what each level has.
spec fn are_holdings_of(survey: Survey, holdings: [Holdings]) -> Bool {
  every number, held in holdings {
    (every file: File {
      if file is :compared(content) {
        held.contents.has(Int(content)) == survey.level_has_as(number, file, false)
          and held.skipped.has(Int(content)) == survey.level_has_as(number, file, true)
      }
    })
      and held.has_unchecked
        == any file: File { file is :unchecked(_) and survey.level_has(number, file) }
  }
}

proof fn holdings_match_the_tree(survey: Survey, holdings: [Holdings]) {
  spec tree = survey.tree
  spec levels = survey.nest.levels

  require holdings.size == levels.size
  require every number, owned in survey.files {
    sums_up(holdings[number], owned) and holdings[number].outer == levels[number].outer
  }

  claim are_holdings_of(survey, holdings)

  claim every outer in 0..levels.size {
    every inner in 0..levels.size {
      if tree.is_within(levels[inner].root, levels[outer].root) {
        verdicts.is_within(holdings, inner, outer)
      }
    }
  } by {
    outers_lead_to(tree, levels, holdings, inner, outer)
  }

  prove every number, held in holdings {
    every file: File {
      if file is :compared(content) {
        held.contents.has(Int(content)) == survey.level_has_as(number, file, false)
          and held.skipped.has(Int(content)) == survey.level_has_as(number, file, true)
      }
    }
  } by {
    holdings_match_the_level(survey, held, number, file)
  }

  prove every number, held in holdings {
    held.has_unchecked
      == any file: File { file is :unchecked(_) and survey.level_has(number, file) }
  } by {
    problems_match_the_level(survey, held, number)
  }
}

proof fn holdings_match_the_level(survey: Survey, held: Holdings, number: Int, file: File) {
  require 0 <= number < survey.files.size, sums_up(held, survey.files[number])

  claim if file is :compared(content) {
    held.contents.has(Int(content)) == survey.level_has_as(number, file, false)
      and held.skipped.has(Int(content)) == survey.level_has_as(number, file, true)
  }

  lists_as(survey, number, file, false)
}

proof fn problems_match_the_level(survey: Survey, held: Holdings, number: Int) {
  require 0 <= number < survey.files.size, sums_up(held, survey.files[number])

  claim held.has_unchecked
    == any file: File { file is :unchecked(_) and survey.level_has(number, file) }
}

proof fn reasons_to_keep(survey: Survey, holdings: [Holdings], number: Int) {
  require 0 <= number < holdings.size, holdings.size == survey.files.size
  require are_holdings_of(survey, holdings), sums_up(holdings[number], survey.files[number])

  claim not holdings[number].has_unchecked or survey.is_needed(number)
  claim every id in holdings[number].contents {
    verdicts.is_held_above(holdings, number, id) or survey.is_needed(number)
  }

  claim every id in holdings[number].skipped {
    verdicts.is_held_above(holdings, number, id)
      or verdicts.is_skipped_above(holdings, number, id)
      or survey.is_needed(number)
  }

  is_skipped_or_not(survey)
  prove every own in survey.files[number] {
    if own.file is :compared(content)
        and not verdicts.is_held_above(holdings, number, Int(content)) {
      survey.is_new_at(number, own.file)
    }
  }

  prove every own in survey.files[number] {
    if own.file is :compared(content)
        and not verdicts.is_held_above(holdings, number, Int(content))
        and not verdicts.is_skipped_above(holdings, number, Int(content)) {
      every higher in 0..number { not survey.level_has(higher, own.file) }
    }
  }
}

proof fn copies_are_kept(survey: Survey, holdings: [Holdings], number: Int, file: File) {
  require 0 <= number < holdings.size, are_holdings_of(survey, holdings)
  require verdicts.is_covered(holdings, survey.verdicts, number)

  claim if survey.level_has(number, file) { survey.has_kept_copy_above(number, file) }
  claim if survey.level_has_as(number, file, false) {
    survey.has_kept_unskipped_copy_above(number, file)
  }

  is_skipped_or_not(survey)
}

proof fn nothing_is_lost(survey: Survey) {
  spec levels = survey.nest.levels

  require is_nest_of(survey.tree, levels)
  require survey.verdicts.size == levels.size, survey.is_removable.size == levels.size
  require every outer, around in levels {
    every inner, level in levels {
      if survey.is_removable[outer] and survey.tree.is_within(level.root, around.root) {
        survey.verdicts[inner] is :redundant
      }
    }
  }

  require every id: FolderId, _ in survey.tree.folders { has_one_level(survey.tree, levels, id) }

  require every number, verdict in survey.verdicts {
    every file: File {
      if verdict is :redundant and survey.level_has(number, file) {
        survey.has_kept_copy_above(number, file)
      }
    }
  }

  claim survey.loses_nothing()

  prove every number in 0..levels.size {
    every id: FolderId {
      every file: File {
        if owns(survey.tree, levels, number, id) and survey.tree.has(id, file) {
          survey.level_has(number, file)
        }
      }
    }
  }

  prove every number, verdict in survey.verdicts {
    every file: File {
      if verdict is :kept and survey.level_has(number, file) { survey.leaves(file) }
    }
  }
}

proof fn nothing_skipped_is_relied_on(survey: Survey) {
  spec levels = survey.nest.levels

  require survey.verdicts.size == levels.size, survey.is_removable.size == levels.size
  require every outer, around in levels {
    every inner, level in levels {
      if survey.is_removable[outer] and survey.tree.is_within(level.root, around.root) {
        survey.verdicts[inner] is :redundant
      }
    }
  }

  require every id: FolderId, _ in survey.tree.folders { has_one_level(survey.tree, levels, id) }

  require every number, verdict in survey.verdicts {
    every file: File {
      if verdict is :redundant and survey.level_has_as(number, file, false) {
        survey.has_kept_unskipped_copy_above(number, file)
      }
    }
  }

  claim survey.relies_on_nothing_skipped()

  prove every number in 0..levels.size {
    every id: FolderId {
      every file: File {
        if owns(survey.tree, levels, number, id) and survey.has_as(id, file, false) {
          survey.level_has_as(number, file, false)
        }
      }
    }
  }

  prove every number, verdict in survey.verdicts {
    every file: File {
      if verdict is :kept and survey.level_has_as(number, file, false) {
        survey.leaves_unskipped(file)
      }
    }
  }
}

pub proof fn is_skipped_or_not(survey: Survey) {
  claim every id: FolderId {
    every file: File {
      survey.tree.has(id, file) == (survey.has_as(id, file, false) or survey.has_as(id, file, true))
    }
  }

  claim every number: Int {
    every file: File {
      survey.level_has(number, file)
        == (survey.level_has_as(number, file, false) or survey.level_has_as(number, file, true))
    }
  }
}

// A level's list has a file, skipped or not, just if one of its folders has.
proof fn lists_as(survey: Survey, number: Int, file: File, is_skipped: Bool) {
  require 0 <= number < survey.files.size

  claim survey.level_has_as(number, file, is_skipped)
    == any own in survey.files[number] { own.file == file and own.is_skipped == is_skipped }
}

// If one level's folder is inside another's, the judge can tell that by following `outer`.
proof fn outers_lead_to(tree: Tree, levels: [Level], holdings: [Holdings], inner: Int, outer: Int) {
  require is_nest_of(tree, levels), 0 <= inner < levels.size, 0 <= outer < levels.size
  require holdings.size == levels.size
  require every number, level in levels { holdings[number].outer == level.outer }

  claim if tree.is_within(levels[inner].root, levels[outer].root) {
    verdicts.is_within(holdings, inner, outer)
  }

  decreases inner

  if levels[inner].outer is some(next) { outers_lead_to(tree, levels, holdings, next, outer) }
}
