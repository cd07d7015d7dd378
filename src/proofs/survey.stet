// Lemmas that carry what's proved about Holdings over to the tree's folders and files.
part of survey

// Whether the judge hears just what level `number` has.
spec fn are_holdings_of(survey: Survey, number: Int, holdings: Holdings) -> Bool {
  (every held: Held {
    holdings.files.has(held) == survey.level_has(number, :compared(held.content), held.status)
  })
    and holdings.has_unchecked == any file: File {
      any status: Status {
        file is :unchecked(_) and survey.level_has(number, file, status)
      }
    }
}

proof fn holdings_match_the_tree(survey: Survey, holdings: [Holdings]) {
  spec tree = survey.tree
  spec levels = survey.nest.levels

  require holdings.size == levels.size
  require every number, owned in survey.files {
    sums_up(holdings[number], owned) and holdings[number].outer == levels[number].outer
  }

  claim every number, each in holdings { are_holdings_of(survey, number, each) } by {
    holdings_match_the_level(survey, number, each)
  }

  claim every outer in 0..levels.size {
    every inner in 0..levels.size {
      if tree.is_within(levels[inner].root, levels[outer].root) {
        verdicts.is_within(holdings, inner, outer)
      }
    }
  } by {
    outers_lead_to(tree, levels, holdings, inner, outer)
  }
}

proof fn holdings_match_the_level(survey: Survey, number: Int, holdings: Holdings) {
  require 0 <= number < survey.files.size, sums_up(holdings, survey.files[number])

  claim are_holdings_of(survey, number, holdings)

  prove every file: File {
    every status: Status {
      survey.level_has(number, file, status)
        == any own in survey.files[number] { own.file == file and own.status == status }
    }
  } by {
    list_matches_the_level(survey, number, file, status)
  }
}

proof fn list_matches_the_level(survey: Survey, number: Int, file: File, status: Status) {
  require 0 <= number < survey.files.size

  claim survey.level_has(number, file, status)
    == any own in survey.files[number] { own.file == file and own.status == status }
}

// The judge and the survey agree on which levels have a copy of a file.
proof fn copies_match(survey: Survey, holdings: [Holdings]) {
  require every number, each in holdings { are_holdings_of(survey, number, each) }

  claim every number, each in holdings {
    every held: Held {
      each.has_copy_of(held) == survey.level_has_copy(number, :compared(held.content), held.status)
    }
  } by {
    copy_matches(survey, number, each, held)
  }
}

proof fn copy_matches(survey: Survey, number: Int, holdings: Holdings, held: Held) {
  require are_holdings_of(survey, number, holdings)

  claim holdings.has_copy_of(held)
    == survey.level_has_copy(number, :compared(held.content), held.status)

  prove every its: Status {
    holdings.files.has(Held { ..held, status: its })
      == survey.level_has(number, :compared(held.content), its)
  }
}

proof fn reasons_to_keep(survey: Survey, holdings: [Holdings], number: Int) {
  require 0 <= number < holdings.size
  require every at, each in holdings { are_holdings_of(survey, at, each) }

  claim not holdings[number].has_unchecked or survey.is_needed(number)
  claim every held in holdings[number].files {
    verdicts.has_copy_above(holdings, number, held) or survey.is_needed(number)
  }

  copies_match(survey, holdings)
}

proof fn copies_are_kept(survey: Survey, holdings: [Holdings], number: Int) {
  require 0 <= number < holdings.size, verdicts.is_covered(holdings, survey.verdicts, number)
  require every at, each in holdings { are_holdings_of(survey, at, each) }

  claim survey.is_covered(number)

  copies_match(survey, holdings)
  prove every file: File {
    every status: Status {
      if survey.level_has(number, file, status) {
        file is :compared(content) and holdings[number].files.has(Held { content, status })
      }
    }
  }
}

proof fn nothing_is_lost(survey: Survey) {
  spec levels = survey.nest.levels

  require survey.verdicts.size == levels.size, survey.is_removable.size == levels.size
  require every outer, around in levels {
    every inner, level in levels {
      if survey.is_removable[outer] and survey.tree.is_within(level.root, around.root) {
        survey.verdicts[inner] is :redundant
      }
    }
  }

  require every id: FolderId, _ in survey.tree.folders { has_one_level(survey.tree, levels, id) }
  require every number, verdict in survey.verdicts {
    if verdict is :redundant { survey.is_covered(number) }
  }

  claim survey.loses_nothing()

  prove every number in 0..levels.size {
    every id: FolderId {
      every file: File {
        every status: Status {
          if owns(survey.tree, levels, number, id) and survey.has(id, file, status) {
            survey.level_has(number, file, status)
          }
        }
      }
    }
  }

  // A folder that may go is part of a redundant level, and so no folder of a kept level goes.
  prove every number, verdict in survey.verdicts {
    every id: FolderId {
      if owns(survey.tree, levels, number, id) and survey.gives_up(id) { verdict is :redundant }
    }
  }

  prove every number, verdict in survey.verdicts {
    every file: File {
      every status: Status {
        if verdict is :kept and survey.level_has_copy(number, file, status) {
          survey.leaves_a_copy(file, status)
        }
      }
    }
  }

  // So each file of a redundant level has a copy that stays.
  prove every number, verdict in survey.verdicts {
    every file: File {
      every status: Status {
        if verdict is :redundant and survey.level_has(number, file, status) {
          survey.leaves_a_copy(file, status)
        }
      }
    }
  }
}

// If one level's folder is inside another's, the judge can tell that by following `outer`.
proof fn outers_lead_to(tree: Tree, levels: [Level], holdings: [Holdings], inner: Int, outer: Int) {
  require is_nest_of(tree, levels), 0 <= inner < levels.size, 0 <= outer < levels.size
  require holdings.size == levels.size
  require every number, level in levels { holdings[number].outer == level.outer }

  claim if tree.is_within(levels[inner].root, levels[outer].root) {
    verdicts.is_within(holdings, inner, outer)
  }

  decreases inner

  if levels[inner].outer is some(next) { outers_lead_to(tree, levels, holdings, next, outer) }
}
