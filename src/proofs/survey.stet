// Lemmas that carry what's proved about Holdings over to the tree's folders and files.
part of survey

proof fn holdings_match_the_tree(survey: Survey, holdings: [Holdings]) {
  spec tree = survey.tree
  spec levels = survey.nest.levels

  require is_nest_of(tree, levels), survey.files.size == levels.size, holdings.size == levels.size
  require every number, owned in survey.files {
    owned.map(own => own.file) == files_of(tree, levels, number, tree.folders.size)
      and sums_up(holdings[number], owned)
      and holdings[number].outer == levels[number].outer
  }

  claim every number, held in holdings {
    every file: File {
      if file is :compared(content) {
        held.contents.has(Int(content)) == survey.level_has(number, file)
      }
    }
  }

  claim every number, held in holdings {
    held.has_unchecked
      == any file: File { file is :unchecked(_) and survey.level_has(number, file) }
  }

  claim every number, held in holdings {
    (not held.has_unchecked or survey.is_needed(number)) and every id in held.contents {
      verdicts.is_held_above(holdings, number, id) or survey.is_needed(number)
    }
  }

  claim every outer in 0..levels.size {
    every inner in 0..levels.size {
      if tree.is_within(levels[inner].root, levels[outer].root) {
        verdicts.is_within(holdings, inner, outer)
      }
    }
  } by {
    outers_lead_to(tree, levels, holdings, inner, outer)
  }

  prove every number in 0..levels.size {
    every file: File {
      survey.files[number].map(own => own.file).has(file) == survey.level_has(number, file)
    }
  } by {
    lists_the_level(tree, levels, number, tree.folders.size, file)
  }

  prove every number, owned in survey.files {
    every own in owned { survey.level_has(number, own.file) }
  }

  prove every number, owned in survey.files {
    every own in owned {
      if own.file is :compared(content)
          and not verdicts.is_held_above(holdings, number, Int(content)) {
        every higher in 0..number { not survey.level_has(higher, own.file) }
      }
    }
  }
}

proof fn nothing_is_lost(survey: Survey) {
  spec levels = survey.nest.levels

  require is_nest_of(survey.tree, levels)
  require survey.verdicts.size == levels.size, survey.is_removable.size == levels.size
  require every outer, around in levels {
    every inner, level in levels {
      if survey.is_removable[outer] and survey.tree.is_within(level.root, around.root) {
        survey.verdicts[inner] is :redundant
      }
    }
  }

  require every id: FolderId, _ in survey.tree.folders { has_one_level(survey.tree, levels, id) }

  require every number, verdict in survey.verdicts {
    every file: File {
      if verdict is :redundant and survey.level_has(number, file) {
        survey.has_kept_copy_above(number, file)
      }
    }
  }

  claim survey.loses_nothing()

  prove every number in 0..levels.size {
    every id: FolderId {
      every file: File {
        if owns(survey.tree, levels, number, id) and survey.tree.has(id, file) {
          survey.level_has(number, file)
        }
      }
    }
  }

  prove every number, verdict in survey.verdicts {
    every file: File {
      if verdict is :kept and survey.level_has(number, file) { survey.leaves(file) }
    }
  }
}

proof fn lists_the_level(tree: Tree, levels: [Level], number: Int, count: Int, file: File) {
  require 0 <= count <= tree.folders.size

  claim files_of(tree, levels, number, count).has(file) == any id: FolderId {
    Int(id) < count and owns(tree, levels, number, id) and tree.has(id, file)
  }

  decreases count

  if count > 0 { lists_the_level(tree, levels, number, count - 1, file) }
}

// If one level's folder is inside another's, the judge can tell that by following `outer`.
proof fn outers_lead_to(tree: Tree, levels: [Level], holdings: [Holdings], inner: Int, outer: Int) {
  require is_nest_of(tree, levels), 0 <= inner < levels.size, 0 <= outer < levels.size
  require holdings.size == levels.size
  require every number, level in levels { holdings[number].outer == level.outer }

  claim if tree.is_within(levels[inner].root, levels[outer].root) {
    verdicts.is_within(holdings, inner, outer)
  }

  decreases inner

  if levels[inner].outer is some(next) { outers_lead_to(tree, levels, holdings, next, outer) }
}
