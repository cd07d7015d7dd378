// Lemmas that carry what's proved of the candidates over to the numbered levels.
part of nesting

// Whether `numbers` pairs the levels off with the top and some of the candidates that are copies.
spec fn is_numbering(
  candidates: [Candidate],
  is_copy: [Bool],
  numbers: Map<Size, Size>,
  levels: [Level],
) -> Bool {
  is_copy.size == candidates.size
    and numbers.get(0) == 0
    and levels.size > 0
    and levels[0].outer is none
    and levels[0].route.is_empty()
    and (every at, number in numbers {
      at < candidates.size and number < levels.size and levels[number].root == candidates[at].root
    })
    and (every at, number in numbers {
      if at > 0 {
        is_copy[at]
          and levels[number].route == candidates[at].route
          and numbers.get(candidates[at].outer) is some(outer)
          and outer < number
          and levels[number].outer == outer
      }
    })
    and every number, level in levels {
      any at, its in numbers { its == number and candidates[at].root == level.root }
    }
}

proof fn levels_keep_their_places(
  tree: Tree,
  candidates: [Candidate],
  is_copy: [Bool],
  numbers: Map<Size, Size>,
  levels: [Level],
) {
  require are_in_place(tree, candidates), is_numbering(candidates, is_copy, numbers, levels)

  claim is_nest_of(tree, levels)
  claim have_their_routes(tree, levels)
}

proof fn levels_keep_their_evidence(
  tree: Tree,
  candidates: [Candidate],
  is_copy: [Bool],
  numbers: Map<Size, Size>,
  levels: [Level],
) {
  require share_as_marked(tree, candidates), is_numbering(candidates, is_copy, numbers, levels)
  require every at in 1..candidates.size {
    if is_copy[at] { numbers.has(at) }
  }

  require every at, candidate in candidates {
    is_copy[at]
      == (has_bytes_at_its_route(candidates, candidate) or any inner in at + 1..candidates.size {
        candidates[inner].outer == at and is_copy[inner]
      })
  }

  claim every number in 1..levels.size {
    is_backup_route(tree, levels, levels[number].route)
      or any inner in levels { inner.outer == number }
  }

  prove every at, each in candidates {
    if each.shares_bytes {
      numbers.has(at)
        and levels[numbers[at]].route == each.route
        and is_backup_route(tree, levels, each.route)
    }
  }
}
