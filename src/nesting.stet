// Numbers the levels: the project, and each copy of it that's somewhere inside. Which folders are
// copies is decided in src/recognition.stet.
import ./candidates { are_in_place, find_candidates, share_as_marked }
import ./overlap { shares_content }
import ./recognition { Candidate, find_copies, has_bytes_at_its_route }
import ./tree { FolderId, Tree }

part proofs/nesting

// `route` is the names that lead to the level from the top of level `outer`. Level 0 has neither.
pub data Level { root: FolderId, outer: Size?, route: List<Text> }

pub data Nest {
  // The project is first, then its copies, then their copies, and so on.
  levels: List<Level>,
  // Folders that are laid out like the level that they're in, with no bytes to prove a copy.
  lookalikes: List<Level>,
}

// Whether a folder is part of level `number`: it's in that level, and in no level inside that one.
pub spec fn owns(tree: Tree, levels: [Level], number: Int, id: FolderId) -> Bool {
  0 <= number < levels.size and tree.is_within(id, levels[number].root) and every other in levels {
    if tree.is_within(id, other.root) { tree.is_within(levels[number].root, other.root) }
  }
}

// Whether level 0 is the project, no two levels are the same folder, and each other level's `outer`
// is the level that it's really inside, which has a lower number.
pub spec fn is_nest_of(tree: Tree, levels: [Level]) -> Bool {
  levels.size > 0
    and Int(levels[0].root) == 0
    and (every a, first in levels {
      every b, second in levels {
        if first.root == second.root { a == b }
      }
    })
    and every number, level in levels {
      if level.outer is some(outer) {
        outer < number
          and tree.above(level.root) is some(parent)
          and owns(tree, levels, outer, parent)
      } else {
        number == 0
      }
    }
}

// Whether each level's route is the true way to it from its `outer`, and level 0's is empty.
pub spec fn have_their_routes(tree: Tree, levels: [Level]) -> Bool {
  every level in levels {
    if level.outer is some(outer) {
      outer < levels.size and tree.is_route(level.route, levels[outer].root, level.root)
    } else {
      level.route.is_empty()
    }
  }
}

// Whether some level at this route shares a file's bytes with the level around it.
spec fn is_backup_route(tree: Tree, levels: [Level], route: [Text]) -> Bool {
  any level in levels {
    level.route == route
      and level.outer is some(outer)
      and outer < levels.size
      and shares_content(tree, levels[outer].root, level.root)
  }
}

pub fn find_levels(tree: Tree) -> Nest {
  claim is_nest_of(tree, result.levels)
  claim have_their_routes(tree, result.levels)

  // Names alone never make a level. It takes identical bytes at its route, or a level inside it.
  claim every number in 1..result.levels.size {
    is_backup_route(tree, result.levels, result.levels[number].route)
      or any inner in result.levels { inner.outer == number }
  }

  found = find_candidates(tree)
  is_copy = find_copies(found)
  spec candidates = found  // The loop takes `found` apart, so that no route is copied.
  prove every at, each in candidates {
    if is_copy[at] { is_copy[each.outer] }
  }

  var nest = Nest { levels: [Level { root: tree.top(), outer: none, route: [] }], lookalikes: [] }
  var numbers = Map<Size, Size>.of_pairs([(0, 0)])
  for at, candidate in take found {
    invariant is_numbering(candidates, is_copy, numbers, nest.levels)
    invariant every done in 1..at {
      if is_copy[done] { numbers.has(done) }
    }

    invariant every done, _ in numbers { done == 0 or done < at }

    if at == 0 { continue }  // That's the top.

    outer = numbers.get(candidate.outer) else continue  // It's inside a lookalike.
    level = Level { root: candidate.root, outer, route: candidate.route }
    if is_copy[at] {
      numbers[at] = nest.levels.size
      nest.levels.push(level)
    } else {
      nest.lookalikes.push(level)
    }
  }

  proof levels_keep_their_places(tree, candidates, is_copy, numbers, nest.levels)
  proof levels_keep_their_evidence(tree, candidates, is_copy, numbers, nest.levels)
  nest
}

pub fn numbers_by_top(levels: [Level]) -> Map<FolderId, Size> {
  claim every level in levels { result.has(level.root) }
  claim every root, number in result { number < levels.size and levels[number].root == root }

  var numbers = Map<FolderId, Size>()
  for number, level in levels { numbers[level.root] = number }

  numbers
}
