// Finds the levels: the project, and each copy of it that's somewhere inside.
import ./overlap { shares_content }
import ./recognition { Candidate, Recognizer, find_copies, has_bytes_at_its_route }
import ./tree { Ends, FolderId, Tree }
import ./walk { Walk }

part proofs/nesting

// `route` is the path to the level from the top of level `outer`. Level 0 has neither.
pub data Level { root: FolderId, outer: Size?, route: Text }

pub data Nest {
  // The project is first, then its copies, then their copies, and so on.
  levels: List<Level>,
  // Folders that are laid out like the level that they're in, with no bytes to prove a copy.
  lookalikes: List<Level>,
}

// Whether a folder is part of level `number`: it's in that level, and in no level inside that one.
pub spec fn owns(tree: Tree, levels: [Level], number: Int, id: FolderId) -> Bool {
  0 <= number < levels.size and tree.is_within(id, levels[number].root) and every other in levels {
    if tree.is_within(id, other.root) { tree.is_within(levels[number].root, other.root) }
  }
}

// Whether level 0 is the project, no two levels are the same folder, and each other level's `outer`
// is the level that it's really inside, which has a lower number.
pub spec fn is_nest_of(tree: Tree, levels: [Level]) -> Bool {
  levels.size > 0
    and Int(levels[0].root) == 0
    and (every a, first in levels {
      every b, second in levels {
        if first.root == second.root { a == b }
      }
    })
    and every number, level in levels {
      if level.outer is some(outer) {
        outer < number
          and tree.above(level.root) is some(parent)
          and owns(tree, levels, outer, parent)
      } else {
        number == 0
      }
    }
}

// Whether `route` is the path down to `inner` from `outer`, which is above it.
pub spec fn is_route(tree: Tree, route: Str, outer: FolderId, inner: FolderId) -> Bool {
  (above, names) = (tree.names_to(outer), tree.names_to(inner))
  above.size <= names.size and route == names[above.size..].join("/")
}

// Whether some level at this route shares a file's bytes with the level around it.
spec fn is_backup_route(tree: Tree, levels: [Level], route: Str) -> Bool {
  any level in levels {
    level.route == route
      and level.outer is some(outer)
      and outer < levels.size
      and shares_content(tree, levels[outer].root, level.root)
  }
}

pub fn find_levels(tree: Tree) -> Nest {
  claim is_nest_of(tree, result.levels)

  claim every level in result.levels {
    if level.outer is some(outer) {
      is_route(tree, level.route, result.levels[outer].root, level.root)
    }
  }

  // Names alone never make a level. It takes identical bytes at its route, or a level inside it.
  claim every number in 1..result.levels.size {
    is_backup_route(tree, result.levels, result.levels[number].route)
      or any inner in result.levels { inner.outer == number }
  }

  candidates = find_candidates(tree)
  is_copy = find_copies(candidates)
  prove every at, each in candidates {
    if is_copy[at] { is_copy[each.outer] }
  }

  var nest = Nest { levels: [Level { root: tree.top(), outer: none, route: "" }], lookalikes: [] }
  var numbers = Map<Size, Size>.of_pairs([(0, 0)])
  for at in 1..candidates.size {
    invariant is_numbering(candidates, is_copy, numbers, nest.levels)
    invariant every done in 1..at {
      if is_copy[done] { numbers.has(done) }
    }

    invariant every done, _ in numbers { done < at }

    candidate = candidates[at]
    outer = numbers.get(candidate.outer) else continue  // It's inside a lookalike.
    level = Level { root: candidate.root, outer, route: candidate.route }
    if is_copy[at] {
      numbers[at] = nest.levels.size
      nest.levels.push(level)
    } else {
      nest.lookalikes.push(level)
    }
  }

  proof levels_keep_their_places(tree, candidates, is_copy, numbers, nest.levels)
  proof levels_keep_their_evidence(tree, candidates, is_copy, numbers, nest.levels)
  nest
}

pub fn numbers_by_top(levels: [Level]) -> Map<FolderId, Size> {
  claim every level in levels { result.has(level.root) }
  claim every root, number in result { number < levels.size and levels[number].root == root }

  var numbers = Map<FolderId, Size>()
  for number, level in levels { numbers[level.root] = number }

  numbers
}

// Whether folder `id` is within `root`, with no candidate between them.
spec fn is_nearest(tree: Tree, candidates: [Candidate], root: FolderId, id: FolderId) -> Bool {
  tree.is_within(id, root) and every other in candidates {
    if tree.is_within(id, other.root) { tree.is_within(root, other.root) }
  }
}

// Whether the top is the first candidate, and each other is at its route in its `outer`.
spec fn are_in_place(tree: Tree, candidates: [Candidate]) -> Bool {
  candidates.size > 0
    and Int(candidates[0].root) == 0
    and candidates[0].outer == 0
    and (every at, each in candidates {
      every earlier in 0..at { candidates[earlier].root != each.root }
    })
    and every at, each in candidates {
      if at > 0 {
        each.outer < at
          and tree.above(each.root) is some(parent)
          and is_nearest(tree, candidates, candidates[each.outer].root, parent)
          and is_route(tree, each.route, candidates[each.outer].root, each.root)
      }
    }
}

// Whether each candidate that's said to share bytes with its `outer` really does.
spec fn share_as_marked(tree: Tree, candidates: [Candidate]) -> Bool {
  every at, each in candidates {
    if each.shares_bytes {
      each.outer < at and shares_content(tree, candidates[each.outer].root, each.root)
    }
  }
}

// The top is first, then the candidates in it, then the candidates in those, and so on.
fn find_candidates(tree: Tree) -> List<Candidate> {
  claim are_in_place(tree, result)
  claim share_as_marked(tree, result)

  ends = tree.ends()
  var candidates: List<Candidate> = [
    Candidate { root: tree.top(), outer: 0, route: "", shares_bytes: false },
  ]
  var outer: Size = 0
  while outer < candidates.size {
    // Nothing that's found later can come between a candidate and its `outer`.
    invariant are_unsearched(tree, candidates, outer)

    found = candidates_in(tree, ends, candidates, outer)
    proof search_keeps_places(tree, ends, candidates, outer, found)
    candidates.append(found)
    outer += 1
  }

  candidates
}

// Whether each one that was found is at its route in candidate `outer`, and none is in another.
spec fn are_found_in(tree: Tree, root: FolderId, outer: Size, found: [Candidate]) -> Bool {
  every at, each in found {
    each.outer == outer
      and root < each.root
      and tree.is_within(each.root, root)
      and is_route(tree, each.route, root, each.root)
      and (not each.shares_bytes or shares_content(tree, root, each.root))
      and every earlier in 0..at {
        found[earlier].root < each.root and not tree.is_within(each.root, found[earlier].root)
      }
  }
}

// Judges each folder in candidate `outer`, but doesn't look inside those that may be copies of it.
fn candidates_in(tree: Tree, ends: Ends, candidates: [Candidate], outer: Size) -> List<Candidate> {
  proved require tree.has_ends(ends), outer < candidates.size, are_in_place(tree, candidates)

  claim are_found_in(tree, candidates[outer].root, outer, result)

  root = candidates[outer].root
  var recognizer = Recognizer.new(tree, ends, root, candidates[candidates[outer].outer].root)
  var found = List<Candidate>(), walk = Walk.new(tree, ends, root)
  while walk.advance() {
    invariant identical(walk.tree, tree) and identical(walk.ends, ends) and walk.root == root
    invariant identical(recognizer.tree, tree) and recognizer.level == root
    invariant are_found_in(tree, root, outer, found)
    invariant every each in found { ends[each.root] <= walk.next }

    likeness = recognizer.likeness_of(walk.folder, walk.route)
    if likeness is :unlike { continue }
    shares_bytes = likeness is :shares_bytes
    found.push(Candidate { root: walk.folder, outer, route: walk.route.join("/"), shares_bytes })
    walk.pass_over()
  }

  found
}
