// Finds the levels: the project, and each copy of it that's somewhere inside.
import ./likeness { contents_between, lookahead, overlap_of, shares_work }
import ./tree { FolderId, Tree, names_go_through }

part proofs/nesting

// `route` is the path to the level from the top of level `outer`. Level 0 has neither.
pub data Level { root: FolderId, outer: Size?, route: Text }

pub data Nest {
  // The project is first, then its copies, then their copies, and so on.
  levels: List<Level>,
  // Folders that are laid out like the level that they're in, with no bytes to prove a copy.
  lookalikes: List<Level>,
}

// A folder that may be a copy of the candidate `outer`, which is the nearest one above it.
data Candidate { root: FolderId, outer: Size, generation: Size, route: Text, shares_bytes: Bool }

// Whether a folder is part of level `number`: it's in that level, and in no level inside that one.
pub spec fn owns(tree: Tree, levels: [Level], number: Int, id: FolderId) -> Bool {
  0 <= number < levels.size and tree.is_within(id, levels[number].root) and every other in levels {
    if tree.is_within(id, other.root) { tree.is_within(levels[number].root, other.root) }
  }
}

// Whether level 0 is the project, no two levels are the same folder, and each other level's `outer`
// is the level that it's really inside, which has a lower number.
pub spec fn is_nest_of(tree: Tree, levels: [Level]) -> Bool {
  levels.size > 0
    and Int(levels[0].root) == 0
    and (every a, first in levels {
      every b, second in levels {
        if first.root == second.root { a == b }
      }
    })
    and every number, level in levels {
      if level.outer is some(outer) {
        outer < number
          and tree.above(level.root) is some(parent)
          and owns(tree, levels, outer, parent)
      } else {
        number == 0
      }
    }
}

// Whether `route` is the path down to `inner` from `outer`, which is above it.
pub spec fn is_route(tree: Tree, route: Str, outer: FolderId, inner: FolderId) -> Bool {
  (above, names) = (tree.names_to(outer), tree.names_to(inner))
  above.size <= names.size and route == names[above.size..].join("/")
}

// Whether some level at this route shares a file's bytes with the level around it.
spec fn is_backup_route(tree: Tree, levels: [Level], route: Str) -> Bool {
  any level in levels {
    level.route == route
      and level.outer is some(outer)
      and outer < levels.size
      and shares_work(tree, levels[outer].root, level.root)
  }
}

pub fn find_levels(tree: Tree) -> Nest {
  claim is_nest_of(tree, result.levels)

  claim every level in result.levels {
    if level.outer is some(outer) {
      is_route(tree, level.route, result.levels[outer].root, level.root)
    }
  }

  // Names alone never make a level. It takes identical bytes at its route, or a level inside it.
  claim every number in 1..result.levels.size {
    is_backup_route(tree, result.levels, result.levels[number].route)
      or any inner in result.levels { inner.outer == number }
  }

  candidates = find_candidates(tree)
  is_proven = find_proven(candidates)
  order = by_generation(candidates)
  prove every at, each in candidates {
    if is_proven[at] { is_proven[each.outer] }
  }

  var nest = Nest { levels: [Level { root: tree.top(), outer: none, route: "" }], lookalikes: [] }
  var numbers = Map<Size, Size>.of_pairs([(0, 0)])
  for turn, at in order {
    invariant is_numbering(candidates, is_proven, numbers, nest.levels)
    invariant every done in 0..turn {
      if is_proven[order[done]] { numbers.has(order[done]) }
    }

    invariant every later in turn..order.size { not numbers.has(order[later]) }

    candidate = candidates[at]
    outer = numbers.get(candidate.outer) else continue  // It's inside a lookalike.
    level = Level { root: candidate.root, outer, route: candidate.route }
    if is_proven[at] {
      numbers[at] = nest.levels.size
      nest.levels.push(level)
    } else {
      nest.lookalikes.push(level)
    }
  }

  prove every at in 1..candidates.size { order.has(at) and (not is_proven[at] or numbers.has(at)) }
  proof levels_keep_their_places(tree, candidates, is_proven, numbers, nest.levels)
  proof levels_keep_their_evidence(tree, candidates, is_proven, numbers, nest.levels)
  nest
}

// Returns the positions of all the candidates but the top, each once, and each after its `outer`.
fn by_generation(candidates: [Candidate]) -> List<Size> {
  proved require every at in 1..candidates.size {
    candidates[at].outer < at
      and candidates[candidates[at].outer].generation < candidates[at].generation
  }

  claim every at in result { 1 <= at < candidates.size }
  claim every at in 1..candidates.size { result.has(at) }
  claim every turn, at in result {
    every earlier in 0..turn { result[earlier] != at }
  }

  claim every turn, at in result {
    candidates[at].outer == 0 or any earlier in 0..turn { result[earlier] == candidates[at].outer }
  }

  var order = List<Size>()
  for at in 1..candidates.size { order.push(at) }
  order.sort_by(at => candidates[at].generation)
  prove every at in 1..candidates.size { order.has(at) }
  prove every at in order { candidates[at].outer == 0 or order.has(candidates[at].outer) }
  order
}

// Whether folder `id` is within `root`, with no candidate between them.
spec fn is_nearest(tree: Tree, candidates: [Candidate], root: FolderId, id: FolderId) -> Bool {
  tree.is_within(id, root) and every other in candidates {
    if tree.is_within(id, other.root) { tree.is_within(root, other.root) }
  }
}

// Whether the top is the first candidate, and each other is at its route in its `outer`.
spec fn are_in_place(tree: Tree, candidates: [Candidate]) -> Bool {
  candidates.size > 0
    and Int(candidates[0].root) == 0
    and candidates[0].outer == 0
    and (every at, each in candidates {
      every earlier in 0..at { candidates[earlier].root < each.root }
    })
    and every at, each in candidates {
      if at > 0 {
        each.outer < at
          and each.generation == candidates[each.outer].generation + 1
          and tree.above(each.root) is some(parent)
          and is_nearest(tree, candidates, candidates[each.outer].root, parent)
          and is_route(tree, each.route, candidates[each.outer].root, each.root)
      }
    }
}

// Whether each candidate that's said to share bytes with its `outer` really does.
spec fn share_as_marked(tree: Tree, candidates: [Candidate]) -> Bool {
  every at, each in candidates {
    if each.shares_bytes {
      each.outer < at and shares_work(tree, candidates[each.outer].root, each.root)
    }
  }
}

fn find_candidates(tree: Tree) -> List<Candidate> {
  claim are_in_place(tree, result)
  claim share_as_marked(tree, result)

  var candidates: List<Candidate> = [
    Candidate { root: tree.top(), outer: 0, generation: 0, route: "", shares_bytes: false },
  ]
  var enclosing = SideTable<FolderId, Size>.filled(tree.folders, 0)
  var trail = List<Str>()  // the names from the top down to the folder

  for id: FolderId, folder in tree.folders {
    invariant every each in candidates { Int(each.root) < max(Int(id), 1) }
    invariant are_in_place(tree, candidates)
    invariant trail == tree.names_to(FolderId(max(Int(id) - 1, 0)))
    invariant every done: FolderId {
      if Int(done) < max(Int(id), 1) {
        enclosing[done] < candidates.size
          and is_nearest(tree, candidates, candidates[enclosing[done]].root, done)
      }
    }

    parent = folder.parent else continue
    proof names_go_through(tree, parent, FolderId(Int(id) - 1))
    trail.truncate(folder.depth - 1)
    trail.push(folder.name)
    prove trail == tree.names_to(id)

    outer = enclosing[parent]
    enclosing[id] = outer
    outer_root = candidates[outer].root
    route = trail[tree.folders[outer_root].depth..]
    route_led_to_outer =
      next_at(tree, candidates[candidates[outer].outer].root, route) == outer_root
    shares_bytes = match compare(tree, outer_root, id, route, route_led_to_outer) {
      :unlike => continue
      :same_layout | :leads_to_copies => false
      :same_bytes => true
    }

    enclosing[id] = candidates.size
    generation = candidates[outer].generation + 1
    candidates.push(Candidate { root: id, outer, generation, route: route.join("/"), shares_bytes })
  }

  candidates
}

type Likeness = unlike | leads_to_copies | same_layout | same_bytes

// `route` leads from `outer` down to `inner`.
fn compare(
  tree: Tree,
  outer: FolderId,
  inner: FolderId,
  route: [Str],
  route_led_to_outer: Bool,
) -> Likeness {
  proved require outer < inner

  claim if result is :same_bytes { shares_work(tree, outer, inner) }

  next = next_at(tree, inner, route)
  is_namesake = tree.folders[inner].name == tree.folders[outer].name
  overlap = overlap_of(tree, outer, inner, route)
  if overlap.looks_like_copy(is_namesake or next is not none) {
    return if overlap.identical_files > 0 { :same_bytes } else { :same_layout }
  }

  // One backup that has nothing in common with either neighbor doesn't end the nest.
  goes_on =
    next is some(below) and (is_copied_at(tree, inner, route) or is_copied_at(tree, below, route))

  // Most names may change between two backups, as those of autosaves do. Then a file that stayed
  // the same is enough, if the nest goes on above or below by the same route.
  if overlap.identical_files > 0 and (route_led_to_outer or goes_on) { return :same_bytes }

  // If the project was reorganized between two backups, the layouts differ. But the nest goes on
  // below by the same route, and the files that were moved still have their bytes.
  was_reorganized = next is some(innermost)
    and overlap_of(tree, inner, innermost, route).looks_like_copy(true)
    and contents_between(tree, outer, inner).has_any(contents_between(tree, inner, innermost))
  if was_reorganized { return :same_bytes }

  // If the project was begun again, only the name is left, and the copies inside are the proof.
  if is_namesake and goes_on { :leads_to_copies } else { :unlike }
}

// Returns the folder at `route` in this one, unless that's too far ahead to look.
fn next_at(tree: Tree, id: FolderId, route: [Str]) -> FolderId? {
  if route.size <= lookahead { tree.follow(id, route) } else { none }
}

// Whether the folder at `route` in this one has an identical file at the same path.
fn is_copied_at(tree: Tree, id: FolderId, route: [Str]) -> Bool {
  next_at(tree, id, route) is some(next) and overlap_of(tree, id, next, route).identical_files > 0
}

spec fn has_proven_route(candidates: [Candidate], candidate: Candidate) -> Bool {
  any each in candidates { each.shares_bytes and each.route == candidate.route }
}

// Says which candidates are copies. One that shares bytes with its outer is. So is any other at
// the same route, since every file may have been edited between two backups, and so is one that
// has a copy inside it.
fn find_proven(candidates: [Candidate]) -> List<Bool> {
  proved require every at, each in candidates { each.outer <= at }

  claim result.size == candidates.size
  claim every at, candidate in candidates {
    result[at]
      == (has_proven_route(candidates, candidate)
        or any inner in at + 1..candidates.size { candidates[inner].outer == at and result[inner] })
  }

  // With no identical bytes anywhere, nothing is a copy, whatever the names are.
  claim if every each in candidates { not each.shares_bytes } { not result.has(true) }

  routes = Set.of(candidates.filter(each => each.shares_bytes).map(each => each.route))
  var is_proven = candidates.map(each => routes.has(each.route))
  for at, candidate in reverse candidates {
    invariant is_proven.size == candidates.size
    invariant every number, each in candidates {
      is_proven[number]
        == (has_proven_route(candidates, each)
          or any inner in max(number + 1, at)..candidates.size {
            candidates[inner].outer == number and is_proven[inner]
          })
    }

    if is_proven[at] { is_proven[candidate.outer] = true }
  }

  is_proven
}
