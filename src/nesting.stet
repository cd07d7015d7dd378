// Finds the levels: the project, and each copy of it that's somewhere inside.
import ./inventory { Inventory }
import ./overlap { lookahead, overlap_of, shares_content }
import ./neighbors { Neighbors }
import ./tree { Ends, FolderId, Tree }
import ./walk { Walk }

part proofs/nesting

// `route` is the path to the level from the top of level `outer`. Level 0 has neither.
pub data Level { root: FolderId, outer: Size?, route: Text }

pub data Nest {
  // The project is first, then its copies, then their copies, and so on.
  levels: List<Level>,
  // Folders that are laid out like the level that they're in, with no bytes to prove a copy.
  lookalikes: List<Level>,
}

// A folder that may be a copy of the candidate `outer`, which is the nearest one above it.
data Candidate { root: FolderId, outer: Size, route: Text, shares_bytes: Bool }

// Whether a folder is part of level `number`: it's in that level, and in no level inside that one.
pub spec fn owns(tree: Tree, levels: [Level], number: Int, id: FolderId) -> Bool {
  0 <= number < levels.size and tree.is_within(id, levels[number].root) and every other in levels {
    if tree.is_within(id, other.root) { tree.is_within(levels[number].root, other.root) }
  }
}

// Whether level 0 is the project, no two levels are the same folder, and each other level's `outer`
// is the level that it's really inside, which has a lower number.
pub spec fn is_nest_of(tree: Tree, levels: [Level]) -> Bool {
  levels.size > 0
    and Int(levels[0].root) == 0
    and (every a, first in levels {
      every b, second in levels {
        if first.root == second.root { a == b }
      }
    })
    and every number, level in levels {
      if level.outer is some(outer) {
        outer < number
          and tree.above(level.root) is some(parent)
          and owns(tree, levels, outer, parent)
      } else {
        number == 0
      }
    }
}

// Whether `route` is the path down to `inner` from `outer`, which is above it.
pub spec fn is_route(tree: Tree, route: Str, outer: FolderId, inner: FolderId) -> Bool {
  (above, names) = (tree.names_to(outer), tree.names_to(inner))
  above.size <= names.size and route == names[above.size..].join("/")
}

// Whether some level at this route shares a file's bytes with the level around it.
spec fn is_backup_route(tree: Tree, levels: [Level], route: Str) -> Bool {
  any level in levels {
    level.route == route
      and level.outer is some(outer)
      and outer < levels.size
      and shares_content(tree, levels[outer].root, level.root)
  }
}

pub fn find_levels(tree: Tree) -> Nest {
  claim is_nest_of(tree, result.levels)

  claim every level in result.levels {
    if level.outer is some(outer) {
      is_route(tree, level.route, result.levels[outer].root, level.root)
    }
  }

  // Names alone never make a level. It takes identical bytes at its route, or a level inside it.
  claim every number in 1..result.levels.size {
    is_backup_route(tree, result.levels, result.levels[number].route)
      or any inner in result.levels { inner.outer == number }
  }

  candidates = find_candidates(tree)
  is_copy = find_copies(candidates)
  prove every at, each in candidates {
    if is_copy[at] { is_copy[each.outer] }
  }

  var nest = Nest { levels: [Level { root: tree.top(), outer: none, route: "" }], lookalikes: [] }
  var numbers = Map<Size, Size>.of_pairs([(0, 0)])
  for at in 1..candidates.size {
    invariant is_numbering(candidates, is_copy, numbers, nest.levels)
    invariant every done in 1..at {
      if is_copy[done] { numbers.has(done) }
    }

    invariant every done, _ in numbers { done < at }

    candidate = candidates[at]
    outer = numbers.get(candidate.outer) else continue  // It's inside a lookalike.
    level = Level { root: candidate.root, outer, route: candidate.route }
    if is_copy[at] {
      numbers[at] = nest.levels.size
      nest.levels.push(level)
    } else {
      nest.lookalikes.push(level)
    }
  }

  proof levels_keep_their_places(tree, candidates, is_copy, numbers, nest.levels)
  proof levels_keep_their_evidence(tree, candidates, is_copy, numbers, nest.levels)
  nest
}

pub fn numbers_by_top(levels: [Level]) -> Map<FolderId, Size> {
  claim every level in levels { result.has(level.root) }
  claim every root, number in result { number < levels.size and levels[number].root == root }

  var numbers = Map<FolderId, Size>()
  for number, level in levels { numbers[level.root] = number }

  numbers
}

// Whether folder `id` is within `root`, with no candidate between them.
spec fn is_nearest(tree: Tree, candidates: [Candidate], root: FolderId, id: FolderId) -> Bool {
  tree.is_within(id, root) and every other in candidates {
    if tree.is_within(id, other.root) { tree.is_within(root, other.root) }
  }
}

// Whether the top is the first candidate, and each other is at its route in its `outer`.
spec fn are_in_place(tree: Tree, candidates: [Candidate]) -> Bool {
  candidates.size > 0
    and Int(candidates[0].root) == 0
    and candidates[0].outer == 0
    and (every at, each in candidates {
      every earlier in 0..at { candidates[earlier].root != each.root }
    })
    and every at, each in candidates {
      if at > 0 {
        each.outer < at
          and tree.above(each.root) is some(parent)
          and is_nearest(tree, candidates, candidates[each.outer].root, parent)
          and is_route(tree, each.route, candidates[each.outer].root, each.root)
      }
    }
}

// Whether each candidate that's said to share bytes with its `outer` really does.
spec fn share_as_marked(tree: Tree, candidates: [Candidate]) -> Bool {
  every at, each in candidates {
    if each.shares_bytes {
      each.outer < at and shares_content(tree, candidates[each.outer].root, each.root)
    }
  }
}

// The top is first, then the candidates in it, then the candidates in those, and so on.
fn find_candidates(tree: Tree) -> List<Candidate> {
  claim are_in_place(tree, result)
  claim share_as_marked(tree, result)

  ends = tree.ends()
  var candidates: List<Candidate> = [
    Candidate { root: tree.top(), outer: 0, route: "", shares_bytes: false },
  ]
  var outer: Size = 0
  while outer < candidates.size {
    // Nothing that's found later can come between a candidate and its `outer`.
    invariant are_unsearched(tree, candidates, outer)

    found = candidates_in(tree, ends, candidates, outer)
    proof search_keeps_places(tree, ends, candidates, outer, found)
    candidates.append(found)
    outer += 1
  }

  candidates
}

// Whether each one that was found is at its route in candidate `outer`, and none is in another.
spec fn are_found_in(tree: Tree, root: FolderId, outer: Size, found: [Candidate]) -> Bool {
  every at, each in found {
    each.outer == outer
      and root < each.root
      and tree.is_within(each.root, root)
      and is_route(tree, each.route, root, each.root)
      and (not each.shares_bytes or shares_content(tree, root, each.root))
      and every earlier in 0..at {
        found[earlier].root < each.root and not tree.is_within(each.root, found[earlier].root)
      }
  }
}

// Judges each folder in candidate `outer`, but doesn't look inside those that may be copies of it.
fn candidates_in(tree: Tree, ends: Ends, candidates: [Candidate], outer: Size) -> List<Candidate> {
  proved require tree.has_ends(ends), outer < candidates.size, are_in_place(tree, candidates)

  claim are_found_in(tree, candidates[outer].root, outer, result)

  root = candidates[outer].root
  around = candidates[candidates[outer].outer].root
  var found = List<Candidate>(), walk = Walk.new(tree, ends, root)
  var inventory = Inventory.new(root)
  var beside: Neighbors? = none  // These are found only if a folder needs them.
  while walk.advance() {
    invariant identical(walk.tree, tree) and identical(walk.ends, ends) and walk.root == root
    invariant are_found_in(tree, root, outer, found)
    invariant inventory.is_of(tree) and inventory.outer == root
    invariant every each in found { ends[each.root] <= walk.next }

    (id, route) = (walk.folder, walk.route[..])
    var likeness = compare(tree, ends, edit inventory, id, route, around)
    if likeness is :shares_a_file
        or (likeness is :same_bytes and stands_alone(tree, around, root, id, route)) {
      if beside is none { beside = find_neighbors(tree, ends, root, around) }
      others = beside else panic("they were just found")
      likeness = compare_again(tree, others, root, id, route, likeness)
    }

    if likeness is not :unlike | :shares_a_file {
      shares_bytes = likeness is :same_bytes
      found.push(Candidate { root: id, outer, route: route.join("/"), shares_bytes })
      walk.pass_over()
    }
  }

  found
}

// Finds the folders in `root` that are copies of it, or have its layout. It enters none that
// `candidates_in` doesn't, or each level of a deep nest would be searched to the bottom.
fn find_neighbors(tree: Tree, ends: Ends, root: FolderId, around: FolderId) -> Neighbors {
  proved require tree.has_ends(ends)

  // Until they're known, any of the subfolders may be a backup.
  top = tree.folders[root]
  possible = neighbors.with_logs(top, top.subfolders.keys())
  var counts = Map<Text, Int>(), folders = Set<FolderId>()
  var walk = Walk.new(tree, ends, root)
  var inventory = Inventory.new(root)
  while walk.advance() {
    (id, route) = (walk.folder, walk.route[..])
    overlap = overlap_of(tree, root, id, route)
    own = overlap.counts
      .excusing(overlap.on_the_way())
      .excusing(overlap.missing_from(tree, possible))
    if neighbors.has_layout(own, name_or_route_repeats(tree, root, id, route))
        or compare(tree, ends, edit inventory, id, route, around) is not :unlike | :shares_a_file {
      counts.increment(route[0])
      folders.add(id)
      walk.pass_over()
    }
  }

  Neighbors.new(top, folders, counts)
}

// A folder that only `shares_a_file` has an identical one at the same path, but too little else.
type Likeness = unlike | shares_a_file | leads_to_copies | same_layout | same_bytes

// `route` leads from the inventory's folder down to `inner`, and that folder is a copy of `around`.
fn compare(
  tree: Tree,
  ends: Ends,
  edit inventory: Inventory,
  inner: FolderId,
  route: [Str],
  around: FolderId,
) -> Likeness {
  proved require inventory.outer < inner, inventory.is_of(tree), tree.has_ends(ends)

  claim inventory.is_of(tree) and inventory.outer == (old inventory).outer
  claim if result is :same_bytes { shares_content(tree, inventory.outer, inner) }

  outer = inventory.outer
  next = next_at(tree, inner, route)
  counts = overlap_of(tree, outer, inner, route).counts
  if counts.looks_like_copy(name_or_route_repeats(tree, outer, inner, route)) {
    return if counts.identical_files > 0 { :same_bytes } else { :same_layout }
  }

  // One backup that has nothing in common with either neighbor doesn't end the nest.
  goes_on =
    next is some(below) and (is_copied_at(tree, inner, route) or is_copied_at(tree, below, route))

  // Most names may change between two backups, as those of autosaves do. Then a file that stayed
  // the same is enough, if the nest goes on above or below by the same route.
  route_led_to_outer = next_at(tree, around, route) == outer
  if counts.identical_files > 0 and (route_led_to_outer or goes_on) { return :same_bytes }

  // If the project was reorganized between two backups, the layouts differ. But the nest goes on
  // below by the same route, and the files that were moved still have their bytes.
  was_reorganized = next is some(innermost)
    and overlap_of(tree, inner, innermost, route).counts.looks_like_copy(true)
    and inventory.shares_bytes_with(tree, ends, inner, innermost)
  if was_reorganized { return :same_bytes }

  // If the project was begun again, only the name is left, and the copies inside are the proof.
  if is_namesake(tree, outer, inner) and goes_on { return :leads_to_copies }

  if counts.identical_files > 0 { :shares_a_file } else { :unlike }
}

// The other backups in `outer` may hide a copy, or make the folder around one look like a copy.
fn compare_again(
  tree: Tree,
  others: Neighbors,
  outer: FolderId,
  inner: FolderId,
  route: [Str],
  at_first: Likeness,
) -> Likeness {
  claim if outer < inner and result is :same_bytes {
    at_first is :same_bytes or shares_content(tree, outer, inner)
  }

  is_copy = at_first is :same_bytes
    or others.hide_a_copy(
      tree,
      outer,
      inner,
      route,
      name_or_route_repeats(tree, outer, inner, route),
    )
  if is_copy and not others.are_its_only_likeness(tree, outer, inner) {
    :same_bytes
  } else {
    :shares_a_file
  }
}

// Whether only its layout speaks for `inner`, since neither its name nor its route repeats.
fn stands_alone(
  tree: Tree,
  around: FolderId,
  outer: FolderId,
  inner: FolderId,
  route: [Str],
) -> Bool {
  not name_or_route_repeats(tree, outer, inner, route) and next_at(tree, around, route) != outer
}

fn is_namesake(tree: Tree, outer: FolderId, inner: FolderId) -> Bool {
  tree.folders[inner].name == tree.folders[outer].name
}

// Whether `inner` has the name of `outer`, or has a folder at the same route inside it.
fn name_or_route_repeats(tree: Tree, outer: FolderId, inner: FolderId, route: [Str]) -> Bool {
  is_namesake(tree, outer, inner) or next_at(tree, inner, route) is not none
}

// Returns the folder at `route` in this one, unless that's too far ahead to look.
fn next_at(tree: Tree, id: FolderId, route: [Str]) -> FolderId? {
  if route.size <= lookahead { tree.follow(id, route) } else { none }
}

// Whether the folder at `route` in this one has an identical file at the same path.
fn is_copied_at(tree: Tree, id: FolderId, route: [Str]) -> Bool {
  next_at(tree, id, route) is some(next)
    and overlap_of(tree, id, next, route).counts.identical_files > 0
}

spec fn has_bytes_at_its_route(candidates: [Candidate], candidate: Candidate) -> Bool {
  any each in candidates { each.shares_bytes and each.route == candidate.route }
}

// Says which candidates are copies. One that shares bytes with its outer is. So is any other at
// the same route, since every file may have been edited between two backups, and so is one that
// has a copy inside it.
fn find_copies(candidates: [Candidate]) -> List<Bool> {
  proved require every at, each in candidates { each.outer <= at }

  claim result.size == candidates.size
  claim every at, candidate in candidates {
    result[at]
      == (has_bytes_at_its_route(candidates, candidate)
        or any inner in at + 1..candidates.size { candidates[inner].outer == at and result[inner] })
  }

  routes = Set.of(candidates.filter(each => each.shares_bytes).map(each => each.route))
  var is_copy = candidates.map(each => routes.has(each.route))
  for at, candidate in reverse candidates {
    invariant is_copy.size == candidates.size
    invariant every number, each in candidates {
      is_copy[number]
        == (has_bytes_at_its_route(candidates, each)
          or any inner in max(number + 1, at)..candidates.size {
            candidates[inner].outer == number and is_copy[inner]
          })
    }

    if is_copy[at] { is_copy[candidate.outer] = true }
  }

  is_copy
}
