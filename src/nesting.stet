// Finds the levels: the project, and each copy of it that's somewhere inside.
import ./likeness { contents_between, overlap_of }
import ./tree { FolderId, Tree }

// `route` is the path to the level from the top of level `outer`. Level 0 has neither.
pub data Level { root: FolderId, outer: Size?, route: Text }

pub data Nest {
  // The project is first, then its copies, then their copies, and so on.
  levels: List<Level>,
  // Folders that are laid out like the level that they're in, with no bytes to prove a copy.
  lookalikes: List<Level>,
}

// A folder that may be a copy of the candidate `outer`, which is the nearest one above it.
data Candidate { root: FolderId, outer: Size, generation: Size, route: Text, shares_bytes: Bool }

pub fn find_levels(tree: Tree) -> Nest {
  candidates = find_candidates(tree)
  is_proven = find_proven(candidates)

  var order = List<Size>()
  for at in 1..candidates.size { order.push(at) }
  order.sort_by(at => candidates[at].generation)

  var nest = Nest { levels: [Level { root: tree.top(), outer: none, route: "" }], lookalikes: [] }
  var numbers = Map<Size, Size>.of_pairs([(0, 0)])
  for at in order {
    candidate = candidates[at]
    outer = numbers.get(candidate.outer) else continue  // It's inside a lookalike.
    level = Level { root: candidate.root, outer, route: candidate.route }
    if is_proven[at] {
      numbers[at] = nest.levels.size
      nest.levels.push(level)
    } else {
      nest.lookalikes.push(level)
    }
  }

  nest
}

// The top is the first candidate, and each other comes after its `outer`.
fn find_candidates(tree: Tree) -> List<Candidate> {
  var candidates: List<Candidate> = [
    Candidate { root: tree.top(), outer: 0, generation: 0, route: "", shares_bytes: false },
  ]
  var enclosing = SideTable<FolderId, Size>.filled(tree.folders, 0)
  is_worth_comparing = find_repeated_file_names(tree)
  var trail = List<Str>()  // the names from the top down to the folder

  for id: FolderId, folder in tree.folders {
    parent = folder.parent else continue
    trail.truncate(folder.depth - 1)
    trail.push(folder.name)

    outer = enclosing[parent]
    enclosing[id] = outer
    if not is_worth_comparing[id] { continue }

    outer_root = candidates[outer].root
    route = trail[tree.folders[outer_root].depth..]
    shares_bytes = match compare(tree, outer_root, id, route) {
      :unlike => continue
      :same_layout => false
      :same_bytes => true
    }

    enclosing[id] = candidates.size
    generation = candidates[outer].generation + 1
    candidates.push(Candidate { root: id, outer, generation, route: route.join("/"), shares_bytes })
  }

  candidates
}

// Says for each folder whether some file below it has a name that another file has too. A copy
// needs that, and comparing every folder of a deep chain that has none would take very long.
fn find_repeated_file_names(tree: Tree) -> SideTable<FolderId, Bool> {
  var counts = Map<Text, Int>()
  for folder in tree.folders {
    for name, _ in folder.files { counts.increment(name) }
  }

  var has_one = SideTable<FolderId, Bool>.filled(tree.folders, false)
  for id: FolderId, folder in reverse tree.folders {
    if folder.files.any((name, _) => counts[name] > 1) { has_one[id] = true }
    if has_one[id] and folder.parent is some(parent) { has_one[parent] = true }
  }

  has_one
}

type Likeness = unlike | same_layout | same_bytes

// `route` leads from `outer` down to `inner`.
fn compare(tree: Tree, outer: FolderId, inner: FolderId, route: [Str]) -> Likeness {
  next = tree.follow(inner, route)
  name_repeats = next is not none or tree.folders[inner].name == tree.folders[outer].name
  overlap = overlap_of(tree, outer, inner, route)
  if overlap.looks_like_copy(name_repeats) {
    return if overlap.identical_files > 0 { :same_bytes } else { :same_layout }
  }

  // If the project was reorganized between two backups, the layouts differ. But the nest goes on
  // below by the same route, and the files that were moved still have their bytes.
  was_reorganized = next is some(innermost)
    and overlap_of(tree, inner, innermost, route).looks_like_copy(true)
    and contents_between(tree, outer, inner).has_any(contents_between(tree, inner, innermost))
  if was_reorganized { :same_bytes } else { :unlike }
}

// Says which candidates are copies. One that shares bytes with its outer is. So is any other at
// the same route, since every file may have been edited between two backups, and so is one that
// has a copy inside it.
fn find_proven(candidates: [Candidate]) -> List<Bool> {
  claim result.size == candidates.size

  // With no identical bytes anywhere, nothing is a copy, whatever the names are.
  claim if every each in candidates { not each.shares_bytes } { not result.has(true) }

  routes = Set.of(candidates.filter(each => each.shares_bytes).map(each => each.route))
  var is_proven = candidates.map(each => routes.has(each.route))
  for at, candidate in reverse candidates {
    if is_proven[at] { is_proven[candidate.outer] = true }
  }

  is_proven
}
