// Searches the tree for the folders that src/recognition.stet takes for candidates.
import ./overlap { shares_content }
import ./recognition { Candidate, Recognizer }
import ./tree { Ends, FolderId, Tree }
import ./walk { Walk }

// Whether folder `id` is within `root`, with no candidate between them.
spec fn is_nearest(tree: Tree, candidates: [Candidate], root: FolderId, id: FolderId) -> Bool {
  tree.is_within(id, root) and every other in candidates {
    if tree.is_within(id, other.root) { tree.is_within(root, other.root) }
  }
}

// Whether the top is the first candidate, and each other is at its route in its `outer`.
pub spec fn are_in_place(tree: Tree, candidates: [Candidate]) -> Bool {
  candidates.size > 0
    and Int(candidates[0].root) == 0
    and candidates[0].outer == 0
    and (every at, each in candidates {
      every earlier in 0..at { candidates[earlier].root != each.root }
    })
    and every at, each in candidates {
      if at > 0 {
        each.outer < at
          and tree.above(each.root) is some(parent)
          and is_nearest(tree, candidates, candidates[each.outer].root, parent)
          and tree.is_route(each.route, candidates[each.outer].root, each.root)
      }
    }
}

// Whether each candidate that's said to share bytes with its `outer` really does.
pub spec fn share_as_marked(tree: Tree, candidates: [Candidate]) -> Bool {
  every at, each in candidates {
    if each.shares_bytes {
      each.outer < at and shares_content(tree, candidates[each.outer].root, each.root)
    }
  }
}

// The top is first, then the candidates in it, then the candidates in those, and so on.
pub fn find_candidates(tree: Tree) -> List<Candidate> {
  claim are_in_place(tree, result)
  claim share_as_marked(tree, result)

  ends = tree.ends()
  var candidates: List<Candidate> = [
    Candidate { root: tree.top(), outer: 0, route: [], shares_bytes: false },
  ]
  var outer: Size = 0
  while outer < candidates.size {
    // Nothing that's found later can come between a candidate and its `outer`.
    invariant are_unsearched(tree, candidates, outer)

    found = candidates_in(tree, ends, candidates, outer)
    proof search_keeps_places(tree, ends, candidates, outer, found)
    candidates.append(found)
    outer += 1
  }

  candidates
}

// Whether each one that was found is at its route in candidate `outer`, and none is in another.
spec fn are_found_in(tree: Tree, root: FolderId, outer: Size, found: [Candidate]) -> Bool {
  every at, each in found {
    each.outer == outer
      and root < each.root
      and tree.is_within(each.root, root)
      and tree.is_route(each.route, root, each.root)
      and (not each.shares_bytes or shares_content(tree, root, each.root))
      and every earlier in 0..at {
        found[earlier].root < each.root and not tree.is_within(each.root, found[earlier].root)
      }
  }
}

// Judges each folder in candidate `outer`, but doesn't look inside those that may be copies of it.
fn candidates_in(tree: Tree, ends: Ends, candidates: [Candidate], outer: Size) -> List<Candidate> {
  proved require tree.has_ends(ends), outer < candidates.size, are_in_place(tree, candidates)

  claim are_found_in(tree, candidates[outer].root, outer, result)

  root = candidates[outer].root
  var recognizer = Recognizer.new(tree, ends, root, candidates[candidates[outer].outer].root)
  var found = List<Candidate>(), walk = Walk.new(tree, ends, root)
  while walk.advance() {
    // The walk is past all that's inside what it has found, so none is found inside another.
    invariant are_found_in(tree, root, outer, found)
    invariant every each in found { ends[each.root] <= walk.next }

    likeness = recognizer.likeness_of(walk.folder, walk.route)
    if likeness is :unlike { continue }
    (route, shares_bytes) = (walk.route.map(name => copy name), likeness is :shares_bytes)
    found.push(Candidate { root: walk.folder, outer, route, shares_bytes })
    walk.pass_over()
  }

  found
}

// Whether no candidate is yet known inside any of those from position `next` on.
spec fn are_unsearched(tree: Tree, candidates: [Candidate], next: Int) -> Bool {
  every at, each in candidates {
    every other, inner in candidates {
      if at >= next and tree.is_within(inner.root, each.root) { other == at }
    }
  }
}

proof fn search_keeps_places(
  tree: Tree,
  ends: Ends,
  candidates: [Candidate],
  outer: Size,
  found: [Candidate],
) {
  require tree.has_ends(ends), outer < candidates.size
  require are_in_place(tree, candidates), are_unsearched(tree, candidates, outer)
  require are_found_in(tree, candidates[outer].root, outer, found)

  claim are_in_place(tree, candidates + found)
  claim are_unsearched(tree, candidates + found, outer + 1)
}
