// Lays a folder over one that's above it, and counts what matches. It judges nothing.
import ./tree { ContentId, Folder, FolderId, Tree }

// How many folders down it looks. With no limit, each folder of a deep chain would be compared all
// the way to the bottom.
pub const lookahead = 64

// Counts over the folders that are at the same path on both sides. A subfolder that only one side
// has counts as one name, whatever its size, so the copies further in don't outweigh the project.
pub data Counts {
  shared_names: Int = 0,
  shared_files: Int = 0,     // the shared names that aren't folders
  unchanged_files: Int = 0,  // of those, the ones that are known to be the same
  identical_files: Int = 0,  // and of those, the regular files that aren't empty
  // The rest are what counts against a copy.
  changed_files: Int = 0,
  inner_only: Int = 0,
  outer_only: Int = 0,
  outer_only_files: Int = 0,  // the ones of those that aren't folders
}

pub fn Counts.inner_names(self) -> Int { @shared_names + @inner_only }
pub fn Counts.outer_names(self) -> Int { @shared_names + @outer_only }

fn Counts.add(edit self, more: Counts) {
  @shared_names += more.shared_names
  @shared_files += more.shared_files
  @unchanged_files += more.unchanged_files
  @identical_files += more.identical_files
  @changed_files += more.changed_files
  @inner_only += more.inner_only
  @outer_only += more.outer_only
  @outer_only_files += more.outer_only_files
}

// Returns the counts with nothing in `part` held against the copy. What matches there still counts.
pub fn Counts.excusing(self, part: Counts) -> Counts {
  Counts {
    ..self,
    changed_files: @changed_files - part.changed_files,
    inner_only: @inner_only - part.inner_only,
    outer_only: @outer_only - part.outer_only,
    outer_only_files: @outer_only_files - part.outer_only_files,
  }
}

// The folder `inner` laid over `outer`, where `route` leads down to it.
pub type Overlap {
  pub readonly outer: FolderId,
  pub readonly inner: FolderId,
  pub readonly route: [Str],
  pub readonly counts: Counts = Counts {},
  // The counts in each pair of folders below those two, with the first name of its path.
  parts: List<(Str, Counts)> = [],
}

// Whether this folder itself has a regular file with that content, and the file isn't empty.
pub spec fn has_nonempty_file(tree: Tree, id: FolderId, content: ContentId) -> Bool {
  tree.has(id, :compared(content))
    and tree.contents.get(Int(content)) is some(:bytes(size))
    and size > 0
}

spec fn is_between(tree: Tree, id: FolderId, outer: FolderId, inner: FolderId) -> Bool {
  tree.is_within(id, outer) and not tree.is_within(id, inner)
}

// Whether a file within `inner` has the same bytes as one in the rest of `outer`.
pub spec fn shares_content(tree: Tree, outer: FolderId, inner: FolderId) -> Bool {
  any above: FolderId {
    any below: FolderId {
      any content: ContentId {
        has_nonempty_file(tree, above, content)
          and has_nonempty_file(tree, below, content)
          and is_between(tree, above, outer, inner)
          and tree.is_within(below, inner)
      }
    }
  }
}

// Two folders at the same path. `branch` is that path's first name, and `rest` is the rest of the
// route, which is empty once the path has left it.
data Pair { above: FolderId, below: FolderId, branch: Str?, rest: [Str] }

pub fn overlap_of(tree: Tree, outer: FolderId, inner: FolderId, route: [Str]) -> Overlap {
  claim result.outer == outer and result.inner == inner
  claim if outer < inner and result.counts.identical_files > 0 {
    shares_content(tree, outer, inner)
  }

  var total = Counts {}, parts = List<(Str, Counts)>()
  var pairs: List<Pair> = [Pair { above: outer, below: inner, branch: none, rest: route }]
  while pairs.pop() is some(pair) {
    invariant if outer < inner and total.identical_files > 0 { shares_content(tree, outer, inner) }
    invariant every each in pairs {
      if outer < inner {
        is_between(tree, each.above, outer, inner) and tree.is_within(each.below, inner)
      }
    }

    (above, below) = (tree.folders[pair.above], tree.folders[pair.below])
    var counts = count_files(tree, pair.above, pair.below), unshared = above.subfolders.size
    for name, subfolder in below.subfolders {
      twin = above.subfolders.get(name) else {
        counts.inner_only += 1
        continue
      }

      if twin == inner { continue }  // This is where the next copy would be.
      counts.shared_names += 1
      unshared -= 1
      if below.depth - tree.folders[inner].depth < lookahead {
        rest: [Str] = if pair.rest.first() == name[..] { pair.rest[1..] } else { [] }
        pairs.push(Pair { above: twin, below: subfolder, branch: pair.branch else name[..], rest })
      }
    }

    counts.outer_only += unshared - pair.folders_for_copies(below, unshared)
    total.add(counts)
    if pair.branch is some(name) { parts.push((name, counts)) }
  }

  Overlap { outer, inner, route, counts: total, parts }
}

// Counts just the files that are directly in these two folders.
fn count_files(tree: Tree, above: FolderId, below: FolderId) -> Counts {
  claim if result.identical_files > 0 {
    any content: ContentId {
      has_nonempty_file(tree, above, content) and has_nonempty_file(tree, below, content)
    }
  }

  (outer_files, inner_files) = (tree.folders[above].files, tree.folders[below].files)
  var shared = 0, unchanged = 0, identical = 0
  for name, file in inner_files {
    twin = outer_files.get(name) else continue
    shared += 1
    if file is :compared(content) and twin == file {
      unchanged += 1
      if is_nonempty_file(tree, content) { identical += 1 }
    }
  }

  Counts {
    shared_names: shared,
    shared_files: shared,
    unchanged_files: unchanged,
    identical_files: identical,
    changed_files: shared - unchanged,
    inner_only: inner_files.size - shared,
    outer_only: outer_files.size - shared,
    outer_only_files: outer_files.size - shared,
  }
}

// Empty files are all alike, and so are many links, so neither shows that anything was copied.
pub fn is_nonempty_file(tree: Tree, content: ContentId) -> Bool {
  tree.contents[content] is :bytes(size) and size > 0
}

// How many of the outer side's `unshared` subfolders are there only for copies, and so aren't
// counted. Those are the copy itself, a folder on the way to it, and all that's beside it in a
// folder such as backups/.
fn Pair.folders_for_copies(self, below: Folder, unshared: Int) -> Int {
  match @rest {
    [] => 0
    [_] => if @branch is none { 1 } else { unshared }
    [way_in, ..] => if below.subfolders.has(way_in) { 0 } else { 1 }
  }
}

// Returns the part of the counts that's in the route's first folder, such as backup/.
pub fn Overlap.on_the_way(self) -> Counts {
  var part = Counts {}
  for (branch, counts) in @parts {
    if @route.first() == branch { part.add(counts) }
  }

  part
}

// Returns the part of `outer_only` that's among these names or inside them, off the route. They're
// all directly in `outer`. It doesn't go through them, since a project may have thousands of
// backups.
pub fn Overlap.missing_from(self, tree: Tree, names: Set<Text>) -> Counts {
  (above, below, way_in) = (tree.folders[@outer], tree.folders[@inner], @route[0])
  files = below.files.count((name, _) => names.has(name) and above.files.has(name))
  folders = below.subfolders.count(
    (name, _) => names.has(name) and above.subfolders.has(name) and way_in != name[..]
  )

  var missing = names.size - files - folders - (if names.has(way_in) { 1 } else { 0 })
  for (branch, counts) in @parts {
    if branch != way_in and names.has(branch) { missing += counts.outer_only }
  }

  Counts { outer_only: missing }
}
