// Judges whether a folder looks like a copy of one above it, by laying one over the other.
import ./tree { ContentId, Folder, FolderId, Tree }

// How many folders down it looks to judge one folder. With no limit, each folder of a deep chain
// would be compared all the way to the bottom.
pub const lookahead = 64

// Counts over the folders that are at the same path on both sides. A subfolder that only one side
// has counts as one name, whatever its size, so the copies further in don't outweigh the project.
pub data Overlap {
  outer_names: Int = 0,
  inner_names: Int = 0,
  shared_names: Int = 0,
  shared_files: Int = 0,     // the shared names that aren't folders
  changed_files: Int = 0,    // of those, the ones that aren't known to be the same
  identical_files: Int = 0,  // and the regular files that are the same, and aren't empty
  // What doesn't match in the route's first folder, such as backup/, if both sides have one.
  on_the_way: Mismatch = Mismatch {},
}

pub data Mismatch {
  outer_only: Int = 0,
  outer_only_files: Int = 0,  // the ones of those that aren't folders
  inner_only: Int = 0,
  changed_files: Int = 0,
}

// Whether this folder itself has a regular file with that content, and the file isn't empty.
pub spec fn has_nonempty_file(tree: Tree, id: FolderId, content: ContentId) -> Bool {
  tree.has(id, :compared(content))
    and tree.contents.get(Int(content)) is some(:bytes(size))
    and size > 0
}

spec fn is_between(tree: Tree, id: FolderId, outer: FolderId, inner: FolderId) -> Bool {
  tree.is_within(id, outer) and not tree.is_within(id, inner)
}

// Whether a file within `inner` has the same bytes as one in the rest of `outer`.
pub spec fn shares_content(tree: Tree, outer: FolderId, inner: FolderId) -> Bool {
  any above: FolderId {
    any below: FolderId {
      any content: ContentId {
        has_nonempty_file(tree, above, content)
          and has_nonempty_file(tree, below, content)
          and is_between(tree, above, outer, inner)
          and tree.is_within(below, inner)
      }
    }
  }
}

// `route` leads from `outer` down to `inner`. `backups` are names directly in `outer`, and whatever
// `inner` lacks of those isn't counted, except in the one that the route goes through.
pub fn overlap_of(
  tree: Tree,
  outer: FolderId,
  inner: FolderId,
  route: [Str],
  backups: Set<Text> = Set(),
) -> Overlap {
  claim if outer < inner and result.identical_files > 0 { shares_content(tree, outer, inner) }

  // Each pair of folders comes with the rest of the route, which is empty once it has been left,
  // and with the first name of its path.
  var overlap = Overlap {}
  var pairs: List<(FolderId, FolderId, [Str], Str?)> = [(outer, inner, route, none)]
  while pairs.pop() is some((above_id, below_id, rest, branch)) {
    invariant if outer < inner and overlap.identical_files > 0 {
      shares_content(tree, outer, inner)
    }

    invariant every pair in pairs {
      if outer < inner {
        is_between(tree, pair.0, outer, inner) and tree.is_within(pair.1, inner)
      }
    }

    (above, below) = (tree.folders[above_id], tree.folders[below_id])
    var shared_files = 0, changed_files = 0
    for name, file in below.files {
      twin = above.files.get(name) else continue
      shared_files += 1
      if file is :compared(content) and twin == file {
        if is_nonempty_file(tree, content) {
          prove has_nonempty_file(tree, above_id, content)
            and has_nonempty_file(tree, below_id, content)
          overlap.identical_files += 1
        }
      } else {
        changed_files += 1
      }
    }

    way_in = rest.first()
    var shared_folders = 0, inner_folders = below.subfolders.size
    for name, subfolder in below.subfolders {
      twin = above.subfolders.get(name) else continue
      if twin == inner {
        inner_folders -= 1  // This is where the next copy would be.
      } else {
        shared_folders += 1
        if below.depth - tree.folders[inner].depth < lookahead {
          onward: [Str] = if way_in == name[..] { rest[1..] } else { [] }
          pairs.push((twin, subfolder, onward, branch else name[..]))
        }
      }
    }

    // The copy and the folders on the way to it aren't held against it. Nor are its neighbors in a
    // folder such as backups/.
    outer_folders = if rest.size == 1 and above_id != outer {
      shared_folders
    } else if way_in is some(name) and (rest.size == 1 or not below.subfolders.has(name)) {
      above.subfolders.size - 1
    } else {
      above.subfolders.size
    }

    shared_names = shared_files + shared_folders
    inner_only = below.files.size + inner_folders - shared_names
    var outer_only = above.files.size + outer_folders - shared_names
    match branch {
      none => outer_only -= count_missing(above, below, way_in, backups)
      some(name) if route.first() == name => {
        overlap.on_the_way.outer_only += outer_only
        overlap.on_the_way.outer_only_files += above.files.size - shared_files
        overlap.on_the_way.inner_only += inner_only
        overlap.on_the_way.changed_files += changed_files
      }
      some(name) => if backups.has(name) { outer_only = 0 }
    }

    overlap.outer_names += shared_names + outer_only
    overlap.inner_names += shared_names + inner_only
    overlap.shared_names += shared_names
    overlap.shared_files += shared_files
    overlap.changed_files += changed_files
  }

  overlap
}

// How many of these names, which are all in `above`, aren't in `below`, leaving out `way_in`. It
// doesn't go through `names`, since a small project may have thousands of backups.
fn count_missing(above: Folder, below: Folder, way_in: Str?, names: Set<Text>) -> Int {
  if names.is_empty() { return 0 }
  files = below.files.count((name, _) => names.has(name) and above.files.has(name))
  folders = below.subfolders.count(
    (name, _) => names.has(name) and above.subfolders.has(name) and way_in != name[..]
  )

  names.size - files - folders - (if way_in is some(name) and names.has(name) { 1 } else { 0 })
}

// Returns the counts with nothing in the route's first folder held against the copy.
pub fn Overlap.excusing_the_way(self) -> Overlap {
  Overlap {
    outer_names: @outer_names - @on_the_way.outer_only,
    inner_names: @inner_names - @on_the_way.inner_only,
    shared_names: @shared_names,
    shared_files: @shared_files - @on_the_way.changed_files,
    changed_files: @changed_files - @on_the_way.changed_files,
    identical_files: @identical_files,
  }
}

// Where the name or the route repeats, a copy may be cut short or be from a much smaller project.
// Where neither does, the likeness has to be close, or a library with the same license would pass.
pub fn Overlap.looks_like_copy(self, repeats: Bool) -> Bool {
  // Folder names alone are never enough.
  claim if result { @shared_files > 0 }

  if @shared_files <= 0 { return false }
  if repeats { return 2 * @shared_names >= min(@outer_names, @inner_names) }
  2 * @shared_names > max(@outer_names, @inner_names)
    and @identical_files > 0
    and 2 * @identical_files >= @changed_files
}

// Empty files are all alike, and so are many links, so neither shows that anything was copied.
pub fn is_nonempty_file(tree: Tree, content: ContentId) -> Bool {
  tree.contents[content] is :bytes(size) and size > 0
}
