// Judges whether a folder looks like a copy of one above it, by laying one over the other.
import ./tree { ContentId, FolderId, Tree }

// How many folders down it looks to judge one folder. With no limit, each folder of a deep chain
// would be compared all the way to the bottom.
pub const lookahead = 64

// Counts over the folders that are at the same path on both sides. A subfolder that only one side
// has counts as one name, whatever its size, so the copies further in don't outweigh the project.
pub data Overlap {
  outer_names: Int = 0,
  inner_names: Int = 0,
  shared_names: Int = 0,
  shared_files: Int = 0,     // the shared names that aren't folders
  changed_files: Int = 0,    // of those, the ones that aren't known to be the same
  identical_files: Int = 0,  // and the regular files that are the same, and aren't empty
}

// Whether this folder itself has a regular file with that content, and the file isn't empty.
pub spec fn has_work(tree: Tree, id: FolderId, content: ContentId) -> Bool {
  tree.has(id, :compared(content))
    and tree.contents.get(Int(content)) is some(:bytes(size))
    and size > 0
}

spec fn is_between(tree: Tree, id: FolderId, outer: FolderId, inner: FolderId) -> Bool {
  tree.is_within(id, outer) and not tree.is_within(id, inner)
}

// Whether a file within `inner` has the same bytes as one in the rest of `outer`.
pub spec fn shares_work(tree: Tree, outer: FolderId, inner: FolderId) -> Bool {
  any above: FolderId {
    any below: FolderId {
      any content: ContentId {
        has_work(tree, above, content)
          and has_work(tree, below, content)
          and is_between(tree, above, outer, inner)
          and tree.is_within(below, inner)
      }
    }
  }
}

// `route` leads from `outer` down to `inner`.
pub fn overlap_of(tree: Tree, outer: FolderId, inner: FolderId, route: [Str]) -> Overlap {
  claim if outer < inner and result.identical_files > 0 { shares_work(tree, outer, inner) }

  // Each pair of folders comes with the rest of the route, which is empty once it has been left.
  var overlap = Overlap {}, pairs: List<(FolderId, FolderId, [Str])> = [(outer, inner, route)]
  while pairs.pop() is some((above_id, below_id, rest)) {
    invariant if outer < inner and overlap.identical_files > 0 { shares_work(tree, outer, inner) }
    invariant every pair in pairs {
      if outer < inner {
        is_between(tree, pair.0, outer, inner) and tree.is_within(pair.1, inner)
      }
    }

    (above, below) = (tree.folders[above_id], tree.folders[below_id])
    for name, file in below.files {
      twin = above.files.get(name) else continue
      overlap.shared_names += 1
      overlap.shared_files += 1
      if file is :compared(content) and twin == file {
        if has_bytes(tree, content) {
          prove has_work(tree, above_id, content) and has_work(tree, below_id, content)
          overlap.identical_files += 1
        }
      } else {
        overlap.changed_files += 1
      }
    }

    way_in = rest.first()
    var shared_folders = 0, inner_folders = below.subfolders.size
    for name, subfolder in below.subfolders {
      twin = above.subfolders.get(name) else continue
      if twin == inner {
        inner_folders -= 1  // This is where the next copy would be.
      } else {
        shared_folders += 1
        if below.depth - tree.folders[inner].depth < lookahead {
          pairs.push((twin, subfolder, if way_in == name[..] { rest[1..] } else { [] }))
        }
      }
    }

    // The copy and the folders on the way to it aren't held against it. Nor are its neighbors in a
    // folder such as backups/.
    outer_folders = if rest.size == 1 and above_id != outer {
      shared_folders
    } else if way_in is some(name) and (rest.size == 1 or not below.subfolders.has(name)) {
      above.subfolders.size - 1
    } else {
      above.subfolders.size
    }

    overlap.shared_names += shared_folders
    overlap.outer_names += above.files.size + outer_folders
    overlap.inner_names += below.files.size + inner_folders
  }

  overlap
}

// Where the folder's name repeats, a copy may be cut short or be from a much smaller project.
// Where it doesn't, the likeness has to be close, or a library with the same license would pass.
pub fn Overlap.looks_like_copy(self, name_repeats: Bool) -> Bool {
  // Folder names alone are never enough.
  claim if result { @shared_files > 0 }

  if @shared_files <= 0 { return false }
  if name_repeats { return 2 * @shared_names >= min(@outer_names, @inner_names) }
  2 * @shared_names > max(@outer_names, @inner_names)
    and @identical_files > 0
    and 2 * @identical_files >= @changed_files
}

// Returns what the files below `outer` hold, wherever they are, leaving out those below `inner`.
// It leaves out what may be a backup of `outer` too, since that has the bytes of any subfolder.
pub fn contents_between(tree: Tree, outer: FolderId, inner: FolderId) -> Set<ContentId> {
  proved require outer <= inner

  claim every content in result {
    any id: FolderId {
      has_work(tree, id, content) and is_between(tree, id, outer, inner)
    }
  }

  var contents = Set<ContentId>(), folders: List<FolderId> = [outer]
  while folders.pop() is some(id) {
    invariant every each in folders { each == inner or is_between(tree, each, outer, inner) }
    invariant every content in contents {
      any each: FolderId {
        has_work(tree, each, content) and is_between(tree, each, outer, inner)
      }
    }

    if id == inner or (id != outer and may_be_backup(tree, outer, id)) { continue }
    for _, subfolder in tree.folders[id].subfolders { folders.push(subfolder) }
    for _, file in tree.folders[id].files {
      if file is :compared(content) and has_bytes(tree, content) {
        prove has_work(tree, id, content)
        contents.add(content)
      }
    }
  }

  contents
}

fn may_be_backup(tree: Tree, outer: FolderId, id: FolderId) -> Bool {
  overlap = overlap_of(tree, outer, id, [])
  overlap.identical_files > 0 or overlap.looks_like_copy(true)
}

// Empty files are all alike, and so are many links, so neither shows that anything was copied.
fn has_bytes(tree: Tree, content: ContentId) -> Bool {
  tree.contents[content] is :bytes(size) and size > 0
}
