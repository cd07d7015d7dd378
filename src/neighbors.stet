// Judges a folder again without the other backups around it. They're no part of the project, so a
// copy isn't any less like the project for lacking them.
import ./overlap { Counts, Overlap, lookahead, overlap_of, shares_content }
import ./tree { Folder, FolderId, Tree }

// The outermost folders in a level that have its layout, whether or not they're levels.
pub type Neighbors {
  folders: Set<FolderId>,
  counts: Map<Text, Int>,  // how many of them each of its top's subfolders is or holds
  names: Set<Text>,        // those subfolders, and their logs
}

pub fn Neighbors.new(
  top: Folder,
  take folders: Set<FolderId>,
  take counts: Map<Text, Int>,
) -> Neighbors {
  names = with_logs(top, counts.keys())
  Neighbors { folders, counts, names }
}

// Adds each file in `top` that's named after one of these folders, as backup-1.log is.
pub fn with_logs(top: Folder, folders: [Text]) -> Set<Text> {
  var names = Set.of(folders)
  logs = top.files.keys().filter(name => names.has(name.cut_last('.').0))
  names.extend(logs)
  names
}

// This goes by names alone, so that it covers old backups too. A single file, such as a license,
// may be half of a small project's names, so then it has to be half of the folder's own.
pub fn has_layout(counts: Counts, repeats: Bool) -> Bool {
  if counts.shared_files <= 0 { return false }
  if 2 * counts.shared_names >= counts.inner_names() { return true }
  (repeats or counts.shared_files > 1) and 2 * counts.shared_names >= counts.outer_names()
}

// Whether `inner`, which is at `route` in the level `outer`, looks like a copy but for these.
pub fn Neighbors.hide_a_copy(
  self,
  tree: Tree,
  outer: FolderId,
  inner: FolderId,
  route: [Str],
  repeats: Bool,
) -> Bool {
  claim if outer < inner and result { shares_content(tree, outer, inner) }

  overlap = overlap_of(tree, outer, inner, route)
  var counts = overlap.counts
  if counts.identical_files <= 0 { return false }
  if @is_in_backup_folder(tree, inner, route, overlap) {
    counts = counts.excusing(overlap.on_the_way())
    if counts.looks_like_copy(repeats) { return true }
  }

  // Packages side by side have one layout too, so here most of the shared files must be the same.
  counts.unchanged_files > counts.changed_files
    and counts.excusing(overlap.missing_from(tree, @names)).looks_like_copy(repeats)
}

// Whether the route's first folder is one for backups. If `inner` has something of its own in a
// folder of that name, it may instead be a package in the project's src/, with a src/ of its own.
fn Neighbors.is_in_backup_folder(
  self,
  tree: Tree,
  inner: FolderId,
  route: [Str],
  overlap: Overlap,
) -> Bool {
  way = overlap.on_the_way()
  if way.inner_only == 0 and way.changed_files == 0 { return true }

  is_one_of_several = @counts.get(route[0]) is some(count) and count > 1
  has_log = tree.folders[tree.parent_of(inner)].files.has("{tree.folders[inner].name}.log")
  is_one_of_several and (overlap.counts.identical_files > 1 or has_log or way.outer_only_files == 0)
}

// Whether `inner` is like the level `outer` only by these, as old/ is if there are backups at both
// ship and old/ship. It lacks most of the top's other names, and shares no other file's path.
pub fn Neighbors.are_its_only_likeness(self, tree: Tree, outer: FolderId, inner: FolderId) -> Bool {
  (top, folder) = (tree.folders[outer], tree.folders[inner])
  shared_names = (folder.files.keys() + folder.subfolders.keys()).count(
    name => not @names.has(name) and (top.files.has(name) or top.subfolders.has(name))
  )

  2 * shared_names < top.files.size + top.subfolders.size - @names.size
    and not folder.files.any((name, _) => top.files.has(name) and not @names.has(name))
    and not subfolders_share_a_file(tree, top, folder, @folders, lookahead)
}

// Whether the two have a file at the same path, 1 to `depth` folders down and outside `left_out`.
fn subfolders_share_a_file(
  tree: Tree,
  above: Folder,
  below: Folder,
  left_out: Set<FolderId>,
  depth: Int,
) -> Bool {
  if depth <= 0 { return false }
  for name, subfolder in below.subfolders {
    twin = above.subfolders.get(name) else continue
    if left_out.has(twin) { continue }
    (outer, inner) = (tree.folders[twin], tree.folders[subfolder])
    if inner.files.any((file, _) => outer.files.has(file)) { return true }
    if subfolders_share_a_file(tree, outer, inner, left_out, depth - 1) { return true }
  }

  false
}
