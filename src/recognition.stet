// The rule that says which folders are copies of the level around them. NOTES.md gives it in words,
// under "Recognizing a copy", with the same terms and in the same order.
import ./inventory { Inventory }
import ./overlap { Counts, Overlap, lookahead, overlap_of, shares_content }
import ./tree { Ends, Folder, FolderId, Tree }
import ./walk { Walk }

// The terms.

fn name_or_route_repeats(tree: Tree, overlap: Overlap) -> Bool {
  is_namesake(tree, overlap) or next_at(tree, overlap.inner, overlap.route) is not none
}

fn is_namesake(tree: Tree, overlap: Overlap) -> Bool {
  tree.folders[overlap.inner].name == tree.folders[overlap.outer].name
}

// Returns the folder at `route` in this one, unless that's too far ahead to look.
fn next_at(tree: Tree, id: FolderId, route: [Str]) -> FolderId? {
  if route.size <= lookahead { tree.follow(id, route) } else { none }
}

// Where the name or the route repeats, a copy may be cut short or be from a much smaller project.
// Where neither does, the likeness has to be close, or a library with the same license would pass.
pub fn layout_matches(counts: Counts, repeats: Bool) -> Bool {
  // Folder names alone are never enough.
  claim if result { counts.shared_files > 0 }

  if counts.shared_files <= 0 { return false }
  if repeats {
    return 2 * counts.shared_names >= min(counts.outer_names(), counts.inner_names())
  }

  2 * counts.shared_names > max(counts.outer_names(), counts.inner_names())
    and counts.identical_files > 0
    and 2 * counts.identical_files >= counts.changed_files
}

// It looks two folders on, since one backup that has nothing in common with either neighbor doesn't
// end the nest.
fn nest_goes_on(tree: Tree, id: FolderId, route: [Str]) -> Bool {
  next_at(tree, id, route) is some(next)
    and (is_copied_at(tree, id, route) or is_copied_at(tree, next, route))
}

// Whether the folder at `route` in this one has an identical file at the same path.
fn is_copied_at(tree: Tree, id: FolderId, route: [Str]) -> Bool {
  next = next_at(tree, id, route) else return false
  overlap_of(tree, id, next, route).counts.identical_files > 0
}

// Which folders are candidates.

// A folder is a candidate unless it's `unlike` the level.
pub type Likeness = unlike | names_only | shares_bytes

// Judges the folders in one level, which is itself directly inside the level at `around`.
pub type Recognizer {
  pub readonly tree: read Tree,
  pub readonly level: FolderId,
  ends: read Ends,
  around: FolderId,
  inventory: Inventory,
  backups: Backups? = none,  // These are found only if a folder needs them.
}
  claim @tree.has_ends(@ends) and Int(@level) < @tree.folders.size
  claim @inventory.is_of(@tree) and @inventory.outer == @level

pub fn Recognizer.new(tree: Tree, ends: Ends, level: FolderId, around: FolderId) -> Recognizer {
  proved require tree.has_ends(ends), Int(level) < tree.folders.size

  Recognizer { tree, level, ends, around, inventory: Inventory.new(level) }
}

// `route` leads from the level down to `inner`.
pub fn Recognizer.likeness_of(edit self, inner: FolderId, route: [Str]) -> Likeness {
  proved require @level < inner

  claim identical(@tree, old @tree) and @level == old @level
  claim if result is :shares_bytes { shares_content(@tree, @level, inner) }

  overlap = overlap_of(@tree, @level, inner, route)
  match @likeness_in_a_nest(overlap) {
    :unlike => if @matches_among_backups(overlap) { :shares_bytes } else { :unlike }
    likeness => likeness
  }
}

// Cases 1 to 4, in which a name or a route comes again, as it does in a nest.
fn Recognizer.likeness_in_a_nest(edit self, overlap: Overlap) -> Likeness {
  claim identical(@tree, old @tree) and @level == old @level
  claim if result is :shares_bytes {
    overlap.counts.identical_files > 0 or shares_content(@tree, @level, overlap.inner)
  }

  (inner, route) = (overlap.inner, overlap.route)
  has_identical_file = overlap.counts.identical_files > 0

  // 1. It repeats, and its layout matches.
  if name_or_route_repeats(@tree, overlap) and layout_matches(overlap.counts, repeats: true) {
    return if has_identical_file { :shares_bytes } else { :names_only }
  }

  // 2. Most names changed between two backups, as those of autosaves do. Then a file that stayed
  // the same is enough, if the nest goes on above or below by the same route.
  goes_on = nest_goes_on(@tree, inner, route)
  if has_identical_file and (goes_on or next_at(@tree, @around, route) == @level) {
    return :shares_bytes
  }

  // 3. The project was reorganized, so the layouts differ. But the next copy is laid out like this
  // one, and the files that were moved still have their bytes.
  if next_at(@tree, inner, route) is some(next)
      and layout_matches(overlap_of(@tree, inner, next, route).counts, repeats: true)
      and @inventory.shares_bytes_with(@tree, @ends, inner, next) {
    return :shares_bytes
  }

  // 4. The project was begun again. Only the name is left, and the copies inside are the evidence.
  if is_namesake(@tree, overlap) and goes_on { :names_only } else { :unlike }
}

// Case 3 doesn't count the bytes in such a folder, since a backup has those of any subfolder.
pub fn may_be_backup(tree: Tree, level: FolderId, id: FolderId) -> Bool {
  counts = overlap_of(tree, level, id, []).counts
  counts.identical_files > 0 or layout_matches(counts, repeats: true)
}

// Case 5. The level's other backups are no part of the project, so a folder isn't any less like the
// project for lacking them, or any more like it for having them.
fn Recognizer.matches_among_backups(edit self, overlap: Overlap) -> Bool {
  claim identical(@tree, old @tree) and @level == old @level
  claim if result { overlap.counts.identical_files > 0 }

  if overlap.counts.identical_files <= 0 { return false }
  if @backups is none { @backups = @find_backups() }
  backups = @backups else panic("they were just found")
  repeats = name_or_route_repeats(@tree, overlap)
  (layout_matches(overlap.counts, repeats) or backups.hide_a_match(@tree, overlap, repeats))
    and not backups.are_its_only_likeness(@tree, overlap)
}

// The other backups.

// The outermost folders in a level that may be its backups, whether or not they're levels.
type Backups {
  folders: Set<FolderId>,
  per_subfolder: Map<Text, Int>,  // how many of them each of its top's subfolders is or holds
  names: Set<Text>,               // those subfolders, and their logs
}

// Whether the folder is like the level only by these, as old/ is if there are backups at both ship
// and old/ship. It lacks most of the top's other names, and shares no other file's path.
fn Backups.are_its_only_likeness(self, tree: Tree, overlap: Overlap) -> Bool {
  (top, folder) = (tree.folders[overlap.outer], tree.folders[overlap.inner])
  shared_names = (folder.files.keys() + folder.subfolders.keys()).count(
    name => not @names.has(name) and (top.files.has(name) or top.subfolders.has(name))
  )

  2 * shared_names < top.files.size + top.subfolders.size - @names.size
    and not folder.files.any((name, _) => top.files.has(name) and not @names.has(name))
    and not subfolders_share_a_file(tree, top, folder, @folders, lookahead)
}

// Whether the two have a file at the same path, 1 to `depth` folders down and outside `left_out`.
fn subfolders_share_a_file(
  tree: Tree,
  above: Folder,
  below: Folder,
  left_out: Set<FolderId>,
  depth: Int,
) -> Bool {
  if depth <= 0 { return false }
  for name, subfolder in below.subfolders {
    twin = above.subfolders.get(name) else continue
    if left_out.has(twin) { continue }
    (outer, inner) = (tree.folders[twin], tree.folders[subfolder])
    if inner.files.any((file, _) => outer.files.has(file)) { return true }
    if subfolders_share_a_file(tree, outer, inner, left_out, depth - 1) { return true }
  }

  false
}

// Whether the folder's layout matches once these are excused, in either or both of the two ways.
fn Backups.hide_a_match(self, tree: Tree, overlap: Overlap, repeats: Bool) -> Bool {
  var counts = overlap.counts
  if @fill_the_way(tree, overlap) {
    counts = counts.excusing(overlap.on_the_way())
    if layout_matches(counts, repeats) { return true }
  }

  // Packages side by side have one layout too, so here most of the shared files must be unchanged.
  counts.unchanged_files > counts.changed_files
    and layout_matches(counts.excusing(overlap.missing_from(tree, @names)), repeats)
}

// Whether the route's first folder is one for backups. If the folder being judged has something of
// its own under that name, it may instead be a package in src/, with a src/ of its own.
fn Backups.fill_the_way(self, tree: Tree, overlap: Overlap) -> Bool {
  (way, inner) = (overlap.on_the_way(), overlap.inner)
  if way.inner_only == 0 and way.changed_files == 0 { return true }

  is_one_of_several = @per_subfolder.get(overlap.route[0]) is some(count) and count > 1
  has_log = tree.folders[tree.parent_of(inner)].files.has("{tree.folders[inner].name}.log")
  is_one_of_several and (overlap.counts.identical_files > 1 or has_log or way.outer_only_files == 0)
}

// It takes whatever cases 1 to 4 take. If it went inside those, each level of a deep nest would be
// searched to the bottom.
fn Recognizer.find_backups(edit self) -> Backups {
  claim identical(@tree, old @tree) and @level == old @level

  // Until they're known, any of the subfolders may be a backup.
  (tree, top) = (@tree, @tree.folders[@level])
  possible = with_logs(top, top.subfolders.keys())
  var folders = Set<FolderId>(), per_subfolder = Map<Text, Int>()
  var walk = Walk.new(tree, @ends, @level)
  while walk.advance() {
    overlap = overlap_of(tree, @level, walk.folder, walk.route)
    if has_names_of_a_backup(tree, overlap, possible)
        or @likeness_in_a_nest(overlap) is not :unlike {
      folders.add(walk.folder)
      per_subfolder.increment(walk.route[0])
      walk.pass_over()
    }
  }

  names = with_logs(top, per_subfolder.keys())
  Backups { folders, per_subfolder, names }
}

// This goes by names alone, so that it covers old backups too. A single file, such as a license,
// may be half of a small project's names, so then it has to be half of the folder's own.
fn has_names_of_a_backup(tree: Tree, overlap: Overlap, excused: Set<Text>) -> Bool {
  if overlap.counts.shared_files <= 0 { return false }
  counts =
    overlap.counts.excusing(overlap.on_the_way()).excusing(overlap.missing_from(tree, excused))
  if 2 * counts.shared_names >= counts.inner_names() { return true }
  (counts.shared_files > 1 or name_or_route_repeats(tree, overlap))
    and 2 * counts.shared_names >= counts.outer_names()
}

// Adds each file in `top` that's named after one of these folders, as backup-1.log is.
fn with_logs(top: Folder, folders: [Text]) -> Set<Text> {
  var names = Set.of(folders)
  logs = top.files.keys().filter(name => names.has(name.cut_last('.').0))
  names.extend(logs)
  names
}

// Which candidates are copies.

// A folder that may be a copy of the candidate `outer`, which is the nearest one above it.
pub data Candidate { root: FolderId, outer: Size, route: List<Text>, shares_bytes: Bool }

pub spec fn has_bytes_at_its_route(candidates: [Candidate], candidate: Candidate) -> Bool {
  any each in candidates { each.shares_bytes and each.route == candidate.route }
}

// Says which candidates are copies. One that shares bytes with its outer is. So is any other at
// the same route, since every file may have been edited between two backups, and so is one that
// has a copy inside it.
pub fn find_copies(candidates: [Candidate]) -> List<Bool> {
  proved require every at, each in candidates { each.outer <= at }

  claim result.size == candidates.size
  claim every at, candidate in candidates {
    result[at]
      == (has_bytes_at_its_route(candidates, candidate)
        or any inner in at + 1..candidates.size { candidates[inner].outer == at and result[inner] })
  }

  var routes = Set<[Text]>()
  for at, each in candidates {
    invariant every candidate in candidates {
      routes.has(candidate.route[..]) == has_bytes_at_its_route(candidates[..at], candidate)
    }

    if each.shares_bytes { routes.add(each.route) }
  }

  var is_copy = candidates.map(each => each.shares_bytes or routes.has(each.route[..]))
  for at, candidate in reverse candidates {
    invariant every number, each in candidates {
      is_copy[number]
        == (has_bytes_at_its_route(candidates, each)
          or any inner in max(number + 1, at)..candidates.size {
            candidates[inner].outer == number and is_copy[inner]
          })
    }

    if is_copy[at] { is_copy[candidate.outer] = true }
  }

  is_copy
}
