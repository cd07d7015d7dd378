// What the descent found, held in memory. A folder knows only its own name and its parent, so
// nothing here grows with the length of a path.
import system { FileTime, FsError }

pub type FolderId = index of Tree.folders

// Two files have the same ContentId only if they were compared byte for byte, and were the same.
pub type ContentId = index of Tree.contents

pub type Content = bytes(size: Int) | link(target: Text)

// What tells a folder apart from every other, whatever it's called.
pub data Identity { device: Int, inode: Int }

// This differs once a file has been written or replaced, even if its old time was put back.
pub data Stamp { identity: Identity, size: Int, changed: FileTime }

// Names are spelled as `system.decode_file_name` gives them.
pub data Folder {
  parent: FolderId?,
  name: Text,
  depth: Size,
  identity: Identity,
  subfolders: Map<Text, FolderId> = Map(),
  files: Map<Text, File> = Map(),
}

// Anything in a folder, apart from a subfolder that was entered.
pub type File = compared(ContentId) | unchecked(Problem)

pub type Problem =
  | unreadable(FsError)
  | unreadable_folder(FsError)  // or an entry whose kind couldn't be found out
  | special                     // a pipe, a socket or a device, which has no bytes to compare
  | seen_before                 // a folder that's also mounted at another place in the tree

// Whether this name is a subfolder that wasn't entered, and so is among the files.
pub fn Folder.has_unentered(self, name: Str) -> Bool {
  @files.get(name) is some(:unchecked(:unreadable_folder(_) | :seen_before))
}

// The top is first, and each folder is followed at once by all the folders below it.
pub type Tree {
  pub readonly folders: List<Folder>,
  pub readonly contents: List<Content> = [],
  // Each regular file's stamp when it was read, by its folder and name. Only a rescue keeps these.
  pub readonly stamps: Map<(FolderId, Text), Stamp> = Map(),
}
  claim 0 < @folders.size <= 1 << 32  // A FolderId has 32 bits.

  // Only the top has no parent, and a parent comes first. So every folder leads up to the top.
  claim every at, folder in @folders {
    if folder.parent is some(parent) { Int(parent) < at } else { at == 0 }
  }

  claim every folder in @folders {
    folder.depth == if folder.parent is some(parent) { @folders[parent].depth + 1 } else { 0 }
  }

  // Between a folder and its parent there are only other folders below that parent.
  claim every at, folder in @folders {
    if folder.parent is some(parent) { reaches(@folders, Int(parent), at) }
  }

  // The links down agree with the links up.
  claim every at, folder in @folders {
    every _, id in folder.subfolders {
      Int(id) < @folders.size and @folders[id].parent is some(parent) and Int(parent) == at
    }
  }

// Whether the run of folders below folder `at` goes on until position `end`.
pub spec fn reaches(folders: [Folder], at: Int, end: Int) -> Bool {
  0 <= at < end <= folders.size
    and every later in at + 1..end { folders[later].depth > folders[at].depth }
}

// Whether it goes on until `end`, and no further.
spec fn ends_at(folders: [Folder], at: Int, end: Int) -> Bool {
  reaches(folders, at, end) and (end == folders.size or folders[end].depth <= folders[at].depth)
}

pub fn Tree.new(name: Str, identity: Identity) -> Tree {
  Tree { folders: [Folder { parent: none, name, depth: 0, identity }] }
}

pub fn Tree.top(self) -> FolderId { FolderId.at(@folders, 0) }

pub fn Tree.add_folder(edit self, parent: FolderId, name: Str, identity: Identity) -> FolderId {
  proved require reaches(@folders, Int(parent), @folders.size)

  @folders.push(Folder { parent, name, depth: @folders[parent].depth + 1, identity })
  id = FolderId.at(@folders, @folders.size - 1)
  @folders[parent].subfolders[name] = id
  id
}

pub fn Tree.put_file(edit self, folder: FolderId, name: Str, file: File) {
  @folders[folder].files[name] = file
}

pub fn Tree.put_stamp(edit self, folder: FolderId, name: Str, stamp: Stamp) {
  @stamps[(folder, name)] = stamp
}

pub fn Tree.add_content(edit self, take content: Content) -> ContentId {
  @contents.push(content)
  ContentId.at(@contents, @contents.size - 1)
}

pub fn Tree.parent_of(self, id: FolderId) -> FolderId {
  @folders[id].parent else panic("the top has no parent")
}

// Returns the folder that these names lead to, if there is one.
pub fn Tree.follow(self, from: FolderId, names: [Str]) -> FolderId? {
  claim if result is some(end) { from <= end }

  var at = from
  for name in names { at = try @folders[at].subfolders.get(name) }
  at
}

// Returns these folders, and every folder that has one of them anywhere inside.
pub fn Tree.folders_around(self, ids: [FolderId]) -> Set<FolderId> {
  claim every outer: FolderId {
    result.has(outer) == any id in ids { @is_within(id, outer) }
  }

  var found = Set.of(ids)
  for at: FolderId, folder in reverse @folders {
    invariant every id in ids { found.has(id) }
    invariant every outer in found {
      any id in ids { @is_within(id, outer) }
    }

    invariant every done in found {
      if Int(done) >= Int(at) and @above(done) is some(parent) { found.has(parent) }
    }

    if found.has(at) and folder.parent is some(parent) {
      prove @is_within(at, parent)
      found.add(parent)
    }
  }

  prove every id in ids {
    every outer: FolderId {
      if @is_within(id, outer) { found.has(outer) }
    }
  } by {
    passes_outward(self, found, id, outer)
  }

  found
}

// For each folder, the position just after the last one that's within it.
pub type Ends = SideTable<FolderId, Size>

pub spec fn Tree.has_ends(self, ends: Ends) -> Bool {
  ends.items.size == @folders.size and every outer: FolderId, _ in @folders {
    Int(outer) < ends[outer] <= @folders.size and every inner: FolderId {
      @is_within(inner, outer) == (outer <= inner and Int(inner) < ends[outer])
    }
  }
}

pub fn Tree.ends(self) -> Ends {
  claim @has_ends(result)

  var ends = Ends.filled(@folders, 0)
  for id: FolderId, folder in reverse @folders {
    invariant every done in Int(id)..@folders.size { ends_at(@folders, done, ends.items[done]) }

    // This steps from one subfolder to the next.
    var end: Size = Int(id) + 1
    while end < @folders.size and @folders[end].depth > folder.depth {
      invariant reaches(@folders, Int(id), end)

      end = ends.items[end]
    }

    ends[id] = end
  }

  prove every outer: FolderId, _ in @folders {
    every inner: FolderId {
      @is_within(inner, outer) == (outer <= inner and Int(inner) < ends[outer])
    }
  } by {
    run_is_within(self, inner, outer, ends[outer])
  }

  ends
}

// Whether the two have as many folders, at the same depths.
pub spec fn Tree.has_shape_of(self, other: Tree) -> Bool {
  @folders.size == other.folders.size
    and every at in 0..@folders.size { @folders[at].depth == other.folders[at].depth }
}

// Whether this folder itself has such a file, under any name.
pub spec fn Tree.has(self, id: FolderId, file: File) -> Bool {
  Int(id) < @folders.size and @folders[id].files.values().has(file)
}

pub spec fn Tree.above(self, id: FolderId) -> FolderId? {
  if Int(id) < @folders.size and @folders[id].parent is some(parent) and parent < id {
    parent
  } else {
    none
  }
}

// Whether folder `inner` is folder `outer`, or is inside it at any depth.
pub spec fn Tree.is_within(self, inner: FolderId, outer: FolderId) -> Bool {
  claim if result { outer <= inner }
  decreases Int(inner)

  inner == outer or (@above(inner) is some(parent) and @is_within(parent, outer))
}

// The names of the folders on the way from the top down to this one.
pub spec fn Tree.names_to(self, id: FolderId) -> [Str] {
  decreases Int(id)

  parent = @above(id) else return []
  @names_to(parent) + [@folders[id].name[..]]
}

// Whether `route` is the path down to `inner` from `outer`, which is above it.
pub spec fn Tree.is_route(self, route: [Str], outer: FolderId, inner: FolderId) -> Bool {
  (above, names) = (@names_to(outer), @names_to(inner))
  above.size <= names.size and route == names[above.size..]
}

pub proof fn one_name_per_step(tree: Tree, id: FolderId) {
  about tree.names_to(id)
  claim if Int(id) < tree.folders.size { tree.names_to(id).size == tree.folders[id].depth }

  decreases Int(id)

  if tree.above(id) is some(parent) { one_name_per_step(tree, parent) }
}

// The way to any folder in the run below `outer` goes through `outer`.
pub proof fn names_go_through(tree: Tree, outer: FolderId, id: FolderId) {
  require outer <= id, reaches(tree.folders, Int(outer), Int(id) + 1)

  claim tree.names_to(outer).is_prefix_of(tree.names_to(id))
  decreases Int(id)

  if id != outer and tree.above(id) is some(parent) { names_go_through(tree, outer, parent) }
}

pub proof fn within_is_transitive(tree: Tree, inner: FolderId, middle: FolderId, outer: FolderId) {
  about tree.is_within(inner, middle), tree.is_within(middle, outer)
  claim if tree.is_within(inner, middle) and tree.is_within(middle, outer) {
    tree.is_within(inner, outer)
  }

  decreases Int(inner)

  if tree.above(inner) is some(parent) { within_is_transitive(tree, parent, middle, outer) }
}

pub proof fn within_is_deeper(tree: Tree, inner: FolderId, outer: FolderId) {
  claim if Int(inner) < tree.folders.size and tree.is_within(inner, outer) {
    tree.folders[outer].depth <= tree.folders[inner].depth
  }

  decreases Int(inner)

  if tree.above(inner) is some(parent) { within_is_deeper(tree, parent, outer) }
}

// What passes from each folder to its parent, passes to all the folders around it.
proof fn passes_outward(tree: Tree, marked: Set<FolderId>, inner: FolderId, outer: FolderId) {
  require every id in marked {
    if tree.above(id) is some(parent) { marked.has(parent) }
  }

  claim if marked.has(inner) and tree.is_within(inner, outer) { marked.has(outer) }
  decreases Int(inner)

  if tree.above(inner) is some(parent) { passes_outward(tree, marked, parent, outer) }
}

// The folders within `outer` are just those in the run that begins with it.
proof fn run_is_within(tree: Tree, inner: FolderId, outer: FolderId, end: Int) {
  require ends_at(tree.folders, Int(outer), end)

  claim tree.is_within(inner, outer) == (outer <= inner and Int(inner) < end)
  decreases Int(inner)

  if tree.above(inner) is some(parent) { run_is_within(tree, parent, outer, end) }
}
