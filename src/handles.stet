// Reaches any folder of the tree with only a few files open.
//
// The top stays open, and so do the folders that were used last. Any other is reopened from the
// nearest open folder above it, in hops that are short enough for the system to accept.
//
// A long trip leaves a *landmark* open a little above where it ends. Otherwise a level with several
// folders of its own would push its top out, and each level would cost a trip from the project's.
import system { FsError, OpenFile }
import ./disk
import ./tree { FolderId, Tree }

// The system takes a path of up to 4,096 bytes.
pub const max_hop_bytes = 4000

// A trip of this many folders costs about as much as reading a small file.
pub const short_trip = 64

// With less room than this, a landmark would only crowd out the folders in use.
const min_capacity_for_landmark = 4

// How many folders may stay open beside the top.
pub type Capacity = Int where 1 <= it <= 32

// Leaves most of the limit for the standard streams, inherited files and the files being read.
pub fn capacity_for(open_file_limit: Int) -> Capacity {
  share = open_file_limit / 4
  (if share < min_capacity_for_landmark { share } else { share + 1 }).clamp(1, 32)
}

type OpenFolder { id: FolderId, handle: OpenFile }

// In `recent`, the folder that was used last is at the end.
pub type Handles {
  top: OpenFile,
  recent: List<OpenFolder> = [],
  capacity: Capacity,
  landmark: FolderId? = none,
}

pub fn Handles.new(take top: OpenFile, capacity: Capacity) -> Handles { Handles { top, capacity } }

// Keeps a folder open, and closes the one that has gone unused the longest if there's no room.
pub fn Handles.keep(edit self, id: FolderId, take handle: OpenFile) {
  @recent.push(OpenFolder { id, handle })
  if @recent.size > @capacity {
    _ = @recent.remove(if @landmark == @recent[0].id { 1 } else { 0 })
  }
}

// Calls `action` with the folder open. If the system runs out of open files, this closes another
// folder and calls `action` again.
pub fn Handles.in_folder<T: Owned>(
  edit self,
  tree: Tree,
  id: FolderId,
  action: fn(OpenFile) -> T fails FsError,
) -> T fails FsError {
  loop {
    {
      @reach(tree, id)
      return action(@handle_of(id))
    } catch reason {
      if reason is not :too_many or @recent.size < 2 { fail reason }
      _ = @recent.remove(0)
      (@capacity, @landmark) = (@recent.size, none)
    }
  }
}

fn Handles.position_of(self, id: FolderId) -> Int? { @recent.find_where(open => open.id == id) }

fn Handles.handle_of(self, id: FolderId) -> read OpenFile {
  if Int(id) == 0 { return @top }
  @recent[@position_of(id) else panic("the folder was just reached")].handle
}

// Makes sure that a folder is open. Fails with :changed if another has taken its place.
fn Handles.reach(edit self, tree: Tree, id: FolderId) {
  var closed = List<FolderId>(), at = id  // The next folder on the way down is at the end.
  while at != tree.top() and @position_of(at) is none {
    closed.push(at)
    at = tree.parent_of(at)
  }

  if @position_of(at) is some(position) {
    used = @recent.remove(position)
    @recent.push(used)
  }

  if closed.size > 2 * short_trip and @capacity >= min_capacity_for_landmark {
    landmark = closed[short_trip]
    @travel(tree, at, closed.split_off(short_trip))
    (@landmark, at) = (landmark, landmark)
  }

  @travel(tree, at, closed)
}

// Goes down from an open folder through all of `way`, whose next folder is at its end.
fn Handles.travel(edit self, tree: Tree, from: FolderId, take way: List<FolderId>) {
  var at = from
  while take_hop(tree, edit way) is some((path, end)) {
    handle = disk.open_folder(@handle_of(at), path)
    if disk.identity_of(handle) != tree.folders[end].identity { fail FsError.changed }
    @keep(end, handle)
    at = end
  }
}

// Takes as many folders off the end of `closed` as fit in one path. Returns that path, and the
// folder that it leads to.
fn take_hop(tree: Tree, edit closed: List<FolderId>) -> (Text, FolderId)? {
  var end = try closed.pop()
  var path = copy tree.folders[end].name
  while closed.last() is some(next) and path.size + tree.folders[next].name.size < max_hop_bytes {
    end = next
    path.push('/')
    path.add(tree.folders[end].name)
    _ = closed.pop()
  }

  (path, end)
}
