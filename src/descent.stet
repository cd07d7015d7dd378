// Descends the tree one folder at a time, with no recursion and no whole paths.
import io
import system { Disk, FileKind }
import unix { FileInfo }
import ./catalog { Catalog, Purpose }
import ./disk
import ./handles { Capacity, Handles }
import ./tree { File, FolderId, Identity, Tree, reaches }

// A subfolder that has been listed in its parent, and not yet entered.
type Pending { parent: FolderId, name: Text }

type Descent {
  tree: Tree,
  handles: Handles,
  catalog: Catalog,
  pending: List<Pending> = [],
  seen: Set<Identity>,
  // The names from the top down to the folder that was entered last, and how often each is there.
  trail: List<Text> = [],
  trail_counts: Map<Text, Int> = Map(),
}
  // The descent is depth first: a folder isn't left while one of its subfolders is pending.
  claim every each in @pending { reaches(@tree.folders, Int(each.parent), @tree.folders.size) }
  claim every at, each in @pending {
    every earlier in 0..at { @pending[earlier].parent <= each.parent }
  }

// Reads all that's below `top`. It fails only if `top` itself can't be read, and records any other
// problem in the tree.
pub fn descend(take top: io.Folder, capacity: Capacity, purpose: Purpose = :survey) -> Tree {
  // Names are looked up only from an open folder, where the runtime follows no link.
  claim never uses files except [
    Disk.open,
    Disk.read_at,
    Disk.stat_file,
    FileInfo.stat,
    FileInfo.stat_of,
    FileInfo.read_folder,
    FileInfo.read_link_in,
    FileInfo.real_path_of,
  ]
  claim before Disk.open(at, _, _) { at is :below(_, _) }
  claim before FileInfo.stat(at, follow) { at is :below(_, _) and not follow }

  (identity, entries) = (disk.identity_of(top.handle), disk.list(top.handle)) catch reason {
    fail top.error("", reason)
  }

  var descent = Descent {
    tree: Tree.new(disk.name_of(top.handle) else "", identity),
    handles: Handles.new(top.into_handle(), capacity),
    catalog: Catalog.new(purpose),
    seen: Set.of([identity]),
  }

  descent.record_entries(descent.tree.top(), entries)
  while descent.pending.pop() is some(next) {
    descent.enter(next) catch reason {
      descent.tree.put_file(next.parent, next.name, :unchecked(:unreadable_folder(reason)))
    }
  }

  take descent.tree
}

fn Descent.enter(edit self, next: Pending) {
  proved require reaches(@tree.folders, Int(next.parent), @tree.folders.size)
  proved require every each in @pending { each.parent <= next.parent }

  (handle, identity, entries) = @handles.in_folder(@tree, next.parent, parent => {
    folder = disk.open_folder(parent, next.name)
    (identity, entries) = (disk.identity_of(folder), disk.list(folder))
    (folder, identity, entries)
  })

  // A folder that's mounted inside itself looks like a perfect copy, but it's the original.
  if @seen.has(identity) {
    @tree.put_file(next.parent, next.name, :unchecked(:seen_before))
    return
  }

  @seen.add(identity)
  id = @tree.add_folder(next.parent, next.name, identity)
  @handles.keep(id, handle)
  @move_trail(@tree.folders[next.parent].depth, next.name)
  @record_entries(id, entries)
}

fn Descent.move_trail(edit self, parent_depth: Size, name: Str) {
  for left in @trail.split_off(parent_depth) { @trail_counts.get_or_insert(left, 0) -= 1 }
  @trail.push(name)
  @trail_counts.increment(name)
}

fn Descent.record_entries(edit self, id: FolderId, entries: [disk.Entry]) {
  proved require Int(id) == @tree.folders.size - 1

  var subfolders = List<Text>()
  for entry in entries {
    kind = if entry.kind is :unknown {
      @handles.in_folder(@tree, id, folder => disk.kind_of(folder, entry.name)) catch reason {
        @tree.put_file(id, entry.name, :unchecked(:unreadable_folder(reason)))
        continue
      }
    } else {
      entry.kind
    }

    {
      if kind is :folder {
        subfolders.push(entry.name)
      } else {
        file = @examine(id, entry.name, kind)
        @tree.put_file(id, entry.name, file)
      }
    } catch reason {
      @tree.put_file(id, entry.name, :unchecked(:unreadable(reason)))
    }
  }

  // A name that's already on the trail probably leads to the next copy. Entering it last finishes
  // each level while its folders are still open, and saves a trip back from the bottom for each.
  subfolders.sort_by(name => (@trail_counts.get(name) else 0) > 0)
  for _, name in reverse subfolders { @pending.push(Pending { parent: id, name }) }
}

fn Descent.examine(edit self, id: FolderId, name: Str, kind: FileKind) -> File {
  match kind {
    :file => :compared(@catalog.identify_file(edit @tree, edit @handles, id, name))
    :link => {
      target = @handles.in_folder(@tree, id, folder => disk.link_target(folder, name))
      :compared(@catalog.identify_link(edit @tree, target))
    }
    else => :unchecked(:special)
  }
}
