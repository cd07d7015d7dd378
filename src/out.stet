// The folder OUT. This is the only module that writes.
//
// Like src/disk.stet, it uses the ports, since a path below OUT may be of any length.
import file_details
import io
import system { Disk, Fs, FsError, OpenFile, raw_name_bytes }
import unix { FileControl }
import ./disk
import ./handles { max_hop_bytes }

// Each file is written under this name, and then moved. It's directly in OUT, where no name comes
// from the project, so it can't clash with one.
const draft_name = "unfinished"

const private_mode = 0o700

pub type Out { top: OpenFile }

pub type Unwritable { pub reason: FsError }

// Makes a new, private folder. If it fails, it has made nothing.
pub fn Out.make(path: Path) -> Out {
  // It changes only `path`, and only if nothing had that name before.
  claim never uses files except [
    files.read,
    file_details.make_folder,
    file_details.chmod,
    io.sync_parent,
    io.Folder.open_to_edit,
    io.remove_folder_if_empty,
  ]
  claim before file_details.make_folder(made, _, _) { made == path }
  claim before file_details.chmod(changed, _) { file_details.make_folder(changed) returned _ }
  claim before io.Folder.open_to_edit(opened) { file_details.make_folder(opened) returned _ }
  claim before io.remove_folder_if_empty(removed, _) {
    file_details.make_folder(removed) returned _
  }

  file_details.make_folder(path, private_mode, durable: false)
  {
    file_details.chmod(path, private_mode)  // The umask may have taken even the owner's bits.
    io.sync_parent(path)
    folder = io.Folder.open_to_edit(path)

    // If a link has taken its place, that may have opened a folder of the project.
    is_ours = folder.stat() is some(opened)
      and io.stat_no_follow(path) is some(named)
      and opened.is_same_file(named)
    if not is_ours { fail io.error(path, :changed) }
    Out { top: folder.into_handle() }
  } catch e {
    // The first failure is the one to report.
    _ = io.remove_folder_if_empty(path, durable: false) catch _ {}
    fail e
  }
}

// Saves the bytes that `fill` adds as a new file, and makes the `folders` that lead to it. It's on
// the disk when this returns. After a failure, all that was made for it is removed again.
pub fn Out.save(
  self,
  folders: [Str],
  name: Str,
  details: disk.Details,
  fill: fn(fn([u8]) fails Unwritable) fails FsError | Unwritable,
) fails FsError | Unwritable {
  // It has no way to replace a file, or to open an old one for writing.
  claim never uses files except [
    files.read,
    Disk.open,
    Disk.write_at,
    Disk.sync,
    Disk.close,
    Fs.mkdir,
    FileControl.chmod_in,
    FileControl.set_times_in,
    FileControl.rename_new_in,
    FileControl.remove_in,
    FileControl.remove_folder_in,
  ]
  claim before Disk.open(at, mode, _) { at is :below(_, _) and mode is :read | :create_new }
  claim before Fs.mkdir(at, _) { at is :below(_, _) }

  // A file gets its name only once it's whole and on the disk.
  claim before FileControl.rename_new_in(_, _, _, _) { Out.write_draft returned _ }

  // Then its name is synced too.
  claim if succeeds {
    FileControl.rename_new_in returned :done
      and after FileControl.rename_new_in(_, _, _, _) returned _ {
        Disk.sync returned :done or Disk.sync returned :failed(:invalid)
      }
  }

  {
    @write_draft(details, fill)
    @publish(folders, name) catch reason { fail Unwritable { reason } }
  } catch e {
    _ = FileControl.remove_in(@top, draft_name)
    fail e
  }
}

// Keeps a power cut from bringing the last draft's name back. No saved file depends on this, so a
// failure doesn't count.
pub fn Out.end(self) {
  claim never uses files except [Disk.open, Disk.sync]
  claim before Disk.open(_, mode, _) { mode is :read }

  sync_names(@top) catch _ {}
}

fn Out.write_draft(
  self,
  details: disk.Details,
  fill: fn(fn([u8]) fails Unwritable) fails FsError | Unwritable,
) fails FsError | Unwritable {
  claim if succeeds { finish returned _ }

  draft = match take Disk.open(@top.entry(draft_name), :create_new, :private) {
    :ok(file) => file
    :failed(reason) => fail Unwritable { reason }
  }

  var size: Size = 0
  fill(piece => {
    draft.write_at(size, piece) catch reason { fail Unwritable { reason } }
    size += piece.size
  })

  finish(draft, details) catch reason { fail Unwritable { reason } }
}

fn finish(draft: OpenFile, details: disk.Details) {
  claim if succeeds { Disk.sync returned :done }

  if FileControl.chmod_in(draft, "", details.bits) is :failed(reason) { fail reason }
  if FileControl.set_times_in(draft, "", details.modified, details.accessed) is :failed(reason) {
    fail reason
  }

  if Disk.sync(draft, true) is :failed(reason) { fail reason }
  if Disk.close(draft) is :failed(reason) { fail reason }
}

fn Out.publish(self, folders: [Str], name: Str) {
  var reached: Size = 0
  @move_draft(@make_folders(folders, edit reached), raw_name_bytes(name)) catch reason {
    @remove_empty_folders(folders[..reached]) catch _ {}  // It stops at one that has other work.
    fail reason
  }
}

fn Out.move_draft(self, folder: OpenFile, name: [u8]) {
  if FileControl.rename_new_in(@top, draft_name, folder, name) is :failed(reason) { fail reason }
  sync_names(folder) catch reason {
    _ = FileControl.remove_in(folder, name)
    fail reason
  }
}

// Opens the last of `folders`, and makes those that are missing. `reached` counts those that it
// found or made, even if it fails.
fn Out.make_folders(self, folders: [Str], edit reached: Size) -> OpenFile {
  var at = reopen(@top), stride = folders.size
  while reached < folders.size {
    hop = first_hop(folders[reached..].first_items(stride))
    at = disk.open_folder(at, hop.join("/")) catch :missing {
      if hop.size > 1 {
        stride = hop.size / 2  // This homes in on the first one that's missing.
        continue
      }

      name = raw_name_bytes(hop[0])
      if Fs.mkdir(at.entry(name), :private) is :failed(reason) { fail reason }
      reached += 1
      settle(at, name)
      at = disk.open_folder(at, hop[0])
      continue
    }

    reached += hop.size
  }

  at
}

// Undoes the umask for a new folder, and puts its name on the disk.
fn settle(parent: OpenFile, name: [u8]) {
  if FileControl.chmod_in(parent, name, private_mode) is :failed(reason) { fail reason }
  sync_names(parent)
}

fn Out.remove_empty_folders(self, folders: [Str]) {
  for depth, name in reverse folders {
    var parent = reopen(@top), reached = 0
    while reached < depth {
      hop = first_hop(folders[reached..depth])
      parent = disk.open_folder(parent, hop.join("/"))
      reached += hop.size
    }

    if FileControl.remove_folder_in(parent, raw_name_bytes(name)) is :failed(reason) { fail reason }
  }
}

fn sync_names(folder: OpenFile) {
  // A handle is of no more use once its sync has failed, so this takes one of its own.
  match Disk.sync(reopen(folder), true) {
    :done | :failed(:invalid) => {}  // Some disks have no way to sync a folder.
    :failed(reason) => fail reason
  }
}

fn reopen(folder: OpenFile) -> OpenFile {
  match take Disk.open(folder.below(""), :read, :default) {
    :ok(handle) => handle
    :failed(reason) => fail reason
  }
}

// Returns as many of the first names as the system accepts in one path, and at least one.
fn first_hop(names: [Str]) -> [Str] {
  var bytes = 0
  for at, name in names {
    bytes += name.size + 1
    if at > 0 and bytes > max_hop_bytes { return names[..at] }
  }

  names
}
