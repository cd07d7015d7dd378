// The system calls that read folders and files, for a survey and for a rescue. Each starts from an
// open folder, and none follows a link.
//
// These use the ports and not `io.Folder`, which copies its whole path into all that it opens.
import system { Disk, FileKind, FileTime, FsError, OpenFile }
import unix { FileInfo }
import ./tree { Identity, Stamp }

pub data Entry { name: Text, kind: FileKind }

// `path` is one name, or several with slashes between them.
pub fn open_folder(from: OpenFile, path: Str) -> OpenFile {
  // The slash at the end makes the call fail for anything but a folder.
  match take Disk.open(from.below(system.raw_name_bytes("{path}/")), :read, :default) {
    :ok(folder) => folder
    :failed(reason) => fail reason
  }
}

pub fn identity_of(folder: OpenFile) -> Identity {
  match Disk.stat_file(folder) {
    :ok(stat) => Identity { device: stat.device, inode: stat.inode }
    :failed(reason) => fail reason
  }
}

// Returns a folder's own name, even if it was opened as "." or through a link. The system can't
// tell without /proc, or if the folder's whole path is too long.
pub fn name_of(folder: OpenFile) -> Text? {
  :ok(path) = FileInfo.real_path_of(folder) else return none
  path.cut_last('/').1
}

// Returns a folder's entries, sorted by name. A kind is :unknown if the listing doesn't give it.
pub fn list(folder: OpenFile) -> List<Entry> {
  match FileInfo.read_folder(folder) {
    :ok(entries) => entries
      .map(entry => Entry { name: entry.text(), kind: entry.kind })
      .sorted_by(entry => entry.name[..])
    :failed(reason) => fail reason
  }
}

pub fn kind_of(folder: OpenFile, name: Str) -> FileKind {
  match FileInfo.stat(folder.entry(system.raw_name_bytes(name)), false) {
    :ok(metadata) => metadata.kind
    :failed(reason) => fail reason
  }
}

pub fn link_target(folder: OpenFile, name: Str) -> Text {
  match FileInfo.read_link_in(folder, system.raw_name_bytes(name)) {
    :ok(target) => system.decode_file_name(target)
    :failed(reason) => fail reason
  }
}

// The read, write and execute bits of a mode.
pub type Bits = Int where 0 <= it <= 0o777

// What a rescued file keeps of its original, beside the bytes.
pub data Details { bits: Bits, modified: FileTime, accessed: FileTime }

fn Details.of(found: unix.Metadata) -> Details {
  Details { bits: found.mode & 0o777, modified: found.modified, accessed: found.accessed }
}

// These are the link's own. Fails with :changed if it's no longer a link.
pub fn link_details(folder: OpenFile, name: Str) -> Details {
  match FileInfo.stat(folder.entry(system.raw_name_bytes(name)), false) {
    :ok(found) if found.kind is :link => Details.of(found)
    :ok(_) => fail FsError.changed
    :failed(reason) => fail reason
  }
}

// An open regular file, with the stamp that it had when it was opened.
pub type Source { handle: OpenFile, pub readonly stamp: Stamp }

pub fn open_file(folder: OpenFile, name: Str) -> Source {
  match take Disk.open(folder.entry(system.raw_name_bytes(name)), :read, :default) {
    :ok(handle) => {
      stamp = stamp_of(handle)
      Source { handle, stamp }
    }
    :failed(reason) => fail reason
  }
}

fn stamp_of(file: OpenFile) -> Stamp {
  match FileInfo.stat_of(file) {
    :ok(found) if found.kind is :file => Stamp {
      identity: Identity { device: found.device, inode: found.inode },
      size: found.size,
      changed: found.changed,
    }
    :ok(_) => fail FsError.changed  // It was a regular file when it was listed.
    :failed(reason) => fail reason
  }
}

pub fn Source.details(self) -> Details {
  match FileInfo.stat_of(@handle) {
    :ok(found) => Details.of(found)
    :failed(reason) => fail reason
  }
}

// Fills `buffer` from offset `at`, and returns how many bytes it read. Only the last piece is
// short. Fails with :changed if the file is no longer as it was when it was opened.
pub fn Source.read_piece(self, at: Size, edit buffer: [u8]) -> Size {
  claim if succeeds { result == min(buffer.size, @stamp.size - at) }

  // The piece is what the system read, from this file and at this offset.
  claim if succeeds {
    any Disk.read_at(file, offset, into) returned :ok(count) {
      file.id() == @handle.id() and offset == at and into == buffer and count == result
    }
  }

  // The file still had its stamp after the piece was read.
  claim if succeeds {
    after Disk.read_at(_, _, _) returned _ {
      any stamp_of(file) returned stamp { file.id() == @handle.id() and stamp == @stamp }
    }
  }

  count = match Disk.read_at(@handle, at, edit buffer) {
    :ok(read) => read
    :failed(reason) => fail reason
  }

  if count != min(buffer.size, @stamp.size - at) { fail FsError.changed }

  // Any piece may be the caller's last, since a comparison stops at the first difference.
  if stamp_of(@handle) != @stamp { fail FsError.changed }
  count
}

// Whether all that has been read so far of the file with this stamp agrees with `bytes`. A proof
// can't know that a disk gives the same bytes each time, so this is a condition of claims.
pub spec fn holds(stamp: Stamp, bytes: [u8]) -> Bool {
  bytes.size == stamp.size
    and every Source.read_piece(source, at, buffer) returned count {
      if source.stamp == stamp {
        count <= buffer.size
          and at + count <= bytes.size
          and buffer[..count] == bytes[at..at + count]
      }
    }
}
