// The system calls of the survey. Each starts from an open folder, and none follows a link.
//
// These use the ports and not `io.Folder`, which copies its whole path into all that it opens.
import system { Disk, FileKind, FsError, OpenFile }
import unix { FileInfo }
import ./tree { Identity }

pub data Entry { name: Text, kind: FileKind }

// `path` is one name, or several with slashes between them.
pub fn open_folder(from: OpenFile, path: Str) -> OpenFile {
  // The slash at the end makes the call fail for anything but a folder.
  match take Disk.open(from.below(system.raw_name_bytes("{path}/")), :read, :default) {
    :ok(folder) => folder
    :failed(reason) => fail reason
  }
}

pub fn identity_of(folder: OpenFile) -> Identity {
  match Disk.stat_file(folder) {
    :ok(stat) => Identity { device: stat.device, inode: stat.inode }
    :failed(reason) => fail reason
  }
}

// Returns a folder's entries, sorted by name. A kind is :unknown if the listing doesn't give it.
pub fn list(folder: OpenFile) -> List<Entry> {
  match FileInfo.read_folder(folder) {
    :ok(entries) => entries
      .map(entry => Entry { name: entry.text(), kind: entry.kind })
      .sorted_by(entry => entry.name[..])
    :failed(reason) => fail reason
  }
}

pub fn kind_of(folder: OpenFile, name: Str) -> FileKind {
  match FileInfo.stat(folder.entry(system.raw_name_bytes(name)), false) {
    :ok(metadata) => metadata.kind
    :failed(reason) => fail reason
  }
}
