import file_details
import io
import system { FakeDisk, Fs }
import unix { FileControl }

with Fs, Disk, FileInfo, FileControl = FakeDisk.new()

fn open_ship() -> OpenFile { io.Folder.open_to_read("ship").into_handle() }

test "no piece of a file is given out once it has been written to" {
  Fs.files["ship/hull"] = copy "hull of oak".bytes
  before = file_details.metadata("ship/hull", false) else panic("it was just made")
  source = open_file(open_ship(), "hull")
  var buffer = List.filled(4, u8(0))
  at: Size = each(0, 4, 8)
  expect source.read_piece(at, edit buffer) succeeds

  // The file keeps its inode, its size and its modification time.
  Fs.time += 1_000_000_000  // The fake disk's clock doesn't move by itself.
  io.open_to_write("ship/hull").write_at(8, "tin")
  file_details.set_times("ship/hull", before.modified, before.accessed)
  expect source.read_piece(at, edit buffer) fails :changed
}

test "a folder that has taken a file's place isn't read as a file" {
  io.make_folders("ship/hull")
  expect open_file(open_ship(), "hull") fails :changed
}
