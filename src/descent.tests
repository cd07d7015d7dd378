import file_details
import system { FakeDisk, Fs }
import unix { FileControl }

with Fs, Disk, FileInfo, FileControl = FakeDisk.new()

fn descend_ship(capacity: Capacity = 8) -> Tree {
  descend(io.Folder.open_to_read("ship"), capacity)
}

fn path_of(found: Tree, id: FolderId) -> Text {
  parent = found.folders[id].parent else return "ship"
  "{path_of(found, parent)}/{found.folders[id].name}"
}

fn paths_of(found: Tree) -> List<Text> {
  var paths = List<Text>()
  for id: FolderId, folder in found.folders {
    for name, _ in folder.files { paths.push("{path_of(found, id)}/{name}") }
  }

  paths.sorted()
}

type Name = a | b | c

test "every file is found, however few folders may stay open" (
  folders: List<List<Name>>,
  capacity: Capacity,
) {
  Fs.files["ship/file"] = []
  for names in folders {
    Fs.files["ship/{names.map(name => "{name}/").join("")}file"] = []
  }

  expect paths_of(descend_ship(capacity)) == Fs.files.keys().sorted()
}

test "a folder is reopened in several hops if its path is too long" {
  name = "n".repeat(200)
  var folder = io.Folder.open_or_create("ship")
  for _ in 0..50 {
    folder.make_folders(name, durable: false)
    folder.make_folders("a", durable: false)
    folder.save("a/hull", "", durable: false)
    folder = folder.subfolder(name)
  }

  found = descend_ship(1)
  expect found.folders.size == 101 and paths_of(found).size == 50
  expect found.folders.all(each => each.files.all((_, file) => file is not :unchecked(_)))
}

test "a deep folder that was pushed out is reopened from nearby, and not from the top" {
  Fs.files["ship/{"n/".repeat(200)}hull"] = []
  found = descend_ship()
  var open = Handles.new(io.Folder.open_to_read("ship").into_handle(), 4)
  for at in [200, 1, 2, 3, 4, 5, 200] {
    open.in_folder(found, FolderId.at(found.folders, at), _ => {})
  }

  expect Disk.open.calls.last() is some(call)
    and call.args.at is :below(_, path)
    and path == "n/".repeat(64).bytes
}

test "running out of open files gives up the landmark's place too" {
  Fs.files["ship/{"n/".repeat(200)}hull"] = []
  found = descend_ship()
  var open = Handles.new(io.Folder.open_to_read("ship").into_handle(), 4)
  open.in_folder(found, FolderId.at(found.folders, 200), _ => {})

  Disk.open.answer_next(:failed(:too_many))
  expect open.in_folder(found, FolderId.at(found.folders, 199), _ => {}) succeeds
}

test "running out of open files closes a folder and tries again" {
  Fs.files["ship/a/b/c/hull"] = []
  var found = descend_ship()
  var open = Handles.new(io.Folder.open_to_read("ship").into_handle(), 8)
  for id: FolderId, _ in found.folders {
    open.in_folder(found, id, _ => {})
  }

  deepest = FolderId.at(found.folders, 3)
  before = Fs.open_count()
  FileInfo.read_folder.answer_next(:failed(:too_many))
  expect open.in_folder(found, deepest, folder => disk.list(folder)).size == 1
  expect Fs.open_count() == before - 1
}

test "a folder that was replaced isn't taken for the old one" {
  Fs.files["ship/a/hull"] = []
  found = descend_ship()
  io.rename("ship/a", "ship/b")
  io.make_folders("ship/a")

  var open = Handles.new(io.Folder.open_to_read("ship").into_handle(), 8)
  expect open.in_folder(found, FolderId.at(found.folders, 1), _ => {}) fails :changed
}

test "a link to a folder isn't followed" {
  Fs.files["ship/hull"] = []
  file_details.make_symlink(".", "ship/again")
  expect paths_of(descend_ship()) == ["ship/again", "ship/hull"]
}

test "a folder or a file that became a link after it was listed isn't followed" {
  for path in ["ship/real/diary", "private/diary"] { Fs.files[path] = copy "secret".bytes }
  folder: Path = each("../private", "/here/private", "real")
  kind = each(FileKind.folder, :file)
  file_details.make_symlink(if kind is :folder { folder } else { "{folder}/diary" }, "ship/a")
  expect io.stat("ship/a")?.kind == kind
  FileInfo.read_folder.answer_next(:ok([unix.Entry { name: copy "a".bytes, kind }]))

  found = descend_ship()
  expect found.folders.size == 1
    and found.folders[0].files["a"] is :unchecked(problem)
    and if kind is :folder { problem is :unreadable_folder(_) } else { problem is :unreadable(_) }
  expect Disk.read_at never called
}

test "a folder isn't reopened through a link, even one that leads to the same folder" {
  Fs.files["ship/a/b/hull"] = []
  found = descend_ship()
  moved: Path = each("ship/a", "ship/a/b")
  io.rename(moved, "outside")
  file_details.make_symlink("/here/outside", moved)
  expect io.exists("ship/a/b/hull")

  var open = Handles.new(io.Folder.open_to_read("ship").into_handle(), 8)
  expect open.in_folder(found, FolderId.at(found.folders, 2), _ => {}) fails :denied
}

const last_turn = 150

// The fake disk fails this test if a planted link is followed, or a planted pipe is waited on.
test "any name may be swapped just before it's looked up" {
  for path in ["hull", "a/b/keel", "old/hull", "old/a/b/keel"] {
    Fs.files["ship/{path}"] = copy path.last_bytes(4).bytes
  }

  turn = each(0..=last_turn)
  Fs.simulate_swap_attack("ship", turn)
  found = descend_ship(1)
  expect found.folders[0].files.size + found.folders[0].subfolders.size == 3
  if turn == 0 { expect Fs.was_swapped() }
  if turn > last_turn - 6 { expect not Fs.was_swapped() }  // So no lookup was left out.
}

test "a folder that can't be read is recorded, and the descent goes on" {
  for path in ["ship/a/hull", "ship/b/hull"] { Fs.files[path] = [] }
  file_details.chmod("ship/a", 0)
  found = descend_ship()
  expect found.folders[0].files["a"] == :unchecked(:unreadable_folder(:denied))
  expect paths_of(found) == ["ship/a", "ship/b/hull"]
}

test "a folder that's mounted inside itself isn't entered" {
  Fs.files["ship/mount/hull"] = []
  top = io.Folder.open_to_read("ship")
  stat = top.stat() else panic("it was just made")
  for _ in 0..2 { Disk.stat_file.answer_next(:ok(stat)) }  // for the top, and then for the mount
  found = descend(top, 8)
  expect found.folders.size == 1 and found.folders[0].files["mount"] == :unchecked(:seen_before)
}

test "a folder is the same as another only if both its device and its inode are" {
  for path in ["ship/a/hull", "ship/b/hull"] { Fs.files[path] = [] }
  top = io.Folder.open_to_read("ship")
  first = io.stat("ship/a") else panic("it was just made")
  is_same = each(false, true)
  var second = first
  if not is_same { second.device += 1 }
  Disk.stat_file.answer_next(:ok(io.stat("ship") else panic("it was just made")))
  for stat in [first, second] { Disk.stat_file.answer_next(:ok(stat)) }

  found = descend(top, 8)
  expect paths_of(found) == ["ship/a/hull", if is_same { "ship/b" } else { "ship/b/hull" }]
  if is_same {
    expect found.folders[0].files["b"] == :unchecked(:seen_before)
  }
}

test "an entry whose kind can't be found out is recorded" {
  Fs.files["ship/a/hull"] = []
  FileInfo.read_folder.answer_next(:ok([unix.Entry { name: copy "a".bytes, kind: :unknown }]))
  FileInfo.stat.answer_next(:failed(:other))
  expect descend_ship().folders[0].files["a"] == :unchecked(:unreadable_folder(:other))
}

test "a listing that doesn't give kinds still leads into folders" {
  Fs.files["ship/a/hull"] = []
  FileInfo.read_folder.answer_next(:ok([unix.Entry { name: copy "a".bytes, kind: :unknown }]))
  expect paths_of(descend_ship()) == ["ship/a/hull"]
}
