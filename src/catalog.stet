// Gives each distinct content an id. A hash only suggests which earlier file a new one may equal.
// The two are then compared byte for byte.
import system { FsError }
import xxh
import ./disk { Source }
import ./handles { Handles, short_trip }
import ./tree { ContentId, FolderId, Stamp, Tree }

const piece_bytes = 1 << 16

data Fingerprint { size: Int, hash: u64 }

// The first file that was found with some content, which later files are compared with.
// `latest_depth` is the depth of the last one that was found with it.
type Original { folder: FolderId, name: Text, stamp: Stamp, content: ContentId, latest_depth: Size }

// What the tree is read for. A rescue reads its files again, so it keeps each file's stamp, to tell
// then whether the file has changed. That also lets its originals keep up with the descent, as
// `Original.keep_up` explains.
pub table Purpose | keeps_stamps: Bool | keeps_up: Bool {
  survey          | false              | false
  rescue          | true               | true
}

type Comparison = same | different | original_lost(FsError)

pub type Catalog {
  purpose: Purpose,
  originals: Map<Fingerprint, List<Original>> = Map(),
  links: Map<Text, ContentId> = Map(),
  buffers: Buffers,
}

type Buffers { file: List<u8>, original: List<u8> }

pub fn Catalog.new(purpose: Purpose = :survey) -> Catalog {
  buffer = List.filled(piece_bytes, u8(0))
  Catalog { purpose, buffers: Buffers { file: buffer, original: buffer } }
}

pub fn Catalog.identify_link(edit self, edit tree: Tree, target: Str) -> ContentId {
  @links.get_or_insert_by(target, () => tree.add_content(:link(target)))
}

// Fails if the file can't be read. If an earlier file turns out to have changed or gone, the tree
// records that, so that it no longer counts as anything's copy.
pub fn Catalog.identify_file(
  edit self,
  edit tree: Tree,
  edit handles: Handles,
  folder: FolderId,
  name: Str,
) -> ContentId {
  claim tree.has_shape_of(old tree)

  // An id is either new, or that of a file which this one was compared with and found to equal.
  claim if succeeds {
    Int(result) == (old tree).contents.size
      or any compare(original: earlier) returned :same { earlier.content == result }
  }

  file = handles.in_folder(tree, folder, open => disk.open_file(open, name))
  if @purpose.keeps_stamps { tree.put_stamp(folder, name, file.stamp) }

  depth = tree.folders[folder].depth
  edit candidates = @originals.get_or_insert(fingerprint_of(file, edit @buffers.file), [])
  for at in reverse 0..candidates.size {
    match compare(file, candidates[at], tree, edit handles, edit @buffers) {
      :same => {
        if @purpose.keeps_up { candidates[at].keep_up(tree, folder, name, file.stamp) }
        return candidates[at].content
      }
      :different => {}
      :original_lost(reason) => {
        lost = candidates.remove(at)
        tree.put_file(lost.folder, lost.name, :unchecked(:unreadable(reason)))
      }
    }
  }

  content = tree.add_content(:bytes(file.stamp.size))
  candidates.push(Original { folder, name, stamp: file.stamp, content, latest_depth: depth })
  content
}

// A version that begins deep in the nest may go on for thousands of levels, and going back to its
// first file from each would take quadratic time. So its latest copy stands in for that file. Only
// a rescue can afford that, since it reads the first file again, and so notices if it has changed.
fn Original.keep_up(edit self, tree: Tree, folder: FolderId, name: Str, stamp: Stamp) {
  depth = tree.folders[folder].depth
  if tree.folders[@folder].depth > short_trip and (depth - @latest_depth).abs() < short_trip {
    self = Original { ..self, folder, name, stamp }
  }

  @latest_depth = depth
}

fn fingerprint_of(file: Source, edit buffer: [u8]) -> Fingerprint {
  var hash = xxh.Xxh64.new(), at: Size = 0
  loop {
    count = file.read_piece(at, edit buffer)
    hash.add(buffer[..count])
    if count < buffer.size {
      return Fingerprint { size: file.stamp.size, hash: hash.digest() }
    }

    at += count
  }
}

// Fails only if `file` can't be read.
fn compare(
  file: Source,
  original: Original,
  tree: Tree,
  edit handles: Handles,
  edit buffers: Buffers,
) -> Comparison {
  require buffers.file.size == buffers.original.size

  // Two files are called the same exactly when all of their bytes are, however long they are.
  claim every ours: List<u8> {
    every theirs: List<u8> {
      if succeeds and disk.holds(file.stamp, ours) and disk.holds(original.stamp, theirs) {
        match result {
          :same => ours == theirs
          :different => ours != theirs
          :original_lost(_) => true
        }
      }
    }
  }

  other = handles.in_folder(
    tree,
    original.folder,
    open => disk.open_file(open, original.name),
  ) catch reason {
    return :original_lost(reason)
  }

  if other.stamp != original.stamp { return :original_lost(:changed) }

  var at: Size = 0
  loop {
    invariant every ours: List<u8> {
      every theirs: List<u8> {
        if disk.holds(file.stamp, ours) and disk.holds(original.stamp, theirs) {
          at <= ours.size and at <= theirs.size and ours[..at] == theirs[..at]
        }
      }
    }

    count = file.read_piece(at, edit buffers.file)
    other_count = other.read_piece(at, edit buffers.original) catch reason {
      return :original_lost(reason)
    }

    if buffers.file[..count] != buffers.original[..other_count] { return :different }
    if count < buffers.file.size { return :same }
    at += count
  }
}
