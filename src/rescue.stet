// Copies the work that has no copy higher up into OUT.
import system { FsError, OpenFile }
import ./disk
import ./handles { Handles }
import ./out { Out, Unwritable }
import ./survey { Survey }
import ./tree { FolderId, Stamp }
import ./versions { Work, is_work }

const piece_bytes = 1 << 18

// A link's own bits are rwxrwxrwx, which is too much for the plain file that it becomes.
const saved_link_bits = 0o600

// If a file is unreadable, it may no longer have the bytes that the survey read.
pub type Outcome = rescued | unreadable(FsError) | unwritable(FsError)

pub data Attempt { work: Work, outcome: Outcome }

// The attempts are in the survey's order. Its tree has to have been read for a rescue.
pub fn rescue(survey: Survey, edit handles: Handles, out: Out) -> List<Attempt> {
  // No skipped file is copied.
  claim never uses files except [attempt, Out.end]
  claim before attempt(work, _, _, _, _) {
    survey.skips.status_of(work.folder, work.name) is :unskipped
  }

  // Whatever is skipped, all other work is accounted for.
  claim every level in 0..survey.files.size {
    every id: FolderId {
      every name: Text {
        if is_work(survey, level, id, name) {
          any each in result { each.work.is_at(level, id, name) }
        }
      }
    }
  }

  var work = versions.unique_work(survey, versions.homes_of(survey))
  work.retain(each => each.level > 0)

  // The levels' numbers jump between the branches of a nest, so this retraces the descent instead.
  var order = List.filled_by(work.size, at => at)
  order.sort_by_int(at => Int(work[at].folder))

  var outcomes = Map<Int, Outcome>(), buffer = List.filled(piece_bytes, u8(0))
  for at in order {
    outcomes[at] = attempt(work[at], survey, edit handles, out, edit buffer)
  }

  out.end()
  List.filled_by(work.size, at => Attempt { work: work[at], outcome: outcomes[at] })
}

fn attempt(
  work: Work,
  survey: Survey,
  edit handles: Handles,
  out: Out,
  edit buffer: [u8],
) -> Outcome {
  claim if result is :rescued { Out.save returned _ }

  // It reads no name but the work's.
  claim before disk.open_file(_, opened) { opened == work.name }
  claim before disk.link_target(_, opened) { opened == work.name }

  (tree, name, top) = (survey.tree, work.name, folder_in_out(work.level))
  folders = [top[..]] + survey.paths.folders_to(work.path)

  handles.in_folder(tree, work.folder, from => {
    {
      match tree.contents[work.content] {
        :bytes(_) => {
          stamp = tree.stamps[(work.folder, name)]
          copy_file(from, name, stamp, out, folders, edit buffer)
        }
        :link(target) => copy_link(from, name, target, out, folders)
      }
    } catch Unwritable { reason } {
      if reason is :too_many { fail reason }  // `in_folder` then makes room, and tries again.
      return Outcome.unwritable(reason)
    }

    Outcome.rescued
  }) catch reason {
    :unreadable(reason)
  }
}

// A level's work is saved in this folder, at the paths that it has in the level.
pub fn folder_in_out(level: Size) -> Text { "level-{level}" }

fn copy_file(from: OpenFile, name: Str, stamp: Stamp, out: Out, folders: [Str], edit buffer: [u8]) {
  // Every piece comes from the file as the survey saw it.
  claim before disk.Source.read_piece(opened, _, _) { opened.stamp == stamp }

  source = disk.open_file(from, name)
  if source.stamp != stamp { fail FsError.changed }

  out.save(folders, name, source.details(), add => {
    var at: Size = 0
    loop {
      count = source.read_piece(at, edit buffer)
      add(buffer[..count])
      if count < buffer.size { break }
      at += count
    }
  })
}

fn copy_link(from: OpenFile, name: Str, target: Str, out: Out, folders: [Str]) {
  details = disk.Details { ..disk.link_details(from, name), bits: saved_link_bits }
  if disk.link_target(from, name) != target { fail FsError.changed }
  out.save(folders, name, details, add => add(system.raw_name_bytes(target)))
}
