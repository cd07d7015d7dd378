// Whether a file is skipped, and what that means for its copies.
import ./tree { ContentId }

pub type Status = unskipped | skipped

// Whether a file with this status can serve as the copy of one with the `other`. Skipped files may
// be cleared out any day, so only a skipped file may rely on one.
pub spec fn Status.serves(self, other: Status) -> Bool { self is :unskipped or other is :skipped }

// A file that was compared, apart from its name and its place.
pub data Held { content: ContentId, status: Status }

pub spec fn Held.is_copy_of(self, other: Held) -> Bool {
  @content == other.content and @status.serves(other.status)
}

pub fn Held.has_copy_in(self, files: Set<Held>) -> Bool {
  claim result == any file in files { file.is_copy_of(self) }

  files.has(self) or (@status is :skipped and files.has(Held { ..self, status: :unskipped }))
}
