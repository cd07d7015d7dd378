// Decides whether a rescue may make the folder OUT. It only looks.
import file_details
import io
import system { Setting }
import ./tree { Identity, Tree }

pub type Inside { out: Text }

pub Inside is Shown {
  fn text(self) -> LogLine { "{@out} would be inside the project" }
}

// Refuses what it can before the survey, which may take a long time.
pub fn check_early(out: Setting, project: Path) {
  if io.exists("{out}") { fail io.error("{out}", :exists) }
  _ = climb(out, Set.of([identity_at(project)]))
}

// Only the survey knows all of the project's folders, any of which may be mounted elsewhere too.
pub fn check_outside(out: Setting, project: Tree) {
  obstacle = climb(out, Set.of(project.folders.map(folder => folder.identity))) else return

  // OUT's parent is none of the folders that were entered, but it could be below one that wasn't.
  if project.folders.any(
    folder => folder.files.any(
      (_, file) => file is :unchecked(:unreadable(_) | :unreadable_folder(_))
    )
  ) {
    fail obstacle
  }
}

// Fails if OUT has no parent, or if any folder above OUT is one of these. It goes by identities, so
// no spelling or link can mislead it. Returns what stopped it short of the root, if anything did.
fn climb(out: Setting, folders: Set<Identity>) -> io.Error? {
  var path: Path = "{out.parent_folder()}"
  var here = identity_at(path)
  loop {
    if folders.has(here) { fail Inside { out: copy Str(out) } }
    path = "{path}/.."
    above = identity_at(path) catch obstacle { return obstacle }
    if above == here { return none }
    here = above
  }
}

fn identity_at(path: Path) -> Identity {
  found = file_details.metadata(path, true) else fail io.error(path, :missing)
  Identity { device: found.device, inode: found.inode }
}
