import system { Disk, FakeDisk, Fs }
import unix { FileControl, FileInfo }
import ./descent

with Fs, Disk, FileInfo, FileControl = FakeDisk.new()

fn ship() -> Tree {
  for path in ["ship/old/deep/hull", "shipyard/dock/crane"] { Fs.files[path] = [] }
  file_details.make_symlink("ship/old", "alias")
  file_details.make_symlink("../shipyard", "ship/away")
  descent.descend(io.Folder.open_to_read("ship"), 8)
}

test "OUT can't be inside the project, however either is spelled or linked" {
  project = ship()
  out: Setting = each(
    "ship/saved",
    "ship/saved/",
    "/here/ship/old/deep/saved",
    "shipyard/../ship/saved",
    "alias/saved",
    "alias/../saved",
  )

  expect check_early(out, each("ship", "alias/..", "/here/ship/")) fails Inside { .. }
  expect check_outside(out, project) fails Inside { .. }
}

test "OUT may only look as if it's inside" {
  project = ship()
  out: Setting = each("saved", "ship2", "shipyard/saved", "ship/../saved", "ship/away/saved")
  expect check_early(out, "ship") succeeds
  expect check_outside(out, project) succeeds
}

test "anything that has OUT's name is in the way" {
  _ = ship()
  file_details.make_symlink("nowhere", "broken")
  out: Setting = each("ship", "shipyard/dock/crane", "alias", "broken", ".", "/")
  expect check_early(out, "ship") fails io.Error { reason: :exists, .. }
}

test "OUT's parent has to be there" {
  _ = ship()
  expect check_early("new/saved", "ship") fails io.Error { reason: :missing, .. }
}

test "OUT can't be in a folder of the project that's mounted elsewhere" {
  _ = ship()
  var project = Tree.new("ship", identity_at("ship"))
  _ = project.add_folder(project.top(), "mount", identity_at("shipyard"))
  expect check_outside(each("shipyard/saved", "shipyard/dock/saved"), project) fails Inside { .. }
}

test "if the way up from OUT is barred, the survey has to have seen everything" {
  var project = ship()
  parent = file_details.metadata("shipyard", true) else panic("it was just made")
  saw_all = each(false, true)
  if not saw_all {
    project.put_file(
      project.top(),
      "locked",
      :unchecked(each(:unreadable(:denied), :unreadable_folder(:denied))),
    )
  }

  FileInfo.stat.answer_next(:ok(parent))
  FileInfo.stat.answer_next(:failed(:denied))
  if saw_all {
    expect check_outside("shipyard/saved", project) succeeds
  } else {
    expect check_outside("shipyard/saved", project) fails io.Error { reason: :denied, .. }
  }
}
