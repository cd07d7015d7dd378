// The paths of files, each from the top of its own level.

// A path has the same id in every level.
pub type PathId = index of Paths.steps

data Step { parent: PathId?, name: Text }

// Each path is stored as its last name and its parent, since whole paths can be very long.
pub type Paths { steps: List<Step> = [], ids: Map<Step, PathId> = Map() }
  claim every step, id in @ids { Int(id) < @steps.size and @steps[id].name == step.name }

pub fn Paths.new() -> Paths { Paths {} }

// Whether this is the path's last name.
pub spec fn Paths.ends_with(self, id: PathId, name: Text) -> Bool {
  Int(id) < @steps.size and @steps[id].name == name
}

pub fn Paths.last_name(self, id: PathId) -> Text { @steps[id].name }

pub fn Paths.id_of(edit self, parent: PathId?, name: Text) -> PathId {
  claim @ends_with(result, name)
  claim every id: PathId {
    every last: Text {
      if (old self).ends_with(id, last) { @ends_with(id, last) }
    }
  }

  step = Step { parent, name }
  if @ids.get(step) is some(id) { return id }
  @steps.push(step)
  id = PathId.at(@steps, @steps.size - 1)
  @ids[step] = id
  id
}

pub fn Paths.names(self, id: PathId) -> List<Str> { @folders_to(id) + [@steps[id].name[..]] }

// Returns all of the path's names but the last.
pub fn Paths.folders_to(self, id: PathId) -> List<Str> {
  var names = List<Str>(), next = @steps[id].parent
  while next is some(at) {
    names.push(@steps[at].name)
    next = @steps[at].parent
  }

  names.reverse()
  names
}

// Says for each path whether it's inside one of these folders, which are at the top of a level.
pub fn Paths.are_inside(self, folders: Set<Text>) -> SideTable<PathId, Bool> {
  var is_inside = SideTable<PathId, Bool>.filled(@steps, false)
  for id: PathId, step in @steps {
    parent = step.parent else continue  // A parent comes before the paths in it.
    above = @steps[parent]
    is_inside[id] = if above.parent is none { folders.has(above.name) } else { is_inside[parent] }
  }

  is_inside
}
