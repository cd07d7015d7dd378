// Finds the starts: the folders where a path begins, as --skip sees it. Each level's top is one. So
// is a folder at that level's own route, once or several times over, since it may be an early
// backup that wasn't taken for a level.
import ./nesting { Level, have_their_routes, is_nest_of, owns }
import ./tree { FolderId, Tree, within_is_deeper }

// The names on the way down to folder `inner` from folder `outer`.
spec fn names_between(tree: Tree, outer: FolderId, inner: FolderId) -> [Str] {
  (above, names) = (tree.names_to(outer), tree.names_to(inner))
  names[min(above.size, names.size)..]
}

spec fn route_of(tree: Tree, levels: [Level], level: Level) -> [Str] {
  outer = level.outer else return []
  around = levels.get(outer) else return []
  names_between(tree, around.root, level.root)
}

// Whether `path` goes by `route` again and again. It may stop partway.
spec fn follows(path: [Str], route: [Str]) -> Bool {
  every at, name in path { route.size > 0 and name == route[at % route.size] }
}

// Whether the path to folder `id` from its level's top, followed by `more`, is that level's route
// a whole number of times.
spec fn spells_route(tree: Tree, levels: [Level], id: FolderId, more: [Str]) -> Bool {
  any number, level in levels {
    (path, route) = (names_between(tree, level.root, id) + more, route_of(tree, levels, level))
    owns(tree, levels, number, id)
      and follows(path, route)
      and (route.size == 0 or path.size % route.size == 0)
  }
}

pub spec fn is_start(tree: Tree, levels: [Level], id: FolderId) -> Bool {
  spells_route(tree, levels, id, [])
}

// Whether `name` in folder `id` would have been a start, if it could have been entered.
pub spec fn is_unentered_start(tree: Tree, levels: [Level], id: FolderId, name: Text) -> Bool {
  Int(id) < tree.folders.size
    and tree.folders[id].has_unentered(name)
    and spells_route(tree, levels, id, [name[..]])
}

pub data Starts { folders: Set<FolderId>, unentered: Set<(FolderId, Text)> }

pub fn Starts.find(tree: Tree, levels: [Level]) -> Starts {
  proved require is_nest_of(tree, levels), have_their_routes(tree, levels)

  claim every id: FolderId, _ in tree.folders {
    result.folders.has(id) == is_start(tree, levels, id)
  }

  claim every id: FolderId, _ in tree.folders {
    every name: Text {
      result.unentered.has((id, name)) == is_unentered_start(tree, levels, id, name)
    }
  }

  prove every level in levels { level.route == route_of(tree, levels, level) }
  on_routes = folders_on_routes(tree, levels)
  var starts = Starts { folders: Set(), unentered: Set() }
  for id: FolderId, folder in tree.folders {
    invariant every done: FolderId {
      starts.folders.has(done) == (Int(done) < Int(id) and is_start(tree, levels, done))
    }

    invariant every done: FolderId {
      every name: Text {
        starts.unentered.has((done, name))
          == (Int(done) < Int(id) and is_unentered_start(tree, levels, done, name))
      }
    }

    number = on_routes.get(id) else continue
    level = levels[number]
    (route, steps) = (level.route, folder.depth - tree.folders[level.root].depth)
    if route.is_empty() or steps % route.size == 0 { starts.folders.add(id) }
    name = next_name(route, steps) else continue
    if (steps + 1) % route.size == 0 and folder.has_unentered(name) {
      starts.unentered.add((id, name))
    }
  }

  starts
}

// Returns the name that comes after so many steps, in a path that follows `route`.
fn next_name(route: [Text], steps: Int) -> Str? {
  if route.is_empty() { none } else { route[steps % route.size] }
}

// Returns the folders whose path follows the route of their level, each with that level's number.
fn folders_on_routes(tree: Tree, levels: [Level]) -> Map<FolderId, Size> {
  proved require is_nest_of(tree, levels)

  claim every _, number in result { number < levels.size }
  claim every id: FolderId, _ in tree.folders {
    every number, level in levels {
      (result.get(id) == number)
        == (owns(tree, levels, number, id)
          and follows(names_between(tree, level.root, id), level.route))
    }
  }

  tops = nesting.numbers_by_top(levels)
  var found = Map<FolderId, Size>()
  for id: FolderId, folder in tree.folders {
    invariant every done, number in found { Int(done) < Int(id) and number < levels.size }
    invariant every done: FolderId {
      every number, level in levels {
        if Int(done) < Int(id) {
          (found.get(done) == number)
            == (owns(tree, levels, number, done)
              and follows(names_between(tree, level.root, done), level.route))
        }
      }
    }

    prove every number in 0..levels.size {
      if tree.above(id) is some(parent) and not tops.has(id) {
        owns(tree, levels, number, id) == owns(tree, levels, number, parent)
      }
    }

    prove every level in levels { goes_on_from_parent(tree, level.root, id, level.route) } by {
      follows_one_more(tree, level.root, id, level.route)
    }

    if tops.get(id) is some(number) {
      found[id] = number
    } else if found.get(tree.parent_of(id)) is some(number) {
      steps = folder.depth - 1 - tree.folders[levels[number].root].depth
      if next_name(levels[number].route, steps) == folder.name[..] { found[id] = number }
    }
  }

  found
}

// Whether the path to `id` follows the route just if its parent's does, and its own name comes
// next.
spec fn goes_on_from_parent(tree: Tree, top: FolderId, id: FolderId, route: [Str]) -> Bool {
  parent = tree.above(id) else return true
  if not tree.is_within(parent, top) { return true }
  path = names_between(tree, top, parent)
  path.size == tree.folders[parent].depth - tree.folders[top].depth
    and follows(names_between(tree, top, id), route)
      == (follows(path, route)
        and route.size > 0
        and route[path.size % route.size] == tree.folders[id].name[..])
}

proof fn follows_one_more(tree: Tree, top: FolderId, id: FolderId, route: [Str]) {
  claim goes_on_from_parent(tree, top, id, route)

  if tree.above(id) is some(parent) and tree.is_within(parent, top) {
    within_is_deeper(tree, parent, top)
  }
}
