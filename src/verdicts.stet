// Decides which levels are redundant. It sees only what each level holds, and no names.
import ./status { Held }

pub data Holdings {
  // The level's own files that were compared.
  files: List<Held>,
  has_unchecked: Bool,
  // The level that this one is directly inside.
  outer: Size?,
}

pub type Verdict = kept | redundant

pub spec fn Holdings.has_copy_of(self, file: Held) -> Bool {
  any own in @files { own.is_copy_of(file) }
}

pub spec fn has_copy_above(levels: [Holdings], number: Int, file: Held) -> Bool {
  any above in 0..min(number, levels.size) { levels[above].has_copy_of(file) }
}

spec fn has_kept_copy_above(
  levels: [Holdings],
  verdicts: [Verdict],
  number: Int,
  file: Held,
) -> Bool {
  any above in 0..min(number, min(levels.size, verdicts.size)) {
    verdicts[above] is :kept and levels[above].has_copy_of(file)
  }
}

// Whether a level was read in full, and each of its files has a copy in a kept level above.
pub spec fn is_covered(levels: [Holdings], verdicts: [Verdict], number: Int) -> Bool {
  level = levels.get(number) else return false
  not level.has_unchecked
    and every file in level.files { has_kept_copy_above(levels, verdicts, number, file) }
}

// `levels` begins with the project itself, and goes from higher to lower.
pub fn judge(levels: [Holdings]) -> List<Verdict> {
  claim result.size == levels.size

  claim every number, verdict in result {
    if verdict is :redundant { number > 0 and is_covered(levels, result, number) }
  }

  // No level is kept without a reason.
  claim every number, level in levels {
    if result[number] is :kept {
      number == 0
        or level.has_unchecked
        or any file in level.files { not has_copy_above(levels, number, file) }
    }
  }

  // The harm: throwing away every redundant level at once loses nothing.
  claim every level in levels {
    every file in level.files {
      any number, verdict in result { verdict is :kept and levels[number].has_copy_of(file) }
    }
  }

  var verdicts = List<Verdict>(), kept = Set<Held>()
  for number, level in levels {
    invariant verdicts.size == number
    invariant every file in kept { has_kept_copy_above(levels, verdicts, number, file) }
    invariant every done in 0..number {
      every file in levels[done].files {
        any each in kept { each.is_copy_of(file) }
      }
    }

    if number > 0 and not level.has_unchecked and level.files.all(file => file.has_copy_in(kept)) {
      verdicts.push(:redundant)
    } else {
      verdicts.push(:kept)
      kept.extend(level.files)
    }
  }

  verdicts
}

// Whether level `inner` is level `outer`, or is inside it at any depth.
pub spec fn is_within(levels: [Holdings], inner: Int, outer: Int) -> Bool {
  decreases max(inner, 0)

  if inner == outer { return true }
  0 <= inner < levels.size
    and levels[inner].outer is some(next)
    and next < inner
    and is_within(levels, next, outer)
}

// Says for each level whether its folder can be removed whole, with all the levels inside it.
pub fn find_removable(levels: [Holdings], verdicts: [Verdict]) -> List<Bool> {
  require verdicts.size == levels.size
  require every number, level in levels {
    if level.outer is some(outer) { outer < number }
  }

  claim result.size == levels.size

  // Removing such a folder takes no kept level with it.
  claim every outer, can_go in result {
    every inner, verdict in verdicts {
      if can_go and is_within(levels, inner, outer) { verdict is :redundant }
    }
  }

  // A redundant level is held back only by a level inside it that can't go.
  claim every outer, can_go in result {
    can_go
      or verdicts[outer] is :kept
      or any inner, level in levels { level.outer == outer and not result[inner] }
  }

  var can_go = verdicts.map(verdict => verdict is :redundant)
  for number, level in reverse levels {
    invariant every at in 0..levels.size {
      if can_go[at] { verdicts[at] is :redundant }
    }

    // Each level that's done has held back the one around it, if it had to.
    invariant every done in number..levels.size {
      if levels[done].outer is some(outer) and can_go[outer] { can_go[done] }
    }

    if not can_go[number] and level.outer is some(outer) { can_go[outer] = false }
  }

  prove every outer in 0..levels.size {
    every inner in 0..levels.size {
      if can_go[outer] and is_within(levels, inner, outer) { can_go[inner] }
    }
  } by {
    passes_inward(levels, can_go, inner, outer)
  }

  can_go
}

// What passes from each level to those directly inside it, passes to all that are inside it.
proof fn passes_inward(levels: [Holdings], marks: [Bool], inner: Int, outer: Int) {
  require marks.size == levels.size, 0 <= inner < levels.size, 0 <= outer < levels.size
  require every number, level in levels {
    if level.outer is some(next) and next < number and marks[next] { marks[number] }
  }

  claim if marks[outer] and is_within(levels, inner, outer) { marks[inner] }
  decreases inner

  if levels[inner].outer is some(next) and next < inner {
    passes_inward(levels, marks, next, outer)
  }
}
