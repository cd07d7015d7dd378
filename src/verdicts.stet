// Decides which levels are redundant. It sees only what each level holds, and no names.

pub data Holdings {
  // An id for each of the level's own files that was compared. Equal ids mean identical bytes.
  // Those of the files that are skipped are in `skipped`, and the rest are in `contents`.
  contents: List<Int>,
  skipped: List<Int> = [],
  has_unchecked: Bool,
  // The level that this one is directly inside.
  outer: Size?,
}

pub type Verdict = kept | redundant

pub spec fn is_held_above(levels: [Holdings], number: Int, content: Int) -> Bool {
  any above in 0..min(number, levels.size) { levels[above].contents.has(content) }
}

spec fn is_kept_above(levels: [Holdings], verdicts: [Verdict], number: Int, content: Int) -> Bool {
  any above in 0..min(number, min(levels.size, verdicts.size)) {
    verdicts[above] is :kept and levels[above].contents.has(content)
  }
}

pub spec fn is_skipped_above(levels: [Holdings], number: Int, content: Int) -> Bool {
  any above in 0..min(number, levels.size) { levels[above].skipped.has(content) }
}

spec fn is_kept_skipped_above(
  levels: [Holdings],
  verdicts: [Verdict],
  number: Int,
  content: Int,
) -> Bool {
  any above in 0..min(number, min(levels.size, verdicts.size)) {
    verdicts[above] is :kept and levels[above].skipped.has(content)
  }
}

// Whether a level was read in full, and each of its files has a copy in a kept level above. Only a
// skipped file may have a skipped one as that copy.
pub spec fn is_covered(levels: [Holdings], verdicts: [Verdict], number: Int) -> Bool {
  level = levels.get(number) else return false
  not level.has_unchecked
    and (every content in level.contents { is_kept_above(levels, verdicts, number, content) })
    and every content in level.skipped {
      is_kept_above(levels, verdicts, number, content)
        or is_kept_skipped_above(levels, verdicts, number, content)
    }
}

// `levels` begins with the project itself, and goes from higher to lower.
pub fn judge(levels: [Holdings]) -> List<Verdict> {
  claim result.size == levels.size

  claim every number, verdict in result {
    if verdict is :redundant { number > 0 and is_covered(levels, result, number) }
  }

  // No level is kept without a reason.
  claim every number, level in levels {
    if result[number] is :kept {
      number == 0
        or level.has_unchecked
        or (any content in level.contents { not is_held_above(levels, number, content) })
        or any content in level.skipped {
          not is_held_above(levels, number, content)
            and not is_skipped_above(levels, number, content)
        }
    }
  }

  // The harm: throwing away every redundant level at once loses nothing.
  claim every level in levels {
    every content in level.contents {
      any number, verdict in result { verdict is :kept and levels[number].contents.has(content) }
    }
  }

  claim every level in levels {
    every content in level.skipped {
      any number, verdict in result {
        verdict is :kept
          and (levels[number].contents.has(content) or levels[number].skipped.has(content))
      }
    }
  }

  var verdicts = List<Verdict>(), saved = Set<Int>(), saved_skipped = Set<Int>()
  for number, level in levels {
    invariant verdicts.size == number
    invariant every content in saved { is_kept_above(levels, verdicts, number, content) }
    invariant every done in 0..number {
      every content in levels[done].contents { saved.has(content) }
    }

    invariant every content in saved_skipped {
      is_kept_skipped_above(levels, verdicts, number, content)
    }

    invariant every done in 0..number {
      every content in levels[done].skipped { saved.has(content) or saved_skipped.has(content) }
    }

    if number > 0
        and not level.has_unchecked
        and level.contents.all(each => saved.has(each))
        and level.skipped.all(each => saved.has(each) or saved_skipped.has(each)) {
      verdicts.push(:redundant)
    } else {
      verdicts.push(:kept)
      saved.extend(level.contents)
      saved_skipped.extend(level.skipped)
    }
  }

  verdicts
}

// Whether level `inner` is level `outer`, or is inside it at any depth.
pub spec fn is_within(levels: [Holdings], inner: Int, outer: Int) -> Bool {
  decreases max(inner, 0)

  if inner == outer { return true }
  0 <= inner < levels.size
    and levels[inner].outer is some(next)
    and next < inner
    and is_within(levels, next, outer)
}

// Says for each level whether its folder can be removed whole, with all the levels inside it.
pub fn find_removable(levels: [Holdings], verdicts: [Verdict]) -> List<Bool> {
  require verdicts.size == levels.size
  require every number, level in levels {
    if level.outer is some(outer) { outer < number }
  }

  claim result.size == levels.size

  // Removing such a folder takes no kept level with it.
  claim every outer, can_go in result {
    every inner, verdict in verdicts {
      if can_go and is_within(levels, inner, outer) { verdict is :redundant }
    }
  }

  // A redundant level is held back only by a level inside it that can't go.
  claim every outer, can_go in result {
    can_go
      or verdicts[outer] is :kept
      or any inner, level in levels { level.outer == outer and not result[inner] }
  }

  var can_go = verdicts.map(verdict => verdict is :redundant)
  for number, level in reverse levels {
    invariant every at in 0..levels.size {
      if can_go[at] { verdicts[at] is :redundant }
    }

    // Each level that's done has held back the one around it, if it had to.
    invariant every done in number..levels.size {
      if levels[done].outer is some(outer) and can_go[outer] { can_go[done] }
    }

    if not can_go[number] and level.outer is some(outer) { can_go[outer] = false }
  }

  prove every outer in 0..levels.size {
    every inner in 0..levels.size {
      if can_go[outer] and is_within(levels, inner, outer) { can_go[inner] }
    }
  } by {
    passes_inward(levels, can_go, inner, outer)
  }

  can_go
}

// What passes from each level to those directly inside it, passes to all that are inside it.
proof fn passes_inward(levels: [Holdings], marks: [Bool], inner: Int, outer: Int) {
  require marks.size == levels.size, 0 <= inner < levels.size, 0 <= outer < levels.size
  require every number, level in levels {
    if level.outer is some(next) and next < number and marks[next] { marks[number] }
  }

  claim if marks[outer] and is_within(levels, inner, outer) { marks[inner] }
  decreases inner

  if levels[inner].outer is some(next) and next < inner {
    passes_inward(levels, marks, next, outer)
  }
}
