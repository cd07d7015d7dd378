table Piece     | chars: Str  | is_blank: Bool {
  letter        | "ü"         | false
  heart         | "❤\u{fe0f}" | false
  backslash     | `\x20`      | false
  space         | " "         | true
  no_break      | "\u{a0}"    | true
  wide          | "\u{3000}"  | true
  zero_width    | "\u{200b}"  | true
  hangul_filler | "\u{3164}"  | true
  braille_blank | "\u{2800}"  | true
}

fn spelled(name: [Piece]) -> Text {
  var text = ""
  for at, piece in name {
    if name[..at + 1].all(each => each.is_blank) or name[at..].all(each => each.is_blank) {
      for byte in piece.chars.bytes { text += `\x` + byte.hex(2) }
    } else {
      text += piece.chars.replace(`\`, `\\`)
    }
  }

  text
}

test "the blanks at either end of each name in a path are spelled out, and no others" (
  names: List<List<Piece>>,
) {
  path = names.map(name => name.map(piece => piece.chars).join("")).join("/")
  expect shown(path) == names.map(name => spelled(name)).join("/")
}

test "names that differ by blanks at either end never look the same" {
  blanks: List<Str> = [""] + Piece.all.filter(piece => piece.is_blank).map(piece => piece.chars)
  var looks = Set<Text>()
  for before in blanks {
    for after in blanks {
      var visible = shown("{before}old{after}")
      for blank in blanks[1..] { visible = visible.replace(blank, "") }
      looks.add(visible)
    }
  }

  expect looks.size == blanks.size * blanks.size
}
