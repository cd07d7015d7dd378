// Turns names and level numbers into text for the report.
import system
import unicode

// Spells a path so that it can't break a line or steer the terminal, and so that two different
// names never look the same because of it.
pub fn shown_path(names: [Str]) -> Text {
  var text = ""
  for at, name in names {
    if at > 0 { text.push('/') }

    // Most names are plain, and a report on many long routes has millions of them.
    if name.bytes.all(byte => byte is '!'..='~' and byte != '\\') {
      text.add(name)
      continue
    }

    (before, rest) = unicode.split_prefix_where(name, is_blank)
    (middle, after) = unicode.split_suffix_where(rest, is_blank)
    add_bytes(edit text, before)
    for char in middle.chars {
      if char == '\\' {
        text.add(`\\`)
      } else if char.is_unsafe_to_print() {
        add_bytes(edit text, system.raw_name_bytes("{char}"))
      } else {
        text.push_char(char)
      }
    }

    add_bytes(edit text, after)
  }

  text
}

// The same for a path that the system gave as text, which a link's target is.
pub fn shown(path: Str) -> Text { shown_path(path.split('/').list()) }

fn add_bytes(edit text: Text, bytes: [u8]) {
  for byte in bytes { text.add(`\x` + byte.hex(2)) }
}

// Whether a character shows as a gap, or as nothing.
fn is_blank(char: Char) -> Bool {
  match char {
    '\u{2800}' => true                                            // the empty Braille cell
    '\u{fe00}'..='\u{fe0f}' | '\u{e0020}'..='\u{e01ef}' => false  // These end emoji and flags.
    else => char.is_space() or unicode.is_default_ignorable(char)
  }
}

expect shown("hüll 1.txt") == "hüll 1.txt"
expect shown("a\nb\\") == `a\x0ab\\`
expect shown(system.decode_file_name([0x1b, 0xff])) == `\x1b\xff`

// Words a rising list of level numbers, joining those that follow one another.
pub fn levels(numbers: [Size]) -> Text {
  var runs = List<Text>(), start = 0
  for at, number in numbers {
    if numbers.get(at + 1) == number + 1 { continue }
    runs.push(if start == at { "{number}" } else { "{numbers[start]}-{number}" })
    start = at + 1
  }

  "{if numbers.size == 1 { "level" } else { "levels" }} {runs.join(", ")}"
}

expect levels([4]) == "level 4"
expect levels([0, 1, 2, 5, 7, 8]) == "levels 0-2, 5, 7-8"

pub fn counted(count: Int, one: Str, many: Str) -> Text {
  "{count.with_commas()} {if count == 1 { one } else { many }}"
}
