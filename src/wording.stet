// Turns names and level numbers into text for the report.
import system

// Spells a name or a path so that it can't break a line or steer the terminal, and so that two
// different names never look the same because of it.
pub fn shown(name: Str) -> Text {
  var text = ""
  for char in name.chars {
    if char == '\\' {
      text.add(`\\`)
    } else if char.is_unsafe_to_print() {
      for byte in system.raw_name_bytes("{char}") { text.add(`\x` + byte.hex(2)) }
    } else {
      text.push_char(char)
    }
  }

  text
}

expect shown("hüll 1.txt") == "hüll 1.txt"
expect shown("a\nb\\") == `a\x0ab\\`
expect shown(system.decode_file_name([0x1b, 0xff])) == `\x1b\xff`

// Words a rising list of level numbers, joining those that follow one another.
pub fn levels(numbers: [Size]) -> Text {
  var runs = List<Text>(), start = 0
  for at, number in numbers {
    if numbers.get(at + 1) == number + 1 { continue }
    runs.push(if start == at { "{number}" } else { "{numbers[start]}-{number}" })
    start = at + 1
  }

  "{if numbers.size == 1 { "level" } else { "levels" }} {runs.join(", ")}"
}

expect levels([4]) == "level 4"
expect levels([0, 1, 2, 5, 7, 8]) == "levels 0-2, 5, 7-8"

pub fn counted(count: Int, one: Str, many: Str) -> Text {
  "{count.with_commas()} {if count == 1 { one } else { many }}"
}
