// Reads the sections of a printed report, for the tests of other modules.

// Returns a section's rows, with one space between words. A section that's left out has none.
pub fn rows_under(text: Str, title: Str) -> List<Text> {
  (_, some(rest)) = text.cut_text("\n{title}\n") else return []
  rest.cut_text("\n\n").0.lines().map(line => line.words().list().join(" "))
}

// The same for rows that begin with their levels. One such as "levels 2-4 …" is repeated for each.
pub fn rows_by_level(text: Str, title: Str) -> List<(Int, Text)> {
  var rows = List<(Int, Text)>()
  for row in rows_under(text, title) {
    words = row.words().list()
    ends = words[1].split('-').map(end => end.to_int() else panic("a level has a number"))
    for number in ends[0]..=ends[ends.size - 1] { rows.push((number, words[2..].join(" "))) }
  }

  rows
}
