// Compares --skip with a plain model, which works on whole paths and whole contents.
import server/scenarios { run_command }
import ../main { with_ship }
import ../nesting { find_levels }
import ../samples { Branch, branching_nest, tops_of, tree_of }
import ../sections { rows_under }
import ./helpers { Material, Route, expect_nothing_lost, files_below }

table Spot   | path: Str {
  hull       | "hull"
  build_hull | "build/hull"
  deep       | "parts/build/x/keel"
  cache      | "parts/cache"
}

type SkippedName = build | cache | parts | hull | daily | may

// What a level has at each Spot.
type Stock = [Material?; 4]
type Stocks = List<Branch<Route, Stock>> where 1 <= it.size <= 5

// Each level has enough of the same files to be recognized.
fn texts_of(stock: Stock) -> Map<Text, Text> {
  var texts = Map.of(["a", "b", "c", "d", "e", "f"], name => ("{name}", "{name}"))
  for spot in Spot.all {
    if stock[Int(spot)] is some(material) { texts[spot.path] = material.name }
  }

  texts
}

data ModelFile { level: Int, path: Text, text: Text, is_skipped: Bool }

fn ModelFile.is_copy_of(self, file: ModelFile) -> Bool {
  @text == file.text and (file.is_skipped or not @is_skipped)
}

test "with any names skipped, a survey and a rescue match a plain model" (
  top: Stock,
  copies: Stocks,
  skipped: List<SkippedName>,
) with scenarios {
  stocks = branching_nest(top, copies, route => route.name)
  words = stocks
    .map((at, stock) => texts_of(stock).map((path, text) => "{at}{path}={text}").join(" "))
    .join(" ")

  // The levels have the numbers that they'd have with nothing skipped.
  tops = tops_of(find_levels(tree_of(words)).levels)
  expect tops.sorted() == stocks.keys().sorted()

  var files = List<ModelFile>()
  for level, at in tops {
    texts = texts_of(stocks[at])
    for path in texts.keys().sorted() {
      is_skipped = skipped.any(each => path.split('/').has(each.name))
      files.push(ModelFile { level, path, text: texts[path], is_skipped })
    }
  }

  uncopied = files.filter(file => {
    file.level > 0 and not files.any(other => other.level < file.level and other.is_copy_of(file))
  })

  work = uncopied.filter(file => not file.is_skipped)
  kept = Set.of(uncopied.map(file => file.level))
  only_in_project = files.filter(file => {
    not file.is_skipped and files.all(other => other.level == 0 or not other.is_copy_of(file))
  })

  paths = Set.of(files.filter(file => not file.is_skipped).map(file => file.path))
  with_versions = paths.keys().filter(path => {
    files.any(
      file => file.path == path and not files.any(own => {
        own.level == 0 and own.path == path and own.text == file.text
      })
    )
  })

  stranded = files.filter(file => {
    not files.any(other => (other.level == 0 or work.has(other)) and other.is_copy_of(file))
  })

  advised = tops.filter(at => at.count("/") == 1).map(at => {
    is_needed = stranded.any(file => tops[file.level].starts_with(at))
    "{at.trim_suffix("/")} {if is_needed { "keep: only skipped files aren't rescued" } else { "safe to remove, with all that's inside" }}"
  })

  options = skipped.map(each => "--skip {each}").join(" ")
  with_ship(words, () => {
    (plain, text) = (run_command("ship").stdout, run_command("ship {options}").stdout)
    expect text.lines()[0] == plain.lines()[0]
    expect rows_under(text, "Nesting") == rows_under(plain, "Nesting")
    expect text.contains(": {tops.size - 1 - kept.size} redundant, {kept.size} to keep.")
    expect rows_under(text, "Work with no copy higher up")
        .map(row => "{row.words().list()[1]} {row.cut_last(' ').1 else ""}")
      == (only_in_project + work).map(file => "{file.level} {file.path}")
    expect text.lines().filter_map(line => "{try line.strip_prefix("Versions of ")}")
      == with_versions.sorted()
    expect text.contains("\n{paths.size - with_versions.size} files have no version but")

    result = run_command("ship {options} --rescue saved")
    expect result.exit_code == 0 and not result.stdout.contains("Not rescued")
    expect files_below("saved/")
      == Map.of(work, file => ("level-{file.level}/{file.path}", file.text))
    expect rows_under(result.stdout, "After the rescue") == advised
    expect_nothing_lost(result.stdout)
  })
}
