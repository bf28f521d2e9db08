import ./edits { Edit, Extent, Recipe, layout_after, longest_layout }
import ./pictures { doubled, layout_of, picture }

test "the text has both layouts, in reading order" {
  lines = write(Dashboard(layout_of(doubled(["bbbAAAAAAAAA"])), 4)).lines().map(line => copy line)
  expect lines.filter(line => not line.starts_with("#")) == [
    "wide 12 columns",
    "  on_time     at 1,1    size 3x2    min 2x2",
    "  orders      at 4,1    size 9x2    min 2x2  locked",
    "",
    "narrow 4 columns",
    "  on_time     at 1,1    size 4x2",
    "  orders      at 1,3    size 4x2",
  ]
}

fn expect_reads_back(dashboard: Dashboard) {
  expect read(write(dashboard)) == Reading { dashboard, closed_gaps: false, redid_narrow: false }

  // Load works the narrow places out again, so it wouldn't notice if they were left out.
  listed = write(dashboard).cut_text("\nnarrow").1 else ""
  for metric, tile in dashboard.narrow() {
    Area { x, y, width, height } = tile.area
    expect listed.words()
      .list()
      .join(" ")
      .contains("{metric.name} at {x + 1},{y + 1} size {width}x{height}")
  }
}

test "any dashboard reads back exactly" (changes: List<Edit>, columns: NarrowColumns) {
  expect_reads_back(Dashboard(layout_after(changes), columns))
}

test "a dashboard of any tiles at any sizes reads back exactly" (
  recipe: Recipe,
  columns: NarrowColumns,
) {
  expect_reads_back(Dashboard(recipe.layout(), columns))
}

test "the emptiest and the longest dashboards read back exactly" {
  expect_reads_back(Dashboard(Layout(), 2))
  longest = Dashboard(longest_layout(), 8)
  expect write(longest).contains("  orders      at 1,500  size 12x12  min 8x8  locked\n")
  expect write(longest).contains("  stock       at 1,668  size 12x12  min 8x8\n")
  expect_reads_back(longest)
}

test "text that's written by hand has its gaps closed, and says so" {
  reading = read(
    "\u{feff}Wide 12 columns\r\n\torders at 2,9999 size 2x2 min 2x2 # mine\r\nnarrow 3 columns\r\norders at 1,1 size 2x2"
  )
  expect picture(reading.dashboard.wide.tiles) == [".aa", ".aa"]
  expect reading.closed_gaps and reading.redid_narrow
}

test "a tile can't be locked so far down that its text wouldn't load" {
  text = "wide 12 columns\norders at 1,500 size 2x2 min 2x2 locked\nstaff at 1,502 size 2x2 min 2x2\nnarrow 2 columns"
  var wide = read(text).dashboard.wide
  wide.lock(:staff)
  expect read(write(Dashboard(wide, 2))).dashboard.wide == wide
}

test "saved text that's cut off anywhere is refused, or still gives the whole dashboard" {
  dashboard = Dashboard(layout_of(doubled(["bbbAAAAAAAAA", "cccccccccccc", "DD"])), 4)
  text = write(dashboard)
  for size in 0..text.size {
    start = text.first_bytes(size)
    loaded = read(start).dashboard catch _ { continue }
    expect loaded == dashboard
  }
}

fn complaint(text: Str) -> Text {
  _ = read(text) catch mistake { return "{mistake.line else 0}: {mistake.message}" }
  "none"
}

// The line becomes the third of a layout that's otherwise sound.
fn about(line: Str) -> Text {
  complaint("wide 12 columns\norders at 1,1 size 3x2 min 2x2\n{line}\nnarrow 3 columns")
}

expect about("staff at 4,1 size 9x12 min 3x8") == "none"
expect about("staff at 3,2 size 2x2 min 2x2") == "3: “staff” overlaps “orders”."
expect about("staff at 12,1 size 2x2 min 2x2") == "3: “staff” runs past column 12."
expect about("staff at 4,1 size 2x13 min 2x2") == "3: “staff” is more than 12 rows high."
expect about("staff at 4,1 size 3x2 min 2x3") == "3: “staff” is smaller than its minimum."
expect about("staff at 4,1 size 3x2 min 1x2") == "3: A minimum is from 2x2 to 8x8."
expect about("staff at 4,1 size 4x2 min 4x2") == "4: “staff” needs at least 4 columns."
expect about("orders at 4,1 size 2x2 min 2x2") == "3: “orders” is listed twice."
expect about("wide 12 columns") == "3: A second layout begins here. Keep just one."
expect about("narrow 9 columns") == "3: The narrow layout has from 2 to 8 columns."
expect about("staff at 1,501 size 2x2 min 2x2 locked").contains("can't be locked below row 500")
expect about("weather at 4,1 size 2x2 min 2x2").starts_with("3: There's no tile called “weather”.")

expect about("staff at {each("0,1", "4.5,1", "4,-1", "4,99999999999999999999")} size 2x2 min 2x2")
  .starts_with("3: A place")

expect about("staff at 4,1 size 2x2 locked").starts_with("3: A wide tile is written as")
expect about("staff at 4,1 size 2x2 min 2x2 lockd").starts_with("3: “lockd” isn't one of locked,")
expect complaint("").starts_with("0: There's no layout here.")
expect complaint("\n[1, 2]").starts_with("2: A layout begins with")
expect complaint("wide 12 columns\norders at 1,1 size 3x2 min 2x2").ends_with("It may be cut off.")
expect about("staff at 4,1 size 2 min 2x2").starts_with("3: A size is two whole numbers")
expect about("narrow four columns") == "3: The narrow layout has from 2 to 8 columns."
expect about("narrow 3 columns\norders at 1,1").starts_with("4: A narrow tile is written as")

// Unicode's space separators, and then the other white space that doesn't end a line.
const spaces = " \u{a0}\u{1680}\u{2000}\u{2001}\u{2002}\u{2003}\u{2004}\u{2005}\u{2006}\u{2007}"
  + "\u{2008}\u{2009}\u{200a}\u{202f}\u{205f}\u{3000}\t\u{b}\u{c}\u{85}\u{2028}\u{2029}"

test "the kind of space never changes what's loaded, or what's complained of" (
  recipe: Recipe,
  stray_spaces: List<u16>,
  choices: List<u8>,
) {
  var plain = write(Dashboard(recipe.layout(), 4))
  for stray in stray_spaces {
    at = Int(stray) % plain.size
    plain = "{plain.first_bytes(at)} {plain.last_bytes(plain.size - at)}"
  }

  kinds = spaces.char_list()
  var mixed = ""
  for i, c in plain.char_list() {
    choice = if choices.is_empty() { i } else { Int(choices[i % choices.size]) }
    mixed.push_char(if c == ' ' { kinds[choice % kinds.size] } else { c })
  }

  expect complaint(mixed) == complaint(plain)
  if complaint(plain) == "none" { expect read(mixed) == read(plain) }
}

// A line is a tile's own narrow place, unless it's given another or isn't on the dashboard.
test "the narrow layout is said to be redone just if some line differs from it" (
  changes: List<Edit>,
  lines: List<(Metric, (Extent, Extent)?)>,
) {
  dashboard = Dashboard(layout_after(changes), 4)
  narrow = dashboard.narrow()
  (head, some(saved_lines)) =
    write(dashboard).cut_last_text("columns\n") else panic("it has a heading")
  var added = "", differs = false
  for (metric, moved_to) in lines {
    var area = narrow.get(metric)?.area else Area(0, 0, 2, 2)
    if moved_to is some((column, row)) { area = Area { ..area, x: column - 1, y: row - 1 } }
    added.add("{metric.name} at {area.x + 1},{area.y + 1} size {area.width}x{area.height}\n")
    differs = differs or narrow.get(metric)?.area != area
  }

  for listed in [added, added + saved_lines, saved_lines + added] {
    expect read("{head}columns\n{listed}")
      == Reading { dashboard, closed_gaps: false, redid_narrow: differs }
  }
}

test "the lock and the settings load in any order, and are saved in one" {
  var unused: List<Text> = ["locked", "wide-only", "Full-Width", "narrow-height 5"], ending = ""
  while not unused.is_empty() { ending.add(" {unused.remove(each(0..unused.size))}") }
  loaded = read("wide 12 columns\nstock at 7,1 size 6x4 min 4x3{ending}\nnarrow 4 columns")
  expect write(loaded.dashboard).lines()[2]
    == "  stock       at 7,1    size 6x4    min 4x3  locked wide-only full-width narrow-height 5"
}

fn about_ending(ending: Str) -> Text { about("staff at 4,1 size 2x4 min 2x3 {ending}") }

expect about_ending("narrow-height {each(3, 12)}") == "none"

expect about_ending("narrow-height {each("", "2", "13", "-4", "4.5", "locked", "# 4")}")
  == "3: “narrow-height” needs a number from 3 to 12 for this tile."

expect about_ending("narrow-height 4 4").starts_with("3: “4” isn't one of")

test "a word that's repeated is refused" {
  part = each("locked", "wide-only", "full-width", "narrow-height 4")
  expect about_ending("locked wide-only full-width narrow-height 4 {part}")
    == "3: “{part.cut(' ').0}” is given twice."
}

const tailored = """
  wide 12 columns
  orders at 1,1 size 3x2 min 2x2 narrow-height 3
  on_time at 4,1 size 3x2 min 2x2
  stock at 7,1 size 6x4 min 4x3 narrow-height 5 wide-only locked full-width
  narrow 2 columns
  """

test "a wide-only tile needs no narrow columns, and gets no narrow line" {
  expect write(read(tailored).dashboard).cut_text("\nnarrow 2 columns\n").1
    == "  orders      at 1,1    size 2x3\n  on_time     at 1,4    size 2x2\n"
  expect complaint(tailored.replace("wide-only", "")) == "5: “stock” needs at least 4 columns."
}

test "a narrow line doesn't bring a tile back, and a missing one doesn't leave it out" {
  reading = read(tailored)
  expect not reading.redid_narrow
  expect read("{tailored}\norders at 1,1 size 2x3") == reading
  expect read("{tailored}\nstock at 1,6 size 2x5") == Reading { ..reading, redid_narrow: true }
}
