import ./edits { Edit, Recipe, layout_after }
import ./pictures { doubled, expect_sound, layout_of, picture }
import ./tile { Settings }

// `settings` are for "a", "b" and so on.
fn narrowed(rows: [Text], columns: Int, settings: [Settings] = []) -> List<Text> {
  var layout = layout_of(rows)
  for i, its in settings { layout.tailor(Metric.all[i], its) }
  if layout.tiles.any((_, tile) => tile.min_width > columns) { panic("too few columns") }
  picture(reflow(layout, columns))
}

test "tiles keep their share of the width where they can, and wrap where they can't" {
  wide = doubled(["aaaaaaaaabbb", "ccccccdddddd"])
  expect narrowed(wide, 8) == doubled(["aaaaaabb", "ccccdddd"])
  expect narrowed(wide, 4) == doubled(["aaaa", "bbcc", "dddd"])
}

test "four counters wrap as two and two" {
  expect narrowed(doubled(["dddcccbbbaaa"]), 6) == doubled(["dddccc", "bbbaaa"])
}

test "a short tile is stretched to its neighbor's height, but not to twice its own" {
  expect narrowed(["aabb", "aabb", "aa"], 4) == ["aabb", "aabb", "aabb"]
  expect narrowed(doubled(["aabb", "aacc"]), 4) == doubled(["aaaa", "aaaa", "bbcc"])
}

test "a locked tile takes its turn in the reading order, and leaves no gap" {
  expect narrowed(doubled(["....bb", "", "AA"]), 2) == doubled(["bb", "aa"])
}

test "the tiles on either side of a wide-only one close up" {
  wide_only = Settings { is_wide_only: true, is_full_width: true, narrow_height: 9 }
  expect narrowed(doubled(["bbaacc"]), 4, [wide_only]) == doubled(["bbcc"])
  expect narrowed(doubled(["aa"]), 4, [wide_only]).is_empty()
}

test "a full-width tile has its rows to itself" {
  expect narrowed(doubled(["bbaaccdd"]), 4, [Settings { is_full_width: true }])
    == doubled(["bbbb", "aaaa", "ccdd"])
}

test "an automatic tile stretches to a set height, but one that's set never stretches" {
  (two, three) = (Settings { narrow_height: 2 }, Settings { narrow_height: 3 })
  expect narrowed(doubled(["aabb"]), 4, [three]) == ["aabb", "aabb", "aabb"]
  expect narrowed(doubled(["bbaa"]), 4, [three]) == ["bbaa", "bbaa", "bbaa"]
  expect narrowed(doubled(["aabb"]), 4, [three, three]) == ["aabb", "aabb", "aabb"]
  expect narrowed(doubled(["aabb"]), 4, [three, two]) == ["aaaa", "aaaa", "aaaa", "bbbb", "bbbb"]
  expect narrowed(["aabb", "aabb", "aabb"], 4, [two]) == ["aaaa", "aaaa", "bbbb", "bbbb", "bbbb"]
}

expect narrowed([], 2).is_empty()

// The letters in the order that an eye would meet them.
fn letters_as_read(tiles: Tiles) -> List<u8> {
  var letters = List<u8>()
  for letter in picture(tiles).join("").lower_ascii().bytes {
    if letter != '.' and not letters.has(letter) { letters.push(letter) }
  }

  letters
}

fn expect_narrows_well(wide: Layout) {
  shown = wide.tiles.filter((_, tile) => not tile.settings.is_wide_only)
  for columns in 2..=8 {
    if shown.any((_, tile) => tile.min_width > columns) { continue }
    narrow = reflow(wide, columns)
    expect_sound(narrow, columns)
    expect letters_as_read(narrow) == letters_as_read(shown)
    expect picture(narrow).all(row => row.size == columns and not row.has('.'))
  }
}

test "a narrow layout reads as the wide one does, and has no empty cell" (changes: List<Edit>) {
  expect_narrows_well(layout_after(changes))
}

test "a layout of any tiles at any sizes narrows as well" (recipe: Recipe) {
  expect_narrows_well(recipe.layout())
}
