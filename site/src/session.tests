import test_tabs { css, open_tab }
import ./steps { place_of, reopen_with, tile_named }

with test_tabs

test "the narrow layout keeps its columns through a drag, a drop, a lock and a removal" {
  tab = open_tab("/")
  tab.click("7 columns")
  tab.focus(tile_named("orders"))
  for key in ["right", "enter", "l", "l", "delete"] {
    tab.press(key)
    expect tab.texts(css("#narrow .segmented [aria-pressed=true]")) == ["7"]
  }
}

test "a tile can be locked in row 500, and below that the page says why it can't" {
  tab = open_tab("/")
  lines: List<Text> = [
    "orders at 1,498 size 3x2 min 2x2 locked",
    "staff at 1,500 size 3x2 min 2x2",
    "backlog at 4,499 size 3x2 min 2x2 locked",
    "returns at 4,501 size 3x2 min 2x2",
  ]
  reopen_with(tab, lines, narrow_columns: 2)
  for name in ["staff", "returns"] { tab.press_in(tile_named(name), "l") }
  expect tab.is_visible("A tile can't be locked below row 500.")
  tab.reload()
  expect place_of(tab, "staff") == "column 1, row 500, 3 × 2, locked"
  expect place_of(tab, "returns") == "column 4, row 501, 3 × 2"
}
