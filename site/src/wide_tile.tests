import test_tabs { css, open_tab }
import ./steps { narrow_place_of, place_of, tile_named }

with test_tabs

test "a wide tile is marked while it has settings, and its label names them" {
  tab = open_tab("/")
  expect tab.count(css(".mark")) == 0
  tab.click(tile_named("incidents"))
  tab.type("Narrow height", "5")
  expect narrow_place_of(tab, "incidents") == "column 1, row 9, 4 × 5"
  for (control, ending, mark) in [
    ("Full width", "full width, narrow height 5", ":not(.left-out)"),
    ("Wide only", "wide only, full width, narrow height 5", ".left-out"),
    ("Full width", "wide only, narrow height 5", ".left-out"),
    ("Wide only", "narrow height 5", ":not(.left-out)"),
  ] {
    tab.click(control)
    expect place_of(tab, "incidents") == "column 8, row 3, 5 × 4, locked, {ending}"
    expect tab.count(css(".mark")) == 1 and tab.is_visible(css("#tile-incidents .mark{mark}"))
  }

  tab.type("Narrow height", "Automatic")
  expect tab.count(css(".mark")) == 0
}
