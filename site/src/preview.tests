import test_tabs { css, open_blank_tab, open_tab, wait }
import ./steps { briefing, labels, narrow_place, tile_named }

with test_tabs

test "choosing columns rearranges the narrow layout, and leaves the wide one alone" {
  tab = open_tab("/")
  tab.click("6 columns")
  expect labels(tab, "narrow") == [
    "Orders today: column 1, row 1, 3 × 2",
    "On time: column 4, row 1, 3 × 2",
    "Backlog: column 1, row 3, 3 × 2",
    "Pick time: column 4, row 3, 3 × 2",
    "Parcels per hour: column 1, row 5, 3 × 4",
    "Open incidents: column 4, row 5, 3 × 4",
    "Carriers: column 1, row 9, 3 × 4",
    "Daily orders: column 4, row 9, 3 × 4",
    "Dock traffic: column 1, row 13, 6 × 4",
  ]
  expect labels(tab, "wide") == briefing
}

test "both layouts number their tiles in reading order" {
  tab = open_tab("/")
  expect tab.texts(css("#wide h2")) == ["Wide 12 columns, 9 tiles"]
  expect tab.texts(css("#wide .order")).join(" ") == "1 2 3 4 5 6 7 8 9"
  expect tab.texts(css("#narrow .order")).join(" ") == "1 2 3 4 5 6 7 8 9"
}

test "too few columns can't be chosen, and the page says why" {
  tab = open_tab("/")
  expect tab.is_disabled("2 columns") and tab.is_enabled("3 columns")
  expect tab.is_visible("“Parcels per hour” and 3 more need 3 columns.")
}

test "tiles are drawn in the cells that their labels name" {
  tab = open_tab("/")
  tab.click("6 columns")
  wait(1s)
  for (pane, id, columns, rows, cells) in [
    ("wide", "tile-incidents", 12.0, 12.0, "7 2 5 4"),
    ("narrow", "narrow-volume", 6.0, 16.0, "3 8 3 4"),
  ] {
    grid = tab.bounding_box(css("#{pane} .grid"))
    box = tab.bounding_box(css("#{id}"))
    (column, row) = (grid.width / columns, grid.height / rows)
    measured = [
      (box.x - grid.x) / column,
      (box.y - grid.y) / row,
      box.width / column,
      box.height / row,
    ]
    expect measured.map(it => it.to_fixed(1)).join(" ").replace(".0", "") == cells
  }
}

test "a narrow tile can be clicked and made full width, which a drag's preview obeys" {
  tab = open_tab("/")
  for control in [css("#narrow-on_time"), "Full width"] { tab.click(control) }
  counters = ["orders", "on_time", "backlog", "pick_time"]
  expect counters.map(name => narrow_place(tab, name))
    == ["1,1 4 × 2", "1,3 4 × 2", "1,5 2 × 2", "3,5 2 × 2"]
  tailored = labels(tab, "narrow")

  tab.focus(tile_named("orders"))
  for _ in 0..3 { tab.press("right") }
  expect counters.map(name => narrow_place(tab, name))
    == ["1,3 2 × 2", "1,1 4 × 2", "3,3 2 × 2", "1,5 4 × 2"]
  tab.press("escape")
  expect labels(tab, "narrow") == tailored
}

test "on a phone, the last narrow tile can be tapped, and scrolled clear of its controls" {
  tab = open_blank_tab()
  tab.add_touch_screen()
  tab.resize(390, 740)
  tab.visit("/")
  tab.tap(css("#narrow-docks"))
  expect tab.texts(css("#dock strong")) == ["Dock traffic"]
  tab.scroll_by(css("html"), 0.0, 5000.0)
  wait(500ms)
  last = tab.bounding_box(css("#narrow-docks"))
  expect last.y + last.height <= tab.bounding_box(css("#dock")).y
}
