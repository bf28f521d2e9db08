import test_tabs { css, open_tab, wait }
import ./steps { briefing, labels }

with test_tabs

test "choosing columns rearranges the narrow layout, and leaves the wide one alone" {
  tab = open_tab("/")
  tab.click("6 columns")
  expect labels(tab, "narrow") == [
    "Orders today: column 1, row 1, 3 × 2",
    "On time: column 4, row 1, 3 × 2",
    "Backlog: column 1, row 3, 3 × 2",
    "Pick time: column 4, row 3, 3 × 2",
    "Parcels per hour: column 1, row 5, 3 × 4",
    "Open incidents: column 4, row 5, 3 × 4",
    "Carriers: column 1, row 9, 3 × 4",
    "Daily orders: column 4, row 9, 3 × 4",
    "Dock traffic: column 1, row 13, 6 × 4",
  ]
  expect labels(tab, "wide") == briefing
}

test "both layouts number their tiles in reading order" {
  tab = open_tab("/")
  expect tab.texts(css("#wide h2")) == ["Wide 12 columns, 9 tiles"]
  expect tab.texts(css("#wide .order")).join(" ") == "1 2 3 4 5 6 7 8 9"
  expect tab.texts(css("#narrow .order")).join(" ") == "1 2 3 4 5 6 7 8 9"
}

test "too few columns can't be chosen, and the page says why" {
  tab = open_tab("/")
  expect tab.is_disabled("2 columns") and tab.is_enabled("3 columns")
  expect tab.is_visible("“Parcels per hour” and 3 more need 3 columns.")
}

test "tiles are drawn in the cells that their labels name" {
  tab = open_tab("/")
  tab.click("6 columns")
  wait(1s)
  for (pane, id, columns, rows, cells) in [
    ("wide", "tile-incidents", 12.0, 12.0, "7 2 5 4"),
    ("narrow", "narrow-volume", 6.0, 16.0, "3 8 3 4"),
  ] {
    grid = tab.bounding_box(css("#{pane} .grid"))
    box = tab.bounding_box(css("#{id}"))
    (column, row) = (grid.width / columns, grid.height / rows)
    measured = [
      (box.x - grid.x) / column,
      (box.y - grid.y) / row,
      box.width / column,
      box.height / row,
    ]
    expect measured.map(it => it.to_fixed(1)).join(" ").replace(".0", "") == cells
  }
}
