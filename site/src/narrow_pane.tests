import test_tabs { BrowserTab, css, open_tab, wait }
import ./steps { briefing, labels, load, narrow_place_of, tile_named }

with test_tabs

test "choosing columns rearranges the narrow layout, and leaves the wide one alone" {
  tab = open_tab("/")
  tab.click("6 columns")
  expect labels(tab, "narrow") == [
    "Orders today: column 1, row 1, 3 × 2",
    "On time: column 4, row 1, 3 × 2",
    "Backlog: column 1, row 3, 3 × 2",
    "Pick time: column 4, row 3, 3 × 2",
    "Parcels per hour: column 1, row 5, 3 × 4",
    "Open incidents: column 4, row 5, 3 × 4",
    "Carriers: column 1, row 9, 3 × 4",
    "Daily orders: column 4, row 9, 3 × 4",
    "Dock traffic: column 1, row 13, 6 × 4",
  ]
  expect labels(tab, "wide") == briefing
}

test "both layouts number their tiles in reading order" {
  tab = open_tab("/")
  expect tab.texts(css("#wide h2")) == ["Wide 12 columns, 9 tiles"]
  expect tab.texts(css("#wide .order")).join(" ") == "1 2 3 4 5 6 7 8 9"
  expect tab.texts(css("#narrow .order")).join(" ") == "1 2 3 4 5 6 7 8 9"
}

test "too few columns can't be chosen, and the page says why" {
  tab = open_tab("/")
  expect tab.is_disabled("2 columns") and tab.is_enabled("3 columns")
  expect tab.is_visible("“Parcels per hour” and 3 more need 3 columns.")
}

test "tiles are drawn in the cells that their labels name" {
  tab = open_tab("/")
  tab.click("6 columns")
  wait(1s)
  for (pane, id, columns, rows, cells) in [
    ("wide", "tile-incidents", 12.0, 12.0, "7 2 5 4"),
    ("narrow", "narrow-volume", 6.0, 16.0, "3 8 3 4"),
  ] {
    grid = tab.bounding_box(css("#{pane} .grid"))
    box = tab.bounding_box(css("#{id}"))
    (column, row) = (grid.width / columns, grid.height / rows)
    measured = [
      (box.x - grid.x) / column,
      (box.y - grid.y) / row,
      box.width / column,
      box.height / row,
    ]
    expect measured.map(it => it.to_fixed(1)).join(" ").replace(".0", "") == cells
  }
}

test "a narrow tile can be clicked and made full width, which a drag's preview obeys" {
  tab = open_tab("/")
  for control in [css("#narrow-on_time"), "Full width"] { tab.click(control) }
  counters = ["orders", "on_time", "backlog", "pick_time"]
  expect counters.map(name => narrow_place_of(tab, name)) == [
    "column 1, row 1, 4 × 2",
    "column 1, row 3, 4 × 2",
    "column 1, row 5, 2 × 2",
    "column 3, row 5, 2 × 2",
  ]
  tailored = labels(tab, "narrow")

  tab.focus(tile_named("orders"))
  for _ in 0..3 { tab.press("right") }
  expect counters.map(name => narrow_place_of(tab, name)) == [
    "column 1, row 3, 2 × 2",
    "column 1, row 1, 4 × 2",
    "column 3, row 3, 2 × 2",
    "column 1, row 5, 4 × 2",
  ]
  tab.press("escape")
  expect labels(tab, "narrow") == tailored
}

fn leave_out(tab: BrowserTab, names: [Text]) {
  for name in names {
    tab.press_in(tile_named(name), "enter")
    tab.click("Wide only")
  }
}

fn wide_places(tab: BrowserTab) -> List<Text> {
  labels(tab, "wide").map(label => label.replace(", wide only", ""))
}

const six: List<Text> = ["stock", "docks", "capacity", "volume", "delays", "depots"]

test "the pane gives its size and lists the wide-only tiles, and the rest keep their numbers" {
  set_time_limit(120s)
  tab = open_tab("/")
  for control in ["Start from", "Control room"] { tab.click(control) }
  expect tab.texts(css("#narrow-size, #left-out")) == ["15 of 15 tiles, 46 rows"]
  wide = wide_places(tab)
  leave_out(tab, six)
  expect wide_places(tab) == wide
  expect tab.texts(css("#narrow-size")) == ["9 of 15 tiles, 22 rows"]
  expect tab.texts(css("#left-out button"))
    == ["Storage", "Dock traffic", "Causes of delay", "Depots", "Daily orders", "Low stock"]
  expect narrow_place_of(tab, "incidents") == "column 1, row 11, 4 × 5"
  expect tab.texts(css("#narrow-incidents .order")) == ["8"]

  leave_out(tab, ["orders"])
  expect labels(tab, "narrow")[..3] == [
    "Parcels per hour: column 1, row 1, 4 × 4",
    "Backlog: column 1, row 5, 2 × 2",
    "On time: column 3, row 5, 2 × 2",
  ]
}

test "a wide-only tile allows fewer columns, and bringing it back widens them in the same step" {
  set_time_limit(120s)
  tab = open_tab("/")
  for control in ["Start from", "Control room"] { tab.click(control) }
  leave_out(tab, six)
  expect tab.is_disabled("2 columns")
  tab.click("3 columns")
  expect tab.texts(css("#narrow-size")) == ["9 of 15 tiles, 27 rows"]
  tab.click("Bring back Low stock")
  expect tab.is_visible("The narrow layout now has 4 columns, so that this tile fits.")
  expect narrow_place_of(tab, "stock") == "column 1, row 23, 4 × 4"

  tab.click("Undo")
  expect tab.texts(css("#narrow [aria-pressed=true]")) == ["3"]
  expect tab.is_visible("Bring back Low stock")
  expect tab.texts(css("#news")) == [
    "Undone. Low stock: wide only, not full width, narrow height automatic. The narrow layout has 3 columns.",
  ]
}

test "every tile can be left out, and saved and loaded that way" {
  set_time_limit(120s)
  tab = open_tab("/")
  for control in ["Start from", "At a glance"] { tab.click(control) }
  wide = wide_places(tab)
  leave_out(tab, ["orders", "on_time", "backlog", "carriers", "capacity", "pick_time", "staff"])
  expect wide_places(tab) == wide and tab.count(css("#left-out button")) == 7
  expect tab.texts(css("#narrow-size, #screen"))
    == ["0 of 7 tiles, 0 rows", "Every tile is left out. Bring one back from the list above."]

  for control in ["Save", "Download", "Close", "Start from", "Blank grid"] { tab.click(control) }
  expect tab.texts(css("#screen")) == ["Tiles that you add will show up here too."]
  load(tab, tab.downloads()[0].text())
  expect wide_places(tab) == wide and tab.count(css("#left-out button")) == 7
}

test "the keys bring tiles back one after another, and never lose the focus" {
  tab = open_tab("/")
  leave_out(tab, ["orders", "backlog", "docks"])
  tab.focus("Bring back Backlog")
  for next in ["Bring back Dock traffic", "Bring back Orders today", "Narrow preview"] {
    tab.press("enter")
    expect tab.is_focused(next)
  }

  expect tab.texts(css("#news"))
    == ["Orders today: in both layouts, not full width, narrow height automatic."]
}

test "a tile that the keys hold is dropped, and not lost, when another is brought back" {
  tab = open_tab("/")
  leave_out(tab, ["docks"])
  tab.press_in(tile_named("orders"), "shift+left")
  tab.click("Bring back Dock traffic")
  expect labels(tab, "wide") == ["Orders today: column 1, row 1, 2 × 2"] + briefing[1..]
}

test "the controls show the settings of whichever narrow tile was clicked last" {
  tab = open_tab("/")
  for control in [css("#narrow-orders"), "Full width"] { tab.click(control) }
  tab.type("Narrow height", "2")
  for (name, height) in [("throughput", "Automatic"), ("orders", "2")] {
    tab.click(css("#narrow-{name} h3"))
    expect tab.texts(css("#dock option:checked")) == [height]
    expect tab.is_checked("Full width") == (name == "orders")
  }
}
