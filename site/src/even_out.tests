import test_tabs { BrowserTab, css, open_tab, wait }
import ./steps {
  briefing, dashboard_text, labels, load, narrow_place_of, open_touch_tab, place_of, tile_named,
}

with test_tabs

const nothing_changed = "Nothing changed. This row is already as even as locks and minimums allow."

fn even_out(tab: BrowserTab, name: Str) {
  for control in [tile_named(name), "Even out row"] { tab.click(control) }
}

test "three counters fill the hole that a fourth left, in one step that the browser keeps" {
  set_time_limit(120s)
  tab = open_tab("/")
  for control in [tile_named("pick_time"), "Remove"] { tab.click(control) }
  narrow = labels(tab, "narrow")
  even_out(tab, "on_time")
  counters: List<Text> = [
    "Orders today: column 1, row 1, 4 × 2",
    "On time: column 5, row 1, 4 × 2",
    "Backlog: column 9, row 1, 4 × 2",
  ]
  expect labels(tab, "wide") == counters + briefing[4..]
  expect tab.texts(css("#wide .selected h3")) == ["On time"] and tab.is_focused("Even out row")
  expect tab.texts(css("#news")) == ["Evened out the row. {counters.join(". ")}."]
  expect not tab.is_visible(nothing_changed)

  tab.click("Undo")
  expect labels(tab, "wide") == briefing[..3] + briefing[4..] and labels(tab, "narrow") == narrow
  tab.click("Redo")
  expect labels(tab, "wide") == counters + briefing[4..]
  tab.reload()
  expect labels(tab, "wide") == counters + briefing[4..]
}

test "a row that's already even gets a notice, and leaves Undo and Redo as they were" {
  set_time_limit(120s)
  tab = open_tab("/")
  for control in [tile_named("pick_time"), "Remove", "Undo"] { tab.click(control) }
  even_out(tab, "backlog")
  expect labels(tab, "wide") == briefing and tab.is_visible(nothing_changed)
  expect tab.is_disabled("Undo") and tab.is_focused("Even out row")
  tab.click("Redo")
  expect labels(tab, "wide") == briefing[..3] + briefing[4..]
}

test "a locked tile's row is left alone if only the lock keeps it uneven" {
  set_time_limit(120s)
  tab = open_tab("/")
  even_out(tab, each("throughput", "incidents"))
  expect labels(tab, "wide") == briefing and tab.is_visible(nothing_changed)
  expect tab.is_disabled("Undo")
}

test "the keys reach the button, which keeps the focus" {
  set_time_limit(120s)
  tab = open_tab("/")
  lines: List<Text> = [
    "orders at 1,1 size 2x2 min 2x2",
    "on_time at 3,1 size 2x2 min 2x2",
    "backlog at 5,1 size 2x2 min 2x2",
    "pick_time at 8,1 size 2x2 min 2x2",
    "returns at 10,1 size 3x2 min 2x2",
  ]
  load(tab, dashboard_text(lines, narrow_columns: 8))
  tab.press_in(tile_named("returns"), "enter")
  for _ in 0..9 {
    if not tab.is_focused("Even out row") { tab.press("tab") }
  }

  tab.press(each("enter", "space"))
  wait(500ms)
  expect tab.is_focused("Even out row")
  expect labels(tab, "wide") == [
    "Orders today: column 1, row 1, 3 × 2",
    "On time: column 4, row 1, 3 × 2",
    "Backlog: column 7, row 1, 2 × 2",
    "Pick time: column 9, row 1, 2 × 2",
    "Returns: column 11, row 1, 2 × 2",
  ]
}

test "a tile that's alone beside a taller one takes the rest of its row" {
  set_time_limit(120s)
  tab = open_tab("/")
  for control in ["Start from", "At a glance"] { tab.click(control) }
  evened = labels(tab, "wide")[..3] + [
    "Carriers: column 1, row 4, 4 × 4",
    "Storage: column 5, row 4, 4 × 4",
    "Pick time: column 9, row 4, 4 × 2",
  ]
  even_out(tab, "carriers")
  expect labels(tab, "wide") == evened + ["On shift: column 10, row 6, 3 × 2"]
  even_out(tab, "staff")
  expect labels(tab, "wide") == evened + ["On shift: column 9, row 6, 4 × 2"]
}

test "a tile that's in the way slides down, and is counted in the announcement" {
  tab = open_tab("/")
  lines: List<Text> = [
    "carriers at 1,1 size 3x4 min 2x3",
    "orders at 4,1 size 9x2 min 2x2",
    "backlog at 4,3 size 3x2 min 2x2",
    "on_time at 10,3 size 3x2 min 2x2",
  ]
  load(tab, dashboard_text(lines, narrow_columns: 8))
  even_out(tab, "orders")
  row: List<Text> = ["Carriers: column 1, row 1, 6 × 4", "Orders today: column 7, row 1, 6 × 2"]
  expect labels(tab, "wide")
    == row + ["On time: column 10, row 3, 3 × 2", "Backlog: column 4, row 5, 3 × 2"]
  expect tab.texts(css("#news")) == ["Evened out the row. {row.join(". ")}. 1 other tile moved."]
}

test "a tile rises into the room that the row gives up" {
  tab = open_tab("/")
  lines: List<Text> = [
    "carriers at 1,1 size 9x4 min 2x3",
    "orders at 10,1 size 3x2 min 2x2",
    "backlog at 7,5 size 3x2 min 2x2",
  ]
  load(tab, dashboard_text(lines, narrow_columns: 8))
  even_out(tab, "carriers")
  expect labels(tab, "wide") == [
    "Carriers: column 1, row 1, 6 × 4",
    "Orders today: column 7, row 1, 6 × 2",
    "Backlog: column 7, row 3, 3 × 2",
  ]
}

test "a finger evens out a row from the narrow layout, which follows and is put back by Undo" {
  set_time_limit(120s)
  tab = open_touch_tab(390, 740)
  lines: List<Text> = [
    "orders at 1,1 size 7x2 min 2x2",
    "on_time at 8,1 size 2x2 min 2x2 wide-only",
    "backlog at 10,1 size 3x2 min 2x2 narrow-height 3",
  ]
  load(tab, dashboard_text(lines, narrow_columns: 8))
  shown = ["orders", "backlog"]
  uneven: List<Text> = ["column 1, row 1, 5 × 3", "column 6, row 1, 3 × 3"]
  expect shown.map(name => narrow_place_of(tab, name)) == uneven
  for control in [css("#narrow-backlog"), "Even out row"] { tab.tap(control) }
  expect ["orders", "on_time", "backlog"].map(name => place_of(tab, name)) == [
    "column 1, row 1, 4 × 2",
    "column 5, row 1, 4 × 2, wide only",
    "column 9, row 1, 4 × 2, narrow height 3",
  ]
  expect shown.map(name => narrow_place_of(tab, name))
    == ["column 1, row 1, 4 × 3", "column 5, row 1, 4 × 3"]
  tab.tap("Undo")
  expect shown.map(name => narrow_place_of(tab, name)) == uneven
}
