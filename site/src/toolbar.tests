import test_tabs { css, open_tab, role, wait }
import ./steps { briefing, labels, notice, open_mouse_tab, selected, tile_named }

with test_tabs

test "a dashboard can be built from nothing, and undone back to the one before" {
  tab = open_tab("/")
  tab.click("Start from")
  tab.click("Blank grid")
  expect tab.is_visible("The grid is empty") and tab.is_enabled("2 columns")
  tab.click("Add the first tile")
  tab.click("Add Depots")
  tab.click("Add tile")
  tab.click("Add Returns")
  expect labels(tab, "wide")
    == ["Depots: column 1, row 1, 5 × 4", "Returns: column 6, row 1, 3 × 2"]
  expect not tab.is_visible("The grid is empty")

  for _ in 0..3 { tab.click("Undo") }
  expect labels(tab, "wide") == briefing
}

test "only the tiles that aren't on the grid are offered" {
  tab = open_tab("/")
  tab.click("Add tile")
  expect tab.texts(role(:menuitem)) == [
    "Returns 3 × 2 counter",
    "On shift 3 × 2 counter",
    "Storage 3 × 4 chart",
    "Causes of delay 4 × 4 chart",
    "Depots 5 × 4 table",
    "Low stock 5 × 4 table",
  ]
  tab.press("escape")
  tab.click("Start from")
  tab.click("Control room")
  tab.click("Add tile")
  expect tab.texts(role(:menuitem)) == ["Every tile is on the grid"]
}

test "a new tile takes the focus, and is scrolled into view in both layouts" {
  tab = open_tab("/")
  tab.set_reduced_motion(true)
  tab.click("Add tile")
  tab.click("Add Depots")
  wait(1s)
  expect tab.is_focused(tile_named("depots"))
  for box in tab.bounding_boxes(css("#tile-depots, #narrow-depots")) {
    expect box.y + box.height <= 800.0
  }
}

test "starting from the same dashboard does nothing, and from another unselects the tile" {
  tab = open_mouse_tab(1400, 900)
  for control in [tile_named("backlog"), "Start from", "Morning briefing"] { tab.click(control) }
  expect selected(tab) == ["Backlog", "Backlog", "Backlog"]
  expect tab.count(notice()) == 0 and tab.is_disabled("Undo")

  for control in ["Start from", "At a glance"] { tab.click(control) }
  expect selected(tab).is_empty()
  expect tab.is_visible("Started from “At a glance”. Undo brings back what you had.")
  expect tab.texts(css("#narrow-note, #narrow-size"))
    == ["It keeps the wide layout's reading order.", "7 of 7 tiles, 21 rows"]
}
