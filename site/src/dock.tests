import test_tabs { css, open_tab, wait }
import ./steps { briefing, labels, notice, open_mouse_tab, place_of, selected, tile_named }

with test_tabs

test "the steppers show a tile's sizes, and stop at its minimum" {
  tab = open_tab("/")
  tab.click(tile_named("carriers"))
  tab.click("Increase height")
  expect tab.texts(css("#dock output")) == ["4", "5", "2", "3"]
  tab.click("Increase min width")
  tab.click("Decrease width")
  expect place_of(tab, "carriers") == "column 1, row 7, 3 × 5"
  expect tab.is_disabled("Decrease width") and tab.is_disabled("Increase min width")
  tab.click("Decrease min height")
  expect tab.texts(css("#dock output")) == ["3", "5", "3", "2"]
  expect tab.is_disabled("Decrease min height")
}

test "a minimum that's too wide for the narrow layout gives it another column" {
  tab = open_tab("/")
  tab.click(tile_named("throughput"))
  tab.click("Increase min width")
  tab.click("Increase min width")
  expect tab.name_of(css("#narrow-throughput")) == "Parcels per hour: column 1, row 5, 5 × 4"
  expect tab.is_visible("The narrow layout now has 5 columns, so that this tile fits.")
  expect tab.is_disabled("4 columns") and tab.is_visible("“Parcels per hour” needs 5 columns.")
}

test "a locked tile hangs in place while the others rise, and rises when it's unlocked" {
  tab = open_tab("/")
  tab.click("Lock Carriers")
  expect tab.is_disabled("Increase width") and tab.is_disabled("Remove")
  tab.click(tile_named("throughput"))
  tab.click("Remove")
  expect tab.count(css("#dock")) == 0 and tab.count(css("#narrow .tile")) == 8
  expect place_of(tab, "carriers") == "column 1, row 7, 4 × 4, locked"

  tab.click(tile_named("carriers"))
  tab.click("Unlock")
  expect place_of(tab, "carriers") == "column 1, row 3, 4 × 4"
}

test "during a drag, the bar says where the tile will land" {
  tab = open_tab("/")
  steps.pull(tab, tile_named("orders"), 0.0, 5.0)
  expect tab.texts(css(".progress")) == ["Orders today lands at column 1, row 7, 3 × 2 Esc cancels"]
}

test "pulling at a locked tile says why it doesn't come" {
  tab = open_tab("/")
  steps.drag(tab, tile_named("incidents"), -2.0, 0.0)
  expect tab.is_visible("“Open incidents” is locked. Unlock it first.")
}

test "a click on a locked tile only selects it, and Delete says why it stays" {
  tab = open_mouse_tab(1400, 900)
  tab.click(tile_named("incidents"))
  expect selected(tab) == ["Open incidents", "Open incidents", "Open incidents"]
  expect tab.count(notice()) == 0
  tab.press("delete")
  expect tab.texts(notice()) == ["“Open incidents” is locked. Unlock it first. ×"]
  expect labels(tab, "wide") == briefing and tab.is_disabled("Undo")
}

test "a tile is marked in both layouts until an empty cell is pressed" {
  tab = open_tab("/")
  tab.click(tile_named("backlog"))
  expect tab.texts(css(".tile.selected h3")) == ["Backlog", "Backlog"]
  tab.point_at(css("#wide .grid"), 20.0, tab.bounding_box(css("#wide .grid")).height - 90.0)
  tab.pointer_down()
  tab.pointer_up()
  expect tab.count(css(".tile.selected, #dock")) == 0
}

test "Decrease width keeps the focus at the minimum, where it does nothing" {
  tab = open_tab("/")
  tab.click(tile_named("orders"))
  tab.focus("Decrease width")
  for _ in 0..2 {
    tab.press("enter")
    wait(100ms)
  }

  expect place_of(tab, "orders") == "column 1, row 1, 2 × 2" and tab.is_focused("Decrease width")
  tab.click("Undo")
  expect labels(tab, "wide") == briefing and tab.is_disabled("Undo")
}
