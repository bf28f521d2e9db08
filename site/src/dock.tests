import test_tabs { BrowserTab, css, open_tab, wait }
import ./rules/catalog { Metric }
import ./steps {
  briefing, labels, open_mouse_tab, open_touch_tab, place_of, reopen_with, selected, tile_named,
  widths,
}

with test_tabs

test "the steppers show a tile's sizes, and stop at its minimum" {
  tab = open_tab("/")
  tab.click(tile_named("carriers"))
  tab.click("Increase height")
  expect tab.texts(css("#dock output")) == ["4", "5", "2", "3"]
  tab.click("Increase min width")
  tab.click("Decrease width")
  expect place_of(tab, "carriers") == "column 1, row 7, 3 × 5"
  expect tab.is_disabled("Decrease width") and tab.is_disabled("Increase min width")
  tab.click("Decrease min height")
  expect tab.texts(css("#dock output")) == ["3", "5", "3", "2"]
  expect tab.is_disabled("Decrease min height")
}

test "a minimum that's too wide for the narrow layout gives it another column" {
  tab = open_tab("/")
  tab.click(tile_named("throughput"))
  tab.click("Increase min width")
  tab.click("Increase min width")
  expect tab.name_of(css("#narrow-throughput")) == "Parcels per hour: column 1, row 5, 5 × 4"
  expect tab.is_visible("The narrow layout now has 5 columns, so that this tile fits.")
  expect tab.is_disabled("4 columns") and tab.is_visible("“Parcels per hour” needs 5 columns.")
}

test "a locked tile hangs in place while the others rise, and rises when it's unlocked" {
  tab = open_tab("/")
  tab.click("Lock Carriers")
  expect tab.is_disabled("Increase width") and tab.is_disabled("Remove")
  tab.click(tile_named("throughput"))
  tab.click("Remove")
  expect tab.count(css("#dock")) == 0 and tab.count(css("#narrow .tile")) == 8
  expect place_of(tab, "carriers") == "column 1, row 7, 4 × 4, locked"

  tab.click(tile_named("carriers"))
  tab.click("Unlock")
  expect place_of(tab, "carriers") == "column 1, row 3, 4 × 4"
}

test "during a drag, the bar says where the tile will land" {
  tab = open_tab("/")
  steps.pull(tab, tile_named("orders"), 0.0, 5.0)
  expect tab.texts(css(".progress")) == ["Orders today lands at column 1, row 7, 3 × 2 Esc cancels"]
}

test "pulling at a locked tile says why it doesn't come" {
  tab = open_tab("/")
  steps.drag(tab, tile_named("incidents"), -2.0, 0.0)
  expect tab.is_visible("“Open incidents” is locked. Unlock it first.")
}

test "a click on a locked tile only selects it, and Delete says why it stays" {
  tab = open_mouse_tab(1400, 900)
  tab.click(tile_named("incidents"))
  expect selected(tab) == ["Open incidents", "Open incidents", "Open incidents"]
  expect tab.count(css(".toast")) == 0
  tab.press("delete")
  expect tab.texts(css(".toast")) == ["“Open incidents” is locked. Unlock it first. ×"]
  expect labels(tab, "wide") == briefing and tab.is_disabled("Undo")
}

test "a tile is marked in both layouts until an empty cell is pressed" {
  tab = open_tab("/")
  tab.click(tile_named("backlog"))
  expect tab.texts(css(".tile.selected h3")) == ["Backlog", "Backlog"]
  tab.point_at(css("#wide .grid"), 20.0, tab.bounding_box(css("#wide .grid")).height - 90.0)
  tab.pointer_down()
  tab.pointer_up()
  expect tab.count(css(".tile.selected, #dock")) == 0
}

test "the notice that says to unlock a tile doesn't hide the Unlock button" {
  tab = open_mouse_tab(1024, 768)
  tab.click(tile_named("incidents"))
  tab.press("right")
  wait(500ms)
  expect not tab.bounding_box(css("[data-kind]")).overlaps(tab.bounding_box(css("#dock .lock")))
}

test "a long notice is clear of a tile's controls at any width" {
  set_time_limit(120s)
  tab = open_tab("/")
  tab.click(tile_named("throughput"))
  for _ in 0..2 { tab.click("Increase min width") }
  wait(500ms)
  for width in 320..1700 by 60 {
    tab.resize(width, 740)
    expect not tab.bounding_box(css("[data-kind]")).overlaps(tab.bounding_box(css("#dock")))
  }
}

test "Decrease width keeps the focus at the minimum, where it does nothing" {
  tab = open_tab("/")
  tab.click(tile_named("orders"))
  tab.focus("Decrease width")
  for _ in 0..2 {
    tab.press("enter")
    wait(100ms)
  }

  expect place_of(tab, "orders") == "column 1, row 1, 2 × 2" and tab.is_focused("Decrease width")
  tab.click("Undo")
  expect labels(tab, "wide") == briefing and tab.is_disabled("Undo")
}

fn expect_notices_clear(tab: BrowserTab, width: Int, height: Int) {
  dock = tab.bounding_box(css("#dock"))
  for notice in tab.bounding_boxes(css(".toast")) {
    expect not notice.overlaps(dock)
    expect notice.x >= 0.0 and notice.x + notice.width <= F64(width)
    expect notice.y >= 0.0 and notice.y + notice.height <= F64(height)
  }
}

// The tests' windows have no scroll bar, so one of 375 × 700 stands for 390 × 700 with one.
test "on a phone, the notice that nothing changed is clear of the controls" {
  set_time_limit(120s)
  height = each(700, 667)
  tab = open_touch_tab(375, height)
  for control in [tile_named(each("backlog", "incidents")), "Even out row"] { tab.tap(control) }
  wait(500ms)
  expect tab.has_text(css(".toast"), "Nothing changed.")
  expect_notices_clear(tab, 375, height)
}

test "notices are clear of any tile's controls at any width, with a finger or a mouse" {
  set_time_limit(300s)
  tab = if each(true, false) { open_touch_tab(1280, 600) } else { open_tab("/") }
  tab.set_frame_rate(10)
  metric = each(Metric.backlog, Metric.incidents, Metric.throughput, Metric.delays)
  reopen_with(tab, ["{metric.name} at 1,1 size 12x4 min 2x2"])
  tab.press_in(tile_named(metric.name), "enter")
  for width in widths {
    for _ in 0..2 { tab.press_in("Even out row", "enter") }
    tab.resize(width, 600)
    wait(300ms)
    expect_notices_clear(tab, width, 600)
  }
}

// Selects Open incidents, and brings up the notice that it's locked.
fn try_to_remove_incidents(tab: BrowserTab) {
  tab.click(tile_named("incidents"))
  tab.press("delete")
  wait(500ms)
}

fn foot_of_notice(tab: BrowserTab) -> F64 {
  notice = tab.bounding_box(css(".toast"))
  notice.y + notice.height
}

test "in a smaller window a notice is above the controls, and goes down once they've gone" {
  tab = open_mouse_tab(1024, 768)
  try_to_remove_incidents(tab)
  expect foot_of_notice(tab) <= tab.bounding_box(css("#dock")).y
  tab.click("Done")
  wait(500ms)
  expect foot_of_notice(tab) == 768.0 - 16.0
}

test "in a large window a notice is at the bottom, to the right of the controls" {
  tab = open_mouse_tab(1400, 900)
  try_to_remove_incidents(tab)
  dock = tab.bounding_box(css("#dock"))
  expect foot_of_notice(tab) == 900.0 - 16.0
  expect tab.bounding_box(css(".toast")).x >= dock.x + dock.width
}
