import test_tabs { BoundingBox, BrowserTab, css, open_tab, wait }
import ./rules/catalog { Metric }
import ./steps { notice, open_mouse_tab, open_touch_tab, reopen_with, tile_named }

with test_tabs

// Most of these are where the controls wrap, or on either side of a change in the page's layout.
const widths: List<Int> = [
  320, 340, 359, 360, 375, 390, 405, 420, 450, 600, 863, 864, 959, 960, 1100, 1199, 1200, 1366,
]

// There is a notice, and each one is off the controls, and within a window of this size.
fn expect_notices_clear(tab: BrowserTab, width: Int, height: Int) {
  (dock, boxes) = (tab.bounding_box(css("#dock")), tab.bounding_boxes(notice()))
  expect not boxes.is_empty()
  for box in boxes {
    expect not box.overlaps(dock)
    expect box.x >= 0.0 and box.x + box.width <= F64(width)
    expect box.y >= 0.0 and box.y + box.height <= F64(height)
  }
}

test "the notice that says to unlock a tile doesn't hide the Unlock button" {
  tab = open_mouse_tab(1024, 768)
  tab.click(tile_named("incidents"))
  tab.press("right")
  wait(500ms)
  expect tab.count(notice()) == 1 and tab.is_visible("Unlock")
  expect_notices_clear(tab, 1024, 768)
}

test "a long notice is clear of a tile's controls at any width" {
  set_time_limit(120s)
  tab = open_tab("/")
  tab.click(tile_named("throughput"))
  for _ in 0..2 { tab.click("Increase min width") }
  wait(500ms)
  expect tab.count(notice()) == 1
  for width in 320..1700 by 60 {
    tab.resize(width, 740)
    expect_notices_clear(tab, width, 740)
  }
}

test "the controls fit any window from 390 pixels up, and the notice is clear of them" {
  set_time_limit(120s)
  tab = open_tab("/")
  for control in [tile_named("throughput"), "Even out row"] { tab.click(control) }
  wait(500ms)
  expect tab.count(notice()) == 1
  for width in [390, 600, 768, 863, 864, 1199, 1200, 1400] {
    tab.resize(width, 740)
    expect_notices_clear(tab, width, 740)
    dock = tab.bounding_box(css("#dock"))
    expect dock.x >= 0.0 and dock.x + dock.width <= F64(width)
    expect not tab.overflows_horizontally(css("html, #dock, #dock strong, #dock .even-out"))
  }
}

// The tests' windows have no scroll bar, so one of 375 × 700 stands for 390 × 700 with one.
test "on a phone, the notice that nothing changed is clear of the controls" {
  set_time_limit(120s)
  height = each(700, 667)
  tab = open_touch_tab(375, height)
  for control in [tile_named(each("backlog", "incidents")), "Even out row"] { tab.tap(control) }
  wait(500ms)
  expect tab.has_text(notice(), "Nothing changed.")
  expect_notices_clear(tab, 375, height)
}

test "notices are clear of any tile's controls at any width, with a finger or a mouse" {
  set_time_limit(300s)
  tab = if each(true, false) { open_touch_tab(1280, 600) } else { open_tab("/") }
  tab.set_frame_rate(10)
  metric = each(Metric.backlog, Metric.incidents, Metric.throughput, Metric.delays)
  reopen_with(tab, ["{metric.name} at 1,1 size 12x4 min 2x2"])
  tab.press_in(tile_named(metric.name), "enter")
  for width in widths {
    for _ in 0..2 { tab.press_in("Even out row", "enter") }
    tab.resize(width, 600)
    wait(300ms)
    expect_notices_clear(tab, width, 600)
  }
}

// Selects Open incidents, and brings up the notice that it's locked.
fn try_to_remove_incidents(tab: BrowserTab) {
  tab.click(tile_named("incidents"))
  tab.press("delete")
  wait(500ms)
}

fn foot_of_notice(tab: BrowserTab) -> F64 {
  box = tab.bounding_box(notice())
  box.y + box.height
}

test "in a smaller window a notice is above the controls, and goes down once they've gone" {
  tab = open_mouse_tab(1024, 768)
  try_to_remove_incidents(tab)
  expect foot_of_notice(tab) <= tab.bounding_box(css("#dock")).y
  tab.click("Done")
  wait(500ms)
  expect foot_of_notice(tab) == 768.0 - 16.0
}

test "in a large window a notice is at the bottom, to the right of the controls" {
  tab = open_mouse_tab(1400, 900)
  try_to_remove_incidents(tab)
  dock = tab.bounding_box(css("#dock"))
  expect foot_of_notice(tab) == 900.0 - 16.0
  expect tab.bounding_box(notice()).x >= dock.x + dock.width
}

test "on a phone, the last narrow tile can be tapped, and scrolled clear of its controls" {
  tab = open_touch_tab(390, 740)
  tab.tap(css("#narrow-docks"))
  expect tab.texts(css("#dock strong")) == ["Dock traffic"]
  tab.scroll_by(css("html"), 0.0, 5000.0)
  wait(500ms)
  last = tab.bounding_box(css("#narrow-docks"))
  expect last.y + last.height <= tab.bounding_box(css("#dock")).y
}

fn scroll_to_the_ends(tab: BrowserTab) {
  for scroller in ["header", "#screen", "header"] {
    tab.scroll_by(css(scroller), 0.0, 20000.0)
    wait(500ms)
  }
}

test "Low stock's narrow tile can be scrolled clear of its controls, even 12 rows high" {
  set_time_limit(120s)
  tab = open_tab("/")
  (width, height) = each((1024, 768), (960, 700), (1100, 700), (1366, 768))
  tab.resize(width, height)
  tab.set_frame_rate(10)
  for control in ["Start from", "Control room", tile_named("stock")] { tab.click(control) }
  wait(6s)
  for rows in ["Automatic", "12"] {
    tab.type("Narrow height", rows)
    scroll_to_the_ends(tab)
    tile = tab.bounding_box(css("#narrow-stock"))
    expect not tile.overlaps(tab.bounding_box(css("#dock")))
    expect tile.y + tile.height <= F64(height)
  }
}

// The tile's bottom edge is in the window, and the controls aren't over it.
fn shows_foot(tab: BrowserTab, tile: Str, window_height: Int) -> Bool {
  box = tab.bounding_box(css(tile))
  foot = BoundingBox { ..box, y: box.y + box.height - 1.0, height: 1.0 }
  foot.y < F64(window_height) and not foot.overlaps(tab.bounding_box(css("#dock")))
}

test "the foot of either layout can be scrolled clear of the controls at any width" {
  set_time_limit(300s)
  tab = if each(true, false) { open_touch_tab(1280, 600) } else { open_tab("/") }
  tab.set_frame_rate(10)
  tab.set_reduced_motion(true)
  rows = each(3, 12)
  reopen_with(tab, [
    "orders at 1,1 size 12x{rows} min 2x2",
    "incidents at 1,{rows + 1} size 12x{rows} min 2x2",
  ])
  tab.press_in(tile_named("incidents"), "enter")
  for width in widths {
    tab.resize(width, 600)
    scroll_to_the_ends(tab)
    expect shows_foot(tab, "#tile-incidents", 600) and shows_foot(tab, "#narrow-incidents", 600)
  }
}

test "the narrow layout brings the selected tile out from under the controls" {
  tab = open_mouse_tab(1024, 768)
  tab.set_reduced_motion(true)
  tab.click(tile_named(each("carriers", "docks")))
  wait(1s)
  expect shows_foot(tab, "#narrow .selected", 768)
}
