import test_tabs { BrowserTab, css, open_tab, wait }
import ./steps {
  briefing, dashboard_text, labels, load, open_mouse_tab, open_touch_tab, place_of, pull,
  reopen_with, tile_named,
}

with test_tabs

fn edge(name: Str, grip: Str) -> Text { css("#tile-{name} [data-grip={grip}]") }

test "dragging one counter onto another swaps them, in both layouts" {
  tab = open_tab("/")
  pull(tab, tile_named("orders"), 5.7, 0.2)
  expect tab.texts(css(".ruler .covered")) == ["7", "8", "9"]
  expect place_of(tab, "backlog") == "column 1, row 1, 3 × 2"
  wait(1s)
  landing = tab.bounding_box(css(".landing"))
  expect tab.bounding_box(tile_named("orders")).x < landing.x - 10.0

  tab.pointer_up()
  wait(1s)
  expect tab.bounding_box(tile_named("orders")) == landing
  expect place_of(tab, "orders") == "column 7, row 1, 3 × 2"
  expect tab.texts(css("#narrow h3"))[..3] == ["Backlog", "On time", "Orders today"]
}

test "tiles slide down around a locked one, and Escape puts them all back" {
  tab = open_tab("/")
  narrow = labels(tab, "narrow")
  pull(tab, tile_named("throughput"), 0.0, -2.0)
  expect place_of(tab, "orders") == "column 1, row 5, 3 × 2"
  expect place_of(tab, "backlog") == "column 7, row 7, 3 × 2"
  expect place_of(tab, "incidents") == "column 8, row 3, 5 × 4, locked"

  tab.press("escape")
  expect labels(tab, "wide") == briefing
  tab.point_at(css("#wide .grid"), 300.0, 20.0)
  tab.pointer_up()
  expect labels(tab, "wide") == briefing and labels(tab, "narrow") == narrow
}

test "a locked tile can't be dragged, and has no edges to pull" {
  tab = open_tab("/")
  steps.drag(tab, tile_named("incidents"), -4.0, -2.0)
  expect labels(tab, "wide") == briefing
  expect tab.count(edge("incidents", "right")) == 0 and tab.count(edge("orders", "right")) == 1
}

test "edges resize a tile, as far as its minimum or a locked tile" {
  tab = open_tab("/")
  steps.drag(tab, edge("throughput", "bottom_right"), -6.0, -3.0)
  expect place_of(tab, "throughput") == "column 1, row 3, 3 × 3"
  expect place_of(tab, "carriers") == "column 1, row 6, 4 × 4"
  steps.drag(tab, edge("throughput", "right"), 8.0, 2.0)
  expect place_of(tab, "throughput") == "column 1, row 3, 7 × 3"
  steps.drag(tab, edge("throughput", "left"), 2.0, 0.0)
  expect place_of(tab, "throughput") == "column 3, row 3, 5 × 3"
}

test "a finger rests on a tile to lift it, and an interrupted touch is a cancel" {
  tab = open_touch_tab(1280, 800)
  tab.finger_down(tile_named("orders"), 60.0, 60.0)
  wait(1s)
  tab.finger_move(css("#wide .grid"), 270.0, 60.0)
  expect place_of(tab, "orders") == "column 4, row 1, 3 × 2"
  tab.cancel_touch()
  expect labels(tab, "wide") == briefing
}

test "holding a tile at the window's edge scrolls the page, and takes the tile along" {
  set_time_limit(120s)
  tab = open_mouse_tab(1280, 420)
  pull(tab, tile_named("orders"), 0.0, 1.0)
  tab.point_at(css("header"), 130.0, 415.0)
  wait(3s)
  tab.pointer_up()
  expect place_of(tab, "orders") == "column 1, row 11, 3 × 2"
}

test "the first tile can be picked up by its top left corner" {
  tab = open_tab("/")
  steps.drag(tab, css("#tile-orders .order"), 3.0, 0.0)
  expect place_of(tab, "orders") == "column 4, row 1, 3 × 2"
}

test "going to another tab in the middle of a drag cancels it" {
  tab = open_tab("/")
  pull(tab, tile_named("orders"), 3.0, 0.0)
  expect labels(tab, "wide") != briefing
  tab.hide()
  tab.show()
  expect labels(tab, "wide") == briefing
}

test "the outline shows where a tile will rise to, and not where it's held" {
  tab = open_tab("/")
  home = tab.bounding_box(tile_named("orders"))
  pull(tab, tile_named("orders"), 0.0, 2.0)
  wait(500ms)
  expect tab.bounding_box(css(".landing")) == home
}

test "each grip moves its own sides, and Escape takes that back" {
  set_time_limit(120s)
  tab = open_tab("/")
  for (grip, pulled) in [
    ("left", "column 2, row 3, 6 × 4"),
    ("right", "column 1, row 3, 6 × 4"),
    ("bottom", "column 1, row 3, 7 × 5"),
    ("bottom_left", "column 2, row 3, 6 × 5"),
    ("bottom_right", "column 1, row 3, 6 × 5"),
  ] {
    pull(tab, edge("throughput", grip), if grip.ends_with("left") { 1.0 } else { -1.0 }, 1.0)
    expect place_of(tab, "throughput") == pulled
    tab.press("escape")
    tab.pointer_up()
    expect labels(tab, "wide") == briefing and tab.is_disabled("Undo")
  }
}

test "dragging a tile by its lock doesn't lock it" {
  tab = open_tab("/")
  steps.drag(tab, "Lock Orders today", 3.0, 0.0)
  expect place_of(tab, "orders") == "column 4, row 1, 3 × 2"
}

test "wherever a tile is pressed, a drag that's canceled or goes nowhere changes nothing" {
  set_time_limit(120s)
  tab = open_tab("/")
  lock = each("", "locked")
  reopen_with(tab, ["depots at 1,1 size 2x4 min 2x2 {lock}"], narrow_columns: 2)
  tab.set_frame_rate(10)
  before = labels(tab, "wide")
  for part in [".order", "h3", ".lock", "table", "[data-grip=bottom_right]"] {
    target = css("#tile-depots {part}")
    if lock == "locked" and part.contains("grip") { continue }
    tab.hover(tile_named("depots"))
    steps.drag(tab, target, 0.1, 0.0)
    expect labels(tab, "wide") == before

    pull(tab, target, 2.0, 0.0)
    wait(500ms)
    tab.press("escape")
    tab.pointer_up()
    expect labels(tab, "wide") == before

    // The keys take over from wherever that press left the focus, while the mouse wanders.
    tab.press("right")
    tab.hover(css("h1"))
    wait(500ms)
    tab.press("escape")
    expect labels(tab, "wide") == before and tab.is_disabled("Undo")
  }
}

// The top bar never scrolls, so this is a place in the window.
fn rest_pointer_at(tab: BrowserTab, y: F64, time: Duration) {
  tab.point_at(css("header"), 130.0, y)
  wait(time)
}

test "easing back from a long resize at the foot of the page doesn't collapse the tile" {
  set_time_limit(120s)
  tab = open_mouse_tab(1280, 720)
  tab.set_frame_rate(20)
  pull(tab, edge("carriers", "bottom"), 0.0, 0.3)
  rest_pointer_at(tab, 715.0, 2s)
  expect place_of(tab, "carriers") == "column 1, row 7, 4 × 12"
  rest_pointer_at(tab, 530.0, 1s)
  expect place_of(tab, "carriers") == "column 1, row 7, 4 × 11"
}

test "the page never gets shorter during a drag, and gives the room back afterward" {
  set_time_limit(120s)
  tab = open_tab("/")
  tab.set_frame_rate(10)
  length_at_rest = tab.bounding_box(css("main")).height
  for target in [tile_named("carriers"), edge("carriers", "right"), edge("throughput", "bottom")] {
    pull(tab, target, 0.2, 0.2)
    var lengths = List<F64>()
    for (x, y) in [(400.0, 450.0), (150.0, 560.0), (280.0, 440.0), (500.0, 100.0), (145.0, 330.0)] {
      tab.point_at(css("#wide .grid"), x, y)
      lengths.push(tab.bounding_box(css("main")).height)
    }

    for i in 1..lengths.size { expect lengths[i] >= lengths[i - 1] }
    expect lengths.any(length => length > length_at_rest)
    tab.press("escape")
    tab.pointer_up()
    expect tab.bounding_box(css("main")).height == length_at_rest
  }
}

test "a tile that's dragged past a neighbor swaps, though it rises to its old place" {
  tab = open_tab("/")
  lines: List<Text> = [
    "delays at 7,1 size 6x4 min 3x3",
    "backlog at 1,5 size 12x2 min 2x2",
    "stock at 1,7 size 5x3 min 2x2",
  ]
  load(tab, dashboard_text(lines))
  steps.drag(tab, tile_named("backlog"), 0.0, 3.0)
  expect place_of(tab, "stock") == "column 1, row 1, 5 × 3"
  expect place_of(tab, "backlog") == "column 1, row 5, 12 × 2"
}

test "a tile can be moved and resized after Ctrl+A" {
  tab = open_mouse_tab(1440, 900)
  tab.press("ctrl+a")
  steps.drag(tab, tile_named("orders"), 3.0, 0.0)
  expect place_of(tab, "orders") == "column 4, row 1, 3 × 2"
  expect place_of(tab, "on_time") == "column 1, row 1, 3 × 2"
  tab.press("ctrl+a")
  steps.drag(tab, edge("docks", "bottom_right"), 0.0, 1.0)
  expect place_of(tab, "docks") == "column 9, row 7, 4 × 5"
  for _ in 0..2 { tab.click("Undo") }
  expect labels(tab, "wide") == briefing and tab.is_disabled("Undo")
}

fn sweep(tab: BrowserTab, from: Str, to: Str) {
  tab.point_at(from, 2.0, 8.0)
  tab.pointer_down()
  tab.point_at(to, tab.bounding_box(to).width - 2.0, 8.0)
  tab.pointer_up()
}

test "selected text makes no difference to a drag by any part of a tile" {
  set_time_limit(180s)
  tab = open_mouse_tab(1440, 900)
  tab.set_frame_rate(10)
  selects_all = each(true, false)
  parts = [".order", "h3", ".lock", ".content", "[data-grip=left]", "[data-grip=bottom_right]"]
  targets = parts.map(part => css("#tile-throughput {part}"))
  var expected = List<List<Text>>()
  for target in targets {
    steps.drag(tab, target, 1.0, -2.0)
    expected.push(labels(tab, "wide") + labels(tab, "narrow"))
    tab.click("Undo")
  }

  for i, target in targets {
    if selects_all { tab.press("ctrl+a") } else { sweep(tab, css("#hint"), css("#narrow-note")) }
    steps.drag(tab, target, 1.0, -2.0)
    expect labels(tab, "wide") != briefing
    expect labels(tab, "wide") + labels(tab, "narrow") == expected[i]
    tab.click("Undo")
  }
}
