import test_tabs { BoundingBox, BrowserTab, css, open_tab, wait }
import ./steps {
  briefing, labels, middle, notice, open_mouse_tab, open_touch_tab, reopen_with, selected,
  tile_named,
}

with test_tabs

// Rests a finger at a point of the window, and lifts it. Halfway through, it slips down by `slip`.
fn tap_at(tab: BrowserTab, x: F64, y: F64, time: Duration, slip: F64 = 0.0) {
  down_the_page = y - tab.bounding_box(css("html")).y
  tab.finger_down(css("html"), x, down_the_page)
  wait(time / 2)
  if slip != 0.0 { tab.finger_move(css("html"), x, down_the_page + slip) }
  wait(time / 2)
  tab.finger_up()
}

fn saved_text(tab: BrowserTab) -> Text {
  for control in ["Save", "Download", "Close"] { tab.click(control) }
  tab.downloads().last()?.text() else panic("Download gives a file")
}

test "a tap of any length only selects Dock traffic, though Remove or Lock appears there" {
  set_time_limit(120s)
  tab = open_touch_tab(1366, 768)
  tap_at(tab, each(810.0, 738.0), 685.0, each(100ms, 300ms, 1500ms))
  expect labels(tab, "wide") == briefing and tab.is_disabled("Undo")
  expect selected(tab) == ["Dock traffic", "Dock traffic", "Dock traffic"]
  tab.reload()
  expect labels(tab, "wide") == briefing
}

test "a fresh tap on Remove works at once after a slow tap" {
  tab = open_touch_tab(1366, 768)
  tap_at(tab, 810.0, 685.0, 300ms)
  tab.tap("Remove")
  expect labels(tab, "wide") == briefing[..8]
  tab.tap("Undo")
  expect labels(tab, "wide") == briefing and tab.is_disabled("Undo")
}

test "a slow tap on a phone only selects Low stock" {
  tab = open_touch_tab(390, 664)
  for control in ["Start from", "Control room"] { tab.tap(control) }
  before = saved_text(tab)
  tap_at(tab, 301.0, 514.0, 300ms)
  expect selected(tab) == ["Low stock", "Low stock", "Low stock"]
  expect tab.count(css("#wide .tile")) == 15 and saved_text(tab) == before
}

// These fill the window, so there's a tile wherever a control or a notice can appear.
const wall: List<Text> = [
  "orders at 1,1 size 12x12 min 2x2",
  "backlog at 1,13 size 12x12 min 2x2 locked",
  "staff at 1,25 size 12x12 min 2x2",
]

// Takes `step`, and expects that all it did was select the tile that was at `y` in the window.
fn expect_only_selects(tab: BrowserTab, y: F64, step: fn()) {
  (before, grid) = (labels(tab, "wide"), tab.bounding_box(css("#wide .grid")))
  position = tab.bounding_boxes(css("#wide .tile")).find_where(box => y < box.y + box.height)
    else panic("there's a tile at that height")
  title = tab.texts(css("#wide .tile h3"))[position]
  step()
  expect labels(tab, "wide") == before and tab.is_disabled("Undo")
  expect selected(tab) == [title, title, title]
  expect tab.texts(css(".tile:focus-within h3")) == [title]
  expect tab.count(notice()) == 0 and tab.bounding_box(css("#wide .grid")).y == grid.y
}

test "a tap only selects its tile, whichever control appears under it, and for whatever reason" {
  set_time_limit(300s)
  tab = open_touch_tab(each(390, 1366), 600)
  are_keys_holding = each(false, true)
  tab.set_frame_rate(10)
  reopen_with(tab, wall)
  tab.press_in(tile_named("orders"), "enter")
  for control in tab.bounding_boxes(css("#dock :is(button, input, select)")) {
    tab.press_in(css("#dock"), "escape")
    if are_keys_holding { tab.press_in(tile_named("orders"), "left") }
    tab.scroll_by(css("header"), 0.0, -5000.0)
    (x, y) = middle(control)
    expect_only_selects(
      tab,
      y,
      () => tap_at(tab, x, y, if are_keys_holding { 50ms } else { 400ms }),
    )
  }
}

test "a tap doesn't press the lock that a thin tile shows once it's touched" {
  set_time_limit(120s)
  tab = open_touch_tab(1366, 768)
  reopen_with(tab, ["orders at 1,1 size 2x2 min 2x2"])
  tile = tab.bounding_box(tile_named("orders"))
  (x, y) = (tile.x + tile.width - 26.0, tile.y + 28.0)
  expect not tab.is_visible("Lock Orders today")
  time = each(50ms, 400ms)
  expect_only_selects(tab, y, () => tap_at(tab, x, y, time))

  // Now it shows, so the same tap presses it.
  tap_at(tab, x, y, time)
  expect labels(tab, "wide") == ["Orders today: column 1, row 1, 2 × 2, locked"]
}

test "an unsteady tap only selects its tile, even a locked one or at the window's edge" {
  set_time_limit(180s)
  tab = open_touch_tab(each(390, 1366), 600)
  tab.set_frame_rate(10)
  reopen_with(tab, wall)
  for scroll in [0.0, 300.0] {
    tab.scroll_by(css("header"), 0.0, scroll)
    for (y, slip) in [(590.0, 1.0), (570.0, 6.0), (400.0, -6.0), (160.0, -6.0)] {
      tab.press("escape")
      expect_only_selects(tab, y, () => tap_at(tab, 100.0, y, 1500ms, slip: slip))
    }
  }
}

test "a finger that does pull scrolls the page at its edge, or is told that the tile is locked" {
  set_time_limit(120s)
  tab = open_touch_tab(1366, 600)
  tab.set_frame_rate(10)
  tap_at(tab, 800.0, 350.0, 1s, slip: 30.0)
  expect tab.is_visible("“Open incidents” is locked. Unlock it first.")
  tab.press("escape")
  tap_at(tab, 100.0, 570.0, 1s, slip: 20.0)
  expect tab.bounding_box(css("html")).y < -100.0
}

// Clicks a point of `target`, in pixels from its top left corner.
fn click_in(tab: BrowserTab, target: Str, x: F64, y: F64) {
  tab.point_at(target, x, y)
  tab.pointer_down()
  wait(50ms)
  tab.pointer_up()
}

test "a click at Backlog's corners, sides or bottom selects it, and Delete then removes it" {
  set_time_limit(120s)
  tab = open_mouse_tab(1400, 900)
  BoundingBox { width, height, .. } = tab.bounding_box(tile_named("backlog"))
  (x, y) = each(
    (width - 10.0, height - 10.0),
    (10.0, height - 10.0),
    (4.0, height / 2.0),
    (width - 4.0, height / 2.0),
    (width / 2.0, height - 4.0),
  )
  tab.click(tile_named("orders"))
  click_in(tab, tile_named("backlog"), x, y)
  expect selected(tab) == ["Backlog", "Backlog", "Backlog"]
  expect labels(tab, "wide") == briefing and tab.is_disabled("Undo")
  tab.press("delete")
  expect labels(tab, "wide") == briefing[..2] + briefing[3..]
}

test "a click anywhere on a tile selects it, locked or not, in either layout" {
  set_time_limit(180s)
  tab = open_tab("/")
  (id, title) = each(
    ("tile-backlog", "Backlog"),
    ("tile-incidents", "Open incidents"),
    ("narrow-backlog", "Backlog"),
  )
  BoundingBox { width, height, .. } = tab.bounding_box(css("#{id}"))
  for x in [2.0, 9.0, width / 2.0, width - 9.0, width - 2.0] {
    for y in [2.0, 9.0, height / 2.0, height - 9.0, height - 2.0] {
      tab.press_in(tile_named("orders"), "enter")
      click_in(tab, css("#{id}"), x, y)
      expect selected(tab) == [title, title, title]
    }
  }

  expect labels(tab, "wide") == briefing and tab.is_disabled("Undo")
}

test "a click selects its tile though it drops another, whose controls then cover it" {
  tab = open_mouse_tab(1024, 600)
  (x, title) = each((460.0, "Dock traffic"), (720.0, "Parcels per hour"))
  tab.press_in(tile_named("orders"), "left")
  click_in(tab, css("html"), x, 510.0)
  expect selected(tab) == [title, title, title] and labels(tab, "wide") == briefing
}

test "a click with another button selects a tile too" {
  tab = open_tab("/")
  tab.click(tile_named("orders"))
  tab.right_click(tile_named("backlog"))
  expect selected(tab) == ["Backlog", "Backlog", "Backlog"]
}

test "a click with no press, as a screen reader sends, selects a tile in either layout" {
  tab = open_mouse_tab(1400, 900)
  for (id, title) in [("tile-backlog", "Backlog"), ("narrow-on_time", "On time")] {
    tab.fire_event(css("#{id} h3"), "click")
    expect selected(tab) == [title, title, title] and tab.is_disabled("Undo")
  }
}
