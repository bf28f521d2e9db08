import test_tabs { BrowserTab, css, wait }
import ./steps {
  briefing, labels, middle, notice, open_touch_tab, reopen_with, selected, tile_named,
}

with test_tabs

// Rests a finger at a point of the window, and lifts it. Halfway through, it slips down by `slip`.
fn tap_at(tab: BrowserTab, x: F64, y: F64, time: Duration, slip: F64 = 0.0) {
  down_the_page = y - tab.bounding_box(css("html")).y
  tab.finger_down(css("html"), x, down_the_page)
  wait(time / 2)
  if slip != 0.0 { tab.finger_move(css("html"), x, down_the_page + slip) }
  wait(time / 2)
  tab.finger_up()
}

fn saved_text(tab: BrowserTab) -> Text {
  for control in ["Save", "Download", "Close"] { tab.click(control) }
  tab.downloads().last()?.text() else panic("Download gives a file")
}

test "a tap of any length only selects Dock traffic, though Remove or Lock appears there" {
  set_time_limit(120s)
  tab = open_touch_tab(1366, 768)
  tap_at(tab, each(810.0, 738.0), 685.0, each(100ms, 300ms, 1500ms))
  expect labels(tab, "wide") == briefing and tab.is_disabled("Undo")
  expect selected(tab) == ["Dock traffic", "Dock traffic", "Dock traffic"]
  tab.reload()
  expect labels(tab, "wide") == briefing
}

test "a fresh tap on Remove works at once after a slow tap" {
  tab = open_touch_tab(1366, 768)
  tap_at(tab, 810.0, 685.0, 300ms)
  tab.tap("Remove")
  expect labels(tab, "wide") == briefing[..8]
  tab.tap("Undo")
  expect labels(tab, "wide") == briefing and tab.is_disabled("Undo")
}

test "a slow tap on a phone only selects Low stock" {
  tab = open_touch_tab(390, 664)
  for control in ["Start from", "Control room"] { tab.tap(control) }
  before = saved_text(tab)
  tap_at(tab, 301.0, 514.0, 300ms)
  expect selected(tab) == ["Low stock", "Low stock", "Low stock"]
  expect tab.count(css("#wide .tile")) == 15 and saved_text(tab) == before
}

// These fill the window, so there's a tile wherever a control or a notice can appear.
const wall: List<Text> = [
  "orders at 1,1 size 12x12 min 2x2",
  "backlog at 1,13 size 12x12 min 2x2 locked",
  "staff at 1,25 size 12x12 min 2x2",
]

// Takes `step`, and expects that all it did was select the tile that was at `y` in the window.
fn expect_only_selects(tab: BrowserTab, y: F64, step: fn()) {
  (before, grid) = (labels(tab, "wide"), tab.bounding_box(css("#wide .grid")))
  position = tab.bounding_boxes(css("#wide .tile")).find_where(box => y < box.y + box.height)
    else panic("there's a tile at that height")
  title = tab.texts(css("#wide .tile h3"))[position]
  step()
  expect labels(tab, "wide") == before and tab.is_disabled("Undo")
  expect selected(tab) == [title, title, title]
  expect tab.texts(css(".tile:focus-within h3")) == [title]
  expect tab.count(notice()) == 0 and tab.bounding_box(css("#wide .grid")).y == grid.y
}

test "a tap only selects its tile, whichever control appears under it, and for whatever reason" {
  set_time_limit(300s)
  tab = open_touch_tab(each(390, 1366), 600)
  are_keys_holding = each(false, true)
  tab.set_frame_rate(10)
  reopen_with(tab, wall)
  tab.press_in(tile_named("orders"), "enter")
  for control in tab.bounding_boxes(css("#dock :is(button, input, select)")) {
    tab.press_in(css("#dock"), "escape")
    if are_keys_holding { tab.press_in(tile_named("orders"), "left") }
    tab.scroll_by(css("header"), 0.0, -5000.0)
    (x, y) = middle(control)
    expect_only_selects(
      tab,
      y,
      () => tap_at(tab, x, y, if are_keys_holding { 50ms } else { 400ms }),
    )
  }
}

test "a tap doesn't press the lock that a thin tile shows once it's touched" {
  set_time_limit(120s)
  tab = open_touch_tab(1366, 768)
  reopen_with(tab, ["orders at 1,1 size 2x2 min 2x2"])
  tile = tab.bounding_box(tile_named("orders"))
  (x, y) = (tile.x + tile.width - 26.0, tile.y + 28.0)
  expect not tab.is_visible("Lock Orders today")
  time = each(50ms, 400ms)
  expect_only_selects(tab, y, () => tap_at(tab, x, y, time))

  // Now it shows, so the same tap presses it.
  tap_at(tab, x, y, time)
  expect labels(tab, "wide") == ["Orders today: column 1, row 1, 2 × 2, locked"]
}

test "an unsteady tap only selects its tile, even a locked one or at the window's edge" {
  set_time_limit(180s)
  tab = open_touch_tab(each(390, 1366), 600)
  tab.set_frame_rate(10)
  reopen_with(tab, wall)
  for scroll in [0.0, 300.0] {
    tab.scroll_by(css("header"), 0.0, scroll)
    for (y, slip) in [(590.0, 1.0), (570.0, 6.0), (400.0, -6.0), (160.0, -6.0)] {
      tab.press("escape")
      expect_only_selects(tab, y, () => tap_at(tab, 100.0, y, 1500ms, slip: slip))
    }
  }
}

test "a finger that does pull scrolls the page at its edge, or is told that the tile is locked" {
  set_time_limit(120s)
  tab = open_touch_tab(1366, 600)
  tab.set_frame_rate(10)
  tap_at(tab, 800.0, 350.0, 1s, slip: 30.0)
  expect tab.is_visible("“Open incidents” is locked. Unlock it first.")
  tab.press("escape")
  tap_at(tab, 100.0, 570.0, 1s, slip: 20.0)
  expect tab.bounding_box(css("html")).y < -100.0
}
