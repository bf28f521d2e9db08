import test_tabs { BrowserTab, css, open_blank_tab, wait }
import ./steps { briefing, labels, open_touch_tab, place_of, selected, tile_named }

with test_tabs

// Rests a finger at a point of the window, and lifts it.
fn tap_at(tab: BrowserTab, x: F64, y: F64, time: Duration) {
  tab.finger_down(css("html"), x, y - tab.bounding_box(css("html")).y)
  wait(time)
  tab.finger_up()
}

fn saved_text(tab: BrowserTab) -> Text {
  for control in ["Save", "Download", "Close"] { tab.click(control) }
  tab.downloads().last()?.text() else panic("Download gives a file")
}

test "a tap of any length only selects Dock traffic, though Remove or Lock appears there" {
  set_time_limit(120s)
  tab = open_touch_tab(1366, 768)
  tap_at(tab, each(810.0, 738.0), 685.0, each(100ms, 300ms, 1500ms))
  expect labels(tab, "wide") == briefing and tab.is_disabled("Undo")
  expect selected(tab) == ["Dock traffic", "Dock traffic", "Dock traffic"]
  tab.reload()
  expect labels(tab, "wide") == briefing
}

test "a fresh tap on Remove works at once after a slow tap" {
  tab = open_touch_tab(1366, 768)
  tap_at(tab, 810.0, 685.0, 300ms)
  tab.tap("Remove")
  expect labels(tab, "wide") == briefing[..8]
  tab.tap("Undo")
  expect labels(tab, "wide") == briefing and tab.is_disabled("Undo")
}

test "a slow tap on a phone only selects Low stock" {
  tab = open_touch_tab(390, 664)
  for control in ["Start from", "Control room"] { tab.tap(control) }
  before = saved_text(tab)
  tap_at(tab, 301.0, 514.0, 300ms)
  expect selected(tab) == ["Low stock", "Low stock", "Low stock"]
  expect tab.count(css("#wide .tile")) == 15 and saved_text(tab) == before
}
