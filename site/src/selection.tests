import test_tabs { BoundingBox, BrowserTab, css, open_tab, wait }
import ./steps { briefing, labels, open_mouse_tab, selected, tile_named }

with test_tabs

// Clicks a point of `target`, in pixels from its top left corner.
fn click_in(tab: BrowserTab, target: Str, x: F64, y: F64) {
  tab.point_at(target, x, y)
  tab.pointer_down()
  wait(50ms)
  tab.pointer_up()
}

test "a click at Backlog's corners, sides or bottom selects it, and Delete then removes it" {
  set_time_limit(120s)
  tab = open_mouse_tab(1400, 900)
  BoundingBox { width, height, .. } = tab.bounding_box(tile_named("backlog"))
  (x, y) = each(
    (width - 10.0, height - 10.0),
    (10.0, height - 10.0),
    (4.0, height / 2.0),
    (width - 4.0, height / 2.0),
    (width / 2.0, height - 4.0),
  )
  tab.click(tile_named("orders"))
  click_in(tab, tile_named("backlog"), x, y)
  expect selected(tab) == ["Backlog", "Backlog", "Backlog"]
  expect labels(tab, "wide") == briefing and tab.is_disabled("Undo")
  tab.press("delete")
  expect labels(tab, "wide") == briefing[..2] + briefing[3..]
}

test "a click anywhere on a tile selects it, locked or not, in either layout" {
  set_time_limit(180s)
  tab = open_tab("/")
  (id, title) = each(
    ("tile-backlog", "Backlog"),
    ("tile-incidents", "Open incidents"),
    ("narrow-backlog", "Backlog"),
  )
  BoundingBox { width, height, .. } = tab.bounding_box(css("#{id}"))
  for x in [2.0, 9.0, width / 2.0, width - 9.0, width - 2.0] {
    for y in [2.0, 9.0, height / 2.0, height - 9.0, height - 2.0] {
      tab.press_in(tile_named("orders"), "enter")
      click_in(tab, css("#{id}"), x, y)
      expect selected(tab) == [title, title, title]
    }
  }

  expect labels(tab, "wide") == briefing and tab.is_disabled("Undo")
}

test "a click selects its tile though it drops another, whose controls then cover it" {
  tab = open_mouse_tab(1024, 600)
  (x, title) = each((460.0, "Dock traffic"), (720.0, "Parcels per hour"))
  tab.press_in(tile_named("orders"), "left")
  click_in(tab, css("html"), x, 510.0)
  expect selected(tab) == [title, title, title] and labels(tab, "wide") == briefing
}

test "a click with another button selects a tile too" {
  tab = open_tab("/")
  tab.click(tile_named("orders"))
  tab.right_click(tile_named("backlog"))
  expect selected(tab) == ["Backlog", "Backlog", "Backlog"]
}

test "a click with no press, as a screen reader sends, selects a tile in either layout" {
  tab = open_mouse_tab(1400, 900)
  for (id, title) in [("tile-backlog", "Backlog"), ("narrow-on_time", "On time")] {
    tab.fire_event(css("#{id} h3"), "click")
    expect selected(tab) == [title, title, title] and tab.is_disabled("Undo")
  }
}
