import test_tabs { css, open_tab }
import ./steps { open_mouse_tab, open_touch_tab, place_of, tile_named }

with test_tabs

test "the page fits a phone, where a tapped tile can be resized by its corner" {
  tab = open_touch_tab(360, 740)
  tab.tap(tile_named("carriers"))
  expect not tab.overflows_horizontally(css("html, header, #dock"))

  tab.finger_down(css("#tile-carriers [data-grip=bottom_right]"), 18.0, 18.0)
  tab.finger_move(css("#tile-carriers"), 80.0, 82.0)
  tab.finger_up()
  expect place_of(tab, "carriers") == "column 1, row 7, 3 × 4"
}

test "the hints about keys are left out on a phone" {
  (width, height, hint, shows_way_out) = each(
    (1400, 900, "Drag a tile or pull its corner. Arrow keys work too.", true),
    (390, 700, "Drag a tile or pull its corner.", false),
  )
  tab = open_mouse_tab(width, height)
  expect tab.texts(css("#hint")) == [hint]
  tab.click("Load")
  expect tab.is_visible("Esc and then Tab goes on to the buttons.") == shows_way_out
}

test "nothing that's pressed at random breaks the page" {
  set_time_limit(180s)
  open_tab("/").run_random_steps(40)
}
