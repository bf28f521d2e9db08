import test_tabs { css, open_tab }
import ./steps { labels, load, open_mouse_tab, open_touch_tab, place_of, tile_named }

with test_tabs

const example_text = """
  # A place is column,row. A size is columns x rows.
  wide 12 columns
    on_time     at 1,1    size 3x2    min 2x2
    orders      at 4,1    size 3x2    min 2x2
    incidents   at 7,1    size 6x4    min 3x3  locked

  # Loading keeps this number of columns, and works out the places again.
  narrow 6 columns
    on_time     at 1,1    size 3x2
    orders      at 4,1    size 3x2
    incidents   at 1,3    size 6x4
  """

test "the example in README.md runs as shown" {
  set_time_limit(120s)
  tab = open_mouse_tab(1400, 900)
  for control in ["Start from", "Blank grid"] { tab.click(control) }
  for title in ["Orders today", "On time", "Open incidents"] {
    for control in ["Add tile", "Add {title}"] { tab.click(control) }
  }

  steps.drag(tab, tile_named("orders"), 3.0, 0.0)
  steps.drag(tab, css("#tile-incidents [data-grip=right]"), 1.0, 0.0)
  for control in [tile_named("incidents"), "Lock", "6 columns"] { tab.click(control) }
  (wide, narrow) = (labels(tab, "wide"), labels(tab, "narrow"))

  for control in ["Save", "Download", "Close"] { tab.click(control) }
  file = tab.downloads()[0]
  expect file.name == "dashboard.txt" and file.text() == "{example_text}\n"

  for control in ["Start from", "Blank grid"] { tab.click(control) }
  load(tab, example_text)
  expect tab.is_visible("Loaded 3 tiles.")
  expect labels(tab, "wide") == wide and labels(tab, "narrow") == narrow
}

test "the page fits a phone, where a tapped tile can be resized by its corner" {
  tab = open_touch_tab(360, 740)
  tab.tap(tile_named("carriers"))
  expect not tab.overflows_horizontally(css("html, header, #dock"))

  tab.finger_down(css("#tile-carriers [data-grip=bottom_right]"), 18.0, 18.0)
  tab.finger_move(css("#tile-carriers"), 80.0, 82.0)
  tab.finger_up()
  expect place_of(tab, "carriers") == "column 1, row 7, 3 × 4"
}

test "the hints about keys are left out on a phone" {
  (width, height, hint, shows_way_out) = each(
    (1400, 900, "Drag a tile or pull its corner. Arrow keys work too.", true),
    (390, 700, "Drag a tile or pull its corner.", false),
  )
  tab = open_mouse_tab(width, height)
  expect tab.texts(css("#hint")) == [hint]
  tab.click("Load")
  expect tab.is_visible("Esc and then Tab goes on to the buttons.") == shows_way_out
}

test "nothing that's pressed at random breaks the page" {
  set_time_limit(180s)
  open_tab("/").run_random_steps(40)
}
