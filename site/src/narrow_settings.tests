import test_tabs { css, open_tab }
import ./steps { briefing, labels, narrow_place_of, open_touch_tab, tile_named }

with test_tabs

test "a locked tile's narrow height decides whether it shares its rows" {
  tab = open_tab("/")
  tab.click("8 columns")
  at_first = labels(tab, "narrow")
  tab.click(tile_named("incidents"))
  for (height, throughput, incidents) in [
    ("6", "column 1, row 3, 5 × 6", "column 6, row 3, 3 × 6"),
    ("7", "column 1, row 3, 8 × 4", "column 1, row 7, 8 × 7"),
    ("3", "column 1, row 3, 8 × 4", "column 1, row 7, 8 × 3"),
  ] {
    tab.type("Narrow height", height)
    expect narrow_place_of(tab, "throughput") == throughput
    expect narrow_place_of(tab, "incidents") == incidents
  }

  expect narrow_place_of(tab, "carriers") == "column 1, row 10, 2 × 4" and tab.is_visible("Unlock")
  expect tab.texts(css("#dock option")).join(" ") == "Automatic 3 4 5 6 7 8 9 10 11 12"
  tab.type("Narrow height", "Automatic")
  expect labels(tab, "narrow") == at_first and labels(tab, "wide") == briefing
}

test "a narrow height outlasts a resize, rises with the minimum, and goes with its tile" {
  set_time_limit(120s)
  tab = open_tab("/")
  tab.click(tile_named("docks"))
  tab.type("Narrow height", "3")
  for _ in 0..2 { tab.click("Increase height") }
  expect narrow_place_of(tab, "docks") == "column 1, row 21, 4 × 3"
  tab.click("Increase min height")
  expect narrow_place_of(tab, "docks") == "column 1, row 21, 4 × 4"
    and tab.value("Narrow height") == "4"
  tab.click("Undo")
  expect tab.texts(css("#dock output")) == ["4", "6", "3", "3"]
    and tab.value("Narrow height") == "3"

  for control in ["Remove", "Undo", tile_named("docks")] { tab.click(control) }
  expect tab.value("Narrow height") == "3"
  for control in ["Remove", "Add tile", "Add Dock traffic"] { tab.click(control) }
  expect tab.texts(css("#dock option:checked")) == ["Automatic"]
}

test "the keys reach each setting, Undo works from there, and Escape comes back" {
  tab = open_tab("/")
  tab.press_in(tile_named("orders"), "enter")
  tab.focus("Done")
  for (control, key, news) in [
    ("Wide only", "space", "wide only, not full width, narrow height automatic"),
    ("Full width", "space", "in both layouts, full width, narrow height automatic"),
    ("Narrow height", "down", "in both layouts, not full width, narrow height 2"),
  ] {
    tab.press("tab")
    tab.press(key)
    expect tab.is_focused(control) and tab.texts(css("#news")) == ["Orders today: {news}."]
    tab.press("ctrl+z")
    expect tab.is_disabled("Undo") and tab.count(css("#dock input:checked")) == 0
    expect tab.texts(css("#dock option:checked")) == ["Automatic"]
    expect tab.texts(css("#news"))
      == ["Undone. Orders today: in both layouts, not full width, narrow height automatic."]
  }

  tab.press("escape")
  expect tab.is_focused(tile_named("orders")) and labels(tab, "wide") == briefing
}

test "a narrow height that rises with the minimum is announced" {
  tab = open_tab("/")
  tab.click(tile_named("docks"))
  tab.type("Narrow height", "3")
  tab.click("Increase min height")
  expect tab.texts(css("#news")) == [
    "Dock traffic has a minimum of 3 × 4. Dock traffic: in both layouts, not full width, narrow height 4.",
  ]
}

test "a finger can work the settings, which fit a phone" {
  tab = open_touch_tab(390, 740)
  for control in [tile_named("orders"), "Full width", "Wide only"] { tab.tap(control) }
  tab.type("Narrow height", "5")
  expect tab.count(css("#narrow-orders")) == 0
  expect not tab.overflows_horizontally(css("html, #dock, #dock .settings"))
  for box in tab.bounding_boxes(css("#dock label")) {
    expect box.x >= 0.0 and box.x + box.width <= 390.0 and box.height >= 32.0
  }

  tab.tap("Wide only")
  expect narrow_place_of(tab, "orders") == "column 1, row 1, 4 × 5"
}
