import test_tabs { css, open_tab }
import ./steps { open_mouse_tab, tile_named }

with test_tabs

test "adding, locking, unlocking and removing a tile are announced" {
  tab = open_mouse_tab(1400, 900)
  for control in ["Add tile", "Add Returns"] { tab.click(control) }
  expect tab.texts(css("#news")) == ["Added Returns: column 1, row 11, 3 × 2."]
  for (key, news) in [
    ("l", "Locked Returns."),
    ("l", "Unlocked Returns."),
    ("delete", "Removed Returns."),
  ] {
    tab.press(key)
    expect tab.texts(css("#news")) == [news]
  }
}

test "Undo and Redo announce each kind of change, and nothing if there's none" {
  set_time_limit(120s)
  tab = open_tab("/")
  tab.click(tile_named("docks"))
  for control in ["6 columns", "Increase height", "Increase min width", "Remove", "Lock Backlog"] {
    tab.click(control)
  }

  for (key, news) in [
    ("ctrl+shift+z", "Locked Backlog."),
    ("ctrl+z", "Undone. Backlog: column 7, row 1, 3 × 2."),
    ("ctrl+z", "Undone. Dock traffic: column 9, row 7, 4 × 5."),
    ("ctrl+z", "Undone. Dock traffic has a minimum of 3 × 3."),
    ("ctrl+z", "Undone. Dock traffic: column 9, row 7, 4 × 4."),
    ("ctrl+z", "Undone. The narrow layout has 4 columns."),
    ("ctrl+z", "Undone. The narrow layout has 4 columns."),
    ("ctrl+shift+z", "Redone. The narrow layout has 6 columns."),
    ("ctrl+shift+z", "Redone. Dock traffic: column 9, row 7, 4 × 5."),
    ("ctrl+shift+z", "Redone. Dock traffic has a minimum of 4 × 3."),
    ("ctrl+shift+z", "Redone. Dock traffic is gone."),
    ("right", "Backlog lands at column 8, row 1, 3 × 2. Enter drops it."),
    ("ctrl+z", "Canceled. Every tile is back where it was."),
    ("ctrl+shift+z", "Redone. Backlog: column 7, row 1, 3 × 2, locked."),
  ] {
    tab.press_in(tile_named("backlog"), key)
    expect tab.texts(css("#news")) == [news]
  }
}
