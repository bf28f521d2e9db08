import test_tabs { css, open_blank_tab, open_tab }
import ./steps { open_mouse_tab, place_of, tile_named }

with test_tabs

test "the narrow layout keeps its columns through a drag, a drop, a lock and a removal" {
  tab = open_tab("/")
  tab.click("7 columns")
  tab.focus(tile_named("orders"))
  for key in ["right", "enter", "l", "l", "delete"] {
    tab.press(key)
    expect tab.texts(css("#narrow .segmented [aria-pressed=true]")) == ["7"]
  }
}

test "a tile can be locked in row 500, and below that the page says why it can't" {
  tab = open_blank_tab()
  tab.store(
    :local,
    "dashboard",
    """
      wide 12 columns
      orders at 1,498 size 3x2 min 2x2 locked
      staff at 1,500 size 3x2 min 2x2
      backlog at 4,499 size 3x2 min 2x2 locked
      returns at 4,501 size 3x2 min 2x2
      narrow 2 columns
      """,
  )
  tab.visit("/")
  for name in ["staff", "returns"] { tab.press_in(tile_named(name), "l") }
  expect tab.is_visible("A tile can't be locked below row 500.")
  tab.reload()
  expect place_of(tab, "staff") == "column 1, row 500, 3 × 2, locked"
  expect place_of(tab, "returns") == "column 4, row 501, 3 × 2"
}

test "adding, locking, unlocking and removing a tile are announced" {
  tab = open_mouse_tab(1400, 900)
  for control in ["Add tile", "Add Returns"] { tab.click(control) }
  expect tab.texts(css("#news")) == ["Added Returns: column 1, row 11, 3 × 2."]
  for (key, news) in [
    ("l", "Locked Returns."),
    ("l", "Unlocked Returns."),
    ("delete", "Removed Returns."),
  ] {
    tab.press(key)
    expect tab.texts(css("#news")) == [news]
  }
}

test "Undo and Redo announce each kind of change, and nothing if there's none" {
  set_time_limit(120s)
  tab = open_tab("/")
  tab.click(tile_named("docks"))
  for control in ["6 columns", "Increase height", "Increase min width", "Remove", "Lock Backlog"] {
    tab.click(control)
  }

  for (key, news) in [
    ("ctrl+shift+z", "Locked Backlog."),
    ("ctrl+z", "Undone. Backlog: column 7, row 1, 3 × 2."),
    ("ctrl+z", "Undone. Dock traffic: column 9, row 7, 4 × 5."),
    ("ctrl+z", "Undone. Dock traffic has a minimum of 3 × 3."),
    ("ctrl+z", "Undone. Dock traffic: column 9, row 7, 4 × 4."),
    ("ctrl+z", "Undone. The narrow layout has 4 columns."),
    ("ctrl+z", "Undone. The narrow layout has 4 columns."),
    ("ctrl+shift+z", "Redone. The narrow layout has 6 columns."),
    ("ctrl+shift+z", "Redone. Dock traffic: column 9, row 7, 4 × 5."),
    ("ctrl+shift+z", "Redone. Dock traffic has a minimum of 4 × 3."),
    ("ctrl+shift+z", "Redone. Dock traffic is gone."),
    ("right", "Backlog lands at column 8, row 1, 3 × 2. Enter drops it."),
    ("ctrl+z", "Canceled. Every tile is back where it was."),
    ("ctrl+shift+z", "Redone. Backlog: column 7, row 1, 3 × 2, locked."),
  ] {
    tab.press_in(tile_named("backlog"), key)
    expect tab.texts(css("#news")) == [news]
  }
}
