import test_tabs { BrowserTab, open_blank_tab, open_tab, wait }
import ./steps { briefing, labels, load, notice, place_of, tile_named }

with test_tabs

// Opens the page for the first time, in a browser that has kept this text, readable or not.
fn open_with_kept(text: Str?) -> BrowserTab {
  tab = open_blank_tab()
  tab.store(:local, "dashboard", text)
  tab.visit("/")
  tab
}

test "a reload keeps what was dropped, and forgets what was still held" {
  tab = open_tab("/")
  tab.click("6 columns")
  tab.focus(tile_named("orders"))
  for key in ["right", "enter"] { tab.press(key) }
  (wide, narrow) = (labels(tab, "wide"), labels(tab, "narrow"))
  expect wide != briefing
  tab.press("right")
  tab.reload()
  expect labels(tab, "wide") == wide and labels(tab, "narrow") == narrow
}

test "another tab's change arrives, and ends this one's drag and history" {
  (first, second) = (open_tab("/"), open_tab("/"))
  first.click("6 columns")
  first.press_in(tile_named("orders"), "right")
  second.press_in(tile_named("orders"), "delete")
  expect first.count(tile_named("orders")) == 0 and first.is_disabled("Undo")
  expect labels(first, "wide") == briefing[1..]
  expect labels(first, "narrow") == labels(second, "narrow")
}

test "kept text that can't be read is reported, and set aside at the next change" {
  tab = open_with_kept("wide 12 col")
  expect tab.is_visible(
    "The dashboard that this browser kept couldn't be read, so this is a new one."
  )
  expect labels(tab, "wide") == briefing
  tab.click("6 columns")
  expect tab.stored(:local, "dashboard.unread") == "wide 12 col"
}

const other_tabs_work = "wide 12 columns\nstaff at 3,1 size 4x2 min 2x2\nnarrow 2 columns"

test "clearing the browser's storage doesn't take the dashboard from an open page" {
  tab = open_tab("/")
  tab.press_in(tile_named("orders"), "delete")
  tab.store(:local, "dashboard", none)
  expect labels(tab, "wide") == briefing[1..] and tab.is_enabled("Undo")
}

test "a tab that slept through another's change doesn't write over it" {
  tab = open_tab("/")
  tab.hide()
  tab.store(:local, "dashboard", other_tabs_work, is_heard: false)
  tab.show()
  tab.click("6 columns")
  tab.reload()
  expect labels(tab, "wide") == ["On shift: column 3, row 1, 4 × 2"]
}

test "whatever happens to the storage, only a newer dashboard replaces the page's" {
  set_time_limit(180s)
  stored: Text? = each(none, some(""), some("wide 12 col"), some(other_tabs_work))
  tab = open_with_kept(other_tabs_work.replace("staff", "orders"))
  tab.press_in(tile_named("orders"), "l")
  tab.hide()
  tab.store(:local, "dashboard", stored, is_heard: each(true, false))
  tab.show()

  is_newer = stored == other_tabs_work
  latest = if is_newer {
    "On shift: column 3, row 1, 4 × 2"
  } else {
    "Orders today: column 3, row 1, 4 × 2, locked"
  }

  expect labels(tab, "wide") == [latest] and tab.is_disabled("Undo") == is_newer
  tab.click("6 columns")
  tab.reload()
  expect labels(tab, "wide") == [latest]
}

test "a change and its Undo outlast a visit to another tab, even if it couldn't be kept" {
  tab = open_tab("/")
  tab.click("6 columns")
  tab.set_storage_full(each(false, true))
  tab.press_in(tile_named("orders"), "l")
  tab.hide()
  tab.show()
  expect place_of(tab, "orders") == "column 1, row 1, 3 × 2, locked" and tab.is_enabled("Undo")
}

const stayed_warning = "The copy that this browser kept can't be read any more. Your dashboard is still here, and will be kept again at the next change."

test "the warning doesn't call a dashboard new when it has stayed" {
  tab = open_tab("/")
  load(tab, "wide 12 columns\norders at 1,1 size 3x2 min 2x2\nnarrow 4 columns")
  tab.store(:local, "dashboard", "junk")
  expect labels(tab, "wide") == briefing[..1]
  expect tab.texts(notice(kind: "warning")) == ["{stayed_warning} ×"]
}

test "whatever the page opened with, later junk gets a warning that's true" {
  set_time_limit(180s)
  tab = open_with_kept(each(none, some("wide 12 col"), some(other_tabs_work)))
  opened_with = labels(tab, "narrow")
  for is_heard in [true, false] {
    tab.click("6 columns")
    wait(10s)
    tab.hide()
    tab.store(:local, "dashboard", "junk", is_heard: is_heard)
    tab.show()
    expect tab.texts(notice(kind: "warning")) == ["{stayed_warning} ×"]

    // The next change is kept, even if it goes back to the dashboard that a fresh page has.
    tab.click("Undo")
    expect tab.stored(:local, "dashboard") != "junk"
  }

  tab.reload()
  expect labels(tab, "narrow") == opened_with and tab.count(notice(kind: "warning")) == 0
}
