import test_tabs { BrowserTab, css, open_tab, role, wait }
import ./rules/catalog { Metric }
import ./rules/presets { Preset }
import ./steps {
  briefing, labels, notice, open_mouse_tab, place_of, reopen_with, selected, tile_named,
}

with test_tabs

test "arrows move a tile and Enter drops it, as one step to undo and redo" {
  tab = open_tab("/")
  tab.click(tile_named("orders"))
  for key in ["right", "right", "right", "enter"] { tab.press(key) }
  expect tab.texts(css("#news")) == ["Dropped Orders today at column 4, row 1, 3 × 2."]
  expect place_of(tab, "on_time") == "column 1, row 1, 3 × 2"

  tab.press("ctrl+z")
  expect labels(tab, "wide") == briefing and tab.is_disabled("Undo")
  tab.click("Redo")
  expect place_of(tab, "orders") == "column 4, row 1, 3 × 2" and tab.is_disabled("Redo")
}

test "Escape takes back a move and a resize together" {
  tab = open_tab("/")
  tab.focus(tile_named("orders"))
  for key in ["right", "shift+down", "shift+right"] { tab.press(key) }
  expect place_of(tab, "orders") == "column 2, row 1, 4 × 3"
  tab.press("escape")
  expect labels(tab, "wide") == briefing and tab.is_disabled("Undo")
}

test "leaving a held tile drops it, whether by Tab or by dragging another" {
  tab = open_tab("/")
  tab.press_in(tile_named("orders"), "shift+left")
  tab.press("tab")
  tab.press("shift+left")
  steps.pull(tab, tile_named("backlog"), 3.0, 0.0)
  tab.press("escape")
  expect labels(tab, "wide")[..3]
    == ["Orders today: column 1, row 1, 2 × 2", "On time: column 4, row 1, 2 × 2", briefing[2]]
}

test "a tile that's locked by its key can't be moved or removed by the others" {
  tab = open_tab("/")
  tab.focus(tile_named("orders"))
  for key in ["l", "right", "shift+down", "delete"] { tab.press(key) }
  expect place_of(tab, "orders") == "column 1, row 1, 3 × 2, locked"
  for key in ["l", "delete"] { tab.press(key) }
  expect tab.count(tile_named("orders")) == 0
}

test "an arrow key selects a tile only if it picks it up, and a pull selects even a locked one" {
  tab = open_tab("/")
  tab.press_in(tile_named("backlog"), "left")
  tab.press("escape")
  tab.press_in(tile_named("incidents"), "left")
  expect selected(tab) == ["Backlog", "Backlog", "Backlog"]
  steps.pull(tab, tile_named("incidents"), -2.0, 0.0)
  expect selected(tab) == ["Open incidents", "Open incidents", "Open incidents"]
}

test "a tile's keys do nothing during a drag, and Undo cancels it" {
  tab = open_tab("/")
  steps.pull(tab, tile_named("orders"), 3.0, 0.0)
  for key in ["l", "delete", "right", "ctrl+z", "right"] { tab.press(key) }
  tab.pointer_up()
  expect labels(tab, "wide") == briefing and tab.is_disabled("Undo")
}

test "Enter goes to a tile's controls, and Escape comes back" {
  tab = open_tab("/")
  tab.press_in(tile_named("backlog"), "enter")
  tab.press("tab")
  expect tab.is_focused("Decrease width")
  tab.press("escape")
  expect tab.is_focused(tile_named("backlog")) and tab.count(css("#dock")) == 0
}

test "the page scrolls after a tile that the keys move" {
  tab = open_mouse_tab(1280, 500)
  tab.focus(tile_named("orders"))
  for _ in 0..10 { tab.press("down") }
  wait(2s)
  box = tab.bounding_box(tile_named("orders"))
  expect box.y > 0.0 and box.y + box.height <= 500.0
}

test "? shows the keys" {
  tab = open_tab("/")
  tab.press("?")
  expect tab.is_visible("Lock or unlock")
  tab.click("Close")
  expect not tab.is_visible("Lock or unlock")
}

test "pressing the tile that the keys hold drops it, so the drag that follows is its own step" {
  tab = open_tab("/")
  tab.press_in(tile_named("orders"), "shift+left")
  steps.pull(tab, tile_named("orders"), 1.0, 0.0)
  tab.press("escape")
  expect place_of(tab, "orders") == "column 1, row 1, 2 × 2"
}

test "the keys also go left and up, Space drops, Backspace removes and Redo has a shortcut" {
  tab = open_tab("/")
  tab.focus(tile_named("throughput"))
  for key in ["up", "up", "shift+up", "space", "escape"] { tab.press(key) }
  expect place_of(tab, "throughput") == "column 1, row 1, 7 × 3"
  tab.focus(tile_named("pick_time"))
  for key in ["left", "space", "ctrl+z", "ctrl+shift+z"] { tab.press(key) }
  expect place_of(tab, "pick_time") == "column 9, row 1, 3 × 2"
  tab.press("backspace")
  expect tab.count(tile_named("pick_time")) == 0
}

test "opening the help cancels a drag" {
  tab = open_tab("/")
  tab.press_in(tile_named("orders"), "right")
  tab.press("?")
  tab.click("Close")
  expect labels(tab, "wide") == briefing and tab.is_disabled("Undo")
}

test "the keys reach all of a dialog's controls, and then close it" {
  set_time_limit(120s)
  tab = open_tab("/")
  tab.press_in(each("Help", "Save", "Load"), "enter")
  controls = "dialog :is(button, input, textarea):not([hidden])"
  var reached = Set<Text>()
  for _ in 0..8 {
    if tab.count(css("{controls}:focus")) == 1 { reached.add(tab.name_of(css(":focus"))) }
    if tab.count(css("textarea:focus")) == 1 { tab.press("escape") }
    tab.press("tab")
  }

  expect tab.count(css("dialog")) == 1 and reached.size == tab.count(css(controls))
  for _ in 0..2 { tab.press("escape") }
  expect tab.count(css("dialog")) == 0
}

test "Escape cancels a move while the mouse rests on something that has a tooltip" {
  tab = open_tab("/")
  for control in ["Lock Pick time", "Help"] {
    tab.press_in(tile_named("orders"), "right")
    tab.hover(control)
    wait(1s)
    tab.press("escape")
    expect labels(tab, "wide") == briefing
  }

  tab.hover("Lock Backlog")
  wait(1s)
  expect tab.is_visible("Lock in place")
}

test "Escape cancels the move of a thin tile that was unlocked with the mouse" {
  tab = open_tab("/")
  tab.press_in(tile_named("orders"), "shift+left")
  tab.press("l")
  wait(400ms)
  tab.click("Lock Orders today")
  tab.press("right")
  tab.hover(css("h1"))
  wait(400ms)
  tab.press("escape")
  expect place_of(tab, "orders") == "column 1, row 1, 2 × 2"
}

test "Tab stops once at each tile, of whatever kind" {
  set_time_limit(120s)
  tab = open_tab("/")
  tab.click("Start from")
  tab.click("Control room")
  tab.focus("Save")
  for label in labels(tab, "wide") {
    tab.press("tab")
    expect tab.name_of(css(":focus")) == label
  }
}

test "a tile that's moved, resized and put back leaves no other out of place" {
  tab = open_tab("/")
  narrow = labels(tab, "narrow")
  tab.focus(tile_named("on_time"))
  for key in ["right", "shift+right", "shift+left", "left"] { tab.press(key) }
  expect labels(tab, "wide") == briefing and labels(tab, "narrow") == narrow
  tab.press("enter")
  expect labels(tab, "wide") == briefing and labels(tab, "narrow") == narrow
  expect tab.is_disabled("Undo")
}

test "Tab follows Control room's numbers, and Shift+Tab comes back" {
  set_time_limit(120s)
  tab = open_tab("/")
  tab.click("Start from")
  tab.click("Control room")
  tab.focus(tile_named("orders"))
  var titles = List<Text>()
  for number in 2..=15 {
    tab.press("tab")
    expect tab.texts(css(".tile:focus .order")) == ["{number}"]
    titles += tab.texts(css(".tile:focus h3"))
  }

  expect titles[..4] == ["Parcels per hour", "Backlog", "On time", "Pick time"]
  for number in reverse 1..15 {
    tab.press("shift+tab")
    expect tab.texts(css(".tile:focus .order")) == ["{number}"]
  }
}

test "a tile keeps the focus through a swap and a resize, and Tab takes the new order" {
  tab = open_tab("/")
  tab.focus(tile_named("orders"))
  for key in ["right", "right", "right", "shift+left", "enter"] {
    tab.press(key)
    expect tab.is_focused(tile_named("orders"))
  }

  expect place_of(tab, "on_time") == "column 1, row 1, 3 × 2"
  expect place_of(tab, "orders") == "column 4, row 1, 2 × 2"
  expect labels(tab, "wide")[2..] == briefing[2..]
  for (key, name) in [("shift+tab", "on_time"), ("tab", "orders"), ("tab", "backlog")] {
    tab.press(key)
    expect tab.is_focused(tile_named(name))
  }
}

test "Tab stops once at each tile, in reading order, after any kind of change" {
  set_time_limit(180s)
  tab = open_tab("/")
  tab.focus(tile_named("throughput"))
  for key in ["up", "up", "enter"] { tab.press(key) }
  match each("move", "drag", "cancel", "undo", "replace", "other tab") {
    "drag" => steps.drag(tab, tile_named("throughput"), 0.0, 5.0)
    "cancel" => for key in ["down", "down", "escape"] { tab.press(key) }
    "undo" => tab.press("ctrl+z")
    "replace" => {
      tab.press_in(tile_named("pick_time"), "delete")
      tab.click("Add tile")
      tab.click("Add Returns")
    }
    "other tab" => tab.store(:local, "dashboard", Preset.glance.text())
    else => {}
  }

  tab.focus("Save")
  for number in 1..=tab.count(css("#wide .tile")) {
    tab.press("tab")
    expect tab.texts(css(".tile:focus .order")) == ["{number}"]
  }

  tab.press("tab")
  expect tab.count(css("#wide :focus")) == 0
}

test "Tab drops a held tile, and goes on from its new place" {
  (key, neighbor) = each(("tab", "backlog"), ("shift+tab", "on_time"))
  tab = open_tab("/")
  tab.focus(tile_named("orders"))
  for _ in 0..3 { tab.press("right") }
  tab.press(key)
  expect tab.texts(css("#news")) == ["Dropped Orders today at column 4, row 1, 3 × 2."]
  expect tab.is_focused(tile_named(neighbor))
}

test "Redo with nothing to redo leaves a move alone, and Undo and Redo are announced" {
  tab = open_tab("/")
  tab.focus(tile_named("orders"))
  for key in ["right", "right", "right", "ctrl+shift+z", "enter"] { tab.press(key) }
  expect place_of(tab, "on_time") == "column 1, row 1, 3 × 2"

  tab.press("ctrl+z")
  expect labels(tab, "wide") == briefing
  expect tab.texts(css("#news"))
    == ["Undone. Orders today: column 1, row 1, 3 × 2. 1 other tile changed."]
  tab.press("ctrl+shift+z")
  expect place_of(tab, "orders") == "column 4, row 1, 3 × 2"
  expect tab.texts(css("#news"))
    == ["Redone. Orders today: column 4, row 1, 3 × 2. 1 other tile changed."]
}

test "any button that turns off keeps the focus, does nothing, and is then skipped by Tab" {
  set_time_limit(180s)
  tab = open_tab("/")
  reopen_with(tab, ["staff at 1,1 size 3x3 min 3x3"], narrow_columns: 8)
  tab.press_in(tile_named("staff"), "enter")
  for measure in ["min width", "min height", "width", "height"] {
    press_until_off(tab, "Decrease {measure}", "enter")
  }

  press_until_off(tab, "2 columns", "ctrl+z")
  for button in ["Redo", "Undo"] { press_until_off(tab, button, "enter") }
  for measure in ["width", "height", "min width", "min height"] {
    press_until_off(tab, "Increase {measure}", "space")
  }

  for _ in 0..2 { tab.press_in(tile_named("staff"), "l") }
  press_until_off(tab, "Remove", "ctrl+z")
}

fn press_until_off(tab: BrowserTab, name: Str, key: Str) {
  button = role(:button, name)
  expect tab.is_enabled(button)
  tab.focus(button)
  while tab.is_enabled(button) { tab.press(key) }
  (texts, notices) = (tab.texts(css("main, #news")), tab.count(notice()))
  for again in ["enter", "space"] { tab.press(again) }
  expect tab.texts(css("main, #news")) == texts and tab.count(notice()) <= notices
  wait(100ms)
  expect tab.is_focused(button) and tab.name_of(css(":focus-visible")) == name
  for away_and_back in ["tab", "shift+tab"] { tab.press(away_and_back) }
  expect not tab.is_focused(button)
}

test "Delete removes the tile that Tab has reached, and not the selected one" {
  tab = open_tab("/")
  tab.click(tile_named("orders"))
  tab.press("tab")
  expect tab.texts(css(".tile:focus-visible h3")) == ["On time"]
  tab.press("delete")
  expect labels(tab, "wide") == briefing[..1] + briefing[2..]
}

// Things that move the focus or the selection, and change no tile.
type Move =
  | click_corner
  | click_narrow
  | right_click
  | press_and_leave
  | pull_locked
  | lift_by_finger
  | touch_empty_cell
  | done
  | escape
  | tab

fn Move.make(self, tab: BrowserTab) {
  match self {
    :click_corner => tab.click(css("#tile-backlog [data-grip=bottom_left]"))
    :click_narrow => tab.click(css("#narrow-on_time"))
    :right_click => tab.right_click(tile_named("pick_time"))
    :press_and_leave => {
      tab.point_at(tile_named("throughput"), 60.0, 2.0)
      tab.pointer_down()
      tab.point_at(css("h1"), 5.0, 5.0)
      tab.pointer_up()
    }
    :pull_locked => steps.drag(tab, tile_named("incidents"), -1.0, 0.0)
    :lift_by_finger => {
      tab.finger_down(tile_named("carriers"), 60.0, 60.0)
      wait(400ms)
      tab.cancel_touch()
    }
    :touch_empty_cell => {
      tab.finger_down(css("#wide .grid"), 20.0, tab.bounding_box(css("#wide .grid")).height - 90.0)
      tab.cancel_touch()
    }
    :done => if tab.count(css("#dock")) == 1 { tab.click("Done") }
    :escape => tab.press("escape")
    :tab => tab.press("tab")
  }
}

test "a key changes only a tile that's marked or has a ring, after any two moves" {
  set_time_limit(300s)
  tab = open_mouse_tab(1400, 1000)
  tab.set_frame_rate(10)
  first = each(Move.all)
  for second in Move.all {
    tab.click(tile_named("orders"))
    for move in [first, second] { move.make(tab) }
    marked = Metric.all.filter(metric => {
      tile = "#tile-{metric.name}"
      tab.is_visible(css("{tile}.selected, {tile}:focus-visible, {tile} > .ring"))
    })

    tab.press("l")
    changed = labels(tab, "wide").filter(label => not briefing.has(label))
    expect changed.all(label => marked.any(metric => label.starts_with(metric.title)))
    if not changed.is_empty() { tab.press("l") }
  }
}
