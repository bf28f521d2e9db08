import test_tabs { BrowserTab, css, open_tab }
import ./rules/presets { Preset }
import ./steps { briefing, labels, load, narrow_place_of, open_mouse_tab, tile_named }

with test_tabs

const one_tile = "wide 12 columns\nstaff at 3,5 size 4x2 min 2x2\nnarrow 2 columns"

test "a downloaded file brings both layouts to another browser" {
  tab = open_tab("/")
  tab.focus(tile_named("orders"))
  for key in ["right", "shift+down", "l"] { tab.press(key) }
  tab.click("7 columns")
  (wide, narrow) = (labels(tab, "wide"), labels(tab, "narrow"))
  expect wide[0] == "Orders today: column 2, row 1, 3 × 3, locked"
  tab.click("Save")
  tab.click("Download")
  file = tab.downloads()[0]

  other = open_tab("/", browser: "colleague")
  other.add_file(file.name, "text/plain", file.body)
  other.click("Load")
  other.drop_files(css(".drop-zone"), ["dashboard.txt"])
  expect other.is_visible("Loaded 9 tiles.")
  expect labels(other, "wide") == wide and labels(other, "narrow") == narrow
}

test "typed text is loaded with its gaps closed, and can be undone" {
  tab = open_tab("/")
  load(tab, one_tile, is_typed: true)
  expect tab.is_visible("Loaded 1 tile. Gaps were closed.")
  expect labels(tab, "wide") == ["On shift: column 3, row 1, 4 × 2"]
  expect labels(tab, "narrow") == ["On shift: column 1, row 1, 2 × 2"]
  tab.click("Undo")
  expect labels(tab, "wide") == briefing
}

test "a mistake is named with its line, keeps the text, and changes nothing" {
  tab = open_tab("/")
  wrong = one_tile.replace("3,5", "10,1")
  load(tab, wrong, is_typed: true)
  expect tab.texts(css("dialog .alert")) == ["Line 2: “staff” runs past column 12."]
  expect tab.value("Layout text") == wrong

  tab.type("Layout text", one_tile)
  expect tab.count(css("dialog .alert")) == 0
  tab.click("Cancel")
  expect labels(tab, "wide") == briefing and tab.is_disabled("Undo")
}

test "a file that isn't text is refused" {
  tab = open_tab("/")
  tab.add_file("photo.jpg", "image/jpeg", [0xff, 0xd8, 0xff])
  tab.click("Load")
  tab.type(css("input[type=file]"), "photo.jpg")
  expect tab.texts(css("dialog .alert")) == ["“photo.jpg” isn't a saved layout."]
}

test "a file of 100,000 bytes is loaded, and one that's a byte longer is refused" {
  lines = "wide 12 columns\nstaff at 1,1 size 4x2 min 2x2\nnarrow 2 columns\n# "
  size = each(100_000, 100_001)
  tab = open_mouse_tab(1400, 900)
  tab.add_file("big.txt", "text/plain", lines.pad_end(size, fill: 'x').bytes)
  tab.click("Load")
  tab.type(css("input[type=file]"), "big.txt")
  if size == 100_000 {
    expect tab.is_visible("Loaded 1 tile.")
    expect labels(tab, "wide") == ["On shift: column 1, row 1, 4 × 2"]
  } else {
    expect tab.texts(css("dialog .alert")) == ["“big.txt” isn't a saved layout."]
    tab.click("Cancel")
    expect labels(tab, "wide") == briefing
  }
}

test "text that's copied from Save can be pasted straight into Load" {
  tab = open_tab("/")
  tab.click("Save")
  tab.click(css("dialog button", showing: "Copy"))
  tab.click("Close")
  tab.press_in(tile_named("orders"), "delete")
  load(tab, tab.copied() else "")
  expect labels(tab, "wide") == briefing
}

test "Load says when the text's narrow places weren't kept" {
  tab = open_tab("/")
  load(tab, "{one_tile.replace("3,5", "3,1")}\nstaff at 1,4 size 2x2", is_typed: true)
  expect tab.is_visible("Loaded 1 tile. The narrow layout was redone to match the wide one.")
  expect labels(tab, "narrow") == ["On shift: column 1, row 1, 2 × 2"]
}

test "text can be loaded with the keys alone" {
  tab = open_tab("/")
  tab.press_in("Load", "enter")
  tab.paste("Layout text", one_tile)
  for key in ["escape", "tab", "tab", "tab", "enter"] { tab.press(key) }
  expect labels(tab, "wide") == ["On shift: column 3, row 1, 4 × 2"]
}

test "text whose spaces were changed in the mail loads, and is saved with plain ones" {
  spaces: List<Text> = each(["\u{a0}"], [" ", "\u{a0}", "\u{2007}", "\u{202f}"])
  saved = layout_text.write(Preset.control_room.dashboard())
  var mailed = ""
  for i, part in saved.split_text(" ") {
    if i > 0 { mailed.add(spaces[i % spaces.size]) }
    mailed.add(part)
  }

  tab = open_tab("/")
  load(tab, mailed)
  expect tab.is_visible("Loaded 15 tiles.")
  tab.click("Save")
  tab.click("Download")
  expect tab.downloads()[0].text() == saved
}

// Makes Orders today narrower in Load's text, and leaves by Escape. It returns that text.
fn edit_and_escape(tab: BrowserTab) -> Text {
  tab.click("Load")
  edited = tab.value("Layout text").replace_first("size 3x2", "size 2x2")
  tab.paste("Layout text", edited)
  for _ in 0..2 { tab.press("escape") }
  edited
}

test "Load reopens with the text that Escape left, until Cancel or a removal" {
  set_time_limit(120s)
  tab = open_tab("/")
  edited = edit_and_escape(tab)
  expect labels(tab, "wide") == briefing
  tab.click("Load")
  expect tab.value("Layout text") == edited
  tab.click("Cancel")
  tab.click("Load")
  expect tab.value("Layout text").contains("orders      at 1,1    size 3x2")
  tab.click("Cancel")

  _ = edit_and_escape(tab)
  tab.press_in(tile_named("docks"), "delete")
  tab.click("Load")
  tiles = layout_text.read(tab.value("Layout text")).dashboard.wide.tiles
  expect tiles.size == 8 and tiles[:orders].area.width == 3
}

test "the text that Escape left outlasts whatever doesn't change the dashboard" {
  set_time_limit(120s)
  tab = open_tab("/")
  edited = edit_and_escape(tab)
  tab.focus(tile_named("orders"))
  for key in ["right", "escape", "right", "left", "enter", "ctrl+z"] { tab.press(key) }
  for control in ["4 columns", "Start from", "Morning briefing", "Save", "Close"] {
    tab.click(control)
  }

  tab.store(:local, "dashboard", "junk")

  // Escape closes it from the text, and from a button.
  for focus in ["Layout text", "Cancel", "Load text"] {
    tab.click("Load")
    expect tab.value("Layout text") == edited
    tab.press_in(focus, "escape")
    tab.press("escape")
  }
}

test "a load, a reload or any change discards the text that Escape left" {
  set_time_limit(180s)
  tab = open_tab("/")
  _ = edit_and_escape(tab)
  var current = Preset.briefing.dashboard()
  match each("same dashboard loaded", "change undone", "other tab", "reload") {
    "same dashboard loaded" => load(tab, Preset.briefing.text())
    "change undone" => for control in ["6 columns", "Undo"] { tab.click(control) }
    "other tab" => {
      tab.store(:local, "dashboard", Preset.glance.text())
      current = Preset.glance.dashboard()
    }
    else => tab.reload()
  }

  tab.click("Load")
  expect tab.value("Layout text") == layout_text.write(current)
}

test "text that nobody edited isn't kept over another tab's change" {
  tab = open_tab("/")
  tab.click("Load")
  tab.store(:local, "dashboard", Preset.glance.text())
  for _ in 0..2 { tab.press("escape") }
  tab.click("Load")
  expect tab.value("Layout text") == layout_text.write(Preset.glance.dashboard())
}

test "Load says that it redid a wrong narrow line, though a right one follows" {
  tab = open_tab("/")
  load(tab, """
    wide 12 columns
    orders at 1,1 size 3x2 min 2x2
    narrow 4 columns
    orders at 1,1 size 2x2
    orders at 1,1 size 4x2
    """)
  expect labels(tab, "narrow") == ["Orders today: column 1, row 1, 4 × 2"]
  expect tab.is_visible("Loaded 1 tile. The narrow layout was redone to match the wide one.")
}

const tailored = """
  wide 12 columns
  orders at 1,1 size 3x2 min 2x2 narrow-height 3
  on_time at 4,1 size 3x2 min 2x2
  stock at 7,1 size 6x4 min 4x3 narrow-height 5 wide-only locked full-width
  narrow 2 columns
  """

const tailored_narrow: List<Text> = [
  "Orders today: column 1, row 1, 2 × 3",
  "On time: column 1, row 4, 2 × 2",
]

test "settings are loaded, saved and kept by the browser" {
  tab = open_tab("/")
  load(tab, tailored)
  expect labels(tab, "narrow") == tailored_narrow
  for control in ["Save", "Download"] { tab.click(control) }
  saved = tab.downloads()[0].text()
  expect saved.lines().filter(line => line.contains("stock"))
    == ["  stock       at 7,1    size 6x4    min 4x3  locked wide-only full-width narrow-height 5"]

  tab.reload()
  tab.click("Bring back Low stock")
  expect ["orders", "on_time", "stock"].map(name => narrow_place_of(tab, name))
    == ["column 1, row 1, 2 × 3", "column 3, row 1, 2 × 3", "column 1, row 4, 4 × 5"]
}

test "a wrong setting is refused at its line, and a wide-only tile's narrow line is redone" {
  set_time_limit(120s)
  tab = open_tab("/")
  tab.click("Load")
  for (right, wrong, line) in [
    ("narrow-height 3", "narrow-height 13", 2),
    ("narrow-height 3", "narrow-height", 2),
    ("narrow-height 3", "full-width full-width", 2),
    ("narrow-height 3", "hidden", 2),
    ("narrow-height 5", "narrow-height 2", 4),
    ("wide-only", "", 5),
  ] {
    tab.type("Layout text", tailored.replace(right, wrong))
    tab.click("Load text")
    expect tab.texts(css("dialog .alert"))[0].starts_with("Line {line}: ")
  }

  tab.click("Cancel")
  expect labels(tab, "wide") == briefing and tab.is_disabled("Undo")
  load(tab, "{tailored}\nstock at 1,6 size 2x5")
  expect labels(tab, "narrow") == tailored_narrow
  expect tab.is_visible("Loaded 3 tiles. The narrow layout was redone to match the wide one.")
}
