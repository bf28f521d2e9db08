// How page tests work the page, and read the two layouts back.
import test_tabs { BoundingBox, BrowserTab, css, open_blank_tab, open_tab, wait }

pub const briefing: List<Text> = [
  "Orders today: column 1, row 1, 3 × 2",
  "On time: column 4, row 1, 3 × 2",
  "Backlog: column 7, row 1, 3 × 2",
  "Pick time: column 10, row 1, 3 × 2",
  "Parcels per hour: column 1, row 3, 7 × 4",
  "Open incidents: column 8, row 3, 5 × 4, locked",
  "Carriers: column 1, row 7, 4 × 4",
  "Daily orders: column 5, row 7, 4 × 4",
  "Dock traffic: column 9, row 7, 4 × 4",
]

pub fn open_mouse_tab(width: Int, height: Int) -> BrowserTab {
  tab = open_tab("/")
  tab.resize(width, height)
  tab
}

pub fn open_touch_tab(width: Int, height: Int) -> BrowserTab {
  tab = open_blank_tab()
  tab.add_touch_screen()
  tab.resize(width, height)
  tab.visit("/")
  tab
}

pub fn dashboard_text(wide_lines: [Text], narrow_columns: Int = 4) -> Text {
  "wide 12 columns\n{wide_lines.join("\n")}\nnarrow {narrow_columns} columns"
}

// Reopens the page on a dashboard that has these wide lines, with nothing to undo.
pub fn reopen_with(tab: BrowserTab, wide_lines: [Text], narrow_columns: Int = 4) {
  tab.store(:local, "dashboard", dashboard_text(wide_lines, narrow_columns))
  tab.reload()
}

// Opens Load, pastes or types the text there, and presses Load text.
pub fn load(tab: BrowserTab, text: Str, is_typed: Bool = false) {
  tab.click("Load")
  if is_typed { tab.type("Layout text", text) } else { tab.paste("Layout text", text) }
  tab.click("Load text")
  wait(1s)  // A press in the same place any sooner would be ignored as a double press.
}

pub fn middle(box: BoundingBox) -> (F64, F64) {
  (box.x + box.width / 2.0, box.y + box.height / 2.0)
}

pub fn tile_named(name: Str) -> Text { css("#tile-{name}") }

// `pane` is "wide" or "narrow".
pub fn labels(tab: BrowserTab, pane: Str) -> List<Text> {
  List.filled_by(
    tab.count(css("#{pane} .tile")),
    i => tab.name_of(css("#{pane} .tile:nth-child({i + 1})")),
  )
}

// The titles of what's marked in the wide layout, on the controls and in the narrow layout.
pub fn selected(tab: BrowserTab) -> List<Text> { tab.texts(css(".tile.selected h3, #dock strong")) }

// The notices that are showing, of any kind unless one is named.
pub fn notice(kind: Str? = none) -> Text {
  css(if kind is some(name) { ".toast[data-kind={name}]" } else { ".toast" })
}

// A wide tile's label after its title, as in "column 1, row 3, 4 × 2, locked".
pub fn place_of(tab: BrowserTab, name: Str) -> Text { after_title(tab, tile_named(name)) }

pub fn narrow_place_of(tab: BrowserTab, name: Str) -> Text {
  after_title(tab, css("#narrow-{name}"))
}

fn after_title(tab: BrowserTab, tile: Str) -> Text { tab.name_of(tile).cut_text(": ").1 else "" }

// A wide cell's shape in ems, from grid.css. Cells get wider than this only once their text has
// reached its full size, which takes a larger window than any that the tests drag in.
const cell_width = 5.3
const cell_height = 4.1

// Presses the middle of `target`, and moves the pointer by so many cells without letting go.
pub fn pull(tab: BrowserTab, target: Str, across: F64, down: F64) {
  wait(400ms)
  tab.hover(target)
  (x, y) = middle(tab.bounding_box(target))
  grid = tab.bounding_box(css("#wide .grid"))
  column = grid.width / 12.0
  row = column * cell_height / cell_width
  tab.pointer_down()
  tab.point_at(css("#wide .grid"), x - grid.x + across * column, y - grid.y + down * row)
}

pub fn drag(tab: BrowserTab, target: Str, across: F64, down: F64) {
  pull(tab, target, across, down)
  tab.pointer_up()
}
