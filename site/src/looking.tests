// How page tests read the two layouts back.
import test_tabs { BrowserTab, css }

pub const briefing: List<Text> = [
  "Orders today: column 1, row 1, 3 × 2",
  "On time: column 4, row 1, 3 × 2",
  "Backlog: column 7, row 1, 3 × 2",
  "Pick time: column 10, row 1, 3 × 2",
  "Parcels per hour: column 1, row 3, 7 × 4",
  "Daily orders: column 5, row 7, 4 × 4",
  "Carriers: column 1, row 7, 4 × 4",
  "Dock traffic: column 9, row 7, 4 × 4",
  "Open incidents: column 8, row 3, 5 × 4, locked",
]

pub fn tile(name: Str) -> Text { css("#tile-{name}") }

// `pane` is "wide" or "narrow".
pub fn labels(tab: BrowserTab, pane: Str) -> List<Text> {
  List.filled_by(
    tab.count(css("#{pane} .tile")),
    i => tab.name_of(css("#{pane} .tile:nth-child({i + 1})")),
  )
}
