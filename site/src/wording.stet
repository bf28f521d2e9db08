// Phrases about a tile, which its labels, the dock and the announcements share.
import ./rules/area { Area }
import ./rules/catalog { Metric }
import ./rules/tile { Settings, Tile }

pub fn place_and_size(area: Area) -> Text {
  "column {area.x + 1}, row {area.y + 1}, {area.width} × {area.height}"
}

// What a screen reader calls a wide tile.
pub fn tile_label(metric: Metric, tile: Tile) -> Text {
  lock = if tile.is_locked { ", locked" } else { "" }
  settings = set_among(tile.settings).map(setting => ", {setting}").join("")
  "{metric.title}: {place_and_size(tile.area)}{lock}{settings}"
}

pub fn set_among(settings: Settings) -> List<Text> {
  var phrases = List<Text>()
  if settings.is_wide_only { phrases.push("wide only") }
  if settings.is_full_width { phrases.push("full width") }
  if settings.narrow_height is some(rows) { phrases.push("narrow height {rows}") }
  phrases
}
