// Phrases that several parts of the page use.
import ./rules/area { Area }
import ./rules/catalog { Metric }
import ./rules/tile { Tile }

pub fn place_and_size(area: Area) -> Text {
  "column {area.x + 1}, row {area.y + 1}, {area.width} × {area.height}"
}

// What a screen reader calls a tile.
pub fn tile_label(metric: Metric, tile: Tile) -> Text {
  lock = if tile.is_locked { ", locked" } else { "" }
  "{metric.title}: {place_and_size(tile.area)}{lock}"
}
