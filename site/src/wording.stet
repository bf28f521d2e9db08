// Phrases that several parts of the page use.
import ./rules/area { Area }
import ./rules/catalog { Metric }
import ./rules/dashboard { Dashboard }
import ./rules/layout { Layout }
import ./rules/tile { Settings, Tile }

pub fn place_and_size(area: Area) -> Text {
  "column {area.x + 1}, row {area.y + 1}, {area.width} × {area.height}"
}

// What a screen reader calls a wide tile.
pub fn tile_label(metric: Metric, tile: Tile) -> Text {
  lock = if tile.is_locked { ", locked" } else { "" }
  settings = set_among(tile.settings).map(setting => ", {setting}").join("")
  "{metric.title}: {place_and_size(tile.area)}{lock}{settings}"
}

pub fn set_among(settings: Settings) -> List<Text> {
  var phrases = List<Text>()
  if settings.is_wide_only { phrases.push("wide only") }
  if settings.is_full_width { phrases.push("full width") }
  if settings.narrow_height is some(rows) { phrases.push("narrow height {rows}") }
  phrases
}

// What's announced when a tile's settings change.
pub fn all_settings(metric: Metric, settings: Settings) -> Text {
  shown = if settings.is_wide_only { "wide only" } else { "in both layouts" }
  width = if settings.is_full_width { "full width" } else { "not full width" }
  height = settings.narrow_height.map(rows => "{rows}") else "automatic"
  "{metric.title}: {shown}, {width}, narrow height {height}."
}

// It names each tile that has new columns, and counts those that only went up or down.
pub fn evening_out(before: Layout, after: Layout) -> Text {
  var text = "Evened out the row.", others = 0
  for metric in before.reading_order() {
    (was, now) = (before.tiles[metric].area, after.tiles[metric].area)
    if (was.x, was.width) != (now.x, now.width) {
      text.add(" {metric.title}: {place_and_size(now)}.")
    } else if was != now {
      others += 1
    }
  }

  if others > 0 {
    text.add(" {others.with_noun("other tile", "other tiles")} moved.")
  }

  text
}

// How `after` differs from `before`. Only the first tile that differs is named.
pub fn change(before: Dashboard, after: Dashboard) -> Text {
  (was, now) = (before.wide.tiles, after.wide.tiles)
  changed = Metric.all.filter(metric => was.get(metric) != now.get(metric))
  columns = "The narrow layout has {after.narrow_columns} columns."
  first = changed.first() else return columns
  var text = tile_change(first, was.get(first), now.get(first))
  if changed.size > 1 {
    text.add(" {(changed.size - 1).with_noun("other tile", "other tiles")} changed.")
  } else if before.narrow_columns != after.narrow_columns
      and is_wide_only(was.get(first)) != is_wide_only(now.get(first)) {
    text.add(" {columns}")
  }

  text
}

fn is_wide_only(tile: Tile?) -> Bool { tile is some(it) and it.settings.is_wide_only }

fn tile_change(metric: Metric, before: Tile?, after: Tile?) -> Text {
  now = after else return "{metric.title} is gone."
  if before is some(was) and was.area == now.area and was.is_locked == now.is_locked {
    var parts = List<Text>()
    if (was.min_width, was.min_height) != (now.min_width, now.min_height) {
      parts.push("{metric.title} has a minimum of {now.min_width} × {now.min_height}.")
    }

    if was.settings != now.settings { parts.push(all_settings(metric, now.settings)) }
    return parts.join(" ")
  }

  "{tile_label(metric, now)}."
}
