// The brief's rules, in the words that the claims use. They share no helper with the code that they
// judge, so that one slip can't change both.
import ./area { Area }
import ./tile { Tile, Tiles }
import ./catalog

pub spec fn are_apart(a: Area, b: Area) -> Bool {
  a.x + a.width <= b.x or b.x + b.width <= a.x or a.y + a.height <= b.y or b.y + b.height <= a.y
}

pub spec fn none_overlap(tiles: Tiles) -> Bool {
  every one, a in tiles {
    every other, b in tiles { one == other or are_apart(a.area, b.area) }
  }
}

pub spec fn are_between_sides(tiles: Tiles, columns: Int) -> Bool {
  every _, tile in tiles {
    0 <= tile.area.x and tile.area.x + tile.area.width <= columns
  }
}

pub spec fn are_big_enough(tiles: Tiles) -> Bool {
  every _, tile in tiles {
    tile.area.width >= tile.min_width and tile.area.height >= tile.min_height
  }
}

// No tile is more than 12 rows high, or locked below row 500.
pub spec fn are_within_limits(tiles: Tiles) -> Bool {
  every _, tile in tiles {
    tile.area.height <= 12 and (not tile.is_locked or tile.area.y < 500)
  }
}

// The wide layout's rules, apart from the one about gaps.
pub spec fn are_sound(tiles: Tiles) -> Bool {
  none_overlap(tiles)
    and are_between_sides(tiles, 12)
    and are_big_enough(tiles)
    and are_within_limits(tiles)
}

pub spec fn end_by(tiles: Tiles, row: Int) -> Bool {
  every _, tile in tiles { tile.area.y + tile.area.height <= row }
}

// Whether `tile` may have the columns and the size of `area` in the wide layout.
pub spec fn may_take(tile: Tile, area: Area) -> Bool {
  area.x + area.width <= 12
    and tile.min_width <= area.width
    and tile.min_height <= area.height <= 12
}

// Whether `upper` has a cell directly above one of `lower`'s.
pub spec fn is_just_above(upper: Area, lower: Area) -> Bool {
  upper.y + upper.height == lower.y
    and upper.x < lower.x + lower.width
    and lower.x < upper.x + upper.width
}

pub spec fn cannot_rise(area: Area, tiles: Tiles) -> Bool {
  area.y == 0 or any _, other in tiles { is_just_above(other.area, area) }
}

// No unlocked tile has free room directly above its whole width.
pub spec fn gaps_are_closed(tiles: Tiles) -> Bool {
  every _, tile in tiles { tile.is_locked or cannot_rise(tile.area, tiles) }
}

pub spec fn locked_tiles_stay(before: Tiles, after: Tiles) -> Bool {
  every metric, tile in before {
    if tile.is_locked { after.get(metric) == tile }
  }
}

// Whether two tiles differ in nothing but where they are.
pub spec fn are_alike(a: Tile, b: Tile) -> Bool {
  a.area.width == b.area.width
    and a.area.height == b.area.height
    and a.min_width == b.min_width
    and a.min_height == b.min_height
    and a.is_locked == b.is_locked
    and a.settings == b.settings
}

// Whether a tile is as it was, or has gone straight up.
pub spec fn has_only_risen(before: Tile, after: Tile) -> Bool {
  are_alike(after, before) and after.area.x == before.area.x and after.area.y <= before.area.y
}

// No tile is new, and none has changed except by going straight up.
pub spec fn tiles_only_rise(before: Tiles, after: Tiles) -> Bool {
  every metric, tile in after { before.has(metric) and has_only_risen(before[metric], tile) }
}

pub spec fn have_same_metrics(before: Tiles, after: Tiles) -> Bool {
  (every metric, _ in before { after.has(metric) })
    and (every metric, _ in after { before.has(metric) })
}

// Whether `area` is in the row of `chosen`: their tops are level, and no tile reaches down between
// them from higher up.
pub spec fn is_in_row(area: Area, chosen: Area, tiles: Tiles) -> Bool {
  area.y == chosen.y and every _, tile in tiles {
    not (tile.area.y < chosen.y < tile.area.y + tile.area.height
      and min(area.x, chosen.x) < tile.area.x < max(area.x, chosen.x))
  }
}

pub spec fn row_keeps_order(before: Tiles, after: Tiles, chosen: Area) -> Bool {
  every one, a in before {
    every other, b in before {
      if is_in_row(a.area, chosen, before)
          and is_in_row(b.area, chosen, before)
          and a.area.x < b.area.x {
        after[one].area.x + after[one].area.width <= after[other].area.x
      }
    }
  }
}

pub spec fn others_keep_columns(before: Tiles, after: Tiles, chosen: Area) -> Bool {
  every metric, tile in before {
    is_in_row(tile.area, chosen, before)
      or (after[metric].area.x == tile.area.x and after[metric].area.width == tile.area.width)
  }
}

// Whether a tile differs in nothing but its place and its width.
pub spec fn keeps_height_and_settings(before: Tile, after: Tile) -> Bool {
  after.area.height == before.area.height
    and after.min_width == before.min_width
    and after.min_height == before.min_height
    and after.is_locked == before.is_locked
    and after.settings == before.settings
}

pub spec fn is_read_before(a: Area, b: Area) -> Bool { a.y < b.y or (a.y == b.y and a.x < b.x) }

// Whether `order` names each of the tiles once, as they're read.
pub spec fn is_reading_order(order: [catalog.Metric], tiles: Tiles) -> Bool {
  (every metric: catalog.Metric { order.has(metric) == tiles.has(metric) })
    and are_read_in_turn(order, tiles)
}

pub spec fn are_read_in_turn(order: [catalog.Metric], tiles: Tiles) -> Bool {
  every later in 0..order.size {
    every earlier in 0..later {
      is_read_before(tiles[order[earlier]].area, tiles[order[later]].area)
    }
  }
}

// Whether the narrow layout shows the tile.
pub spec fn is_shown(wide: Tiles, metric: catalog.Metric) -> Bool {
  wide.get(metric) is some(tile) and not tile.settings.is_wide_only
}

// Whether `order` names each tile that isn't wide only once, as they're read.
pub spec fn is_shown_order(order: [catalog.Metric], wide: Tiles) -> Bool {
  (every metric: catalog.Metric { order.has(metric) == is_shown(wide, metric) })
    and are_read_in_turn(order, wide)
}

pub spec fn leaves_out_just_wide_only(wide: Tiles, narrow: Tiles) -> Bool {
  every metric: catalog.Metric { narrow.has(metric) == is_shown(wide, metric) }
}

// Whether a narrow layout of so many columns has room for each tile that it shows.
pub spec fn are_enough_columns(columns: Int, wide: Tiles) -> Bool {
  every _, tile in wide { tile.settings.is_wide_only or tile.min_width <= columns }
}

pub spec fn read_in_same_order(wide: Tiles, narrow: Tiles) -> Bool {
  every one, a in narrow {
    every other, b in narrow {
      is_read_before(a.area, b.area) == is_read_before(wide[one].area, wide[other].area)
    }
  }
}

pub spec fn keep_their_minimums(wide: Tiles, narrow: Tiles) -> Bool {
  every metric, tile in narrow {
    tile.area.width >= wide[metric].min_width and tile.area.height >= wide[metric].min_height
  }
}

// Whether `area` has just the height and the full width that were set for `tile`, if they were.
pub spec fn is_as_set(area: Area, tile: Tile, columns: Int) -> Bool {
  (if tile.settings.is_full_width { area.width == columns })
    and (if tile.settings.narrow_height is some(height) { area.height == height })
}

pub spec fn obey_their_settings(wide: Tiles, narrow: Tiles, columns: Int) -> Bool {
  every metric, tile in narrow { is_as_set(tile.area, wide[metric], columns) }
}
