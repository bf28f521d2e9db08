// Why a layout can only be so long. That keeps its arithmetic from overflowing, and its rows within
// the numbers that Load accepts.
import ./catalog { Metric }
import ./promises { are_within_limits, end_by, gaps_are_closed, is_just_above }
import ./tile { Tiles, max_height }

pub const most_tiles = Metric.all.size

// Tiles can leapfrog down the page by way of locks, so something has to limit its length.
pub const lockable_rows = 500

// Every tile at its tallest, in a stack that starts with a lock in the last row that can have one.
pub const most_rows = lockable_rows - 1 + most_tiles * max_height

// Tiles stay above this row even before they settle, whether they were pushed or loaded there.
pub const farthest_row = 20_000

pub proof fn has_few_tiles(tiles: Tiles) {
  claim tiles.size <= most_tiles

  pigeonhole_in_range(tiles.keys(), metric => Int(metric), 0, most_tiles)
}

pub proof fn is_short(tiles: Tiles) {
  require gaps_are_closed(tiles) and are_within_limits(tiles)
  claim end_by(tiles, most_rows)

  has_few_tiles(tiles)
  prove every metric, tile in tiles { tile.area.y + tile.area.height <= most_rows } by {
    hangs_from_others(tiles, metric)
  }
}

spec fn count_above(tiles: Tiles, row: Int) -> Int {
  tiles.values().count(tile => tile.area.y < row)
}

// A tile is at the top, or locked, or just below one that has fewer tiles above it.
proof fn hangs_from_others(tiles: Tiles, metric: Metric) {
  require gaps_are_closed(tiles) and are_within_limits(tiles) and tiles.has(metric)
  decreases tiles[metric].area.y
  claim tiles[metric].area.y <= 499 + 12 * count_above(tiles, tiles[metric].area.y)

  area = tiles[metric].area
  prove every upper, tile in tiles {
    if is_just_above(tile.area, area) { area.y <= 499 + 12 * count_above(tiles, area.y) }
  } by {
    hangs_from_others(tiles, upper)
  }
}
