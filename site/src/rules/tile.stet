import ./area { Area }
import ./catalog { Metric }

pub const wide_columns = 12
pub const max_height = 12

// Nothing can be read in less than two cells, and the widest narrow layout has eight columns.
pub type Minimum = Int where 2 <= it <= 8

pub type NarrowHeight = Int where 2 <= it <= max_height

// How a tile is tailored in the narrow layout. A height of none is automatic.
pub data Settings {
  is_wide_only: Bool = false,
  is_full_width: Bool = false,
  narrow_height: NarrowHeight? = none,
}

pub data Tile {
  area: Area,
  min_width: Minimum,
  min_height: Minimum,
  is_locked: Bool = false,
  settings: Settings = Settings {},
} where min_height <= (settings.narrow_height else max_height)

pub type Tiles = Map<Metric, Tile>

// A new tile for the metric, in the grid's top left corner.
pub fn Tile.new(metric: Metric) -> Tile {
  (width, height) = metric.size
  (min_width, min_height) = metric.minimum
  Tile { area: Area(0, 0, width, height), min_width, min_height }
}

// Whether the tile is between the sides of a grid, at a size that it's allowed to have.
pub fn Tile.fits(self, columns: Int) -> Bool {
  @area.right() <= columns
    and @min_width <= @area.width
    and @min_height <= @area.height <= max_height
}

pub fn Tile.can_shrink_to(self, width: Int, height: Int) -> Bool {
  @min_width <= width and @min_height <= height
}

pub fn Tile.is_too_wide_for(self, narrow_columns: Int) -> Bool {
  @min_width > narrow_columns and not @settings.is_wide_only
}

// Whether the tile can go in so much room, at just that height, in a narrow grid of `columns`.
pub fn Tile.suits(self, room: Int, height: Int, columns: Int) -> Bool {
  @can_shrink_to(room, height)
    and (room == columns or not @settings.is_full_width)
    and height == (@settings.narrow_height else height)
}

// A set narrow height rises with the minimum if it has to.
pub fn Tile.with_minimum(self, min_width: Minimum, min_height: Minimum) -> Tile {
  narrow_height: NarrowHeight? = @settings.narrow_height.map(height => max(height, min_height))
  Tile { ..self, min_width, min_height, settings: Settings { ..@settings, narrow_height } }
}

pub fn Tile.with_top(self, y: Size) -> Tile { Tile { ..self, area: Area { ..@area, y } } }

// Tiles are read by their top left corners, from the top down and then from left to right.
pub fn reading_order(tiles: Tiles) -> List<Metric> {
  claim is_permutation(result, tiles.keys())
  claim every later in 0..result.size {
    every earlier in 0..later { tiles[result[earlier]].area.y <= tiles[result[later]].area.y }
  }

  tiles.keys().sorted_by(metric => (tiles[metric].area.y, tiles[metric].area.x))
}

pub fn without(tiles: Tiles, metric: Metric) -> Tiles {
  tiles.filter((other, _) => other != metric)
}

pub fn locked_among(tiles: Tiles) -> Tiles { tiles.filter((_, tile) => tile.is_locked) }

pub fn row_count(tiles: Tiles) -> Int {
  claim every _, tile in tiles { tile.area.y + tile.area.height <= result }
  claim result == 0 or any _, tile in tiles { tile.area.y + tile.area.height == result }

  tiles.values().map(tile => tile.area.bottom()).max() else 0
}
