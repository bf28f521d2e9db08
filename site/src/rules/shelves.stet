// A grid that's filled as a page is with words: from left to right, a shelf at a time.
import ./area { Area, Length }
import ./bounds { most_rows }
import ./catalog { Metric }
import ./promises { are_between_sides, gaps_are_closed, is_read_before, none_overlap }
import ./tile { Tile, Tiles }

// The next tile goes at `x` and `y`. `height` is that of the tiles already on its shelf.
pub type Shelves {
  pub readonly tiles: Tiles,
  pub readonly columns: Int,
  x: Size,
  pub readonly y: Size,
  pub readonly height: Size,
}
  claim none_overlap(@tiles)
  claim are_between_sides(@tiles, @columns)
  claim gaps_are_closed(@tiles)
  // Every tile is on a finished shelf, or on this one to the left of `x`.
  claim every _, tile in @tiles {
    tile.area.bottom() <= @y
      or (tile.area.y == @y and tile.area.height == @height and tile.area.right() <= @x)
  }
  // Shelves have no holes, so there's always a tile above the next one.
  claim @y == 0 or every column in 0..@columns { has_tile_ending(@tiles, column, @y) }
  claim every column in 0..@x { has_tile_ending(@tiles, column, @y + @height) }

spec fn has_tile_ending(tiles: Tiles, column: Int, bottom: Int) -> Bool {
  any _, tile in tiles {
    tile.area.bottom() == bottom and tile.area.x <= column < tile.area.right()
  }
}

pub fn Shelves.new(columns: Int) -> Shelves {
  Shelves { tiles: Map(), columns, x: 0, y: 0, height: 0 }
}

// The number of columns that are left on the current shelf.
pub fn Shelves.room(self) -> Int { @columns - @x }

pub fn Shelves.is_shelf_empty(self) -> Bool { @x == 0 }

pub fn Shelves.has_room_for(self, tile: Tile) -> Bool {
  if @is_shelf_empty() {
    tile.min_width <= @columns
  } else {
    tile.suits(@room(), @height, @columns)
  }
}

// A lock holds a place in the wide grid only, so no tile is locked here.
pub fn Shelves.put(edit self, metric: Metric, tile: Tile, width: Length, height: Length) {
  proved require not @tiles.has(metric) and width <= @room()
  proved require @is_shelf_empty() or height == @height
  proved require @columns <= 8 and @y + height <= most_rows
  claim never panics
  claim @columns == old @columns and @height == height and @y <= old @y + height
  claim every other: Metric {
    other == metric or @tiles.get(other) == (old @tiles).get(other)
  }

  claim @tiles.get(metric) is some(it)
    and not it.is_locked
    and it.area.y == old @y
    and it.area.width == width
    and it.area.height == height
  claim if width == old @room() { @x == 0 } else { @x == old @x + width }
  claim every _, earlier in old @tiles { is_read_before(earlier.area, @tiles[metric].area) }

  area = Area(@x, @y, width, height)
  @tiles[metric] = Tile { ..tile, area, is_locked: false }
  @height = height
  (@x, @y) = if area.right() < @columns { (area.right(), @y) } else { (0, area.bottom()) }
}
