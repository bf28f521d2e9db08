// Turns a pull on some part of a tile into the area that the tile is wanted in.
import ./area { Area }
import ./bounds { most_rows }
import ./gravity { is_free }
import ./layout { Layout }
import ./promises { end_by, may_take }
import ./pulls { follows_pull, hits_lock, is_resized }
import ./tile { Tile, Tiles, locked_among, max_height, row_count, wide_columns }

// A distance in cells. The longest is far more than any layout's length.
pub const longest_pull = 10_000

pub type Pull = Int where -longest_pull <= it <= longest_pull

// `widens` and `lengthens` are what a pull of one cell, rightward or downward, adds to the size.
pub table Grip | widens: Int | lengthens: Int {
  body         | 0           | 0
  left         | -1          | 0
  right        | 1           | 0
  bottom       | 0           | 1
  bottom_left  | -1          | 1
  bottom_right | 1           | 1
}

// Where `tile` is wanted after a pull of so many cells, in a layout that has `tiles`.
pub fn Grip.pull(self, tile: Tile, across: Pull, down: Pull, tiles: Tiles) -> Area {
  proved require may_take(tile, tile.area) and end_by(tiles, most_rows)
  claim never panics
  claim terminates
  claim may_take(tile, result) and follows_pull(result, self, tile, across, down, tiles)

  area = tile.area
  if self == :body {
    x = (area.x + across).clamp(0, wide_columns - area.width)
    return Area { ..area, x, y: (area.y + down).clamp(0, row_count(tiles)) }
  }

  widest = if @widens < 0 { area.right() } else { wide_columns - area.x }
  width = (area.width + across * @widens).clamp(tile.min_width, widest)
  height = (area.height + down * @lengthens).clamp(tile.min_height, max_height)
  @grow_until_blocked(area, width, height, tiles)
}

// The largest size on the way to `width` and `height` that's clear of the locked tiles.
fn Grip.grow_until_blocked(self, area: Area, width: Int, height: Int, tiles: Tiles) -> Area {
  claim is_resized(result, self, area, width, height, tiles)

  obstacles = locked_among(tiles)
  smallest = @resize(area, min(width, area.width), min(height, area.height))
  var best = smallest
  for columns in smallest.width..width + 1 {
    invariant smallest.height <= best.height <= height and smallest.width <= best.width <= width
    invariant best == smallest or not hits_lock(self, area, best.width, best.height, tiles)

    for rows in smallest.height..height + 1 {
      grown = @resize(area, columns, rows)
      if columns * rows > best.width * best.height and is_free(grown, obstacles) { best = grown }
    }
  }

  best
}

// The side opposite the grip stays where it is.
fn Grip.resize(self, area: Area, width: Int, height: Int) -> Area {
  Area(if @widens < 0 { area.right() - width } else { area.x }, area.y, width, height)
}

// For buttons that change a size by a cell. A tile grows to the left if it can't to the right.
pub fn grown_by(tile: Tile, columns: Pull, rows: Pull, layout: Layout) -> Area {
  require tile.fits(wide_columns)
  claim never panics
  claim terminates
  claim follows_pull(result, :bottom_right, tile, columns, rows, layout.tiles)
    or (follows_pull(tile.area, :bottom_right, tile, columns, rows, layout.tiles)
      and follows_pull(result, :left, tile, -columns, 0, layout.tiles))

  tiles = layout.tiles
  rightward = Grip.bottom_right.pull(tile, columns, rows, tiles)
  if rightward != tile.area { rightward } else { Grip.left.pull(tile, -columns, 0, tiles) }
}
