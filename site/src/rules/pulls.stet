// What a pull on a tile asks for, in the words that the claims use. It's written a grip at a time,
// and doesn't use the table that the code does.
import ./area { Area }
import ./grip { Grip }
import ./tile { Tile, Tiles, row_count }

// Whether `target` is where a pull of so many cells wants `tile`, in a layout that has `tiles`.
pub spec fn follows_pull(
  target: Area,
  grip: Grip,
  tile: Tile,
  across: Int,
  down: Int,
  tiles: Tiles,
) -> Bool {
  if grip == :body {
    is_moved(target, tile.area, across, down, tiles)
  } else {
    is_resized(
      target,
      grip,
      tile.area,
      asked_width(grip, tile, across),
      asked_height(grip, tile, down),
      tiles,
    )
  }
}

// A tile keeps its size, and stops at the grid's sides, at its top and below its last tile.
spec fn is_moved(target: Area, from: Area, across: Int, down: Int, tiles: Tiles) -> Bool {
  target.width == from.width
    and target.height == from.height
    and target.x == max(0, min(from.x + across, 12 - from.width))
    and target.y == max(0, min(from.y + down, row_count(tiles)))
}

spec fn asked_width(grip: Grip, tile: Tile, across: Int) -> Int {
  Area { x, width, .. } = tile.area
  match grip {
    :left | :bottom_left => max(tile.min_width, min(width - across, x + width))
    :right | :bottom_right => max(tile.min_width, min(width + across, 12 - x))
    :body | :bottom => width
  }
}

spec fn asked_height(grip: Grip, tile: Tile, down: Int) -> Int {
  match grip {
    :bottom | :bottom_left | :bottom_right => max(tile.min_height, min(tile.area.height + down, 12))
    :body | :left | :right => tile.area.height
  }
}

// The top and the side opposite the grip stay. The tile gets `width` and `height` if no locked
// tile is in the way, and otherwise the size on the way to them with the most cells that's clear.
pub spec fn is_resized(
  target: Area,
  grip: Grip,
  from: Area,
  width: Int,
  height: Int,
  tiles: Tiles,
) -> Bool {
  target.y == from.y
    and target.x == left_side(grip, from, target.width)
    and min(from.width, width) <= target.width <= width
    and min(from.height, height) <= target.height <= height
    and (hits_lock(grip, from, width, height, tiles)
      or (target.width == width and target.height == height))
    and (not hits_lock(grip, from, target.width, target.height, tiles)
      or hits_lock(grip, from, from.width, from.height, tiles))
    and every columns in min(from.width, width)..=width {
      every rows in min(from.height, height)..=height {
        columns * rows <= target.width * target.height
          or hits_lock(grip, from, columns, rows, tiles)
      }
    }
}

spec fn left_side(grip: Grip, from: Area, width: Int) -> Int {
  if grip is :left | :bottom_left { from.x + from.width - width } else { from.x }
}

// Whether `from` would cover part of a locked tile at that size.
pub spec fn hits_lock(grip: Grip, from: Area, width: Int, height: Int, tiles: Tiles) -> Bool {
  x = left_side(grip, from, width)
  any _, tile in tiles {
    tile.is_locked
      and x < tile.area.x + tile.area.width
      and tile.area.x < x + width
      and from.y < tile.area.y + tile.area.height
      and tile.area.y < from.y + height
  }
}
