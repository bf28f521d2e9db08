// How the tiles of a row in the wide layout share its columns.
import ./area { Area }
import ./catalog { Metric }
import ./tile { Tile, Tiles, reading_order, wide_columns }

// The columns that a tile has to stay within. `right` is the first one past them.
data Room { left: Size, right: Int }

// The unlocked tiles in the row of `metric`, in their new columns.
pub fn evened(tiles: Tiles, metric: Metric) -> Tiles {
  row = unlocked_in_row(tiles, metric)
  rooms = row.map(member => room_for(tiles[member].area, tiles))
  narrowest = row.map(member => Area { ..tiles[member].area, width: tiles[member].min_width })
  var moved: Tiles = Map()
  for i, area in widened(narrowest, rooms) { moved[row[i]] = Tile { ..tiles[row[i]], area } }
  moved
}

// They're listed from left to right.
fn unlocked_in_row(tiles: Tiles, metric: Metric) -> List<Metric> {
  chosen = tiles[metric].area
  ends = room_between(chosen, tiles.filter((_, tile) => tile.area.y < chosen.y))
  reading_order(tiles).filter(other => {
    tile = tiles[other]
    tile.area.y == chosen.y and ends.left <= tile.area.x < ends.right and not tile.is_locked
  })
}

// A tile can't get past a locked one, or one that reaches down from higher up.
fn room_for(area: Area, tiles: Tiles) -> Room {
  room_between(area, tiles.filter((_, tile) => tile.is_locked or tile.area.y < area.y))
}

// How far an area could go each way before it met an obstacle or a side.
fn room_between(area: Area, obstacles: Tiles) -> Room {
  var room = Room { left: 0, right: wide_columns }
  for _, obstacle in obstacles {
    if not obstacle.area.shares_rows(area) { continue }
    if obstacle.area.x < area.x {
      room.left = max(room.left, obstacle.area.right())
    } else {
      room.right = min(room.right, obstacle.area.x)
    }
  }

  room
}

// Deals out columns one at a time, each to the narrowest area that has room for it, and of those to
// the leftmost.
fn widened(narrowest: [Area], rooms: [Room]) -> List<Area> {
  var areas: List<Area> = narrowest
  for width in 1..wide_columns {
    for i in 0..rooms.size {
      if areas[i].width != width { continue }
      var wanted = copy areas
      wanted[i].width += 1
      if packed(wanted, rooms) is some(wider) { areas = wider }
    }
  }

  areas
}

// Puts each area in turn as far left as it can go. It's none if one doesn't fit its room.
fn packed(areas: [Area], rooms: [Room]) -> List<Area>? {
  var placed = List<Area>()
  var edge: Size = 0
  for i, area in areas {
    x = max(edge, rooms[i].left)
    if x + area.width > rooms[i].right { return none }
    placed.push(Area { ..area, x })
    edge = x + area.width
  }

  placed
}
