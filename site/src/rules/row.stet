// How the tiles of a row in the wide layout share its columns.
import ./area { Area }
import ./catalog { Metric }
import ./layout { Layout }
import ./promises {
  are_apart, are_read_in_turn, none_overlap, is_in_row, keeps_height_and_settings,
}
import ./tile { Tile, Tiles, wide_columns }

// The columns that a tile has to stay within. `right` is the first one past them.
data Room { left: Size, right: Int }

// The unlocked tiles in the row of `metric`, in their new columns.
pub fn evened(layout: Layout, metric: Metric) -> Tiles {
  proved require layout.tiles.has(metric)
  claim never panics
  claim terminates
  claim every member: Metric {
    result.has(member) == is_unlocked_in_row(member, metric, layout.tiles)
  }

  claim every member, tile in result {
    keeps_height_and_settings(layout.tiles[member], tile)
      and tile.area.y == layout.tiles[member].area.y
      and tile.min_width <= tile.area.width
      and tile.area.x + tile.area.width <= 12
  }

  // No tile of the row passes another, even a locked one.
  claim every one, a in layout.tiles {
    every other, b in layout.tiles {
      if is_in_row(a.area, layout.tiles[metric].area, layout.tiles)
          and is_in_row(b.area, layout.tiles[metric].area, layout.tiles)
          and a.area.x < b.area.x {
        is_left_of((result.get(one) else a).area, (result.get(other) else b).area)
      }
    }
  }

  tiles = layout.tiles
  row = unlocked_in_row(layout, metric)
  var rooms = List<Room>()
  for i, member in row {
    invariant rooms.size == i
    invariant every done in 0..i { is_room_for(rooms[done], tiles[row[done]].area, tiles) }

    rooms.push(room_to_widen(layout, member))
  }

  narrowest = row.map(member => Area { ..tiles[member].area, width: tiles[member].min_width })
  areas = widened(narrowest, rooms)
  var moved: Tiles = Map()
  for i, member in row {
    invariant every earlier in 0..i { moved.has(row[earlier]) }
    invariant every done, tile in moved {
      any earlier in 0..i {
        row[earlier] == done and tile == Tile { ..tiles[done], area: areas[earlier] }
      }
    }

    moved[member] = Tile { ..tiles[member], area: areas[i] }
  }

  prove every one, a in moved {
    every other, b in moved {
      if tiles[one].area.x < tiles[other].area.x { is_left_of(a.area, b.area) }
    }
  }

  prove every member, tile in moved {
    every _, lock in tiles {
      if lock.is_locked {
        stays_clear(tile.area.x, tile.area.x + tile.area.width, tiles[member].area, lock.area)
      }
    }
  }

  moved
}

// They're listed from left to right.
fn unlocked_in_row(layout: Layout, metric: Metric) -> List<Metric> {
  proved require layout.tiles.has(metric)
  claim every member: Metric {
    result.has(member) == is_unlocked_in_row(member, metric, layout.tiles)
  }

  claim every later in 0..result.size {
    every earlier in 0..later {
      is_left_of(layout.tiles[result[earlier]].area, layout.tiles[result[later]].area)
    }
  }

  tiles = layout.tiles
  chosen = tiles[metric].area
  ends = row_ends(layout, metric)
  row = layout.reading_order().filter(other => {
    tile = tiles[other]
    tile.area.y == chosen.y and ends.left <= tile.area.x < ends.right and not tile.is_locked
  })

  prove are_read_in_turn(row, tiles)
  prove every i in 0..row.size { tiles.has(row[i]) and tiles[row[i]].area.y == chosen.y }
  prove none_overlap(tiles)
  row
}

// A row runs to the grid's sides, or to a tile that reaches down into it. A lock doesn't end it.
fn row_ends(layout: Layout, metric: Metric) -> Room {
  proved require layout.tiles.has(metric)
  claim every _, tile in layout.tiles {
    if tile.area.y == layout.tiles[metric].area.y {
      is_in_row(tile.area, layout.tiles[metric].area, layout.tiles)
        == (result.left <= tile.area.x < result.right)
    }
  }

  area = layout.tiles[metric].area
  room_between(area, layout.tiles.filter((_, tile) => reaches_down_to(area, tile)))
}

// A tile stays within its row's ends, and on its own side of any lock that it's tall enough to hit.
fn room_to_widen(layout: Layout, metric: Metric) -> Room {
  proved require layout.can_move(metric)
  claim is_room_for(result, layout.tiles[metric].area, layout.tiles)

  area = layout.tiles[metric].area
  obstacles = layout.tiles.filter(
    (_, tile) => reaches_down_to(area, tile) or (tile.is_locked and tile.area.shares_rows(area))
  )
  room_between(area, obstacles)
}

fn reaches_down_to(area: Area, tile: Tile) -> Bool {
  tile.area.y < area.y and tile.area.shares_rows(area)
}

// How far an area could go each way before it met a side, or one of the obstacles beside it.
fn room_between(area: Area, obstacles: Tiles) -> Room {
  proved require area.x + area.width <= 12
  proved require every _, tile in obstacles {
    tile.area.shares_rows(area) and are_apart(tile.area, area)
  }

  claim never panics
  claim terminates
  claim result.left <= area.x and area.x + area.width <= result.right <= 12
  claim every _, tile in obstacles { stays_clear(result.left, result.right, area, tile.area) }
  claim result.left == 0
    or any _, tile in obstacles { tile.area.x + tile.area.width == result.left }
  claim result.right == 12 or any _, tile in obstacles { tile.area.x == result.right }

  var room = Room { left: 0, right: wide_columns }
  for _, tile in obstacles {
    if tile.area.x < area.x {
      room.left = max(room.left, tile.area.right())
    } else {
      room.right = min(room.right, tile.area.x)
    }
  }

  room
}

// Deals out columns one at a time, each to the narrowest area that has room for it, and of those to
// the leftmost.
fn widened(narrowest: [Area], rooms: [Room]) -> List<Area> {
  proved require narrowest.size == rooms.size and are_lined_up(narrowest, rooms)
  proved require every room in rooms { room.right <= 12 }
  claim result.size == rooms.size and are_lined_up(result, rooms)
  claim every i, area in narrowest {
    result[i].y == area.y and result[i].height == area.height and result[i].width >= area.width
  }

  var areas: List<Area> = narrowest
  for width in 1..wide_columns {
    for i in 0..rooms.size {
      if areas[i].width != width { continue }
      var wanted = copy areas
      wanted[i].width += 1
      if packed(wanted, rooms) is some(wider) { areas = wider }
    }
  }

  areas
}

// Puts each area in turn as far left as it can go. It's none if one doesn't fit its room.
fn packed(areas: [Area], rooms: [Room]) -> List<Area>? {
  proved require areas.size == rooms.size and every room in rooms { room.right <= 12 }
  claim if result is some(it) {
    it.size == areas.size
      and are_lined_up(it, rooms)
      and every i, area in areas { it[i] == Area { ..area, x: it[i].x } }
  }

  var placed = List<Area>()
  var edge: Size = 0
  for i, area in areas {
    x = max(edge, rooms[i].left)
    if x + area.width > rooms[i].right { return none }
    placed.push(Area { ..area, x })
    edge = x + area.width
  }

  placed
}

spec fn is_unlocked_in_row(member: Metric, chosen: Metric, tiles: Tiles) -> Bool {
  tiles.get(member) is some(it)
    and not it.is_locked
    and is_in_row(it.area, tiles[chosen].area, tiles)
}

spec fn is_left_of(a: Area, b: Area) -> Bool { a.x + a.width <= b.x }

// Whether `area` could take the columns from `left` to `right` without meeting or passing `other`.
spec fn stays_clear(left: Int, right: Int, area: Area, other: Area) -> Bool {
  if other.y < area.y + area.height and area.y < other.y + other.height {
    if other.x < area.x { other.x + other.width <= left } else { right <= other.x }
  }
}

spec fn is_room_for(room: Room, area: Area, tiles: Tiles) -> Bool {
  room.left <= area.x and area.x + area.width <= room.right <= 12 and every _, tile in tiles {
    if tile.is_locked { stays_clear(room.left, room.right, area, tile.area) }
  }
}

// Whether each area is within its room, and left of all those after it.
spec fn are_lined_up(areas: [Area], rooms: [Room]) -> Bool {
  every i in 0..areas.size {
    rooms[i].left <= areas[i].x
      and areas[i].x + areas[i].width <= rooms[i].right
      and every earlier in 0..i { is_left_of(areas[earlier], areas[i]) }
  }
}
