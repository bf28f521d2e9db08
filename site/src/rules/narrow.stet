// Derives the narrow layout from the wide one.
import ./bounds { most_rows, most_tiles }
import ./catalog { Metric }
import ./dashboard { NarrowColumns }
import ./layout { Layout }
import ./promises {
  are_between_sides, are_enough_columns, end_by, gaps_are_closed, is_as_set, is_read_before,
  is_reading_order, is_shown_order, keep_their_minimums, leaves_out_just_wide_only, may_take,
  none_overlap, obey_their_settings, read_in_same_order,
}
import ./narrow_sizes { Proposal }
import ./shelves { Shelves }
import ./tile { Tile, Tiles }

// Sets the tiles out in reading order, on shelves that each fill the grid's width.
pub fn reflow(wide: Layout, columns: NarrowColumns) -> Tiles {
  proved require are_enough_columns(columns, wide.tiles)
  claim never panics
  claim terminates
  claim leaves_out_just_wide_only(wide.tiles, result)
  claim read_in_same_order(wide.tiles, result)
  claim keep_their_minimums(wide.tiles, result)
  claim obey_their_settings(wide.tiles, result, columns)
  claim none_overlap(result)
  claim are_between_sides(result, columns)
  claim gaps_are_closed(result) and end_by(result, most_rows)
  claim every _, tile in result { not tile.is_locked }

  order = wide.shown_order()
  prove every metric in order { wide.tiles.has(metric) }
  narrow = shelve(order, order.map(metric => wide.tiles[metric]), columns)
  proof keeps_order(wide.tiles, narrow, order)
  narrow
}

// This sees only lists, so it can't depend on the order in which tiles were added or loaded.
fn shelve(order: [Metric], tiles: [Tile], columns: NarrowColumns) -> Tiles {
  proved require tiles.size == order.size and order.size <= most_tiles
  proved require every later in 0..order.size {
    every earlier in 0..later { order[earlier] != order[later] }
  }

  proved require every tile in tiles { may_take(tile, tile.area) and tile.min_width <= columns }
  claim never panics
  claim is_reading_order(order, result)
  claim every i, tile in tiles {
    result.get(order[i]) is some(it)
      and it.area.width >= tile.min_width
      and it.area.height >= tile.min_height
      and is_as_set(it.area, tile, columns)
  }

  claim none_overlap(result) and are_between_sides(result, columns)
  claim gaps_are_closed(result) and end_by(result, most_rows)
  claim every _, tile in result { not tile.is_locked }

  sizes = narrow_sizes.propose(tiles, columns)
  var shelves = Shelves(columns)
  for i, tile in tiles {
    invariant end_by(shelves.tiles, 12 * i) and shelves.y <= 12 * i and shelves.height <= 12
    invariant shelves.columns == columns
    invariant every _, placed in shelves.tiles { not placed.is_locked }
    invariant every metric: Metric { order[..i].has(metric) == shelves.tiles.has(metric) }
    invariant every done in 0..i {
      shelves.tiles.get(order[done]) is some(it)
        and it.area.width >= tiles[done].min_width
        and it.area.height >= tiles[done].min_height
        and is_as_set(it.area, tiles[done], columns)
    }

    invariant every later in 0..i {
      every earlier in 0..later {
        is_read_before(shelves.tiles[order[earlier]].area, shelves.tiles[order[later]].area)
      }
    }

    invariant i == tiles.size or shelves.has_room_for(tiles[i])

    next = if i + 1 < tiles.size { some(tiles[i + 1]) } else { none }
    size = corrected(sizes[i], tile, next, shelves)
    prove not shelves.tiles.has(order[i])
    prove sizes[i].height <= 12
    prove 2 <= size.width <= 8 and 2 <= size.height <= 12
    spec before = shelves.tiles
    shelves.put(order[i], tile, size.width, size.height)
    prove every done in 0..i { shelves.tiles.get(order[done]) == before.get(order[done]) }
    prove every done in 0..i {
      is_read_before(shelves.tiles[order[done]].area, shelves.tiles[order[i]].area)
    }
  }

  shelves.tiles
}

proof fn keeps_order(wide: Tiles, narrow: Tiles, order: [Metric]) {
  require is_shown_order(order, wide) and is_reading_order(order, narrow)
  claim leaves_out_just_wide_only(wide, narrow) and read_in_same_order(wide, narrow)

  prove leaves_out_just_wide_only(wide, narrow)
  prove every i, one in order {
    every j, other in order {
      is_read_before(narrow[one].area, narrow[other].area) == (i < j)
        and is_read_before(wide[one].area, wide[other].area) == (i < j)
    }
  }
}

// Layouts with the same tiles have the same narrow version, whichever tile was added first.
pub proof fn reflows_alike(one: Layout, other: Layout, columns: NarrowColumns) {
  require one == other
  require are_enough_columns(columns, one.tiles) and are_enough_columns(columns, other.tiles)
  claim identical(reflow(one, columns), reflow(other, columns))

  (order, other_order) = (one.shown_order(), other.shown_order())
  has_one_order(one.tiles, order, other.tiles, other_order)
}

spec fn comes_first(tiles: Tiles, one: Metric, other: Metric) -> Bool {
  tiles.get(one) is some(a) and tiles.get(other) is some(b) and is_read_before(a.area, b.area)
}

proof fn has_one_order(one: Tiles, order: [Metric], other: Tiles, other_order: [Metric]) {
  require one == other and is_shown_order(order, one) and is_shown_order(other_order, other)
  claim order == other_order

  prove every metric: Metric { one.get(metric) == other.get(metric) }

  same_members_sorted(order, other_order, (a, b) => comes_first(one, a, b))
}

// Holds a proposed size to the tile's minimum and its settings. If the next tile couldn't go beside
// it, it takes the rest of the shelf.
fn corrected(proposal: Proposal, tile: Tile, next: Tile?, shelves: Shelves) -> Proposal {
  proved require shelves.has_room_for(tile)
  claim tile.suits(result.width, result.height, shelves.columns) and result.width <= shelves.room()
  claim result.height
    == if shelves.is_shelf_empty() {
      tile.settings.narrow_height else max(proposal.height, tile.min_height)
    } else {
      shelves.height
    }

  claim result.width == shelves.room()
    or (next is some(it)
      and it.suits(shelves.room() - result.width, result.height, shelves.columns))

  width = if tile.settings.is_full_width {
    shelves.columns
  } else {
    max(proposal.width, tile.min_width)
  }

  height = if shelves.is_shelf_empty() {
    tile.settings.narrow_height else max(proposal.height, tile.min_height)
  } else {
    shelves.height
  }

  next_fits = next is some(it) and it.suits(shelves.room() - width, height, shelves.columns)
  Proposal { width: if next_fits { width } else { shelves.room() }, height }
}
