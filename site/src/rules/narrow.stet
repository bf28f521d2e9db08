// Derives the narrow layout from the wide one.
import ./bounds { most_rows }
import ./catalog { Metric }
import ./dashboard { NarrowColumns }
import ./layout { Layout }
import ./promises {
  are_between_sides, end_by, gaps_are_closed, have_same_metrics, keep_their_minimums, none_overlap,
  read_in_same_order, is_read_before,
}
import ./narrow_sizes { Proposal }
import ./shelves { Shelves }
import ./tile { Tile, Tiles }

// Sets the tiles out in reading order, on shelves that each fill the grid's width.
pub fn reflow(wide: Layout, columns: NarrowColumns) -> Tiles {
  proved require every _, tile in wide.tiles { tile.min_width <= columns }
  claim never panics
  claim terminates
  claim have_same_metrics(wide.tiles, result)
  claim read_in_same_order(wide.tiles, result)
  claim keep_their_minimums(wide.tiles, result)
  claim none_overlap(result)
  claim are_between_sides(result, columns)
  claim gaps_are_closed(result) and end_by(result, most_rows)
  claim every _, tile in result { not tile.is_locked }

  order = wide.reading_order()
  prove every metric in order { wide.tiles.has(metric) }
  sizes = narrow_sizes.propose(order.map(metric => wide.tiles[metric]), columns)
  var shelves = Shelves(columns)
  for i, metric in order {
    invariant end_by(shelves.tiles, 12 * i) and shelves.y <= 12 * i and shelves.height <= 12
    invariant shelves.columns == columns
    invariant every _, tile in shelves.tiles { not tile.is_locked }
    invariant every earlier in 0..i { shelves.tiles.has(order[earlier]) }
    invariant every placed, _ in shelves.tiles {
      wide.tiles.has(placed) and every later in i..order.size {
        is_read_before(wide.tiles[placed].area, wide.tiles[order[later]].area)
      }
    }

    invariant read_in_same_order(wide.tiles, shelves.tiles)
    invariant keep_their_minimums(wide.tiles, shelves.tiles)
    invariant i == order.size or shelves.has_room_for(wide.tiles[order[i]])

    tile = wide.tiles[metric]
    next = if i + 1 < order.size { some(wide.tiles[order[i + 1]]) } else { none }
    size = corrected(sizes[i], tile, next, shelves)
    prove not shelves.tiles.has(metric)
    prove sizes[i].height <= 12
    prove 2 <= size.width <= 8 and 2 <= size.height <= 12
    spec before = shelves.tiles
    prove every placed, _ in before { is_read_before(wide.tiles[placed].area, tile.area) }
    shelves.put(metric, tile, size.width, size.height)
    proof keeps_order(wide.tiles, before, shelves.tiles, metric)
  }

  shelves.tiles
}

// Adding a tile keeps the order, if it's read after the others in both layouts.
proof fn keeps_order(wide: Tiles, before: Tiles, after: Tiles, added: Metric) {
  require wide.has(added) and after.has(added) and every metric, _ in before { wide.has(metric) }
  require read_in_same_order(wide, before)
  require every other: Metric { other == added or after.get(other) == before.get(other) }
  require every metric, tile in before {
    is_read_before(wide[metric].area, wide[added].area)
      and is_read_before(tile.area, after[added].area)
  }

  claim read_in_same_order(wide, after)

  prove every metric, tile in after {
    wide.has(metric) and (metric == added or before.get(metric) == tile)
  }

  prove every one, a in after {
    every other, b in after {
      is_read_before(a.area, b.area) == is_read_before(wide[one].area, wide[other].area)
    }
  } by {
    cases one == added
    cases other == added
  }
}

// Brings a proposed size up to the tile's minimum. If the next tile wouldn't fit beside it, it
// takes the rest of the shelf.
fn corrected(proposal: Proposal, tile: Tile, next: Tile?, shelves: Shelves) -> Proposal {
  proved require shelves.has_room_for(tile)
  claim tile.can_shrink_to(result.width, result.height) and result.width <= shelves.room()
  claim result.height
    == if shelves.is_shelf_empty() { max(proposal.height, tile.min_height) } else { shelves.height }
  claim result.width == shelves.room()
    or (next is some(it) and it.can_shrink_to(shelves.room() - result.width, result.height))

  width = max(proposal.width, tile.min_width)
  height = if shelves.is_shelf_empty() {
    max(proposal.height, tile.min_height)
  } else {
    shelves.height
  }

  next_fits = next is some(it) and it.can_shrink_to(shelves.room() - width, height)
  Proposal { width: if next_fits { width } else { shelves.room() }, height }
}
