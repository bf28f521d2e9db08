// Derives the narrow layout from the wide one.
import ./layout { Layout }
import ./promises {
  are_between_sides, gaps_are_closed, have_same_metrics, keep_their_minimums, none_overlap,
  read_in_same_order, is_read_before,
}
import ./narrow_sizes { Proposal }
import ./shelves { Shelves }
import ./tile { Tile, Tiles }

// Sets the tiles out in reading order, on shelves that each fill the grid's width.
pub fn reflow(wide: Layout, columns: Int) -> Tiles {
  proved require every _, tile in wide.tiles { tile.min_width <= columns }
  claim have_same_metrics(wide.tiles, result)
  claim read_in_same_order(wide.tiles, result)
  claim keep_their_minimums(wide.tiles, result)
  claim none_overlap(result)
  claim are_between_sides(result, columns)
  claim gaps_are_closed(result)
  claim every _, tile in result { not tile.is_locked }

  order = wide.reading_order()
  sizes = narrow_sizes.propose(order.map(metric => wide.tiles[metric]), columns)
  var shelves = Shelves(columns)
  for i, metric in order {
    invariant shelves.columns == columns
    invariant every earlier in 0..i { shelves.tiles.has(order[earlier]) }
    invariant every placed, _ in shelves.tiles {
      wide.tiles.has(placed) and every later in i..order.size {
        is_read_before(wide.tiles[placed].area, wide.tiles[order[later]].area)
      }
    }

    invariant read_in_same_order(wide.tiles, shelves.tiles)
    invariant keep_their_minimums(wide.tiles, shelves.tiles)
    invariant i == order.size or shelves.has_room_for(wide.tiles[order[i]])

    tile = wide.tiles[metric]
    next = if i + 1 < order.size { some(wide.tiles[order[i + 1]]) } else { none }
    size = corrected(sizes[i], tile, next, shelves)
    shelves.put(metric, tile, size.width, size.height)
  }

  shelves.tiles
}

// Brings a proposed size up to the tile's minimum. If the next tile wouldn't fit beside it, it
// takes the rest of the shelf.
fn corrected(proposal: Proposal, tile: Tile, next: Tile?, shelves: Shelves) -> Proposal {
  proved require shelves.has_room_for(tile)
  claim tile.can_shrink_to(result.width, result.height) and result.width <= shelves.room()
  claim shelves.is_shelf_empty() or result.height == shelves.height
  claim result.width == shelves.room()
    or (next is some(it) and it.can_shrink_to(shelves.room() - result.width, result.height))

  width = max(proposal.width, tile.min_width)
  height = if shelves.is_shelf_empty() {
    max(proposal.height, tile.min_height)
  } else {
    shelves.height
  }

  next_fits = next is some(it) and it.can_shrink_to(shelves.room() - width, height)
  Proposal { width: if next_fits { width } else { shelves.room() }, height }
}
