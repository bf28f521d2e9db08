// Gravity pulls upward here, and never moves a locked tile.
import ./area { Area }
import ./bounds { farthest_row, has_few_tiles, is_short, most_rows }
import ./promises {
  are_alike, are_apart, are_within_limits, cannot_rise, end_by, gaps_are_closed, have_same_metrics,
  locked_tiles_stay, none_overlap, tiles_only_rise,
}
import ./tile { Tiles, locked_among, reading_order }

pub fn is_free(area: Area, tiles: Tiles) -> Bool {
  not tiles.any((_, tile) => tile.area.overlaps(area))
}

// Slides an area down until it's clear of all the tiles.
pub fn sink(area: Area, tiles: Tiles) -> Area {
  proved require end_by(tiles, 2 * farthest_row)
  claim never panics
  claim terminates
  claim result == Area { ..area, y: result.y }
  claim every _, tile in tiles { are_apart(result, tile.area) }
  claim result == area or cannot_rise(result, tiles)
  claim if (every _, tile in tiles { are_apart(area, tile.area) }) { result == area }

  var place = area
  while not is_free(place, tiles) {
    decreases 2 * farthest_row - place.y

    place.y += 1
  }

  place
}

// Lifts a free area until it meets a tile or the top.
pub fn rise(area: Area, tiles: Tiles) -> Area {
  proved require every _, tile in tiles { are_apart(area, tile.area) }
  claim result == Area { ..area, y: result.y }
  claim every _, tile in tiles { are_apart(result, tile.area) }
  claim cannot_rise(result, tiles) and result.y <= area.y
  claim if cannot_rise(area, tiles) { result == area }

  var place = area
  while place.y > 0 and is_free(Area { ..place, y: place.y - 1 }, tiles) { place.y -= 1 }
  place
}

// Turns any wish into a sound arrangement. The locked tiles are put down first. Each of the others
// keeps its columns, gets clear of those before it, and then rises as far as it can.
pub fn settle(wanted: Tiles) -> Tiles {
  proved require every one, a in wanted {
    every other, b in wanted {
      if one != other and a.is_locked and b.is_locked { are_apart(a.area, b.area) }
    }
  }

  proved require are_within_limits(wanted) and end_by(wanted, farthest_row)
  claim never panics
  claim terminates
  claim none_overlap(result)
  claim gaps_are_closed(result)
  claim locked_tiles_stay(wanted, result)
  claim have_same_metrics(wanted, result)
  claim every metric, tile in result {
    are_alike(tile, wanted[metric]) and tile.area.x == wanted[metric].area.x
  }

  claim are_within_limits(result) and end_by(result, most_rows)

  // A tile only goes down to get clear of another, and only goes up to close a gap.
  claim if none_overlap(wanted) { tiles_only_rise(wanted, result) }
  claim if none_overlap(wanted) and gaps_are_closed(wanted) {
    every metric, tile in result { wanted.get(metric) == tile }
  }

  var placed = locked_among(wanted)
  order = reading_order(wanted)
  proof has_few_tiles(wanted)
  for i, metric in order {
    invariant end_by(placed, farthest_row + 12 * i)
    invariant every earlier in 0..i { placed.has(order[earlier]) }
    invariant every done, tile in placed {
      wanted.has(done)
        and (tile.is_locked
          or every later in i..order.size { wanted[done].area.y <= wanted[order[later]].area.y })
    }

    invariant every done, tile in placed {
      if tile.is_locked { wanted.get(done) == tile }
    }

    invariant locked_tiles_stay(wanted, placed)
    invariant none_overlap(placed)
    invariant gaps_are_closed(placed)
    invariant every done, tile in placed {
      are_alike(tile, wanted[done]) and tile.area.x == wanted[done].area.x
    }

    invariant if none_overlap(wanted) { tiles_only_rise(wanted, placed) }
    invariant if none_overlap(wanted) and gaps_are_closed(wanted) {
      every done, tile in placed { wanted.get(done) == tile }
    }

    if placed.has(metric) { continue }
    tile = wanted[metric]
    prove every done, other in placed { other.is_locked or wanted[done].area.y <= tile.area.y }

    prove if none_overlap(wanted) {
      every _, other in placed { are_apart(tile.area, other.area) }
    }

    prove every above, other in wanted {
      if other.area.y < tile.area.y { placed.has(above) }
    }

    prove if none_overlap(wanted) and gaps_are_closed(wanted) { cannot_rise(tile.area, placed) }
    placed[metric] = tile.with_top(rise(sink(tile.area, placed), placed).y)
  }

  proof is_short(placed)
  placed
}
