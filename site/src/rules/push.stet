// How tiles make room for one that's moved or resized. This is all a matter of taste, and only
// proposes places. `Layout.place` is what keeps the rules, whatever is proposed here.
import ./area { Area }
import ./bounds { has_few_tiles, most_rows }
import ./catalog { Metric }
import ./gravity { is_free, rise, sink }
import ./layout { Layout }
import ./promises {
  are_alike, are_apart, are_sound, end_by, have_same_metrics, locked_tiles_stay, may_take,
}
import ./tile { Tile, Tiles, locked_among, reading_order, wide_columns, without }

// Proposes a place for every tile, given that one of them should be as near as it can to `target`.
pub fn make_room(tiles: Tiles, metric: Metric, target: Area) -> Tiles {
  proved require are_sound(tiles) and end_by(tiles, most_rows)
  proved require tiles.get(metric) is some(it) and may_take(it, target)
  claim never panics
  claim terminates
  claim every other, _ in tiles { result.has(other) }
  claim end_by(result, 2 * most_rows)

  origin = tiles[metric].area
  is_move = target.has_size_of(origin)
  var others = without(tiles, metric)
  var place = nearest_free_row(target, locked_among(others))

  if is_move and twin_at(place, others) is some(twin) {
    prove not others[twin].is_locked
    place = replace(edit others[twin].area, origin)
  }

  step_aside(edit others, origin, place)
  if is_move and not is_free(place, others) {
    // The hole that the tile left closes first, which is how it trades places with one beneath it.
    // On the way up it doesn't, or that one could overtake it.
    if place.y >= origin.y {
      closed = Layout.settled(others) else panic("tiles only step aside into free room")
      others = closed.tiles
    }

    place = below_passed_tiles(place, others)
  }

  // Rising first saves pushing tiles away from cells that the held one won't stay in.
  place = rise(place, others.filter((_, tile) => tile.area.bottom() <= place.y))
  prove every other, _ in tiles { other == metric or others.has(other) }
  var held: Tiles = Map()
  held[metric] = Tile { ..tiles[metric], area: place }
  slide_down(others, held)
}

fn nearest_free_row(target: Area, obstacles: Tiles) -> Area {
  proved require end_by(obstacles, most_rows)
  claim never panics
  claim result == Area { ..target, y: result.y }
  claim every _, tile in obstacles { are_apart(result, tile.area) }

  below = sink(target, obstacles)
  for distance in 1..min(below.y - target.y, target.y + 1) {
    above = Area { ..target, y: target.y - distance }
    if is_free(above, obstacles) { return above }
  }

  below
}

// Finds a tile of the same size, in the same columns, that's more than half covered.
fn twin_at(place: Area, tiles: Tiles) -> Metric? {
  claim never panics
  claim if result is some(twin) {
    tiles.get(twin) is some(it)
      and it.area.has_size_of(place)
      and it.area.x == place.x
      and not are_apart(it.area, place)
  }

  tiles.keys().first_where(metric => {
    area = tiles[metric].area
    area.has_size_of(place) and area.x == place.x and is_level_with(area, place)
  })
}

// Whether two areas share more than half the rows of the shorter one.
fn is_level_with(a: Area, b: Area) -> Bool {
  shared_rows = min(a.bottom(), b.bottom()) - max(a.y, b.y)
  shared_rows * 2 > min(a.height, b.height)
}

// Moves each tile that's hit from the side into free room in its own rows, if there is any.
fn step_aside(edit tiles: Tiles, origin: Area, place: Area) {
  proved require are_sound(tiles) and end_by(tiles, most_rows)
  claim never panics
  claim are_sound(tiles) and end_by(tiles, most_rows) and have_same_metrics(old tiles, tiles)

  for metric in reading_order(tiles) {
    invariant are_sound(tiles) and end_by(tiles, most_rows) and have_same_metrics(old tiles, tiles)

    area = tiles[metric].area
    is_hit_from_side =
      area.overlaps(place) and is_level_with(area, place) and not area.shares_columns(origin)
    if not is_hit_from_side { continue }
    if free_place_beside(area, origin, place, without(tiles, metric)) is some(beside) {
      tiles[metric].area = beside
    }
  }
}

// A tile would rather take over the room at `origin` than be pushed along.
fn free_place_beside(area: Area, origin: Area, place: Area, others: Tiles) -> Area? {
  claim never panics
  claim if result is some(it) {
    it == Area { ..area, x: it.x }
      and it.x + it.width <= 12
      and every _, tile in others { are_apart(it, tile.area) }
  }

  (left, right) = (place.x - area.width, place.right())
  traded = area.x + origin.x - place.x
  choices = if origin.x < area.x {
    [area.x - origin.width, left, traded, right]
  } else {
    [area.x + origin.width, right, traded, left]
  }

  for x in choices {
    if not 0 <= x <= wide_columns - area.width { continue }
    beside = Area { ..area, x }
    if not beside.overlaps(place) and is_free(beside, others) { return beside }
  }

  none
}

// Once a tile's top edge is past the middle of another, it belongs beneath that one.
fn below_passed_tiles(place: Area, tiles: Tiles) -> Area {
  proved require end_by(tiles, most_rows)
  claim never panics
  claim result == Area { ..place, y: result.y }

  var y = place.y
  for _, tile in tiles {
    is_passed = tile.area.overlaps(place) and (place.y - tile.area.y) * 2 >= tile.area.height
    if is_passed { y = max(y, tile.area.bottom()) }
  }

  sink(Area { ..place, y }, locked_among(tiles))
}

// Slides tiles down out of the held ones' way. Each stays beneath the unlocked tiles that were
// above it, and hops over any locked tile that it runs into.
pub fn slide_down(others: Tiles, held: Tiles) -> Tiles {
  proved require end_by(others, most_rows) and every _, tile in others { tile.area.height <= 12 }
  proved require end_by(held, most_rows + 12) and every metric, _ in held { not others.has(metric) }
  claim never panics
  claim every metric: Metric {
    result.has(metric) == (held.has(metric) or others.has(metric))
  }

  claim every metric, tile in held { result.get(metric) == tile }
  claim locked_tiles_stay(others, result)
  claim every metric, tile in others {
    are_alike(result[metric], tile) and result[metric].area.x == tile.area.x
  }

  claim end_by(result, 2 * most_rows)

  var placed = locked_among(others)
  for metric, tile in held { placed[metric] = tile }
  var slid = List<Area>()
  order = reading_order(others)
  proof has_few_tiles(others)
  for i, metric in order {
    invariant end_by(placed, most_rows + 12 * (i + 1))
    invariant every above in slid { above.y + above.height <= most_rows + 12 * (i + 1) }
    invariant every earlier in 0..i { placed.has(order[earlier]) }
    invariant every other, tile in held { placed.get(other) == tile }
    invariant locked_tiles_stay(others, placed)
    invariant every done, tile in placed {
      held.has(done)
        or (others.get(done) is some(it) and are_alike(tile, it) and tile.area.x == it.area.x)
    }

    tile = others[metric]
    if tile.is_locked { continue }
    var y = tile.area.y
    for above in slid {
      invariant y <= most_rows + 12 * (i + 1)

      if above.shares_columns(tile.area) { y = max(y, above.bottom()) }
    }

    area = sink(Area { ..tile.area, y }, placed)
    placed[metric] = Tile { ..tile, area }
    slid.push(area)
  }

  placed
}
