// A plain model of evening out a row, which shares no code with the real one. It tries every way of
// sharing the columns, and then moves tiles a cell at a time.
import ./area { Area }
import ./catalog { Metric }
import ./edits { Edit, Recipe, layout_after }
import ./gravity { sink }
import ./layout { Layout }
import ./presets { Preset }
import ./tile { Tile, Tiles }

fn is_across(area: Area, column: Int) -> Bool { area.x <= column < area.x + area.width }

fn are_in_line(a: Area, b: Area) -> Bool { is_across(a, b.x) or is_across(b, a.x) }

fn are_abreast(a: Area, b: Area) -> Bool { a.y < b.y + b.height and b.y < a.y + a.height }

fn collide(a: Area, b: Area) -> Bool { are_in_line(a, b) and are_abreast(a, b) }

fn is_reached_into(tiles: Tiles, column: Int, top: Int) -> Bool {
  tiles.any((_, it) => is_across(it.area, column) and it.area.y < top < it.area.y + it.area.height)
}

// The row's first column, and the first one past it.
fn ends_of_row(tiles: Tiles, chosen: Area) -> (Int, Int) {
  var from: Int = chosen.x, to: Int = chosen.x
  while from > 0 and not is_reached_into(tiles, from - 1, chosen.y) { from -= 1 }
  while to < 12 and not is_reached_into(tiles, to, chosen.y) { to += 1 }
  (from, to)
}

fn may_go(tile: Tile, area: Area, tiles: Tiles) -> Bool {
  if tile.is_locked { return area == tile.area }
  tiles.all(
    (_, lock) => not lock.is_locked
      or not are_abreast(lock.area, area)
      or (not collide(lock.area, area) and (lock.area.x < area.x) == (lock.area.x < tile.area.x))
  )
}

fn every_sharing(row: [Metric], from: Int, to: Int, tiles: Tiles) -> List<List<Area>> {
  tile = tiles[row.first() else return [[]]]
  var found = List<List<Area>>()
  for x in from..to {
    for width in tile.min_width..to - x + 1 {
      area = Area { ..tile.area, x, width }
      if not may_go(tile, area, tiles) { continue }
      for rest in every_sharing(row[1..], x + width, to, tiles) { found.push([area] + rest) }
    }
  }

  found
}

// The best sharing leaves the fewest columns free, then is the most even, and then favors the left.
fn badness(areas: [Area]) -> (Int, Int, List<Int>) {
  widths: List<Int> = areas.map(area => area.width)
  (12 - widths.sum(), widths.sum(width => width * width), widths.map(width => -width))
}

fn must_slide(metric: Metric, now: Tiles, before: Tiles, row: [Metric]) -> Bool {
  area = now[metric].area
  now.any((other, it) => if row.has(other) or it.is_locked {
    collide(it.area, area)
  } else {
    before[other].area.y < before[metric].area.y
      and are_in_line(it.area, area)
      and area.y < it.area.y + it.area.height
  })
}

fn can_rise(metric: Metric, tiles: Tiles) -> Bool {
  area = tiles[metric].area
  area.y > 0
    and tiles.all(
      (other, it) => other == metric or not collide(it.area, Area { ..area, y: area.y - 1 })
    )
}

fn modeled(before: Tiles, chosen: Metric) -> Tiles {
  top = before[chosen].area.y
  (from, to) = ends_of_row(before, before[chosen].area)
  row = before.keys()
    .filter(metric => before[metric].area.y == top and from <= before[metric].area.x < to)
    .sorted_by(metric => before[metric].area.x)
  best = every_sharing(row, from, to, before).min_by(areas => badness(areas))
    else panic("the row could stay as it is")

  var now = before
  for i, metric in row { now[metric].area = best[i] }
  unlocked = before.keys().filter(metric => not before[metric].is_locked)
  loop {
    metric =
      unlocked.first_where(it => not row.has(it) and must_slide(it, now, before, row)) else break
    now[metric].area.y += 1
  }

  loop {
    metric = unlocked.first_where(it => can_rise(it, now)) else return now
    now[metric].area.y -= 1
  }
}

fn expect_as_modeled(before: Layout) {
  for chosen, tile in before.tiles {
    var after = before
    after.even_out_row(chosen)
    expect after.tiles == modeled(before.tiles, chosen)

    // Nothing that begins higher up is disturbed, and the row itself is never pushed down.
    for metric, was in before.tiles {
      if was.area.y < tile.area.y { expect after.tiles[metric] == was }
      if was.area.y == tile.area.y { expect after.tiles[metric].area.y <= was.area.y }
    }
  }
}

type Small = Int where 2 <= it <= 5
type Choice = Int where 0 <= it < 4

// Small tiles make long rows, with tiles from higher up and locks in their way.
data Piece { width: Small, height: Small, min_width: Small, gap: Choice, lock: Choice }

fn crowded_layout(pieces: [Piece]) -> Layout {
  var tiles: Tiles = Map(), x = 0
  for i, piece in pieces[..min(pieces.size, Metric.all.size)] {
    x += piece.gap / 3
    if x + piece.width > 12 { x = 0 }
    tiles[Metric.all[i]] = Tile {
      area: sink(Area(x, 0, piece.width, piece.height), tiles),
      min_width: min(piece.min_width, piece.width),
      min_height: 2,
      is_locked: piece.lock == 3,
    }

    x += piece.width
  }

  Layout.settled(tiles) else panic("each tile was put in free room")
}

test "each row of the ready-made dashboards is evened out as the model says" {
  expect_as_modeled(each(Preset.all).dashboard().wide)
}

test "each row of a crowded layout is evened out as the model says" (pieces: List<Piece>) {
  set_time_limit(120s)
  expect_as_modeled(crowded_layout(pieces))
}

test "each row of a full layout is evened out as the model says" (changes: List<Edit>) {
  set_time_limit(120s)
  expect_as_modeled(layout_after(changes))
}

test "rows of tiles of any sizes are evened out as the model says" (recipe: Recipe) {
  set_time_limit(120s)
  expect_as_modeled(recipe.layout())
}

test "a row of the longest layout is evened out as the model says" {
  expect_as_modeled(edits.longest_layout())
}
