// A plain model of the narrow layout, which shares no code with the real one.
import ./area { Area }
import ./catalog { Metric }
import ./dashboard { Dashboard }
import ./edits { Edit, Recipe, layout_after, untailored }
import ./layout { Layout }
import ./tile { Tiles }

// The size that a tile asks for, before it's stretched.
data Wish { metric: Metric, wide: Area, width: Int, height: Int, may_stretch: Bool }

fn wishes(tiles: Tiles, columns: Int) -> List<Wish> {
  var all = List<Wish>()
  for metric, tile in tiles {
    width = max(tile.min_width, tile.area.width * columns / 12)
    var wish = Wish { metric, wide: tile.area, width, height: tile.area.height, may_stretch: true }
    if tile.settings.is_full_width { wish.width = columns }
    if tile.settings.narrow_height is some(height) {
      wish = Wish { ..wish, height, may_stretch: false }
    }

    all.push(wish)
  }

  all.sorted_by(wish => (wish.wide.y, wish.wide.x))
}

fn tallest(row: [Wish]) -> Int {
  row.map(wish => wish.height).max() else panic("no row is empty")
}

fn may_share(row: [Wish], columns: Int) -> Bool {
  row.sum(wish => wish.width) <= columns
    and row.all(wish => tallest(row) * 2 <= wish.height * 3)
    and row.all(wish => wish.may_stretch or wish.height == tallest(row))
}

fn rows_of(all: [Wish], columns: Int) -> List<List<Wish>> {
  var starts = List<Int>()
  for i in 0..all.size {
    if starts.last() is some(start) and may_share(all[start..i + 1], columns) { continue }
    starts.push(i)
  }

  starts.push(all.size)

  // A row with two more tiles than the next hands its last one down, if the two were level.
  for i in 2..starts.size {
    (above, start, end) = (starts[i - 2], starts[i - 1], starts[i])
    if start - above >= end - start + 2
        and all[start - 1].wide.y == all[start].wide.y
        and may_share(all[start - 1..end], columns) {
      starts[i - 1] -= 1
    }
  }

  List.filled_by(starts.size - 1, i => copy all[starts[i]..starts[i + 1]])
}

fn modeled(tiles: Tiles, columns: Int) -> Map<Metric, Area> {
  var areas = Map<Metric, Area>(), y = 0
  var rows = rows_of(wishes(tiles, columns), columns)
  for edit row in rows {
    while row.sum(wish => wish.width) < columns {
      shares = row.map(wish => wish.width * 1_000_000 / wish.wide.width)
      smallest = shares.find_where(share => share == shares.min()) else panic("no row is empty")
      row[smallest].width += 1
    }

    for i, wish in row {
      areas[wish.metric] = Area(row[..i].sum(left => left.width), y, wish.width, tallest(row))
    }

    y += tallest(row)
  }

  areas
}

fn expect_as_modeled(wide: Layout) {
  shown = wide.tiles.filter((_, tile) => not tile.settings.is_wide_only)
  for asked in 2..=8 {
    var columns = asked
    for _, tile in shown { columns = max(columns, tile.min_width) }
    dashboard = Dashboard(wide, asked)
    (narrow, model) = (dashboard.narrow(), modeled(shown, columns))
    expect dashboard.narrow_columns == columns and narrow.size == model.size
    for metric, area in model { expect narrow.get(metric)?.area == area }
  }
}

test "a full dashboard narrows as the model does" (changes: List<Edit>) {
  expect_as_modeled(layout_after(changes))
}

test "any tiles at any sizes narrow as the model does" (recipe: Recipe) {
  expect_as_modeled(recipe.layout())
  expect_as_modeled(untailored(recipe.layout()))
}
