// Chooses good-looking sizes for the narrow layout, by sharing its columns among the tiles on each
// shelf. It only proposes them. `narrow.reflow` is what keeps the rules.
import ./tile { Tile, wide_columns }

pub data Proposal { width: Int, height: Int }

// `tiles` are in reading order, and the result has a size for each.
pub fn propose(tiles: [Tile], columns: Int) -> List<Proposal> {
  var shelves = fill_shelves(tiles, columns)
  even_out(edit shelves, columns)
  shelves.flat_map(shelf => stretch(shelf, columns))
}

// A tile has the same share of the narrow grid as of the wide one, unless that's below its minimum.
fn scaled_width(tile: Tile, columns: Int) -> Int {
  max(tile.min_width, tile.area.width * columns / wide_columns)
}

// Tiles on a shelf get one height, so none may be more than half again as tall as another.
fn can_share_shelf(tiles: [Tile], columns: Int) -> Bool {
  tiles.sum(tile => scaled_width(tile, columns)) <= columns
    and tiles.all(a => tiles.all(b => a.area.height * 2 <= b.area.height * 3))
}

fn fill_shelves(tiles: [Tile], columns: Int) -> List<List<Tile>> {
  var shelves = List<List<Tile>>()
  for tile in tiles {
    if shelves.last() is some(last) and can_share_shelf(last + [tile], columns) {
      shelves[shelves.size - 1].push(tile)
    } else {
      shelves.push([tile])
    }
  }

  shelves
}

// Four counters look better as two and two than as three and one.
fn even_out(edit shelves: List<List<Tile>>, columns: Int) {
  for i in 1..shelves.size {
    if shelves[i - 1].size < shelves[i].size + 2 { continue }
    last = shelves[i - 1].size - 1
    tile = shelves[i - 1][last]
    were_level = tile.area.y == shelves[i][0].area.y
    if were_level and can_share_shelf([tile] + shelves[i], columns) {
      shelves[i - 1].truncate(last)
      shelves[i].insert(0, tile)
    }
  }
}

// Each spare column goes to the tile that has shrunk the most.
fn stretch(shelf: [Tile], columns: Int) -> List<Proposal> {
  height = shelf.map(tile => tile.area.height).max() else return []
  var widths = shelf.map(tile => scaled_width(tile, columns))
  for _ in widths.sum()..columns {
    var neediest = 0
    for i, tile in shelf {
      if widths[i] * shelf[neediest].area.width < widths[neediest] * tile.area.width {
        neediest = i
      }
    }

    widths[neediest] += 1
  }

  widths.map(width => Proposal { width, height })
}
