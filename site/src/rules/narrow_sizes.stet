// Chooses good-looking sizes for the narrow layout, by sharing its columns among the tiles on each
// shelf. It only proposes them. `narrow.reflow` is what keeps the rules.
import ./bounds { most_tiles }
import ./dashboard { NarrowColumns }
import ./promises { may_take }
import ./tile { Tile, wide_columns }

pub data Proposal { width: Int, height: Int }

// `tiles` are in reading order, and the result has a size for each.
pub fn propose(tiles: [Tile], columns: NarrowColumns) -> List<Proposal> {
  proved require tiles.size <= most_tiles and every tile in tiles { may_take(tile, tile.area) }
  claim never panics
  claim terminates
  claim result.size == tiles.size and every it in result { is_modest(it) }

  var shelves = fill_shelves(tiles, columns)
  balance_shelves(edit shelves, columns)
  var sizes = List<Proposal>()
  for i, shelf in shelves {
    invariant sizes.size == shelves[..i].sum(done => done.size)
    invariant every it in sizes { is_modest(it) }

    sizes.append(stretch(shelf, columns))
  }

  sizes
}

spec fn is_modest(size: Proposal) -> Bool { 0 <= size.width <= 16 and size.height <= 12 }

spec fn is_shelf(tiles: [Tile]) -> Bool {
  1 <= tiles.size <= most_tiles and every tile in tiles { may_take(tile, tile.area) }
}

spec fn are_shelves(shelves: [List<Tile>], tile_count: Int) -> Bool {
  shelves.sum(shelf => shelf.size) == tile_count and every shelf in shelves { is_shelf(shelf) }
}

// A tile has the same share of the narrow grid as of the wide one, unless that's below its minimum
// or it's set to the full width.
fn scaled_width(tile: Tile, columns: NarrowColumns) -> Int {
  if tile.settings.is_full_width { return columns }
  max(tile.min_width, tile.area.width * columns / wide_columns)
}

fn wanted_height(tile: Tile) -> Int { tile.settings.narrow_height else tile.area.height }

// An automatic tile may stretch to half again its height. One with a set height never does.
fn greatest_height(tile: Tile) -> Int {
  tile.settings.narrow_height else (tile.area.height * 3 / 2)
}

// Tiles on a shelf get one height, so each has to be able to match the others.
fn can_share_shelf(tiles: [Tile], columns: NarrowColumns) -> Bool {
  proved require is_shelf(tiles)
  claim never panics

  tiles.sum(tile => scaled_width(tile, columns)) <= columns
    and tiles.all(a => tiles.all(b => wanted_height(a) <= greatest_height(b)))
}

fn fill_shelves(tiles: [Tile], columns: NarrowColumns) -> List<List<Tile>> {
  proved require tiles.size <= most_tiles and every tile in tiles { may_take(tile, tile.area) }
  claim never panics
  claim are_shelves(result, tiles.size)

  var shelves = List<List<Tile>>()
  for tile in tiles {
    if shelves.last() is some(last) and can_share_shelf(last + [tile], columns) {
      shelves[shelves.size - 1].push(tile)
    } else {
      shelves.push([tile])
    }
  }

  shelves
}

// Four counters look better as two and two than as three and one.
fn balance_shelves(edit shelves: List<List<Tile>>, columns: NarrowColumns) {
  proved require are_shelves(shelves, shelves.sum(shelf => shelf.size))
  proved require shelves.sum(shelf => shelf.size) <= most_tiles
  spec tile_count = (old shelves).sum(shelf => shelf.size)
  claim never panics
  claim are_shelves(shelves, tile_count)

  for i in 1..shelves.size {
    invariant are_shelves(shelves, tile_count)

    if shelves[i - 1].size < shelves[i].size + 2 { continue }
    last = shelves[i - 1].size - 1
    tile = shelves[i - 1][last]
    were_level = tile.area.y == shelves[i][0].area.y
    if were_level and can_share_shelf([tile] + shelves[i], columns) {
      shelves[i - 1].truncate(last)
      shelves[i].insert(0, tile)
    }
  }
}

// Each spare column goes to the tile that has shrunk the most.
fn stretch(shelf: [Tile], columns: NarrowColumns) -> List<Proposal> {
  proved require is_shelf(shelf)
  claim never panics
  claim result.size == shelf.size and every it in result { is_modest(it) }

  height = shelf.map(wanted_height).max() else return []
  var widths = shelf.map(tile => scaled_width(tile, columns))
  prove widths.size <= most_tiles and every width in widths { 0 <= width <= 8 }
  for used in widths.sum()..columns {
    invariant every width in widths { 0 <= width <= 8 + min(used, 8) }

    var neediest = 0
    for i, tile in shelf {
      if widths[i] * shelf[neediest].area.width < widths[neediest] * tile.area.width {
        neediest = i
      }
    }

    widths[neediest] += 1
  }

  widths.map(width => Proposal { width, height })
}
