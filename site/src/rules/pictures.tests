// Lets a test draw tiles as rows of letters. "a" is the first metric, "b" the second and so on. A
// capital is a locked tile, and a dot is a free cell.
import ./area { Area }
import ./catalog { Metric }
import ./layout { Layout }
import ./tile { Tile, Tiles }

pub fn named(letter: u8) -> Metric { Metric.all[Int(letter | 32) - 'a'] }

pub fn tiles_in(rows: [Text]) -> Tiles {
  var tiles: Tiles = Map()
  for y, row in rows {
    for x, letter in row.bytes {
      if letter == '.' { continue }
      first = Tile { area: Area(x, y, 1, 1), min_width: 2, min_height: 2, is_locked: letter < 'a' }
      edit area = tiles.get_or_insert(named(letter), first).area
      area = Area(area.x, area.y, x + 1 - area.x, y + 1 - area.y)
    }
  }

  tiles
}

// Rows end at their last tile. It fails the test if two tiles have the same cell.
pub fn picture(tiles: Tiles) -> List<Text> {
  var rows = List<List<u8>>()
  for metric, tile in tiles {
    while rows.size < tile.area.y + tile.area.height { rows.push([]) }
    for y in tile.area.y..tile.area.y + tile.area.height {
      for x in tile.area.x..tile.area.x + tile.area.width {
        while rows[y].size <= x { rows[y].push('.') }
        expect rows[y][x] == '.'
        rows[y][x] = u8(Int(metric)) + if tile.is_locked { 'A' } else { 'a' }
      }
    }
  }

  rows.map(row => row.utf8_lossy())
}

pub fn layout_of(rows: [Text]) -> Layout {
  Layout.settled(tiles_in(rows)) else panic("the picture isn't a sound layout")
}

// Checks the brief's rules by looking at cells, with none of the code's own geometry.
pub fn expect_sound(tiles: Tiles, columns: Int) {
  rows = picture(tiles)
  expect rows.all(row => row.size <= columns)
  for _, tile in tiles {
    Area { x, y, width, height } = tile.area
    expect width >= tile.min_width and height >= tile.min_height
    if tile.is_locked or y == 0 { continue }
    row_above = rows[y - 1].pad_end(columns, fill: '.')
    expect row_above.bytes[x..x + width].any(cell => cell != '.')
  }
}

// A tile is at least two rows high, so most pictures draw each pair of rows once.
pub fn doubled(rows: [Text]) -> List<Text> { rows.flat_map(row => [row, row]) }
