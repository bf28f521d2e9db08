import ./pictures { layout_of, named, picture, tiles_in }

test "tiles that overlap, stick out or are too small make no layout" {
  var overlapping = tiles_in(["aabb", "aabb"])
  expect Layout.settled(overlapping) is not none
  overlapping[named('b')].area.x = 1
  expect Layout.settled(overlapping) is none
  expect Layout.settled(tiles_in(["...........aa", "...........aa"])) is none
  expect Layout.settled(tiles_in(["aa"])) is none
}

test "a new tile takes the first hole that it fits, and is only added once" {
  var layout = layout_of(["bb..ccccc", "bb..ccccc"])
  layout.add(named('a'))
  layout.add(named('a'))
  expect picture(layout.tiles) == ["bb..cccccaaa", "bb..cccccaaa"]
}

test "removing a tile lets the unlocked ones beneath it rise" {
  var layout = layout_of(["aaaa", "aaaa", "bbCC", "bbCC"])
  layout.remove(named('a'))
  layout.remove(named('c'))
  expect picture(layout.tiles) == ["bb", "bb", "..CC", "..CC"]
}

test "a tile rises when it's unlocked" {
  var layout = layout_of(["", "AA", "AA", "bb", "bb"])
  layout.unlock(named('a'))
  layout.lock(named('b'))
  expect picture(layout.tiles) == ["aa", "aa", "BB", "BB"]
}

test "a minimum can't be more than the tile's size" {
  var layout = layout_of(["aaa", "aaa"])
  layout.set_minimum(named('a'), 3, 2)
  layout.set_minimum(named('a'), 4, 2)
  layout.set_minimum(named('a'), 2, 3)
  expect layout.tiles[named('a')] == Tile { area: Area(0, 0, 3, 2), min_width: 3, min_height: 2 }
}

test "a lock below row 500 makes no layout" {
  var tiles = tiles_in(["AA", "AA"])
  tiles[named('a')].area.y = 499
  expect Layout.settled(tiles) is not none
  tiles[named('a')].area.y = 500
  expect Layout.settled(tiles) is none
}

test "a narrow height is never below the minimum, and stays up when that goes down again" {
  var layout = layout_of(["AA", "AA", "AA", "AA"])
  layout.tailor(named('a'), Settings { narrow_height: 3 })
  for (minimum, height) in [(3, 3), (4, 4), (3, 4)] {
    layout.set_minimum(named('a'), 2, minimum)
    layout.tailor(named('a'), Settings { narrow_height: 2 })
    expect layout.tiles[named('a')].settings.narrow_height == height
  }
}

test "settings last through a swap, a resize and a lock, but not a removal" {
  settings = Settings { is_wide_only: true, is_full_width: true, narrow_height: 5 }
  var layout = layout_of(["aabb", "aabb"])
  layout.tailor(named('a'), settings)
  layout.place(named('b'), Area(0, 0, 2, 2))
  layout.place(named('a'), Area(2, 0, 3, 7))
  layout.lock(named('a'))
  layout.unlock(named('a'))
  expect layout.tiles[named('a')].settings == settings
  expect layout.tiles[named('b')].settings == Settings {}

  layout.remove(named('a'))
  layout.add(named('a'))
  expect layout.tiles[named('a')].settings == Settings {}
}
