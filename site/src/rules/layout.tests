import ./pictures { layout_of, named, picture, tiles_in }

test "tiles that overlap, stick out or are too small make no layout" {
  var overlapping = tiles_in(["aabb", "aabb"])
  expect Layout.settled(overlapping) is not none
  overlapping[named('b')].area.x = 1
  expect Layout.settled(overlapping) is none
  expect Layout.settled(tiles_in(["...........aa", "...........aa"])) is none
  expect Layout.settled(tiles_in(["aa"])) is none
}

test "a new tile takes the first hole that it fits, and is only added once" {
  var layout = layout_of(["bb..ccccc", "bb..ccccc"])
  layout.add(named('a'))
  layout.add(named('a'))
  expect picture(layout.tiles) == ["bb..cccccaaa", "bb..cccccaaa"]
}

test "removing a tile lets the unlocked ones beneath it rise" {
  var layout = layout_of(["aaaa", "aaaa", "bbCC", "bbCC"])
  layout.remove(named('a'))
  layout.remove(named('c'))
  expect picture(layout.tiles) == ["bb", "bb", "..CC", "..CC"]
}

test "a tile rises when it's unlocked" {
  var layout = layout_of(["", "AA", "AA", "bb", "bb"])
  layout.unlock(named('a'))
  layout.lock(named('b'))
  expect picture(layout.tiles) == ["aa", "aa", "BB", "BB"]
}

test "a minimum can't be more than the tile's size" {
  var layout = layout_of(["aaa", "aaa"])
  layout.set_minimum(named('a'), 3, 2)
  layout.set_minimum(named('a'), 4, 2)
  layout.set_minimum(named('a'), 2, 3)
  expect layout.tiles[named('a')] == Tile { area: Area(0, 0, 3, 2), min_width: 3, min_height: 2 }
}

test "a lock below row 500 makes no layout" {
  var tiles = tiles_in(["AA", "AA"])
  tiles[named('a')].area.y = 499
  expect Layout.settled(tiles) is not none
  tiles[named('a')].area.y = 500
  expect Layout.settled(tiles) is none
}
