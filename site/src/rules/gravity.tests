import ./pictures { named, picture, tiles_in }

test "a tile rises until any part of it meets another" {
  tiles = tiles_in(["", "aa", "", ".bb.cc"])
  expect picture(settle(tiles)) == ["aa..cc", ".bb"]
}

test "a locked tile stays in midair, and stops the tiles beneath it" {
  tiles = tiles_in(["", "AA", "", ".bb"])
  expect picture(settle(tiles)) == ["", "AA", ".bb"]
}

test "of two tiles that want the same cell, the later in reading order goes below" {
  var tiles = tiles_in(["bbaa"])
  tiles[named('a')].area.x = 1
  expect picture(settle(tiles)) == ["bb", ".aa"]
}
