import ./edits { Edit, Recipe, layout_after }
import ./grip { Grip }
import ./pictures { doubled, layout_of, named, picture }

fn moved(rows: [Text], letter: u8, x: Size, y: Size) -> List<Text> {
  var layout = layout_of(rows)
  layout.place(named(letter), Area { ..layout.tiles[named(letter)].area, x, y })
  picture(layout.tiles)
}

fn resized(rows: [Text], letter: u8, width: Size, height: Size) -> List<Text> {
  var layout = layout_of(rows)
  layout.place(named(letter), Area { ..layout.tiles[named(letter)].area, width, height })
  picture(layout.tiles)
}

test "tiles of one size swap, however far apart they are" {
  before = doubled(["aaabbbcccddd", "eeeeeeeeefff"])
  expect moved(before, 'a', 6, 0) == doubled(["cccbbbaaaddd", "eeeeeeeeefff"])
  expect moved(before, 'a', 9, 2) == doubled(["fffbbbcccddd", "eeeeeeeeeaaa"])
}

test "neighbors of different widths trade places, and keep their own order" {
  expect moved(doubled(["aaaaaaaabbbb"]), 'a', 4, 0) == doubled(["bbbbaaaaaaaa"])
  expect moved(doubled(["aaaaaaaabbbb"]), 'b', 0, 0) == doubled(["bbbbaaaaaaaa"])
  expect moved(doubled(["aaaaaabbbccc"]), 'a', 6, 0) == doubled(["bbbcccaaaaaa"])
  expect moved(doubled(["bbbcccaaaaaa"]), 'a', 0, 0) == doubled(["aaaaaabbbccc"])
}

test "a neighbor is pushed aside if there's room, and down if there isn't" {
  expect moved(doubled(["aaabbb"]), 'a', 1, 0) == doubled([".aaabbb"])
  expect moved(doubled(["aaabbbccc"]), 'a', 1, 0) == doubled([".aaa..ccc", "...bbb"])
}

test "a tile goes beneath another once it's past that one's middle" {
  before = doubled(["aaa", "bbbb", "bbbb", "cc"])
  expect moved(before, 'a', 0, 1) == before
  expect moved(before, 'a', 0, 2) == doubled(["bbbb", "bbbb", "aaa", "cc"])
  expect moved(before, 'a', 0, 40) == doubled(["bbbb", "bbbb", "cc", "aaa"])
  expect moved(before, 'c', 0, 4) == before
  expect moved(before, 'c', 0, 3) == doubled(["aaa", "cc", "bbbb", "bbbb"])
}

test "a tile that's held over a locked one lands on its nearer side" {
  before = doubled(["....aa", "BBB", "BBB"])
  expect moved(before, 'a', 0, 2) == doubled(["aa", "BBB", "BBB"])
  expect moved(before, 'a', 0, 4) == doubled(["", "BBB", "BBB", "aa"])
}

test "a pushed tile hops over a locked one, but only if it has to" {
  expect moved(doubled(["bbbbbbbbbbbb", "CC", "aa"]), 'a', 0, 0)
    == doubled(["aa", "CC", "bbbbbbbbbbbb"])
  before = doubled(["aa", "bbb", "bbb", "CC"])
  expect moved(before, 'a', 0, 1) == before
}

test "a growing tile pushes its neighbors aside, and a stack down in order" {
  expect resized(doubled(["aabb"]), 'a', 4, 2) == doubled(["aaaabb"])
  expect resized(doubled(["aa", "bbbb", "..cc"]), 'a', 2, 6)
    == doubled(["aa", "aa", "aa", "bbbb", "..cc"])
}

test "tiles rise into the room that a shrinking one gives up" {
  expect resized(doubled(["aaaa", "aaaa", "bbcc"]), 'a', 2, 2) == doubled(["aacc", "bb"])
}

test "a tile that's pulled up doesn't end up under the one that was beneath it" {
  before = doubled(["bb", "bb", ".aa", "..cc", "..cc", "..cc"])
  expect moved(before, 'a', 1, 3) == before
}

fn expect_lands_as_pulled(before: Layout, metric: Metric, target: Area) {
  var after = before
  after.place(metric, target)
  (origin, landing) = (before.tiles[metric].area, after.tiles[metric].area)
  others = without(before.tiles, metric)

  // A tile never goes the opposite way to a straight pull, and a resize never lowers it.
  if target.x == origin.x and target.y <= origin.y { expect landing.y <= origin.y }
  if target.x == origin.x and target.y > origin.y { expect landing.y >= origin.y }

  // A pull upward that comes to nothing disturbs nothing.
  if target.y < origin.y and landing == origin { expect after == before }

  // In free cells, it pushes nothing and nothing pushes it.
  if is_free(target, others) {
    expect landing.y <= target.y
    for other, tile in others {
      expect after.tiles[other].area.x == tile.area.x and after.tiles[other].area.y <= tile.area.y
    }
  }
}

// Pulls each unlocked tile by a few cells in every direction, by its body and by its corners.
fn expect_all_land_as_pulled(layout: Layout) {
  for metric, tile in layout.tiles {
    if tile.is_locked { continue }
    for grip in [Grip.body, Grip.bottom_left, Grip.bottom_right] {
      for across in -1..=1 {
        for down in -2..=2 {
          expect_lands_as_pulled(layout, metric, grip.pull(tile, across, down, layout.tiles))
        }
      }
    }
  }
}

test "tiles land the way that they're pulled, in a full layout" (changes: List<Edit>) {
  set_time_limit(120s)
  expect_all_land_as_pulled(layout_after(changes))
}

test "tiles of any sizes land the way that they're pulled" (recipe: Recipe) {
  set_time_limit(120s)
  expect_all_land_as_pulled(recipe.layout())
}
