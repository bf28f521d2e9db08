import ./pictures { doubled, layout_of, named, picture }

// Each of `minimums` is a tile's letter and its minimum width.
fn expect_evened(before: [Text], letter: u8, after: [Text], minimums: [(u8, Int)] = []) {
  var layout = layout_of(doubled(before))
  for (limited, width) in minimums { layout.set_minimum(named(limited), width, 2) }
  layout.even_out_row(named(letter))
  expect picture(layout.tiles) == doubled(after)
}

test "a row's tiles share all of its columns, and the spare ones go to the leftmost" {
  expect_evened(["aaabbbccc"], 'b', ["aaaabbbbcccc"])
  expect_evened(["aabbcc.ddeee"], 'e', ["aaabbbccddee"])
  expect_evened(["....aa"], 'a', ["aaaaaaaaaaaa"])
  expect_evened(["ffeeddccbbaa"], 'a', ["ffeeddccbbaa"])
}

test "a tile from higher up ends the row, and the level tiles beyond it are left alone" {
  before: List<Text> = ["aaaaabbccccc", "dd...bb.ee"]
  expect_evened(before, 'd', ["aaaaabbccccc", "dddddbb.ee"])
  expect_evened(before, 'e', ["aaaaabbccccc", "dd...bbeeeee"])
}

test "tiles underneath slide down only where they must, and a stack keeps its order" {
  expect_evened(["aaabbbbbbbbb", "aaaccc...ddd"], 'b', ["aaaaaabbbbbb", "aaaaaa...ddd", "...ccc"])
  expect_evened(["aabbbbbbbbbb", "aa..cccc", "aa....dd"], 'a', [
    "aaaaaabbbbbb", "aaaaaa", "aaaaaa", "....cccc", "......dd",
  ])
}

test "gaps close afterward, even above a tile of the row" {
  expect_evened(["aaaaaaaaabbb", "aaaaaaaaa", "......ccc"], 'a', ["aaaaaabbbbbb", "aaaaaaccc"])
  expect_evened(["aaaa", "bbcc"], 'b', ["aaaa..cccccc", "bbbbbb"])
}

test "a minimum that's more than a tile's share is kept, and the others share the rest" {
  expect_evened(["aabbbbbbcc"], 'a', ["aaaabbbbbccc"], minimums: [('b', 5)])
  expect_evened(["aabbccccccc"], 'a', ["aaabbccccccc"], minimums: [('c', 7)])
  expect_evened(["aabbccddeee"], 'a', ["aaabbccddeee"], minimums: [('e', 3)])
}

test "a locked tile in the row stays, and each side of it is evened out" {
  for letter in "abcd".bytes { expect_evened(["aa.BBccdd"], letter, ["aaaBBccccddd"]) }
  expect_evened(["..AA"], 'a', ["..AA"])
}

test "a locked tile lower down stops a tall tile, but not a short one" {
  expect_evened(["aabbcc", "aa.DD"], 'a', ["aaabbbbbcccc", "aaaDD"])
  expect_evened(["aabb.....cc", ".......DDcc"], 'a', ["aaaaabbbbccc", ".......DDccc"])
  expect_evened(["aa", "aa.BB"], 'a', ["aaa", "aaaBB"])
  expect_evened(["aa", "...BB"], 'a', ["aaaaaaaaaaaa", "...BB"])
}

test "a tile that slides down hops over a locked one" {
  expect_evened(["aabbbbbbbbbb", "aacc", "..DD"], 'a', ["aaaaaabbbbbb", "aaaaaa", "..DD", "..cc"])
}
