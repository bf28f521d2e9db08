import ./grip { grown_by }
import ./pictures { doubled, layout_of, named, picture }

fn editor_of(rows: [Text]) -> Editor { Editor(Dashboard(layout_of(doubled(rows)), 4)) }

fn dragged(rows: [Text], grip: Grip, across: Int, down: Int) -> List<Text> {
  var editor = editor_of(rows)
  editor.grab(named('a'), grip)
  editor.drag(across, down)
  editor.drop()
  picture(editor.dashboard.wide.tiles)
}

test "a drag stops at the grid's sides and at the tile's minimum" {
  expect dragged(["...aaa"], :body, 40, -9) == doubled([".........aaa"])
  expect dragged(["...aaa"], :left, -40, 5) == doubled(["aaaaaa"])
  expect dragged(["...aaa"], :left, 40, 0) == doubled(["....aa"])
  expect dragged(["...aaa", "...aaa"], :bottom_right, -9, -9) == doubled(["...aa"])
  expect dragged(["aa"], :bottom, 3, 99).size == 12
}

test "a resize stops at a locked tile" {
  expect dragged(["aa..BB"], :right, 9, 0) == doubled(["aaaaBB"])
  expect dragged(["aa", "", "BB"], :bottom_right, 1, 9) == doubled(["aaa", "aaa", "BB"])
}

test "a locked tile can't be picked up" { expect dragged(["AA"], :body, 3, 0) == doubled(["AA"]) }

test "a tile at the right side grows to the left" {
  tiles = layout_of(doubled(["..........aa"])).tiles
  expect grown_by(tiles[named('a')], 1, 0, tiles) == Area(9, 0, 3, 2)
}

test "tiles go back once the held one has passed, and a drag that ends where it began is no step" {
  var editor = editor_of(["aaabbbccc"])
  editor.grab(named('a'), :body)
  for across in 1..=9 { editor.drag(across, 0) }
  expect picture(editor.shown().tiles) == doubled(["...bbbcccaaa"])
  editor.drag(0, 0)
  editor.drop()
  expect not editor.can_undo()
}

test "canceling restores everything, after any moves and resizes" (pulls: List<(Grip, i8, i8)>) {
  rows: List<Text> = ["aaabbbccc", "ddddd.EE", "..ffffff"]
  var editor = editor_of(rows)
  for (grip, across, down) in pulls {
    editor.grab(named('a'), grip)
    editor.nudge(across, down)
  }

  editor.cancel()
  expect picture(editor.shown().tiles) == doubled(rows) and not editor.can_undo()
}

test "undo during a drag takes back only the drag" {
  var editor = editor_of(["aa"])
  for _ in 0..2 {
    editor.drop()
    editor.grab(named('a'), :body)
    editor.nudge(1, 0)
  }

  editor.undo()
  expect picture(editor.shown().tiles) == doubled([".aa"])
  editor.undo()
  expect picture(editor.shown().tiles) == doubled(["aa"])
  editor.redo()
  expect picture(editor.shown().tiles) == doubled([".aa"])
}
