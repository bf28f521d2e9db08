import ./dashboard { NarrowColumns }
import ./edits { Recipe }
import ./grip { grown_by }
import ./pictures { doubled, expect_sound, layout_of, named, picture }
import ./presets { Preset }

fn editor_of(rows: [Text]) -> Editor { Editor(Dashboard(layout_of(doubled(rows)), 4)) }

fn dragged(rows: [Text], grip: Grip, across: Int, down: Int) -> List<Text> {
  var editor = editor_of(rows)
  editor.grab(named('a'), grip)
  editor.drag(across, down)
  editor.drop()
  picture(editor.dashboard.wide.tiles)
}

test "a drag stops at the grid's sides and at the tile's minimum" {
  expect dragged(["...aaa"], :body, 40, -9) == doubled([".........aaa"])
  expect dragged(["...aaa"], :left, -40, 5) == doubled(["aaaaaa"])
  expect dragged(["...aaa"], :left, 40, 0) == doubled(["....aa"])
  expect dragged(["...aaa", "...aaa"], :bottom_right, -9, -9) == doubled(["...aa"])
  expect dragged(["aa"], :bottom, 3, 99).size == 12
}

test "a resize stops at a locked tile" {
  expect dragged(["aa..BB"], :right, 9, 0) == doubled(["aaaaBB"])
  expect dragged(["aa", "", "BB"], :bottom_right, 1, 9) == doubled(["aaa", "aaa", "BB"])
}

test "a locked tile can't be picked up" { expect dragged(["AA"], :body, 3, 0) == doubled(["AA"]) }

test "a tile at the right side grows to the left" {
  layout = layout_of(doubled(["..........aa"]))
  expect grown_by(layout.tiles[named('a')], 1, 0, layout) == Area(9, 0, 3, 2)
}

test "tiles go back once the held one has passed, and a drag that ends where it began is no step" {
  var editor = editor_of(["aaabbbccc"])
  editor.grab(named('a'), :body)
  for across in 1..=9 { editor.drag(across, 0) }
  expect picture(editor.drawn().tiles) == doubled(["...bbbcccaaa"])
  editor.drag(0, 0)
  editor.drop()
  expect not editor.can_undo()
}

test "canceling restores everything, after any moves and resizes" (pulls: List<(Grip, i8, i8)>) {
  rows: List<Text> = ["aaabbbccc", "ddddd.EE", "..ffffff"]
  var editor = editor_of(rows)
  for (grip, across, down) in pulls {
    editor.grab(named('a'), grip)
    editor.nudge(across, down)
  }

  editor.cancel()
  expect picture(editor.drawn().tiles) == doubled(rows) and not editor.can_undo()
}

test "undo during a drag takes back only the drag" {
  var editor = editor_of(["aa"])
  for _ in 0..2 {
    editor.drop()
    editor.grab(named('a'), :body)
    editor.nudge(1, 0)
  }

  editor.undo()
  expect picture(editor.drawn().tiles) == doubled([".aa"])
  editor.undo()
  expect picture(editor.drawn().tiles) == doubled(["aa"])
  editor.redo()
  expect picture(editor.drawn().tiles) == doubled([".aa"])
}

test "undo goes back through every change, however many there were" {
  var editor = editor_of(["aa"])
  for step in 0..1500 { editor.set(Dashboard(editor.dashboard.wide, 5 + step % 2)) }
  while editor.can_undo() { editor.undo() }
  expect editor.dashboard.narrow_columns == 4
}

// Each step is an arrow key, with Shift if its grip isn't the body.
fn after_keys(dashboard: Dashboard, metric: Metric, keys: [(Grip, Int, Int)]) -> Layout {
  var editor = Editor(dashboard)
  for (grip, across, down) in keys {
    if editor.hold?.grip != grip { editor.grab(metric, grip) }
    editor.nudge(across, down)
  }

  editor.drawn()
}

test "a tile that was pushed down a row on its way still puts the others back" {
  dashboard = Preset.control_room.dashboard()
  keys: List<(Grip, Int, Int)> = [
    (:body, -1, 0), (:bottom_right, 1, 0), (:body, 1, 0), (:bottom_right, -1, 0),
  ]
  expect after_keys(dashboard, :carriers, keys) == dashboard.wide
}

test "a tile that passes a neighbor and rises to its old place swaps, and a resize keeps that" {
  dashboard = editor_of(["...bbb", "aaaaaa", "ccc"]).dashboard
  var keys: List<(Grip, Int, Int)> = []

  // The second of these does nothing, since the tile is at its minimum.
  for key in [(Grip.body, 0, 2), (:bottom_right, 0, -1), (:body, 0, 1)] {
    keys.push(key)
    expect picture(after_keys(dashboard, named('a'), keys).tiles) == doubled(["cccbbb", "aaaaaa"])
  }

  keys.push((:bottom_right, -1, 0))
  expect picture(after_keys(dashboard, named('a'), keys).tiles) == doubled(["cccbbb", "aaaaa"])
}

type Distance = Int where -14 <= it <= 14

// Takes the held tile to the left side, where it has room, and then to this size and place. A lock
// or the end of the layout may stop it short.
fn steer(edit editor: Editor, metric: Metric, to: Area) {
  editor.grab(metric, :body)
  editor.nudge(-12, 0)
  editor.grab(metric, :bottom_right)
  sized = editor.drawn().tiles[metric].area
  editor.nudge(to.width - sized.width, to.height - sized.height)
  editor.grab(metric, :body)
  editor.nudge(0, 1)
  from = editor.hold?.target else panic("the tile is held")
  editor.nudge(to.x - from.x, to.y - from.y)
}

test "steering a tile back by any route puts every tile back" (
  recipe: Recipe,
  route: List<(Grip, Distance, Distance)>,
) {
  dashboard = Dashboard(recipe.layout(), 4)
  for metric, tile in dashboard.wide.tiles {
    if tile.is_locked { continue }
    var editor = Editor(dashboard)
    for (grip, across, down) in route {
      editor.grab(metric, grip)
      editor.nudge(across, down)
    }

    steer(edit editor, metric, tile.area)
    if editor.hold?.target != tile.area { continue }
    expect editor.drawn() == dashboard.wide

    // The route leaves no trace on the next step either.
    var fresh = Editor(dashboard)
    fresh.grab(metric, :body)
    fresh.nudge(1, 1)
    editor.nudge(1, 1)
    expect editor.drawn() == fresh.drawn()
  }
}

type Step =
  | drag(which: u8, grip: Grip, across: Distance, down: Distance)
  | nudge(across: Distance, down: Distance)
  | drop
  | cancel
  | choose(columns: NarrowColumns)
  | undo
  | redo

// Every dashboard that there has been, and which of them is the present one.
type Versions { all: List<Dashboard>, at: Int = 0 }

fn Versions.keep(edit self, dashboard: Dashboard) {
  if dashboard == @all[@at] { return }
  @all.truncate(@at + 1)
  @all.push(dashboard)
  @at += 1
}

test "the editor agrees with a plain list of versions" (recipe: Recipe, steps: List<Step>) {
  var editor = Editor(Dashboard(recipe.layout(), 4))
  var versions = Versions { all: [editor.dashboard] }
  metrics = editor.dashboard.wide.tiles.keys()
  for step in steps {
    match step {
      :drag(which, grip, across, down) => {
        editor.grab(
          if metrics.is_empty() { :orders } else { metrics[Int(which) % metrics.size] },
          grip,
        )
        editor.drag(across, down)
      }
      :nudge(across, down) => editor.nudge(across, down)
      :drop => {
        versions.keep(Dashboard(editor.drawn(), editor.dashboard.narrow_columns))
        editor.drop()
      }
      :cancel => editor.cancel()
      :choose(columns) => {
        chosen = Dashboard(editor.dashboard.wide, columns)
        versions.keep(chosen)
        editor.set(chosen)
      }
      :undo => {
        if editor.hold is none { versions.at = max(versions.at - 1, 0) }
        editor.undo()
      }
      :redo => {
        versions.at = min(versions.at + 1, versions.all.size - 1)
        editor.redo()
      }
    }

    expect editor.dashboard == versions.all[versions.at]
    expect editor.can_undo() == (versions.at > 0)
    expect editor.can_redo() == (versions.at + 1 < versions.all.size)
    expect_sound(editor.drawn().tiles, 12)
  }
}
