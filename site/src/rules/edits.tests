// Generated edits, by which tests reach the layouts that a person could.
import ./area { Area }
import ./catalog { Metric }
import ./layout { Layout }
import ./pictures { expect_sound }
import ./tile { Minimum }

pub type Column = Int where 0 <= it < 12
pub type Row = Int where 0 <= it < 30
pub type Extent = Int where 1 <= it <= 12

pub type Edit =
  | move(Metric, Column, Row)
  | resize(Metric, Extent, Extent)
  | lock(Metric)
  | unlock(Metric)
  | add(Metric)
  | remove(Metric)
  | limit(Metric, Minimum, Minimum)

fn full_layout() -> Layout {
  var layout = Layout()
  for metric in Metric.all { layout.add(metric) }
  layout
}

fn apply(edit layout: Layout, change: Edit) {
  match change {
    :move(metric, x, y) => {
      area = layout.tiles.get(metric)?.area else return
      layout.place(metric, Area { ..area, x: min(x, 12 - area.width), y })
    }
    :resize(metric, width, height) => {
      area = layout.tiles.get(metric)?.area else return
      layout.place(metric, Area(min(area.x, 12 - width), area.y, width, height))
    }
    :lock(metric) => layout.lock(metric)
    :unlock(metric) => layout.unlock(metric)
    :add(metric) => layout.add(metric)
    :remove(metric) => layout.remove(metric)
    :limit(metric, width, height) => layout.set_minimum(metric, width, height)
  }
}

pub fn layout_after(changes: [Edit]) -> Layout {
  var layout = full_layout()
  for change in changes { apply(edit layout, change) }
  layout
}

test "every edit returns, and keeps the rules cell by cell" (changes: List<Edit>) {
  var layout = full_layout()
  for change in changes {
    before = copy layout.tiles
    apply(edit layout, change)
    expect_sound(layout.tiles, 12)
    for metric, tile in before {
      if tile.is_locked and change != :unlock(metric) {
        expect layout.tiles[metric].area == tile.area
      }
    }
  }
}
