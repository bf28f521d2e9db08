// Generated edits, by which tests reach the layouts that a person could.
import ./area { Area }
import ./catalog { Metric }
import ./gravity { sink }
import ./layout { Layout }
import ./pictures { expect_sound }
import ./tile { Minimum, Settings, Tile, Tiles }

pub type Column = Int where 0 <= it < 12
pub type Row = Int where 0 <= it < 30
pub type Extent = Int where 1 <= it <= 12

pub type Edit =
  | move(Metric, Column, Row)
  | resize(Metric, Extent, Extent)
  | lock(Metric)
  | unlock(Metric)
  | add(Metric)
  | remove(Metric)
  | limit(Metric, Minimum, Minimum)
  | tailor(Metric, Settings)
  | even_out(Metric)

// Most tiles start near the top, where they meet. Some start around the last row that can be
// locked.
pub type Depth = Int where 0 <= it < 40

pub data Seed {
  metric: Metric,
  x: Column,
  depth: Depth,
  size: (Extent, Extent),
  minimum: (Minimum, Minimum),
  is_locked: Bool,
  settings: Settings?,
}

// Any tiles at any sizes, as loaded text could give, and then some edits.
pub data Recipe { seeds: List<Seed>, changes: List<Edit> }

fn seeded_layout(seeds: [Seed]) -> Layout {
  var tiles: Tiles = Map()
  for seed in seeds {
    (min_width, min_height) =
      (min(seed.minimum.0, max(2, seed.size.0)), min(seed.minimum.1, max(2, seed.size.1)))
    (width, height) = (max(seed.size.0, min_width), max(seed.size.1, min_height))
    y = if seed.depth < 30 { seed.depth } else { seed.depth + 460 }
    area = sink(Area(min(seed.x, 12 - width), y, width, height), tiles)
    tiles[seed.metric] = Tile {
      area,
      min_width: 2,
      min_height: 2,
      is_locked: seed.is_locked and area.y < 500,
      settings: seed.settings else Settings {},
    }.with_minimum(min_width, min_height)
  }

  Layout.settled(tiles) else panic("each tile was put in free room")
}

pub fn Recipe.layout(self) -> Layout {
  var layout = seeded_layout(@seeds)
  for change in @changes { apply(edit layout, change) }
  layout
}

// Every tile at its largest, in one stack below a lock in the last row that can have one.
pub fn longest_layout() -> Layout {
  seeded_layout(Metric.all.map(metric => Seed {
    metric,
    x: 0,
    depth: 39,
    size: (12, 12),
    minimum: (8, 8),
    is_locked: true,
    settings: none,
  }))
}

fn full_layout() -> Layout {
  var layout = Layout()
  for metric in Metric.all { layout.add(metric) }
  layout
}

fn apply(edit layout: Layout, change: Edit) {
  match change {
    :move(metric, x, y) => {
      area = layout.tiles.get(metric)?.area else return
      layout.place(metric, Area { ..area, x: min(x, 12 - area.width), y })
    }
    :resize(metric, width, height) => {
      area = layout.tiles.get(metric)?.area else return
      layout.place(metric, Area(min(area.x, 12 - width), area.y, width, height))
    }
    :lock(metric) => layout.lock(metric)
    :unlock(metric) => layout.unlock(metric)
    :add(metric) => layout.add(metric)
    :remove(metric) => layout.remove(metric)
    :limit(metric, width, height) => layout.set_minimum(metric, width, height)
    :tailor(metric, settings) => layout.tailor(metric, settings)
    :even_out(metric) => layout.even_out_row(metric)
  }
}

pub fn layout_after(changes: [Edit]) -> Layout {
  var layout = full_layout()
  for change in changes { apply(edit layout, change) }
  layout
}

pub fn untailored(take layout: Layout) -> Layout {
  for metric in Metric.all { layout.tailor(metric, Settings {}) }
  layout
}

fn expect_edits_keep_rules(start: Layout, changes: [Edit]) {
  var layout = copy start
  for change in changes {
    before = copy layout.tiles
    apply(edit layout, change)
    expect_sound(layout.tiles, 12)
    for metric, tile in before {
      if tile.is_locked and change != :unlock(metric) {
        expect layout.tiles[metric].area == tile.area
      }
    }
  }
}

test "every edit returns, and keeps the rules cell by cell" (changes: List<Edit>) {
  expect_edits_keep_rules(full_layout(), changes)
}

test "edits keep the rules whatever tiles they begin with" (recipe: Recipe) {
  expect_edits_keep_rules(seeded_layout(recipe.seeds), recipe.changes)
}

test "edits do the same to the wide layout, with or without settings" (recipe: Recipe) {
  var tailored = seeded_layout(recipe.seeds)
  for change in recipe.changes {
    var plain = untailored(tailored)
    if change is not :tailor(_, _) { apply(edit plain, change) }
    apply(edit tailored, change)
    expect untailored(tailored) == plain
  }
}
