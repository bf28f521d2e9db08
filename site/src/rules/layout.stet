// The wide layout, which is the one that people arrange.
import ./area { Area }
import ./bounds { farthest_row, has_few_tiles, is_short, lockable_rows, most_rows, most_tiles }
import ./catalog { Metric }
import ./gravity { is_free, settle, sink }
import ./promises {
  are_alike, are_apart, are_between_sides, are_big_enough, are_sound, are_within_limits,
  cannot_rise, end_by, gaps_are_closed, has_only_risen, have_same_metrics, others_keep_columns,
  row_keeps_order, keeps_height_and_settings, is_reading_order, is_shown_order, locked_tiles_stay,
  none_overlap, tiles_only_rise,
}
import ./push
import ./row
import ./tile { Minimum, Settings, Tile, Tiles, max_height, reading_order, wide_columns, without }

// Other files can't write `tiles`, so every layout that the page shows keeps these rules.
pub type Layout { pub readonly tiles: Tiles }
  claim none_overlap(@tiles)
  claim are_between_sides(@tiles, 12)
  claim are_big_enough(@tiles)
  claim gaps_are_closed(@tiles)
  claim are_within_limits(@tiles)
  claim end_by(@tiles, most_rows)

pub fn Layout.new() -> Layout { Layout { tiles: Map() } }

// Makes a layout by closing any gaps. It's none if tiles overlap, or if one doesn't fit.
pub fn Layout.settled(tiles: Tiles) -> Layout? {
  proved require end_by(tiles, farthest_row)
  claim never panics
  claim terminates
  claim (result is not none) == are_sound(tiles)
  claim if result is some(layout) {
    have_same_metrics(tiles, layout.tiles)
      and locked_tiles_stay(tiles, layout.tiles)
      and tiles_only_rise(tiles, layout.tiles)
  }

  claim if result is some(layout) and gaps_are_closed(tiles) { layout.tiles == tiles }

  is_sound = tiles.all(
    (metric, tile) => tile.fits(wide_columns)
      and (not tile.is_locked or tile.area.y < lockable_rows)
      and is_free(tile.area, without(tiles, metric))
  )
  if is_sound { Layout { tiles: settle(tiles) } } else { none }
}

pub fn Layout.reading_order(self) -> List<Metric> {
  claim never panics
  claim terminates
  claim result.size <= most_tiles
  claim is_reading_order(result, @tiles)

  proof has_few_tiles(@tiles)
  reading_order(@tiles)
}

// The tiles that the narrow layout shows, in reading order.
pub fn Layout.shown_order(self) -> List<Metric> {
  claim never panics
  claim terminates
  claim result.size <= most_tiles
  claim is_shown_order(result, @tiles)

  @reading_order().filter(metric => not @tiles[metric].settings.is_wide_only)
}

// Moves or resizes a tile, and the others make room. It lands in the target's columns with the
// target's size, but gravity and locked tiles decide its row.
pub fn Layout.place(edit self, metric: Metric, target: Area) {
  claim never panics
  claim terminates
  claim locked_tiles_stay(old @tiles, @tiles)
  claim have_same_metrics(old @tiles, @tiles)
  claim every other, tile in old @tiles { other == metric or are_alike(@tiles[other], tile) }
  claim if (old self).can_place(metric, target) {
    @tiles[metric].area.x == target.x
      and are_alike(@tiles[metric], Tile { ..(old @tiles)[metric], area: target })
  } else {
    identical(self, old self)
  }

  claim if (old @tiles).get(metric)?.area == target { identical(self, old self) }

  if not @can_place(metric, target) or @tiles[metric].area == target { return }
  proposal = push.make_room(@tiles, metric, target)
  var wanted = @tiles
  wanted[metric].area = target
  moved = following(wanted, proposal, metric)
  @tiles = settle(moved)
  prove every other, tile in wanted { moved.has(other) and are_alike(moved[other], tile) }
  prove every other, tile in wanted { @tiles.has(other) and are_alike(@tiles[other], tile) }
}

pub fn Layout.can_place(self, metric: Metric, target: Area) -> Bool {
  claim result
    == (@tiles.get(metric) is some(it)
      and not it.is_locked
      and target.x + target.width <= 12
      and it.min_width <= target.width
      and it.min_height <= target.height <= max_height)

  tile = @tiles.get(metric) else return false
  not tile.is_locked and Tile { ..tile, area: target }.fits(wide_columns)
}

// Takes from a proposal only what it may decide: a row for the held tile, and a place between the
// sides for each other tile that's unlocked.
fn following(tiles: Tiles, proposal: Tiles, held: Metric) -> Tiles {
  proved require are_between_sides(tiles, wide_columns)
  proved require every metric, tile in tiles {
    tile.area.height <= 12 and (tile.area.y < most_rows or (metric == held and not tile.is_locked))
  }

  proved require every metric, _ in tiles { proposal.has(metric) }
  proved require end_by(proposal, 2 * most_rows)
  claim never panics
  claim end_by(result, farthest_row)
  claim have_same_metrics(tiles, result) and locked_tiles_stay(tiles, result)
  claim are_between_sides(result, wide_columns)
  claim every metric, tile in result {
    are_alike(tile, tiles[metric]) and (metric != held or tile.area.x == tiles[metric].area.x)
  }

  var moved: Tiles = Map()
  for metric, tile in tiles {
    proposed = proposal[metric].area
    x = if metric == held { tile.area.x } else { proposed.x }
    area = Area { ..tile.area, x, y: proposed.y }
    moved[metric] = if tile.is_locked or area.right() > wide_columns {
      tile
    } else {
      Tile { ..tile, area }
    }
  }

  moved
}

// Shares out the columns of a tile's row. The tiles underneath make room, and then gaps close.
pub fn Layout.even_out_row(edit self, metric: Metric) {
  claim never panics
  claim terminates
  claim have_same_metrics(old @tiles, @tiles) and locked_tiles_stay(old @tiles, @tiles)
  claim every other, tile in old @tiles { keeps_height_and_settings(tile, @tiles[other]) }
  claim if (old @tiles).get(metric) is some(chosen) {
    others_keep_columns(old @tiles, @tiles, chosen.area)
  } else {
    identical(self, old self)
  }

  claim if (old @tiles).get(metric) is some(chosen) {
    row_keeps_order(old @tiles, @tiles, chosen.area)
  }

  if @tiles.has(metric) { @put_in(row.evened(self, metric)) }
}

// Gives some unlocked tiles new columns, and slides the others down out of their way.
fn Layout.put_in(edit self, changed: Tiles) {
  proved require are_between_sides(changed, 12) and are_big_enough(changed)
  proved require every metric, tile in changed {
    @tiles.get(metric) is some(was)
      and not was.is_locked
      and keeps_height_and_settings(was, tile)
      and tile.area.y == was.area.y
  }

  claim never panics
  claim terminates
  claim have_same_metrics(old @tiles, @tiles) and locked_tiles_stay(old @tiles, @tiles)
  claim every metric, tile in old @tiles {
    are_alike(@tiles[metric], changed.get(metric) else tile)
      and @tiles[metric].area.x == (changed.get(metric) else tile).area.x
  }

  others = @tiles.filter((metric, _) => not changed.has(metric))
  slid = push.slide_down(others, changed)
  prove every metric, tile in @tiles { changed.has(metric) or others.get(metric) == tile }
  prove have_same_metrics(@tiles, slid) and locked_tiles_stay(@tiles, slid)
  prove every metric, tile in slid {
    changed.get(metric) == tile
      or (not changed.has(metric)
        and are_alike(tile, @tiles[metric])
        and tile.area.x == @tiles[metric].area.x)
  }

  prove are_between_sides(slid, 12) and are_big_enough(slid)
  @tiles = settle(slid)
}

// Puts a new tile in the first free place, if the metric doesn't have one yet.
pub fn Layout.add(edit self, metric: Metric) {
  claim never panics
  claim terminates
  claim every other: Metric {
    @tiles.has(other) == (other == metric or (old @tiles).has(other))
  }

  claim every other, tile in old @tiles { @tiles.get(other) == tile }
  claim if not (old @tiles).has(metric) {
    @tiles.get(metric) is some(it)
      and not it.is_locked
      and (it.area.width, it.area.height) == metric.size
      and (it.min_width, it.min_height) == metric.minimum
      and it.settings == Settings { is_wide_only: false, is_full_width: false, narrow_height: none }
  }

  if @tiles.has(metric) { return }
  tile = Tile(metric)
  @tiles[metric] = Tile { ..tile, area: first_free_place(tile.area, @tiles) }
  proof is_short(@tiles)
}

fn first_free_place(corner: Area, tiles: Tiles) -> Area {
  proved require corner.y == 0 and corner.right() <= wide_columns and end_by(tiles, most_rows)
  claim never panics
  claim result.has_size_of(corner) and result.right() <= wide_columns
  claim every _, tile in tiles { are_apart(result, tile.area) }
  claim cannot_rise(result, tiles)

  var best = sink(corner, tiles)
  for x in 1..=wide_columns - corner.width {
    place = sink(Area { ..corner, x }, tiles)
    if place.y < best.y { best = place }
  }

  best
}

// A locked tile can't be removed.
pub fn Layout.remove(edit self, metric: Metric) {
  claim never panics
  claim terminates
  claim locked_tiles_stay(old @tiles, @tiles)
  claim every other, tile in old @tiles { @tiles.has(other) == (other != metric or tile.is_locked) }
  claim tiles_only_rise(old @tiles, @tiles)

  if @can_move(metric) { @tiles = settle(without(@tiles, metric)) }
}

pub fn Layout.can_move(self, metric: Metric) -> Bool {
  @tiles.get(metric) is some(tile) and not tile.is_locked
}

pub fn Layout.lock(edit self, metric: Metric) {
  claim never panics
  claim terminates
  claim locked_tiles_stay(old @tiles, @tiles)
  claim have_same_metrics(old @tiles, @tiles)
  claim every other, tile in old @tiles {
    @tiles.get(other)
      == if other == metric and tile.area.y < 500 { Tile { ..tile, is_locked: true } } else { tile }
  }

  tile = @tiles.get(metric) else return
  if tile.area.y < lockable_rows { @tiles[metric] = Tile { ..tile, is_locked: true } }
}

// The tile rises at once if it was hanging below a gap.
pub fn Layout.unlock(edit self, metric: Metric) {
  claim never panics
  claim terminates
  claim have_same_metrics(old @tiles, @tiles)
  claim every other, tile in old @tiles {
    if other != metric and tile.is_locked { @tiles.get(other) == tile }
  }

  claim every other, tile in old @tiles {
    has_only_risen(Tile { ..tile, is_locked: tile.is_locked and other != metric }, @tiles[other])
  }

  tile = @tiles.get(metric) else return
  var wanted = @tiles
  wanted[metric] = Tile { ..tile, is_locked: false }
  @tiles = settle(wanted)
}

// It does nothing if the tile is smaller than that now. A set narrow height rises if it has to.
pub fn Layout.set_minimum(edit self, metric: Metric, min_width: Minimum, min_height: Minimum) {
  claim never panics
  claim terminates
  claim have_same_metrics(old @tiles, @tiles)
  claim every other, tile in old @tiles {
    if other == metric and min_width <= tile.area.width and min_height <= tile.area.height {
      @tiles.get(other) is some(it)
        and it == Tile { ..tile, min_width, min_height, settings: it.settings }
        and is_raised_to(min_height, tile.settings, it.settings)
    } else {
      @tiles.get(other) == tile
    }
  }

  tile = @tiles.get(metric) else return
  changed = tile.with_minimum(min_width, min_height)
  if changed.fits(wide_columns) { @tiles[metric] = changed }
}

spec fn is_raised_to(minimum: Minimum, before: Settings, after: Settings) -> Bool {
  if before.narrow_height is some(height) and height < minimum {
    after == Settings { ..before, narrow_height: minimum }
  } else {
    after == before
  }
}

// It does nothing if the narrow height is below the tile's minimum. A lock doesn't stop it.
pub fn Layout.tailor(edit self, metric: Metric, settings: Settings) {
  claim never panics
  claim terminates
  claim have_same_metrics(old @tiles, @tiles)
  claim every other, tile in old @tiles {
    if other == metric and (settings.narrow_height else 12) >= tile.min_height {
      @tiles.get(other) == Tile { ..tile, settings }
    } else {
      @tiles.get(other) == tile
    }
  }

  tile = @tiles.get(metric) else return
  if settings.narrow_height is some(height) and height < tile.min_height { return }
  @tiles[metric] = Tile { ..tile, settings }
}
