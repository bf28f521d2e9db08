// What a person makes, saves and undoes: a wide layout, and the columns of its narrow version.
import ./bounds { most_rows }
import ./catalog { Metric }
import ./layout { Layout }
import ./narrow
import ./promises {
  are_between_sides, are_enough_columns, end_by, gaps_are_closed, is_shown, keep_their_minimums,
  leaves_out_just_wide_only, none_overlap, obey_their_settings, read_in_same_order,
}
import ./tile { Settings, Tiles }

pub const fewest_columns = 2
pub const most_columns = 8

pub type NarrowColumns = Int where fewest_columns <= it <= most_columns

pub type Dashboard { pub readonly wide: Layout, pub readonly narrow_columns: NarrowColumns }
  // Otherwise a tile would have to go below its minimum, or past the narrow grid's side.
  claim are_enough_columns(@narrow_columns, @wide.tiles)

// It has more columns than were asked for only if a shown tile needs them.
pub fn Dashboard.new(take wide: Layout, columns: NarrowColumns) -> Dashboard {
  claim never panics
  claim terminates
  claim identical(result.wide, wide) and result.narrow_columns >= columns
  claim result.narrow_columns == columns or any _, tile in wide.tiles {
    not tile.settings.is_wide_only and tile.min_width == result.narrow_columns
  }

  var narrow_columns = columns
  for _, tile in wide.tiles {
    if tile.is_too_wide_for(narrow_columns) { narrow_columns = tile.min_width }
  }

  Dashboard { wide, narrow_columns }
}

// The narrow layout that the page draws and Save writes.
pub fn Dashboard.narrow(self) -> Tiles {
  claim never panics
  claim terminates
  claim none_overlap(result) and are_between_sides(result, @narrow_columns)
  claim keep_their_minimums(@wide.tiles, result) and end_by(result, most_rows)
  claim leaves_out_just_wide_only(@wide.tiles, result) and read_in_same_order(@wide.tiles, result)
  claim obey_their_settings(@wide.tiles, result, @narrow_columns)

  // No lock excuses a gap here.
  claim gaps_are_closed(result) and every _, tile in result { not tile.is_locked }

  narrow.reflow(@wide, @narrow_columns)
}

pub proof fn narrows_alike(one: Dashboard, other: Dashboard) {
  require one == other
  claim identical(one.narrow(), other.narrow())

  narrow.reflows_alike(one.wide, other.wide, one.narrow_columns)
}

// Only bringing a tile back changes the number of columns, and then to just what it needs.
pub proof fn settings_keep_columns(before: Dashboard, metric: Metric, settings: Settings) {
  spec columns = tailored(before, metric, settings).narrow_columns
  claim columns == before.narrow_columns
    or (before.wide.tiles.get(metric) is some(tile)
      and tile.settings.is_wide_only
      and not settings.is_wide_only
      and columns == tile.min_width
      and columns > before.narrow_columns)
}

fn tailored(dashboard: Dashboard, metric: Metric, settings: Settings) -> Dashboard {
  var wide = dashboard.wide
  wide.tailor(metric, settings)
  Dashboard(wide, dashboard.narrow_columns)
}

// The tiles that couldn't be shown in so few columns, in reading order.
pub fn Dashboard.too_wide_for(self, columns: Int) -> List<Metric> {
  claim never panics
  claim terminates
  claim every metric: Metric {
    result.has(metric)
      == (is_shown(@wide.tiles, metric) and @wide.tiles[metric].min_width > columns)
  }

  @wide.reading_order().filter(metric => @wide.tiles[metric].is_too_wide_for(columns))
}
