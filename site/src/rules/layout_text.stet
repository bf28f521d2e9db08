// A dashboard as text that people can read and edit. Places count from 1, as they do on the page.
//
//     wide 12 columns
//       orders      at 4,1    size 3x2    min 2x2  locked full-width
//     narrow 4 columns
//       orders      at 1,1    size 4x2
import ./area { Area }
import ./bounds { farthest_row, lockable_rows }
import ./catalog { Metric }
import ./dashboard { Dashboard, NarrowColumns, fewest_columns, most_columns, narrows_alike }
import ./layout { Layout }
import ./line { ending_words, pair, wide_words }
import ./listing { Listing }
import ./promises {
  are_apart, are_enough_columns, are_sound, end_by, gaps_are_closed, have_same_metrics,
  locked_tiles_stay, may_take, tiles_only_rise,
}
import ./spelling { is_printable_ascii, words_in }
import ./tile { Minimum, NarrowHeight, Settings, Tile, Tiles, max_height, wide_columns }

pub fn write(dashboard: Dashboard) -> Text {
  claim never panics
  claim terminates
  claim Listing(dashboard).is_written_as(result)

  Listing(dashboard).text()
}

// Whatever is saved loads, both layouts come back exactly, and Load reports no difference.
pub proof fn loads_back(dashboard: Dashboard) {
  claim read(write(dashboard)) succeeds

  spec loaded = read(write(dashboard))
  claim loaded.dashboard == dashboard
    and identical(loaded.dashboard.narrow(), dashboard.narrow())
    and not loaded.closed_gaps
    and not loaded.redid_narrow

  narrows_alike(loaded.dashboard, dashboard)
}

// Texts that differ only in their kinds of space give the same reading, or the same mistake.
pub proof fn spaces_load_alike(one: Str, other: Str) {
  require differ_only_in_spaces(one.char_list(), other.char_list())
  claim if read(one) returns reading { read(other) returns same and same == reading }
  claim if read(one) fails mistake { read(other) fails mistake }
}

spec fn differ_only_in_spaces(one: [Char], other: [Char]) -> Bool {
  one.size == other.size and every i, c in one {
    c == other[i] or (c.is_space() and other[i].is_space() and c != '\n' and other[i] != '\n')
  }
}

// `line` counts from 1, and is none if the fault isn't in any one line.
pub data Mistake { message: Text, line: Size? = none }

// Besides the dashboard, this says where it differs from what the text described.
pub data Reading { dashboard: Dashboard, closed_gaps: Bool, redid_narrow: Bool }

// The dashboard is as it was saved, and Load reports no difference that isn't there.
spec fn Reading.is_exactly(self, saved: Listing) -> Bool {
  @dashboard == saved.dashboard
    and not @closed_gaps
    and if @dashboard.narrow() returns narrow {
      not @redid_narrow or not identical(narrow, saved.narrow)
    }
}

type Section = top | wide | narrow(columns: NarrowColumns)

type Draft { section: Section = :top, wide: Tiles = Map(), narrow: List<(Metric, Area)> = [] }
  claim are_sound(@wide) and end_by(@wide, farthest_row)

// Whether this is the draft that the first `count` lines of a saved dashboard give.
spec fn Draft.has_read(self, saved: Listing, count: Int) -> Bool {
  section: Section = if count < 2 {
    :top
  } else if count < saved.order.size + 5 {
    :wide
  } else {
    :narrow(saved.dashboard.narrow_columns)
  }

  @section == section
    and (every metric, tile in @wide { saved.dashboard.wide.tiles.get(metric) == tile })
    and (every (metric, area) in @narrow { saved.narrow.get(metric)?.area == area })
    and (every i, metric in saved.order { @wide.has(metric) == (i + 2 < count) })
}

pub fn read(text: Str) -> Reading {
  claim never panics
  claim terminates
  claim every saved: Listing {
    if saved.is_written_as(text) { succeeds and result.is_exactly(saved) }
  }

  read_plain(with_plain_spaces(text))
}

// Mail can turn a space into a no-break one, or some other kind.
fn with_plain_spaces(text: Str) -> Text {
  claim if is_printable_ascii(text) { result == text }

  Text.from_chars(text.char_list().map(plain))
}

fn plain(c: Char) -> Char {
  if c.is_space() and c != '\n' { ' ' } else { c }
}

fn read_plain(text: Str) -> Reading {
  claim never panics
  claim terminates
  claim every saved: Listing {
    if saved.is_written_as(text) { succeeds and result.is_exactly(saved) }
  }

  var draft = Draft {}

  // Some editors begin a file with a byte order mark.
  lines = (text.strip_prefix("\u{feff}") else text).lines()
  prove every saved: Listing {
    if saved.is_written_as(text) { lines == text.bytes.line_list() }
  }

  for index, line in lines {
    invariant every saved: Listing {
      if saved.is_written_as(text) { draft.has_read(saved, index) }
    }

    content = line.cut('#').0.lower_ascii()
    words = content.words().list()
    prove words == words_in(line)

    draft.read_line(words) catch mistake { fail Mistake { ..mistake, line: index + 1 } }
  }

  match draft.section {
    :top => refuse("There's no layout here. Paste one, or open a file.")
    :wide => refuse("The text stops before a line such as “narrow 4 columns”. It may be cut off.")
    :narrow(columns) => draft.finish(columns)
  }
}

fn refuse(message: Str) -> never { fail Mistake { message } }

fn Draft.finish(self, columns: NarrowColumns) -> Reading {
  // Loading changes nothing that the lines gave, except to close gaps, and says if it did that.
  claim never fails
  claim have_same_metrics(@wide, result.dashboard.wide.tiles)
  claim locked_tiles_stay(@wide, result.dashboard.wide.tiles)
  claim tiles_only_rise(@wide, result.dashboard.wide.tiles)
  claim result.closed_gaps == (result.dashboard.wide.tiles != @wide)
  claim every saved: Listing {
    if @has_read(saved, saved.line_count()) and columns == saved.dashboard.narrow_columns {
      result.is_exactly(saved)
    }
  } by {
    prove every metric, tile in saved.dashboard.wide.tiles { @wide.get(metric) == tile }
    gaps_stay_closed(saved.dashboard.wide.tiles, @wide)
    prove result.dashboard.wide.tiles == @wide
    prove every metric, tile in result.dashboard.wide.tiles {
      saved.dashboard.wide.tiles.get(metric) == tile
    }

    prove result.dashboard.narrow_columns == columns
    prove result.dashboard.wide.tiles == saved.dashboard.wide.tiles
  }

  wide = Layout.settled(@wide) else panic("each tile was checked as it was read")
  dashboard = Dashboard(wide, columns)
  narrow = dashboard.narrow()
  redid_narrow = @narrow.any(((metric, area)) => narrow.get(metric)?.area != area)
  Reading { closed_gaps: dashboard.wide.tiles != @wide, redid_narrow, dashboard }
}

// The order in which tiles are listed doesn't matter.
proof fn gaps_stay_closed(saved: Tiles, loaded: Tiles) {
  require gaps_are_closed(saved)
  require every metric, tile in saved { loaded.get(metric) == tile }
  require every metric, tile in loaded { saved.get(metric) == tile }
  claim gaps_are_closed(loaded)
}

fn Draft.read_line(edit self, words: [Str]) {
  claim every saved: Listing {
    every index in 0..saved.line_count() {
      if (old self).has_read(saved, index) and words == saved.line(index).words() {
        succeeds and @has_read(saved, index + 1)
      }
    }
  }

  if words.is_empty() { return }
  match (@section, words) {
    (:top, ["wide", "12", "columns"]) => @section = :wide
    (:top, _) => refuse("A layout begins with “wide 12 columns”.")
    (_, ["wide", ..]) => refuse("A second layout begins here. Keep just one.")
    (:wide, ["narrow", count, "columns"]) => @begin_narrow(count)
    (:wide, _) => {
      tile = read_wide_tile(words)
      @add_wide(read_metric(words[0]), tile)
    }
    (:narrow(_), [name, "at", place, "size", size]) =>
      @narrow.push((read_metric(name), read_area(place, size)))
    (:narrow(_), _) => refuse("A narrow tile is written as “orders at 1,1 size 2x2”.")
  }
}

fn Draft.add_wide(edit self, metric: Metric, tile: Tile) {
  proved require tile.area.y < 9999
  claim succeeds
    == (not (old @wide).has(metric)
      and may_take(tile, tile.area)
      and (not tile.is_locked or tile.area.y < 500)
      and every _, other in old @wide { are_apart(other.area, tile.area) })
  claim @section == old @section
  claim if succeeds { @wide.get(metric) == tile }
  claim every other: Metric {
    other == metric or @wide.get(other) == (old @wide).get(other)
  }

  (name, area) = ("“{metric.name}”", tile.area)
  if @wide.has(metric) { refuse("{name} is listed twice.") }
  if area.right() > wide_columns { refuse("{name} runs past column {wide_columns}.") }
  if area.height > max_height { refuse("{name} is more than {max_height} rows high.") }
  if not tile.can_shrink_to(area.width, area.height) {
    refuse("{name} is smaller than its minimum.")
  }

  if tile.is_locked and area.y >= lockable_rows {
    refuse("{name} can't be locked below row {lockable_rows}.")
  }

  for other, earlier in @wide {
    if earlier.area.overlaps(area) { refuse("{name} overlaps “{other.name}”.") }
  }

  @wide[metric] = tile
}

fn Draft.begin_narrow(edit self, count: Str) {
  claim identical(@wide, old @wide)
  claim every saved: NarrowColumns {
    if count == signed_decimal(saved) and are_enough_columns(saved, @wide) {
      succeeds and @section == :narrow(saved)
    }
  }

  columns = NarrowColumns.of(count.to_int() else 0)
    else refuse("The narrow layout has from {fewest_columns} to {most_columns} columns.")
  for metric, tile in @wide {
    if tile.is_too_wide_for(columns) {
      refuse("“{metric.name}” needs at least {tile.min_width} columns.")
    }
  }

  @section = :narrow(columns)
}

fn read_wide_tile(words: [Str]) -> Tile {
  claim every metric: Metric {
    every tile: Tile {
      if words == wide_words(metric, tile) and is_readable(tile.area) {
        succeeds and result == tile
      }
    }
  }

  [_, "at", place, "size", size, "min", minimum, ..] =
    words else refuse("A wide tile is written as “orders at 1,1 size 3x2 min 2x2”.")
  (min_width, min_height) = read_minimum(minimum)
  (is_locked, settings) = read_ending(words[7..], min_height)
  Tile { area: read_area(place, size), min_width, min_height, is_locked, settings }
}

// Reads the words that end a wide tile's line, which say whether it's locked and give its settings.
fn read_ending(words: [Str], min_height: Minimum) -> (Bool, Settings) {
  claim if succeeds { min_height <= (result.1.narrow_height else 12) }
  claim every saved: (Bool, Settings) {
    if words == ending_words(saved.0, saved.1) and min_height <= (saved.1.narrow_height else 12) {
      succeeds and result == saved
    }
  }

  var settings = Settings {
    is_wide_only: words.has("wide-only"),
    is_full_width: words.has("full-width"),
  }

  if words.find("narrow-height") is some(at) {
    settings.narrow_height = read_narrow_height(words.get(at + 1), min_height)
  }

  refuse_stray_words(words)
  (words.has("locked"), settings)
}

fn read_narrow_height(word: Str?, min_height: Minimum) -> NarrowHeight {
  if word?.to_int() is some(height) and min_height <= height <= max_height { return height }
  refuse("“narrow-height” needs a number from {min_height} to {max_height} for this tile.")
}

fn refuse_stray_words(words: [Str]) {
  for i, word in words {
    if i > 0 and words[i - 1] == "narrow-height" { continue }
    if word is not "locked" | "wide-only" | "full-width" | "narrow-height" {
      refuse(
        "“{word.first_bytes(30)}” isn't one of locked, wide-only, full-width and narrow-height."
      )
    }

    if words[..i].has(word) { refuse("“{word}” is given twice.") }
  }
}

fn read_metric(name: Str) -> Metric {
  claim every metric: Metric {
    if name == metric.name { succeeds and result == metric }
  }

  Metric.from_name(name) else {
    known = Metric.all.map(metric => metric.name).join(", ")
    refuse("There's no tile called “{name.first_bytes(30)}”. The tiles are {known}.")
  }
}

spec fn is_readable(area: Area) -> Bool {
  area.x + area.width <= 9999 and area.y + area.height <= 9999
}

fn read_area(place: Str, size: Str) -> Area {
  claim every area: Area {
    if is_readable(area)
        and place == pair(area.x + 1, ',', area.y + 1)
        and size == pair(area.width, 'x', area.height) {
      succeeds and result == area
    }
  }

  (column, row) = read_pair(place, ',')
    else refuse("A place is two whole numbers from 1 to 9999, as in “at 4,1”.")
  (width, height) =
    read_pair(size, 'x') else refuse("A size is two whole numbers, as in “size 3x2”.")
  Area(column - 1, row - 1, width, height)
}

fn read_minimum(text: Str) -> (Minimum, Minimum) {
  claim every saved: (Minimum, Minimum) {
    if text == pair(saved.0, 'x', saved.1) { succeeds and result == saved }
  }

  if read_pair(text, 'x') is some((columns, rows))
      and Minimum.of(columns) is some(width)
      and Minimum.of(rows) is some(height) {
    return (width, height)
  }

  refuse("A minimum is from 2x2 to 8x8.")
}

// This is far past the last row that a layout can reach, and keeps the arithmetic small.
type Number = Int where 1 <= it <= 9999

fn read_pair(text: Str, separator: Ascii) -> (Number, Number)? {
  claim every saved: (Number, Number) {
    if separator is ',' | 'x' and text == pair(saved.0, separator, saved.1) { result == saved }
  }

  (first, some(second)) = text.cut(separator) else return none
  (try Number.of(try first.to_int()), try Number.of(try second.to_int()))
}
