// The lines that Save writes, and the words that Load will find in each.
import ./area { Area }
import ./catalog { Metric }
import ./dashboard { NarrowColumns }
import ./spelling { followed_by, padded, is_one_line, is_plain, is_word, words_in }
import ./tile { Settings, Tile, wide_columns }

pub type Line =
  | legend
  | wide_heading
  | wide_tile(Metric, Tile)
  | blank
  | reminder
  | narrow_heading(NarrowColumns)
  | narrow_tile(Metric, Area)

pub spec fn Line.words(self) -> List<List<u8>> {
  match self {
    :legend | :blank | :reminder => []
    :wide_heading => ["wide", "12", "columns"]
    :narrow_heading(columns) => ["narrow", signed_decimal(columns), "columns"]
    :wide_tile(metric, tile) => wide_words(metric, tile)
    :narrow_tile(metric, area) => placement_words(metric, area)
  }
}

pub spec fn wide_words(metric: Metric, tile: Tile) -> List<List<u8>> {
  placement_words(metric, tile.area)
    + ["min", pair(tile.min_width, 'x', tile.min_height)]
    + ending_words(tile.is_locked, tile.settings)
}

pub spec fn ending_words(is_locked: Bool, settings: Settings) -> List<List<u8>> {
  flags = word_if(is_locked, "locked")
    + word_if(settings.is_wide_only, "wide-only")
    + word_if(settings.is_full_width, "full-width")
  height = settings.narrow_height else return flags
  flags + ["narrow-height", signed_decimal(height)]
}

spec fn word_if(is_set: Bool, word: [u8]) -> List<List<u8>> {
  if is_set { [word] } else { [] }
}

spec fn placement_words(metric: Metric, area: Area) -> List<List<u8>> {
  [
    metric.name.bytes,
    "at",
    pair(area.x + 1, ',', area.y + 1),
    "size",
    pair(area.width, 'x', area.height),
  ]
}

pub spec fn pair(first: Int, separator: u8, second: Int) -> List<u8> {
  opaque

  claim if first >= 0 and second >= 0 and separator is ',' | 'x' { is_word(result) }
  claim result.has(separator)

  signed_decimal(first) + [separator] + signed_decimal(second)
}

pub fn Line.text(self) -> Text {
  claim never panics
  claim is_one_line(result) and words_in(result) == @words()

  match self {
    :legend => comment("A place is column,row. A size is columns x rows.")
    :wide_heading => heading("wide", wide_columns)
    :wide_tile(metric, tile) => wide_placement(metric, tile)
    :blank => ""
    :reminder => comment("Loading keeps this number of columns, and works out the places again.")
    :narrow_heading(columns) => heading("narrow", columns)
    :narrow_tile(metric, area) => placement(metric, area)
  }
}

fn comment(remark: Str) -> Text {
  proved require is_one_line(remark)
  claim is_one_line(result) and words_in(result).is_empty()

  "# {remark}"
}

fn heading(name: Str, columns: Size) -> Text {
  proved require is_word(name)
  claim is_plain(result) and words_in(result) == [name.bytes, signed_decimal(columns), "columns"]

  followed_by(followed_by(name, "{columns}"), "columns")
}

// The padding lines up the parts of each tile's line.
fn placement(metric: Metric, area: Area) -> Text {
  claim is_plain(result) and words_in(result) == placement_words(metric, area)

  name = padded(followed_by(" ", metric.name), 13)
  place = padded(with_pair(name, "at", area.x + 1, ',', area.y + 1), 23)
  with_pair(place, "size", area.width, 'x', area.height)
}

fn wide_placement(metric: Metric, tile: Tile) -> Text {
  claim is_plain(result) and words_in(result) == wide_words(metric, tile)

  text =
    with_pair(padded(placement(metric, tile.area), 35), "min", tile.min_width, 'x', tile.min_height)
  if not tile.is_locked and tile.settings == Settings {} { return text }
  with_ending(padded(text, 44), tile.is_locked, tile.settings)
}

fn with_ending(start: Str, is_locked: Bool, settings: Settings) -> Text {
  proved require is_plain(start)
  claim is_plain(result)
  claim words_in(result) == words_in(start) + ending_words(is_locked, settings)

  var text: Text = start
  if is_locked { text = followed_by(text, "locked") }
  if settings.is_wide_only { text = followed_by(text, "wide-only") }
  if settings.is_full_width { text = followed_by(text, "full-width") }
  height = settings.narrow_height else return text
  followed_by(followed_by(text, "narrow-height"), "{height}")
}

fn with_pair(text: Str, label: Str, first: Int, separator: Ascii, second: Int) -> Text {
  proved require is_plain(text) and is_word(label)
  proved require first >= 0 and second >= 0 and separator is ',' | 'x'
  claim is_plain(result)
  claim words_in(result) == words_in(text) + [label.bytes, pair(first, separator, second)]

  followed_by(followed_by(text, label), "{first}{Char(separator)}{second}")
}
