// A dashboard as the lines that Save writes for it.
import ./bounds { most_rows, most_tiles }
import ./catalog { Metric }
import ./dashboard { Dashboard }
import ./line { Line }
import ./promises { are_between_sides, end_by }
import ./spelling { add_line, is_printable_ascii, words_in }
import ./tile { Tiles }

pub type Listing {
  pub readonly dashboard: Dashboard,
  pub readonly order: List<Metric>,
  shown_order: List<Metric>,
  pub readonly narrow: Tiles,
}
  claim @order.size <= most_tiles and @shown_order.size <= most_tiles
  claim every metric: Metric { @order.has(metric) == @dashboard.wide.tiles.has(metric) }
  claim every later in 0..@order.size {
    every earlier in 0..later { @order[earlier] != @order[later] }
  }
  claim every metric in @order { @dashboard.wide.tiles.has(metric) }
  claim every metric in @shown_order { @narrow.has(metric) }
  claim are_between_sides(@narrow, 8) and end_by(@narrow, most_rows)

pub fn Listing.new(dashboard: Dashboard) -> Listing {
  claim never panics
  claim identical(result.dashboard, dashboard) and identical(result.narrow, dashboard.narrow())

  Listing {
    dashboard,
    order: dashboard.wide.reading_order(),
    shown_order: dashboard.wide.shown_order(),
    narrow: dashboard.narrow(),
  }
}

pub fn Listing.line_count(self) -> Int { @order.size + @shown_order.size + 5 }

pub fn Listing.line(self, index: Int) -> Line {
  require 0 <= index < @line_count()
  claim never panics

  count = @order.size
  if index == 0 { return :legend }
  if index == 1 { return :wide_heading }
  if index < count + 2 {
    metric = @order[index - 2]
    return :wide_tile(metric, @dashboard.wide.tiles[metric])
  }

  if index == count + 2 { return :blank }
  if index == count + 3 { return :reminder }
  if index == count + 4 { return :narrow_heading(@dashboard.narrow_columns) }
  metric = @shown_order[index - count - 5]
  :narrow_tile(metric, @narrow[metric].area)
}

// Whether `lines` have the words of the listing's first `count` lines.
spec fn Listing.begins_with(self, lines: [List<u8>], count: Int) -> Bool {
  lines.size == count
    and count <= @line_count()
    and every index in 0..count { words_in(lines[index]) == @line(index).words() }
}

// It's all printable ASCII, so its spaces are plain, and it can't begin with a byte order mark.
pub spec fn Listing.is_written_as(self, text: [u8]) -> Bool {
  @begins_with(text.line_list(), @line_count()) and is_printable_ascii(text)
}

pub fn Listing.text(self) -> Text {
  claim never panics
  claim @is_written_as(result)

  var text = ""
  for index in 0..@line_count() {
    line = @line(index).text()
    proof add_line(text, line)
    text.add("{line}\n")
  }

  text
}
