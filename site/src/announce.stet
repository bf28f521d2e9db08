// Tells a screen reader what has just happened. Every announcement is worded here.
import ./rules/catalog { Metric }
import ./rules/dashboard { Dashboard }
import ./rules/editor { Hold }
import ./rules/layout { Layout }
import ./rules/tile { Settings, Tile }
import ./wording { place_and_size, tile_label }

var news = ""

// A screen reader only reads what's drawn afresh, and changing this has the same words drawn again.
var news_key = 0

pub view News() {
  <p id="news" class="sr-only" role="status"><span key={@news_key}>{@news}</span></p>
}

// For words that say how a tile now stands. The same words again would add nothing, as when an
// arrow key is held against the grid's side.
fn say(text: Str) { @news = text }

// For words that sum up a change. They leave things out, so two changes can have the same words.
fn say_even_if_same(text: Str) {
  say(text)
  @news_key += 1
}

pub fn added(metric: Metric, tile: Tile) { say("Added {tile_label(metric, tile)}.") }

pub fn removed(metric: Metric) { say("Removed {metric.title}.") }

pub fn locked(metric: Metric) { say("Locked {metric.title}.") }

pub fn unlocked(metric: Metric) { say("Unlocked {metric.title}.") }

pub fn nudged(hold: Hold) {
  say("{hold.metric.title} lands at {place_and_size(hold.landing())}. Enter drops it.")
}

pub fn dropped(hold: Hold) {
  say("Dropped {hold.metric.title} at {place_and_size(hold.landing())}.")
}

pub fn canceled() { say("Canceled. Every tile is back where it was.") }

pub fn undone(before: Dashboard, after: Dashboard) {
  say_even_if_same("Undone. {difference(before, after)}")
}

pub fn redone(before: Dashboard, after: Dashboard) {
  say_even_if_same("Redone. {difference(before, after)}")
}

pub fn changed_settings(before: Dashboard, after: Dashboard) {
  say_even_if_same(difference(before, after))
}

// It names each tile that has new columns, and counts those that only went up or down.
pub fn evened_out(before: Layout, after: Layout) {
  var text = "Evened out the row.", others = 0
  for metric in before.reading_order() {
    (was, now) = (before.tiles[metric].area, after.tiles[metric].area)
    if (was.x, was.width) != (now.x, now.width) {
      text.add(" {metric.title}: {place_and_size(now)}.")
    } else if was != now {
      others += 1
    }
  }

  if others > 0 {
    text.add(" {others.with_noun("other tile", "other tiles")} moved.")
  }

  say_even_if_same(text)
}

// How `after` differs from `before`. Only the first tile that differs is named.
fn difference(before: Dashboard, after: Dashboard) -> Text {
  (was, now) = (before.wide.tiles, after.wide.tiles)
  changed = Metric.all.filter(metric => was.get(metric) != now.get(metric))
  columns = "The narrow layout has {after.narrow_columns} columns."
  first = changed.first() else return columns
  var text = tile_change(first, was.get(first), now.get(first))
  if changed.size > 1 {
    text.add(" {(changed.size - 1).with_noun("other tile", "other tiles")} changed.")
  } else if before.narrow_columns != after.narrow_columns
      and is_wide_only(was.get(first)) != is_wide_only(now.get(first)) {
    text.add(" {columns}")
  }

  text
}

fn is_wide_only(tile: Tile?) -> Bool { tile is some(it) and it.settings.is_wide_only }

fn tile_change(metric: Metric, before: Tile?, after: Tile?) -> Text {
  now = after else return "{metric.title} is gone."
  if before is some(was) and was.area == now.area and was.is_locked == now.is_locked {
    var parts = List<Text>()
    if (was.min_width, was.min_height) != (now.min_width, now.min_height) {
      parts.push("{metric.title} has a minimum of {now.min_width} × {now.min_height}.")
    }

    if was.settings != now.settings { parts.push(all_settings(metric, now.settings)) }
    return parts.join(" ")
  }

  "{tile_label(metric, now)}."
}

fn all_settings(metric: Metric, settings: Settings) -> Text {
  layouts = if settings.is_wide_only { "wide only" } else { "in both layouts" }
  width = if settings.is_full_width { "full width" } else { "not full width" }
  height = settings.narrow_height.map(rows => "{rows}") else "automatic"
  "{metric.title}: {layouts}, {width}, narrow height {height}."
}
