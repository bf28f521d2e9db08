// The dock has the selected tile's controls, at the bottom of the window. During a drag, a bar that
// says where the tile will land takes its place.
import browser
import icons { Icon }
import page
import ./button { Button }
import ./dock_room
import ./narrow_settings { NarrowSettings }
import ./pointer
import ./rules/catalog { Metric }
import ./rules/editor { Hold }
import ./rules/grip { grown_by }
import ./rules/tile { Minimum, Tile, wide_columns }
import ./selection
import ./session
import ./tile_ids
import ./wording

// The tile whose controls are in the dock. The dock is closed if there's none.
live subject: (Metric, Tile)? = if session.editor.hold is none
    and selection.selected is some(metric)
    and session.drawn.wide.tiles.get(metric) is some(tile) {
  (metric, tile)
} else {
  none
}

pub live is_open = @subject is not none

pub view Dock() {
  if session.editor.hold is some(hold) {
    <Progress hold={hold}/>
  } else if @subject is some((metric, tile)) {
    <Controls metric={metric} tile={tile}/>
  }
}

view Progress(hold: Hold) {
  <p class="progress">
    <strong>{hold.metric.title}</strong>
    <span>"lands at {wording.place_and_size(hold.landing())}"</span>
    if not pointer.is_dragging { <span class="keys"><kbd>"Enter"</kbd>" drops"</span> }
    <span class="keys"><kbd>"Esc"</kbd>" cancels"</span>
  </p>
}

view Controls(metric: Metric, tile: Tile) {
  <div
    id="dock"
    role="group"
    aria-label="Selected tile"
    tabindex="-1"
    on.mount={dock_room.report_height(element)}
  >
    <div class="wide-controls">
      <strong>{metric.title}</strong>
      <div class="steppers">
        for measure in Measure.all {
          <Stepper metric={metric} tile={tile} measure={measure}/>
        }
      </div>
      <button class="ghost even-out" on.click={session.even_out_row(metric)}>
        <Icon name={icons.columns_3}/>"Even out row"
      </button>
      <button class="ghost lock" on.click={session.toggle_lock(metric)}>
        <Icon name={if tile.is_locked { icons.lock_open } else { icons.lock }}/>
        if tile.is_locked { "Unlock" } else { "Lock" }
      </button>
      <Button
        class="ghost icon"
        aria-label="Remove"
        data-tip="Remove"
        is_off={tile.is_locked}
        on.press={session.remove(metric)}
      >
        <Icon name={icons.trash}/>
      </Button>
      <button class="ghost icon" aria-label="Done" data-tip="Done" on.click={close()}>
        <Icon name={icons.x}/>
      </button>
    </div>
    <NarrowSettings metric={metric} tile={tile}/>
  </div>
}

pub fn enter(metric: Metric) {
  selection.select(metric)
  Window.focus("dock")
}

pub fn close() {
  metric = selection.selected else return
  if page.exists("#dock:focus-within") { Window.focus(tile_ids.wide(metric)) }
  selection.clear()
}

table Measure | label: Str {
  width       | "Width"
  height      | "Height"
  min_width   | "Min width"
  min_height  | "Min height"
}

fn Measure.of(self, tile: Tile) -> Int {
  match self {
    :width => tile.area.width
    :height => tile.area.height
    :min_width => tile.min_width
    :min_height => tile.min_height
  }
}

// The tile with this measure changed by `step`, or none if it can't be.
fn Measure.stepped(self, tile: Tile, step: Int) -> Tile? {
  wide = session.drawn.wide
  changed = match self {
    :width | :height if tile.is_locked => return none
    :width => Tile { ..tile, area: grown_by(tile, step, 0, wide) }
    :height => Tile { ..tile, area: grown_by(tile, 0, step, wide) }
    :min_width => tile.with_minimum(try Minimum.of(tile.min_width + step), tile.min_height)
    :min_height => tile.with_minimum(tile.min_width, try Minimum.of(tile.min_height + step))
  }

  if changed != tile and changed.fits(wide_columns) { changed } else { none }
}

view Stepper(metric: Metric, tile: Tile, measure: Measure) {
  fn take_step(step: Int) {
    changed = measure.stepped(tile, step) else return
    match measure {
      :width | :height => session.resize(metric, changed.area)
      :min_width | :min_height => session.set_minimum(metric, changed.min_width, changed.min_height)
    }
  }

  name = measure.label.lower_ascii()

  <div class="stepper">
    <small>{measure.label}</small>
    <Button
      class="icon"
      aria-label="Decrease {name}"
      is_off={measure.stepped(tile, -1) is none}
      on.press={take_step(-1)}
    >
      <Icon name={icons.minus}/>
    </Button>
    <output aria-label={measure.label}>{measure.of(tile)}</output>
    <Button
      class="icon"
      aria-label="Increase {name}"
      is_off={measure.stepped(tile, 1) is none}
      on.press={take_step(1)}
    >
      <Icon name={icons.plus}/>
    </Button>
  </div>
}
