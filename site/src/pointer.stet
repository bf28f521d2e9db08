// Follows a mouse or a finger that's dragging a tile, and tells the session how far, in cells.
import browser
import page
import extra/sortable/dragging { Point }
import ./grid { Frame }
import ./rules/catalog { Metric }
import ./rules/editor { Hold }
import ./rules/grip { Grip, Pull, longest_pull }
import ./rules/tile { row_count, wide_columns }
import ./selection
import ./session
import ./tile_ids

data Cells { across: F64 = 0.0, down: F64 = 0.0 }

// How far a tile may stray from where the grid would have it, in cells.
const give = 0.5

// How far a finger may slip and still be tapping, in pixels. It's less than half of any cell.
const wobble = 8.0

var pressed_at = Cells {}
var pulled = Cells {}

// Where a finger came down, for as long as it may only be tapping.
var resting_at: Point? = none

// A locked tile says why it doesn't come, but not until it's pulled.
var stuck: Metric? = none

live drag = dragging.drag<(Metric, Grip)>(
  on.lift: lift(value.0, value.1),
  on.follow: follow(),
  on.drop: session.drop(),
  on.cancel: session.cancel(),
)

pub live is_pressed = @drag.is_pressed

// A canceled drag is over, though its button may still be down.
pub live is_dragging = @drag.is_lifted and session.editor.hold is not none

pub fn press(metric: Metric, grip: Grip, event: PointerEvent) {
  if not @drag.begin((metric, grip), event.handle, on_handle: grip != :body) { return }

  // If text is selected across the tile, the browser would drag that instead.
  document.get_selection()?.remove_all_ranges()

  // The keys may be holding a tile.
  session.drop()
  @pressed_at = in_cells(event.client_x, event.client_y)
  @resting_at = if event.touch or event.pen {
    Point { x: event.client_x, y: event.client_y }
  } else {
    none
  }
}

// The grid is measured each time, since the page can scroll or be resized during a drag.
fn in_cells(x: F64, y: F64) -> Cells {
  cell = page.rect(".first-cell") else panic("the board is always drawn")
  Cells { across: (x - cell.x) / cell.width, down: (y - cell.y) / cell.height }
}

fn lift(metric: Metric, grip: Grip) {
  // Otherwise a drag that began on the tile's lock would end by clicking it.
  if grip == :body and document.get_element_by_id(tile_ids.wide_body(metric)) is some(body) {
    @drag.capture_in(body)
  }

  // A finger that has rested or moved may never make the click that would do these.
  document.get_element_by_id(tile_ids.wide(metric))
    ?.focus(prevent_scroll: true, focus_visible: false)
  selection.select(metric)

  @stuck = if session.grab(metric, grip) { none } else { metric }
  follow()
}

fn follow() {
  if @resting_at is some(start)
      and (@drag.pointer.x - start.x).hypot(@drag.pointer.y - start.y) > wobble {
    @resting_at = none
  }

  if @resting_at is none and @stuck.take() is some(metric) { session.explain_lock(metric) }
  now = in_cells(@drag.pointer.x, @drag.pointer.y)
  @pulled = Cells { across: now.across - @pressed_at.across, down: now.down - @pressed_at.down }
  session.drag(whole(@pulled.across), whole(@pulled.down))
}

fn whole(cells: F64) -> Pull { cells.round().to_int_clamped(-longest_pull, longest_pull) }

task scroll_near_edges {
  run while @is_dragging and @resting_at is none

  var last_frame = await Window.next_frame()
  loop {
    now = await Window.next_frame()
    @drag.scroll_near_edges(document.body, now - last_frame)
    last_frame = now
    follow()
  }
}

// Where to draw the held tile. It glides with a pointer, and steps with the keys.
pub fn frame_of(hold: Hold) -> Frame {
  target = Frame(hold.target)
  if not @is_dragging { return target }

  origin = Frame(hold.start.tiles[hold.metric].area)
  if hold.grip == :body {
    x = (origin.x + @pulled.across).clamp(0.0, F64(wide_columns) - origin.width)
    y = (origin.y + @pulled.down).clamp(-give, F64(row_count(hold.start.tiles)))
    return Frame { ..origin, x, y }
  }

  right = origin.x + origin.width
  widest = if hold.grip.widens < 0 { right } else { F64(wide_columns) - origin.x }
  width = min(near(target.width, origin.width + @pulled.across * F64(hold.grip.widens)), widest)
  height = near(target.height, origin.height + @pulled.down * F64(hold.grip.lengthens))
  Frame {
    x: if hold.grip.widens < 0 { right - width } else { origin.x },
    y: origin.y,
    width,
    height,
  }
}

fn near(allowed: F64, wanted: F64) -> F64 { wanted.clamp(allowed - give, allowed + give) }
