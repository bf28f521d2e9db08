// Keeps a tap or a click to the control that it began on. A browser aims a tap only when the finger
// lifts, and by then the tile's controls, or its lock, may have appeared under it.
import browser
import ./session
import ./tile_ids

// The control or the tile that the latest press began on, until its click.
var pressed: Element? = none

// These capture their events, so that they come before any control's own handler.
task watch_presses {
  document.on_pointerdown(event => @pressed = control_of(event), capture: true)
  document.on_mousedown(event => check_focus(event), capture: true)
  document.on_click(event => check_click(event), capture: true)
  document.on_auxclick(event => check_click(event), capture: true)
}

fn control_of(event: Event) -> Element? {
  target = try event.target?.as<Element>()
  target.closest("label, button, select, input, .tile, [tabindex]") else target
}

fn is_astray(event: Event, control: Element) -> Bool {
  control_of(event) is some(reached) and not reached.contains(control)
}

// A mousedown moves the focus, and opens a select.
fn check_focus(event: MouseEvent) {
  control = @pressed else return
  if not is_astray(event, control) { return }
  event.prevent_default()
  control.focus(prevent_scroll: true, focus_visible: false)
}

fn check_click(event: MouseEvent) {
  // A click that a key makes has no press.
  if event.detail == 0 { return }
  control = @pressed.take() else return
  if is_astray(event, control) {
    event.prevent_default()
    event.stop_propagation()
  }

  select_tile_of(control, event)
}

// A click that begins and ends within a tile selects it, even on a grip, and even if something has
// covered the tile in between.
fn select_tile_of(control: Element, event: MouseEvent) {
  tile = control.closest(".tile") else return
  box = tile.get_bounding_client_rect()
  if box.left <= event.client_x <= box.right and box.top <= event.client_y <= box.bottom {
    session.select(tile_ids.metric_of(tile.id) else panic("every tile has one of those ids"))
  }
}
