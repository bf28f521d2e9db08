// Keeps a tap or a click to the control that it began on. A browser aims a tap only when the finger
// lifts, and by then the tile's controls, or its lock, may have appeared under it.
// It also tells `selection` where each click began.
import browser
import ./selection

// The control or the tile that the latest press began on, until its click.
var pressed: Element? = none

// These capture their events, so that they come before any control's own handler.
task watch_presses {
  document.on_pointerdown(event => @pressed = control_of(event), capture: true)
  document.on_mousedown(event => check_focus(event), capture: true)
  document.on_click(event => check_click(event), capture: true)
  document.on_auxclick(event => check_click(event), capture: true)
}

fn control_of(event: Event) -> Element? {
  target = try event.target?.as<Element>()
  target.closest("label, button, select, input, .tile, [tabindex]") else target
}

fn is_astray(event: Event, control: Element) -> Bool {
  control_of(event) is some(reached) and not reached.contains(control)
}

// A mousedown moves the focus, and opens a select.
fn check_focus(event: MouseEvent) {
  control = @pressed else return
  if not is_astray(event, control) { return }
  event.prevent_default()
  control.focus(prevent_scroll: true, focus_visible: false)
}

fn check_click(event: MouseEvent) {
  // A click that a key or a screen reader makes has no press.
  if event.detail == 0 { return }
  control = @pressed.take() else return
  if is_astray(event, control) {
    event.prevent_default()
    event.stop_propagation()
  }

  selection.select_if_clicked(control, event)
}
