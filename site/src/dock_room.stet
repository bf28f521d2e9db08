// Measures the dock, so that other things can keep clear of it. site/dock_room.css keeps the room.
import browser
import page

// The dock's height depends on how its controls wrap. The last height stays when it goes, so that
// the page gets no shorter as a drag begins.
pub fn report_height(dock: HTMLElement) {
  root = document.document_element
  ResizeObserver(_ => root.style.set_property("--dock-height", "{dock.offset_height}px"))
    .observe(dock)
}

// How far down the window a box in the narrow pane can be seen: to the dock, if that reaches so far
// across, and otherwise to its own bottom.
pub fn visible_bottom(box: DOMRect) -> F64 {
  if page.rect("#dock") is some(dock) and dock.x + dock.width > box.left {
    dock.y
  } else {
    box.bottom
  }
}
