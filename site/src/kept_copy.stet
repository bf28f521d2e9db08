// The browser's copy of the dashboard, which is the same text that Save gives. Every tab shares it.
import storage
import widgets/toasts
import ./rules/dashboard { Dashboard }
import ./rules/layout_text
import ./rules/presets { Preset }
import ./session

live kept = storage.slot<Text>(
  "dashboard",
  Preset.briefing.text(),
  from_text: if_readable,
  to_text: as_is,
  on.outside_change: take_kept(),
)

// It's Morning briefing if nothing readable is kept.
pub fn dashboard() -> Dashboard { dashboard_in(@kept.value) }

fn if_readable(text: Str) -> Text? {
  _ = layout_text.read(text) catch _ { return none }
  text
}

fn as_is(text: Text) -> Text { text }

fn dashboard_in(text: Str) -> Dashboard {
  layout_text.read(text).dashboard catch _ { panic("the slot only gives readable text") }
}

// If the storage has been cleared, this page has the only copy.
fn take_kept() {
  if @kept.found is some(text) { session.start_over(dashboard_in(text)) }
}

// A browser may freeze a hidden tab, which then doesn't hear the others.
task catch_up {
  loop {
    await Window.wait_for(["visibilitychange"])
    @kept.read_again()
  }
}

task keep_in_browser {
  restart on session.editor.dashboard

  if session.editor.dashboard != dashboard() {
    @kept.set(layout_text.write(session.editor.dashboard))
  }
}

var is_opening = true

task warn_if_unreadable {
  restart on @kept.is_unreadable

  warning = if @is_opening {
    "The dashboard that this browser kept couldn't be read, so this is a new one."
  } else {
    "The copy that this browser kept can't be read any more. Your dashboard is still here, and will be kept again at the next change."
  }

  if @kept.is_unreadable { toasts.show(warning, kind: :warning) }
  @is_opening = false
}
