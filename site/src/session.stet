// The page's state. Every change to the dashboard goes through here.
import ./rules/catalog { Metric }
import ./rules/dashboard { Dashboard, NarrowColumns }
import ./rules/editor { Editor }
import ./rules/grip { Grip }
import ./rules/presets { Preset }
import ./wording

pub var editor = Editor(Preset.briefing.dashboard())

// What has just happened, for a screen reader.
pub var news = ""

// During a drag, both layouts show what a drop would give.
pub live shown = Dashboard(@editor.shown(), @editor.dashboard.narrow_columns)
pub live narrow_tiles = @shown.narrow()
pub live reading_order = @shown.wide.reading_order()

pub fn set_narrow_columns(columns: NarrowColumns) {
  @editor.set(Dashboard(@editor.dashboard.wide, columns))
}

pub fn grab(metric: Metric, grip: Grip) { @editor.grab(metric, grip) }

pub fn drag(across: Int, down: Int) { @editor.drag(across, down) }

pub fn drop() {
  hold = @editor.hold else return
  landing = wording.place_and_size(hold.landing())
  @news = "Dropped {hold.metric.title} at {landing}."
  @editor.drop()
}

pub fn cancel() {
  if @editor.hold is none { return }
  @editor.cancel()
  @news = "Canceled. Every tile is back where it was."
}
