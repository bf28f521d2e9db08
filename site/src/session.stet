// The page's state. Every change to the dashboard goes through here.
import ./rules/dashboard { Dashboard, NarrowColumns }
import ./rules/editor { Editor }
import ./rules/presets { Preset }

pub var editor = Editor(Preset.briefing.dashboard())

// During a drag, both layouts show what a drop would give.
pub live shown = Dashboard(@editor.shown(), @editor.dashboard.narrow_columns)
pub live narrow_tiles = @shown.narrow()
pub live reading_order = @shown.wide.reading_order()

pub fn set_narrow_columns(columns: NarrowColumns) {
  @editor.set(Dashboard(@editor.dashboard.wide, columns))
}
