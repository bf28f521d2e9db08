// Dashboards to start from.
import ./dashboard { Dashboard }
import ./layout_text
import ./tile { Settings }

const briefing_text: Str = embed "presets/briefing.txt"
const control_room_text: Str = embed "presets/control_room.txt"
const glance_text: Str = embed "presets/glance.txt"

pub table Preset | title: Str         | summary: Str {
  briefing       | "Morning briefing" | "The day's numbers, with the incidents locked"
  control_room   | "Control room"     | "Every tile, around two locked ones"
  glance         | "At a glance"      | "Small tiles that fold down to two columns"
  blank          | "Blank grid"       | "No tiles at all"
}

pub table Preset.text(self) -> Str {
  :briefing     => briefing_text
  :control_room => control_room_text
  :glance       => glance_text
  :blank        => "wide 12 columns\nnarrow 4 columns"
}

pub fn Preset.dashboard(self) -> Dashboard {
  layout_text.read(@text()).dashboard catch _ { panic("a preset has a mistake") }
}

expect not layout_text.read(each(Preset.all).text()).closed_gaps
expect each(Preset.all).dashboard().wide.tiles.all((_, tile) => tile.settings == Settings {})
