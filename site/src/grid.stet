// The grid that both layouts are drawn on.
import ./rules/area { Area }

// How long a tile takes to reach its place. grid.css has the same figure.
pub const slide_time = 240ms

// An area in cells that needn't be whole, since a held tile follows the pointer.
pub data Frame { x: F64, y: F64, width: F64, height: F64 }

pub fn Frame.new(area: Area) -> Frame {
  Frame { x: F64(area.x), y: F64(area.y), width: F64(area.width), height: F64(area.height) }
}

pub view Grid(columns: Int, rows: Int, children: view(), ...div) {
  <div class="scale">
    <div class="grid" style.--columns={columns} style.--rows={rows} ...>children()</div>
  </div>
}

pub view Slot(frame: Frame, children: view(), ...div) {
  <div
    class="slot"
    style.--x={frame.x}
    style.--y={frame.y}
    style.--width={frame.width}
    style.--height={frame.height}
    ...
  >
    children()
  </div>
}
