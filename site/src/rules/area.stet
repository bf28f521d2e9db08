// Rectangles of whole cells. Columns and rows count from 0, from the grid's top left corner.

pub type Length = Size where it >= 1

pub data Area { x: Size, y: Size, width: Length, height: Length }

pub fn Area.new(x: Size, y: Size, width: Length, height: Length) -> Area {
  Area { x, y, width, height }
}

// The first column past the area.
pub fn Area.right(self) -> Int { @x + @width }

// The first row below the area.
pub fn Area.bottom(self) -> Int { @y + @height }

pub fn Area.shares_columns(self, other: Area) -> Bool { @x < other.right() and other.x < @right() }

pub fn Area.shares_rows(self, other: Area) -> Bool { @y < other.bottom() and other.y < @bottom() }

pub fn Area.overlaps(self, other: Area) -> Bool { @shares_columns(other) and @shares_rows(other) }

pub fn Area.has_size_of(self, other: Area) -> Bool {
  @width == other.width and @height == other.height
}

expect Area(0, 0, 3, 2).overlaps(Area(2, 1, 3, 2))
expect not Area(0, 0, 3, 2).overlaps(Area(3, 0, 3, 2))
expect not Area(0, 0, 3, 2).overlaps(Area(0, 2, 3, 2))
