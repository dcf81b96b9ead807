// Where things stand in the scene. The origin is the middle of the wall's bottom edge, and y runs
// down.
import ../rules/stretch { Stretch }
import ../rules/wall { Cell, Frame }

pub const cell_width = 120.0
pub const cell_height = 100.0
pub const ground = 36.0
pub const road = 128.0

// How much of the shot is above the wall, to each side of it, and below it. notices.css counts on
// the `foreground` being at least 17% of the shot's height, even with the tallest frame.
const headroom = 115.0
const side_room = 125.0
const foreground = 175.0

pub data Area { x: F64, y: F64, width: F64, height: F64 }

pub fn Area.new(x: F64, y: F64, width: F64, height: F64) -> Area { Area { x, y, width, height } }
pub fn Area.right(self) -> F64 { @x + @width }
pub fn Area.bottom(self) -> F64 { @y + @height }
pub fn Area.middle(self) -> (F64, F64) { (@x + @width / 2.0, @y + @height / 2.0) }

pub fn Area.grown(self, margin: F64) -> Area {
  Area(@x - margin, @y - margin, @width + 2.0 * margin, @height + 2.0 * margin)
}

pub fn stretch_area(frame: Frame, stretch: Stretch) -> Area {
  Area {
    x: (F64(stretch.left) - F64(frame.columns) / 2.0) * cell_width,
    y: -F64(stretch.top) * cell_height,
    width: F64(stretch.width()) * cell_width,
    height: F64(stretch.height()) * cell_height,
  }
}

// The smallest area that covers all of these cells.
pub fn area_around(frame: Frame, cells: [Cell]) -> Area {
  columns = cells.map(cell => cell.column)
  rows = cells.map(cell => cell.row)
  (left, bottom) = (columns.min() else 0, rows.min() else 0)
  (right, top) = ((columns.max() else 0) + 1, (rows.max() else 0) + 1)
  stretch_area(frame, Stretch { left, right, bottom, top })
}

pub fn cell_area(frame: Frame, cell: Cell) -> Area { area_around(frame, [cell]) }

pub fn wall_area(frame: Frame) -> Area {
  stretch_area(frame, Stretch { right: frame.columns, top: frame.rows })
}

// What has to be in view. It's fitted to the canvas, centered, and rests on the bottom edge.
pub fn shot(frame: Frame) -> Area {
  sets = wall_area(frame)
  Area {
    x: sets.x - side_room,
    y: sets.y - headroom,
    width: sets.width + 2.0 * side_room,
    height: sets.height + headroom + foreground,
  }
}
