// What the sets stand on, from a few crates to a steel tower.
import browser
import ../rules/wall { Frame }
import ./layout { Area, cell_height, cell_width, ground }
import ./shapes { Pen, at, box, disc, glow, line, oval, wave }

table color_of(frame: Frame) -> Str {
  :crates   => "#8a5c3a"
  :rack     => "#c2662c"
  :scaffold => "#7f8aa0"
  :tower    => "#c4443f"
}

pub fn paint(pen: Pen, frame: Frame, seconds: F64) {
  area = layout.wall_area(frame)
  color = color_of(frame)
  oval(pen, 0, ground, area.width * 0.58, 9, "rgb(8 4 16 / 0.5)")
  at(pen, 0, area.y, () => aerial(pen, Int(frame), seconds))
  box(pen, area, "rgb(16 10 30 / 0.5)")
  for cell in frame.cells() {
    brace(pen, layout.cell_area(frame, cell), "rgb(16 10 30 / 0.35)")
  }

  for column in 0..frame.columns {
    foot = Area(area.x + F64(column) * cell_width, 0, cell_width, ground)
    if frame == :crates { crate(pen, foot) } else { brace(pen, foot, color) }
  }

  for column in 0..=frame.columns {
    x = area.x + F64(column) * cell_width
    line(pen, [(x, area.y - 6), (x, ground)], color, 6)
  }

  for row in 0..=frame.rows {
    y = -F64(row) * cell_height
    line(pen, [(area.x - 6, y), (area.right() + 6, y)], color, 5)
  }
}

fn brace(pen: Pen, area: Area, color: Str) {
  line(pen, [(area.x, area.y), (area.right(), area.bottom())], color, 2.5)
  line(pen, [(area.right(), area.y), (area.x, area.bottom())], color, 2.5)
}

fn crate(pen: Pen, area: Area) {
  box(pen, area, "#2c1a18")
  for slat in 0..3 {
    box(pen, Area(area.x, 4 + F64(slat) * 11, area.width, 9), "#6d452e")
  }
}

// Each new frame adds a rung to the aerial.
fn aerial(pen: Pen, level: Int, seconds: F64) {
  top = -42 - 14 * F64(level)
  line(pen, [(0, 0), (0, top)], "#a59cbd", 2.5)
  for rung in 0..level + 2 {
    (reach, y) = (13 + 7 * F64(rung), top + 12 + 12 * F64(rung))
    line(pen, [(-reach, y), (reach, y)], "#a59cbd", 1.8)
  }

  glow(pen, 0, top, 18, "255 70 70", 0.4 + 0.4 * wave(seconds * 0.5))
  disc(pen, 0, top, 3, "#ff6b61")
}
