// The cable, drawn over the wall while the player is working on it.
import browser
import ../rules/screens { Screen }
import ../rules/wall { Frame }
import ./cabinet { lamp_color }
import ./layout { Area }
import ./props
import ./shapes { Pen, box, disc, label, line, polygon, stroke }

type Point = (F64, F64)

const dark = "#120d1c"

// Each length takes the color of the signal in it, and each plug's rim that of its screen's.
// They're all faint, so that the sets to blame stand out.
pub fn paint(pen: Pen, frame: Frame, chain: [Screen]) {
  var from = props.deck_socket(layout.wall_area(frame)), color = lamp_color(:good)
  for screen in chain {
    to = layout.cell_area(frame, screen.cell).middle()
    length(pen, from, to, color)
    from = to
    color = lamp_color(screen.reception())
  }

  for position, screen in chain {
    cell = layout.cell_area(frame, screen.cell)
    if screen.grades.signal == :good {
      plug(pen, cell, position + 1, lamp_color(screen.reception()))
    } else {
      hazard_sign(pen, cell, position + 1, lamp_color(screen.grades.signal))
    }
  }
}

// A length that crosses other sets is fainter still, since those are what make a tangle.
fn length(pen: Pen, from: Point, to: Point, color: Str) {
  is_long = (to.0 - from.0).abs() + (to.1 - from.1).abs() > 1.5 * layout.cell_width
  points = List.filled_by(13, i => sagging(from, to, F64(i) / 12))
  pen.save()
  pen.global_alpha = if is_long { 0.3 } else { 0.6 }
  line(pen, points, dark, 4.5)
  line(pen, points, color, 1.8)
  pen.restore()
}

fn plug(pen: Pen, cell: Area, number: Int, color: Str) {
  (x, y) = cell.middle()
  disc(pen, x, y, 14, dark)
  stroke(pen, color, 2)
  label(pen, "{number}", x, y + 1, 15, "#f6eee2")
}

// This marks a set whose own signal stage is weak, by its shape as well as its color.
fn hazard_sign(pen: Pen, cell: Area, number: Int, color: Str) {
  (x, y) = cell.middle()
  box(pen, cell.grown(-5), "rgb(18 13 28 / 0.6)", radius: 10)
  stroke(pen, dark, 11)
  stroke(pen, color, 6)
  polygon(pen, [(x, y - 38), (x + 36, y + 20), (x - 36, y + 20)], color)
  label(pen, "{number}", x, y + 4, 22, dark)
  label(pen, "WEAK", x, y + 32, 15, color)
}

fn sagging(from: Point, to: Point, along: F64) -> Point {
  sag = (to.0 - from.0).abs().sqrt() * 6 * along * (1 - along)
  (from.0 + (to.0 - from.0) * along, from.1 + (to.1 - from.1) * along + sag)
}
