// The cable, drawn over the wall while the player is working on it.
import browser
import ../rules/screens { Screen }
import ../rules/wall { Frame }
import ./cabinet { lamp_color }
import ./layout
import ./props
import ./shapes { Pen, disc, label, line, stroke }

type Point = (F64, F64)

// Each length takes the color of the signal in it, and each plug that of its screen's.
pub fn paint(pen: Pen, frame: Frame, chain: [Screen], seconds: F64) {
  var from = props.deck_socket(layout.wall_area(frame)), color = lamp_color(:good)
  for screen in chain {
    to = layout.cell_area(frame, screen.cell).middle()
    length(pen, from, to, color, seconds)
    from = to
    color = lamp_color(screen.reception())
  }

  for position, screen in chain {
    (x, y) = layout.cell_area(frame, screen.cell).middle()
    disc(pen, x, y, 16, lamp_color(screen.reception()))
    stroke(pen, "#120d1c", 3)
    label(pen, "{position + 1}", x, y + 1, 16, "#120d1c")
  }
}

fn length(pen: Pen, from: Point, to: Point, color: Str, seconds: F64) {
  points = List.filled_by(13, i => sagging(from, to, F64(i) / 12))
  line(pen, points, "#120d1c", 9)
  line(pen, points, color, 3.5)
  (x, y) = sagging(from, to, (seconds * 0.7).floor_mod(1))
  disc(pen, x, y, 3.6, "white")
}

fn sagging(from: Point, to: Point, along: F64) -> Point {
  sag = (to.0 - from.0).abs().sqrt() * 6 * along * (1 - along)
  (from.0 + (to.0 - from.0) * along, from.1 + (to.1 - from.1) * along + sag)
}
