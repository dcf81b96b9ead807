// An enormous cat, which is watching a moth.
import browser
import ../layout { Area }
import ../shapes { Pen, at, disc, line, oval, polygon, wash, wave }

const fur = "#ffa53d"
const ink = "#40203a"

pub fn paint(pen: Pen, area: Area, seconds: F64) {
  wash(pen, area, ["#22c9c0", "#3a6fe0"])
  (moth_x, moth_y) = (42 * wave(seconds * 0.09), -24 + 26 * wave(seconds * 0.14))
  oval(pen, 0, 84, 42, 62, "#ef8c2a")
  oval(pen, 0, 66, 19, 30, "#fff0d8")
  at(pen, 0, 2, () => {
    pen.rotate(moth_x / 500)
    head(pen)
    is_blinking = seconds.floor_mod(5) > 4.8
    for side in [-1.0, 1] {
      at(pen, side * 20, -2, () => eye(pen, moth_x / 10, moth_y / 22, is_blinking))
    }
  })

  at(pen, moth_x, moth_y, () => moth(pen, seconds))
}

fn head(pen: Pen) {
  for side in [-1.0, 1] {
    polygon(pen, [(side * 42, -6), (side * 41, -54), (side * 8, -28)], fur)
    polygon(pen, [(side * 36, -16), (side * 36.5, -44), (side * 17, -28)], "#ff8fa6")
  }

  oval(pen, 0, 4, 45, 37, fur)
  for x in [-9.0, 0, 9] {
    polygon(pen, [(x - 3, -32), (x * 0.7, -15), (x + 3, -32)], "#d96a1c")
  }

  for side in [-1.0, 1] { oval(pen, side * 8, 21, 12, 10, "#fff0d8") }
  for side in [-1.0, 1] {
    line(pen, [(0, 14), (0, 18), (side * 3, 20.5), (side * 7, 19)], ink, 1)
    for tilt in [-1.0, 0, 1] {
      line(pen, [(side * 15, 18 + tilt * 2), (side * 49, 17 + tilt * 8)], "white", 0.6)
    }
  }

  polygon(pen, [(-5, 10), (5, 10), (0, 15.5)], "#f0557c")
}

fn eye(pen: Pen, across: F64, down: F64, is_shut: Bool) {
  if is_shut {
    return line(pen, [(-9, 0), (-3, 2.5), (3, 2.5), (9, 0)], ink, 1.6)
  }

  oval(pen, 0, 0, 11, 9.5, ink)
  oval(pen, 0, 0, 10, 8.5, "#d4f55c")
  oval(pen, across, down, 3.2, 6, "#1c1230")
  disc(pen, across + 1.6, down - 2.5, 1.3, "white")
}

fn moth(pen: Pen, seconds: F64) {
  spread = 2.4 + wave(seconds * 2.5)
  for side in [-1.0, 1] { oval(pen, side * spread, 0, spread, 4, "white") }
  oval(pen, 0, 0, 0.9, 3, ink)
}
