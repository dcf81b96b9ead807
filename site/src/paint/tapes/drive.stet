// A neon highway that never reaches the sun.
import browser
import ../layout { Area }
import ../shapes { Pen, at, box, disc, glow, line, polygon, scatter, wash, wave }

const horizon = 12.0

pub fn paint(pen: Pen, area: Area, seconds: F64) {
  wash(pen, Area { ..area, height: horizon - area.y }, ["#4b22b8", "#c02fb4", "#ff5f8a"])
  sun(pen, seconds)
  for i in -9..=9 {
    (x, peak) = (F64(i) * 21, horizon - min(F64(i.abs()) * 9, 16.0) - 8 * scatter(i, 1))
    if i != 0 {
      polygon(pen, [(x - 19, horizon), (x, peak), (x + 19, horizon)], "#4a1fa0")
    }
  }

  grid(pen, Area { ..area, y: horizon, height: area.bottom() - horizon }, seconds)
  at(pen, 18 * wave(seconds * 0.11), 38 + 0.4 * wave(seconds * 2), () => car(pen))
}

fn sun(pen: Pen, seconds: F64) {
  glow(pen, 0, -12, 60, "255 210 90", 0.6)
  pen.save()
  disc(pen, 0, -12, 31, "white")
  pen.clip()
  wash(pen, Area(-31, -43, 62, 62), ["#fff67a", "#ffb43c", "#ff5a6e"])
  for i in 0..6 {
    sunk = (F64(i) / 6 + seconds * 0.05).floor_mod(1)
    box(pen, Area(-31, -20 + 34 * sunk, 62, 3.2 * sunk), "#d93aa4")
  }

  pen.restore()
}

fn grid(pen: Pen, land: Area, seconds: F64) {
  wash(pen, land, ["#8a24b8", "#2c1a8c"])
  for i in -24..=24 {
    line(pen, [(F64(i) * 6, horizon), (F64(i) * 30, land.bottom())], "#45f0ff", 0.5)
  }

  for i in 0..8 {
    y = horizon + land.height * (F64(i) / 8 + seconds * 0.18).floor_mod(1).powi(2)
    line(pen, [(land.x, y), (land.right(), y)], "#45f0ff", 0.5)
  }
}

fn car(pen: Pen) {
  for x in [-14.0, 8] { box(pen, Area(x, 2, 6, 5), "#120a2c", radius: 1) }
  polygon(pen, [(-13, -4), (-9, -12), (9, -12), (13, -4)], "#fff4f0")
  polygon(pen, [(-10, -5), (-7.5, -10.5), (7.5, -10.5), (10, -5)], "#34207a")
  box(pen, Area(-16, -4.5, 32, 8.5), "#fff4f0", radius: 2)
  box(pen, Area(-14, -2.5, 28, 2.6), "#ff2f55", radius: 1)
}
