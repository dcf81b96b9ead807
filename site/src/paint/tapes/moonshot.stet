// A rocket that's always on its way up.
import browser
import ../layout { Area }
import ../shapes { Pen, at, box, disc, glow, line, oval, polygon, scatter, stroke, wash, wave }

pub fn paint(pen: Pen, area: Area, seconds: F64) {
  wash(pen, area, ["#2a2fa8", "#2f6fe0", "#58d0f0"])
  for i in 0..60 {
    speed = 0.08 + 0.3 * scatter(i, 2)
    x = area.x + scatter(i, 1) * area.width
    y = area.y + (scatter(i, 3) + seconds * speed).floor_mod(1) * area.height
    line(pen, [(x, y), (x, y - 16 * speed)], "rgb(255 255 255 / 0.8)", 0.6)
  }

  for i in 0..2 {
    fallen = (0.25 + F64(i) / 2 + seconds * 0.025).floor_mod(1)
    at(pen, F64(i) * 70 - 35, area.y - 20 + fallen * (area.height + 40), () => {
      if i == 0 { moon(pen) } else { ringed_planet(pen) }
    })
  }

  at(pen, 13 * wave(seconds * 0.07), -8 + 3 * wave(seconds * 0.2), () => {
    pen.rotate(0.2 * wave(seconds * 0.07 + 0.25))
    pen.scale(0.85, 0.85)
    rocket(pen, seconds)
  })
}

fn moon(pen: Pen) {
  disc(pen, 0, 0, 15, "#fff2c4")
  for i in 0..5 {
    disc(
      pen,
      scatter(i, 4) * 17 - 8.5,
      scatter(i, 5) * 17 - 8.5,
      1.5 + 2 * scatter(i, 6),
      "#e6cf94",
    )
  }
}

fn ringed_planet(pen: Pen) {
  disc(pen, 0, 0, 11, "#ff9d6b")
  pen.begin_path()
  pen.ellipse(0, 0, 19, 5, -0.3, -0.95, 4.1)
  stroke(pen, "#ffe3a3", 2)
}

fn rocket(pen: Pen, seconds: F64) {
  flame = 62 + 4 * wave(seconds * 2.3)
  glow(pen, 0, 38, 36, "255 190 70", 0.7)
  polygon(pen, [(-10, 24), (-14, 38), (0, flame), (14, 38), (10, 24)], "#ff8a2a")
  polygon(pen, [(-6, 24), (-7, 35), (0, flame - 12), (7, 35), (6, 24)], "#fff08a")
  for side in [-1.0, 1] {
    polygon(pen, [(side * 14, 0), (side * 28, 18), (side * 29, 36), (side * 9, 22)], "#ec3b4b")
  }

  oval(pen, 0, -8, 18, 38, "#fffaf0")
  pen.clip()
  box(pen, Area(-18, -46, 36, 18), "#ec3b4b")
  box(pen, Area(-18, 12, 36, 5), "#ec3b4b")
  box(pen, Area(7, -46, 11, 76), "rgb(40 30 110 / 0.16)")
  disc(pen, 0, -11, 9, "#59d8ff")
  stroke(pen, "#39407a", 2.6)
}
