// A very large goldfish.
import browser
import ../layout { Area }
import ../shapes { Pen, at, disc, line, oval, polygon, scatter, stroke, wash, wave }

pub fn paint(pen: Pen, area: Area, seconds: F64) {
  wash(pen, area, ["#6ff0f0", "#1aa6dc", "#1550b4"])
  for i in -4..=4 {
    x = F64(i) * 34 + 6 * wave(seconds * 0.07 + scatter(i, 1))
    ray = [(x, area.y), (x + 9, area.y), (x - 6, area.bottom()), (x - 30, area.bottom())]
    polygon(pen, ray, "rgb(255 255 255 / 0.09)")
  }

  for i in 0..16 { minnow(pen, area, i, seconds) }
  oval(pen, 0, area.bottom() + 4, area.width * 0.7, 12, "#f3d690")
  for i in 0..12 { weed(pen, area, i, seconds) }
  at(pen, (area.width / 2 - 42) * wave(seconds * 0.05), 7 * wave(seconds * 0.13) - 4, () => {
    // It narrows as it slows, and so seems to turn around.
    pen.scale((wave(seconds * 0.05 + 0.25) * 9).clamp(-1, 1), 1)
    goldfish(pen, seconds)
  })

  for i in 0..18 {
    risen = (seconds * (0.06 + 0.08 * scatter(i, 8)) + scatter(i, 9)).floor_mod(1)
    x = area.x + scatter(i, 7) * area.width + 1.5 * wave(seconds * 0.5 + scatter(i, 8))
    disc(pen, x, area.bottom() - risen * area.height, 0.7 + 1.8 * risen, "rgb(255 255 255 / 0.2)")
    stroke(pen, "rgb(255 255 255 / 0.7)", 0.4)
  }
}

fn minnow(pen: Pen, area: Area, i: Int, seconds: F64) {
  swum = (seconds * (0.03 + 0.03 * scatter(i, 2)) + scatter(i, 3)).floor_mod(1)
  at(
    pen,
    area.right() + 8 - swum * (area.width + 16),
    area.y + scatter(i, 4) * area.height * 0.8,
    () => {
      oval(pen, 0, 0, 3.4, 1.4, "#fff3a0")
      polygon(pen, [(2, 0), (6, -2), (6, 2)], "#fff3a0")
    },
  )
}

fn weed(pen: Pen, area: Area, i: Int, seconds: F64) {
  root = area.x + scatter(i, 5) * area.width
  stem = List.filled_by(9, joint => {
    sway = F64(joint) * 0.45 * wave(seconds * 0.2 + F64(joint) * 0.13 + scatter(i, 6))
    (root + sway, area.bottom() - F64(joint) * (2 + 3 * scatter(i, 6)))
  })

  line(pen, stem, if i % 2 == 0 { "#19b86f" } else { "#0c8a66" }, 3)
}

fn goldfish(pen: Pen, seconds: F64) {
  flick = 4 * wave(seconds * 0.8)
  polygon(pen, [(-16, 0), (-44, -22 + flick), (-37, flick), (-44, 22 + flick)], "#ff5a2c")
  polygon(pen, [(14, -17), (-4, -33), (-18, -28 + flick / 2), (-14, -12)], "#ff5a2c")
  oval(pen, 4, 0, 31, 22, "#ff8a1f")
  oval(pen, 7, 9, 23, 12, "#ffc46b")
  for i in 0..9 {
    pen.begin_path()
    pen.arc(F64(i / 3) * 8 - 12, F64(i % 3) * 8 - 10, 4, 2, 4.3)
    stroke(pen, "#e8621a", 0.9)
  }

  polygon(pen, [(10, 7), (-5, 17 + flick), (5, 25 + flick / 2)], "#ff5a2c")
  disc(pen, 21, -6, 6.5, "white")
  disc(pen, 22.5, -6, 3.6, "#1b1533")
  disc(pen, 23.6, -7.4, 1.1, "white")
  oval(pen, 33.5, 4, 2.2, 2.4 + wave(seconds * 0.6), "#b5321a")
}
