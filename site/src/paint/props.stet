// What stands around the wall: the sign, the tip jar, the tape deck and the scrap bin.
import browser
import ../rules/bookings { most_stars }
import ./layout { Area, ground }
import ./shapes { Pen, at, box, disc, glow, label, line, oval, polygon, scatter, stroke, wave }

// A string of chasing bulbs, which marks the rectangle that visitors pay for.
pub fn marquee(pen: Pen, area: Area, seconds: F64) {
  shapes.outline(pen, area, 3)
  stroke(pen, "rgb(255 190 70 / 0.25)", 9)
  stroke(pen, "#d9912a", 3.5)
  beat = (seconds * 3).to_int_clamped()
  for i in 0..((area.width + area.height) / 20).round().to_int_clamped() {
    along = F64(i) * 20
    (across, down) = (min(along, area.width), max(along - area.width, 0.0))
    radius = if (i - beat).floor_mod(3) == 0 { 3.2 } else { 2.0 }
    disc(pen, area.x + across, area.y + down, radius, "#fff2c2")
    disc(pen, area.right() - across, area.bottom() - down, radius, "#fff2c2")
  }
}

// `sets` is the area of the wall.
pub fn sign(pen: Pen, sets: Area, admission: Int, stars: Int) {
  at(pen, sets.right() + 64, ground, () => {
    line(pen, [(0, 0), (0, -130)], "#4d4260", 5)
    glow(pen, 0, -160, 85, "255 90 150", 0.3)
    box(pen, Area(-47, -200, 94, 80), "#1b1230", radius: 12)
    stroke(pen, "#ff6fa8", 2.5)
    label(pen, "SEE IT!", 0, -185, 14, "#ffa6c9")
    label(pen, if admission == 0 { "FREE" } else { "${admission}" }, 0, -159, 29, "#ffe08a")
    label(pen, "PER CAR", 0, -134, 11.5, "#7fe9e0")
    box(pen, Area(-54, -229, 108, 26), "#1b1230", radius: 9)
    stroke(pen, "#ff6fa8", 2)
    for i in 0..most_stars { star(pen, 20 * F64(i - 2), -215, i < stars) }
  })
}

fn star(pen: Pen, x: F64, y: F64, is_lit: Bool) {
  points = List.filled_by(10, i => {
    (turn, reach) = (F64(i) / 10, if i % 2 == 0 { 10.0 } else { 4.4 })
    (x + reach * wave(turn), y - reach * wave(turn + 0.25))
  })

  if is_lit { glow(pen, x, y, 17, "255 215 90", 0.55) }
  polygon(pen, points, if is_lit { "#ffd84d" } else { "#453a5c" })
}

pub fn jar_mouth(sets: Area) -> (F64, F64) { (sets.right() + 48, ground - 24) }

pub fn tip_jar(pen: Pen, sets: Area, coins: Int) {
  (x, y) = jar_mouth(sets)
  at(pen, x, y, () => {
    box(pen, Area(-20, 30, 40, 22), "#6d452e", radius: 2)
    label(pen, "TIPS", 0, 42, 11, "#ffe9c9")
    for i in 0..min(coins, 24) {
      oval(pen, F64(i % 3) * 7 - 8 + 2 * scatter(i, 1), 27 - F64(i / 3) * 2.8, 4, 1.7, "#ffcf4d")
    }

    box(pen, Area(-13, 3, 26, 27), "rgb(190 235 255 / 0.18)", radius: 5)
    stroke(pen, "rgb(220 245 255 / 0.75)", 1.2)
    box(pen, Area(-10, -1, 20, 4), "#b9d4e3", radius: 1.5)
  })
}

pub fn deck_socket(sets: Area) -> (F64, F64) { (sets.x - 22, ground - 52) }

pub fn tape_deck(pen: Pen, sets: Area, seconds: F64) {
  (x, y) = deck_socket(sets)
  at(pen, x - 30, y, () => {
    line(pen, [(30, 0), (40, 12), (52, 8)], "#120d1c", 3)
    line(pen, [(-24, 52), (20, 10), (-20, 10), (24, 52)], "#7a6c8c", 3)
    box(pen, Area(-30, -9, 60, 18), "#20202b", radius: 2)
    stroke(pen, "#6d7083", 1)
    box(pen, Area(-26, -4, 26, 6), "#07070c")
    if seconds.floor_mod(1.4) < 1.1 { label(pen, "12:00", 15, 0, 7.5, "#6dffcf") }
  })
}

// The heap grows with the number of parts that have been thrown out.
pub fn scrap_bin(pen: Pen, sets: Area, parts: Int) {
  at(pen, sets.x - 88, ground + 4, () => {
    for i in reverse 0..min(parts, 60) {
      (x, y) = ((scatter(i, 1) - 0.5) * (42 - F64(i) * 0.55), -F64(i) * 0.42)
      disc(pen, x, y, 3 + 2 * scatter(i, 2), ["#a8663c", "#6f7f91", "#3f7a5c", "#493d5c"][i % 4])
    }

    polygon(pen, [(-26, 0), (26, 0), (22, 28), (-22, 28)], "#2f5a58")
    box(pen, Area(-28, -1, 56, 4), "#47807b", radius: 2)
    label(pen, "SCRAP", 0, 16, 10, "#c5e6dc")
  })
}
