// The country around the wall: the sky, the mesas and the highway.
import browser
import ./layout { Area, road }
import ./shapes { Pen, at, box, disc, glow, line, oval, polygon, scatter, wash, wave }

const horizon = 6.0
const silhouette = "#1d1430"

// `darkness` runs from 0 at dusk to 1 at night.
pub fn paint(pen: Pen, seen: Area, seconds: F64, darkness: F64) {
  sky = Area(seen.x, seen.y, seen.width, horizon - seen.y + 1)
  wash(pen, sky, ["#171540", "#33245e", "#6f3672", "#d0626a", "#ffb877"])
  box(pen, sky, "rgb(7 7 28 / {0.8 * darkness})")
  stars(pen, sky, seconds, darkness)
  mesas(pen, seen, 78, 1, "rgb(74 36 88 / 0.75)")
  mesas(pen, seen, 40, 2, "#301c45")
  land = Area(seen.x, horizon, seen.width, seen.bottom() - horizon)
  wash(pen, land, ["#46283f", "#33203a", "#21162d"])
  for i in 0..90 {
    (x, y) = (scatter(i, 5) * 2400 - 1200, 16 + scatter(i, 6) * 105)
    oval(pen, x, y, 2 + scatter(i, 7) * 6, 1.5, "rgb(16 9 26 / 0.35)")
  }

  for x in [-880.0, -640, -455, 450, 560, 760] { cactus(pen, x) }
  highway(pen, seen)
  box(pen, seen, "rgb(5 5 22 / {0.3 * darkness})")
}

fn stars(pen: Pen, sky: Area, seconds: F64, darkness: F64) {
  for i in 0..110 {
    depth = scatter(i, 2)
    twinkle = 0.75 + 0.25 * wave(seconds * 0.3 + scatter(i, 3))
    brightness = (1 - depth) * twinkle * (0.6 + 0.4 * darkness)
    (x, y) = (sky.x + scatter(i, 1) * sky.width, sky.y + depth * sky.height * 0.8)
    disc(pen, x, y, (0.5 + scatter(i, 4)) * sky.height / 520, "rgb(255 244 224 / {brightness})")
  }
}

// Neighboring points share a height, which gives the ridge its flat tops.
fn mesas(pen: Pen, seen: Area, height: F64, salt: Int, color: Str) {
  step = 110.0
  var ridge: List<(F64, F64)> = [(seen.x - step, horizon + 1)]
  for i in (seen.x / step).to_int_clamped() - 1..=(seen.right() / step).to_int_clamped() + 1 {
    (x, top) = (F64(i) * step, horizon - height * scatter(i, salt).powi(2))
    ridge.extend([(x + 8, top * 0.6), (x + 20, top), (x + 78, top + 2), (x + 88, top * 0.6)])
  }

  ridge.push((seen.right() + 3 * step, horizon + 1))
  polygon(pen, ridge, color)
}

fn cactus(pen: Pen, x: F64) {
  at(pen, x, 16, () => {
    line(pen, [(0, 0), (0, -56)], silhouette, 9)
    line(pen, [(0, -20), (-14, -22), (-14, -40)], silhouette, 6.5)
    line(pen, [(0, -28), (13, -30), (13, -46)], silhouette, 6.5)
  })
}

fn highway(pen: Pen, seen: Area) {
  box(pen, Area(seen.x, road, seen.width, seen.bottom() - road), "#15121f")
  box(pen, Area(seen.x, road + 2, seen.width, 1.5), "#6c6480")
  for i in (seen.x / 70).to_int_clamped() - 1..=(seen.right() / 70).to_int_clamped() {
    box(pen, Area(F64(i) * 70, road + 25, 36, 2.5), "#b8903c")
  }
}
