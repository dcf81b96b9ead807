// The traffic that goes by, and the cars that stop for a show.
import browser
import ./layout { Area, road }
import ./props
import ./shapes { Pen, at, box, disc, glow, label, oval, polygon, scatter, wave }

const paints: List<Text> = ["#3f8f8c", "#b9493f", "#d2a94e", "#5a6fb5", "#cfc5b4", "#a05a92"]

// At this age a fare has risen clear of its car, and hasn't begun to fade.
const still_fare_age = 0.25

pub fn passing_car(pen: Pen, seen: Area, seconds: F64) {
  trip = seconds / 9
  x = seen.x - 200 + trip.floor_mod(1) * 2 * (seen.width + 400)
  color = paints[trip.to_int_clamped().floor_mod(paints.size)]
  at(pen, x, road + 40, () => {
    polygon(pen, [(44, -15), (180, -26), (180, 4)], "rgb(255 240 180 / 0.12)")
    polygon(pen, [(-30, -18), (-21, -32), (10, -32), (23, -18)], color)
    polygon(pen, [(-24, -20), (-19, -29), (8, -29), (16, -20)], "#1a1630")
    box(pen, Area(-46, -20, 92, 15), color, radius: 5)
    for wheel in [-27.0, 27] {
      disc(pen, wheel, -5, 7.5, "#07060c")
      disc(pen, wheel, -5, 3, "#9a94a8")
    }

    glow(pen, 45, -14, 13, "255 240 180", 0.9)
    glow(pen, -46, -15, 9, "255 50 50", 0.9)
  })
}

// The cars pull in one by one, and each pays as it parks. `progress` runs from 0 to 1 over the
// show. No moment of it has all the fares in plain sight, so a still scene gives them one age.
pub fn audience(pen: Pen, sets: Area, cars: Int, admission: Int, progress: F64, is_still: Bool) {
  // Whatever is written over a car is the admission, or a jeer if that's nothing.
  claim before label(_, text, _, _, _, _) {
    text == if admission == 0 { "Boo!" } else { "+${admission}" }
  }

  for i in 0..cars {
    since_arrival = progress - 0.04 - 0.36 * F64(i * 7 % cars) / F64(cars)
    parked = eased(since_arrival / 0.12) - eased((progress - 0.88) / 0.12)
    x = ((F64(i) + 0.5) / F64(cars) - 0.5) * (sets.width + 70)
    at(pen, x, 240 - parked * (128 + 10 * F64(i % 2)), () => {
      parked_car(pen, paints[i % paints.size], wave(progress * 6 + scatter(i, 1)))
      fare(pen, admission, if is_still { still_fare_age } else { (since_arrival - 0.12) / 0.3 })
    })
  }
}

fn eased(amount: F64) -> F64 { 1 - (1 - amount.clamp(0, 1)).powi(2) }

// A car from behind, with two heads against the light of the wall.
fn parked_car(pen: Pen, color: Str, nod: F64) {
  oval(pen, 0, 0, 40, 5, "rgb(5 3 12 / 0.6)")
  polygon(pen, [(-30, -26), (-23, -48), (23, -48), (30, -26)], color)
  polygon(pen, [(-24, -29), (-19, -44), (19, -44), (24, -29)], "#9fdcf5")
  for side in [-1.0, 1] {
    disc(pen, side * 9 + nod, -34, 5.5, "#171126")
    box(pen, Area(side * 24 - 6, -10, 12, 10), "#07060c", radius: 2)
  }

  box(pen, Area(-34, -29, 68, 22), color, radius: 6)
  box(pen, Area(-34, -24, 68, 17), "rgb(12 8 36 / 0.45)", radius: 5)
  box(pen, Area(-35, -10, 70, 4), "#77728c", radius: 2)
  for side in [-1.0, 1] {
    glow(pen, side * 25, -18, 14, "255 50 50", 0.6)
    box(pen, Area(side * 25 - 5, -20, 10, 4), "#ff7a6b", radius: 2)
  }
}

fn fare(pen: Pen, admission: Int, age: F64) {
  if not (0 < age < 1) { return }
  text = if admission == 0 { "Boo!" } else { "+${admission}" }
  label(pen, text, 0, -58 - 22 * age, 20, "rgb(255 224 138 / {min(4 * (1 - age), 1.0)})")
}

pub fn tossed_coins(pen: Pen, sets: Area, coins: Int, progress: F64) {
  (jar_x, jar_y) = props.jar_mouth(sets)
  for i in 0..coins {
    flown = (progress - 0.48 - 0.24 * scatter(i, 2)) / 0.15
    if not (0 < flown < 1) { continue }
    from = sets.x + scatter(i, 3) * sets.width
    lift = 420 * flown * (1 - flown)
    disc(pen, from + (jar_x - from) * flown, 70 + (jar_y - 70) * flown - lift, 4.5, "#ffcf4d")
  }
}
