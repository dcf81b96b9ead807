// The traffic that goes by, and the cars and the bus that stop for a show.
import browser
import ../rules/bookings { Party, Visit }
import ./layout { Area, road }
import ./motion { Motion }
import ./parking { Parking, Spot }
import ./props
import ./shapes { Pen, at, box, disc, glow, label, oval, polygon, scatter, wave }

const paints: List<Text> = ["#3f8f8c", "#b9493f", "#d2a94e", "#5a6fb5", "#cfc5b4", "#a05a92"]

pub fn passing_car(pen: Pen, seen: Area, seconds: F64) {
  trip = seconds / 9
  x = seen.x - 200 + trip.floor_mod(1) * 2 * (seen.width + 400)
  color = paints[trip.to_int_clamped().floor_mod(paints.size)]
  at(pen, x, road + 40, () => {
    polygon(pen, [(44, -15), (180, -26), (180, 4)], "rgb(255 240 180 / 0.12)")
    polygon(pen, [(-30, -18), (-21, -32), (10, -32), (23, -18)], color)
    polygon(pen, [(-24, -20), (-19, -29), (8, -29), (16, -20)], "#1a1630")
    box(pen, Area(-46, -20, 92, 15), color, radius: 5)
    for wheel in [-27.0, 27] {
      disc(pen, wheel, -5, 7.5, "#07060c")
      disc(pen, wheel, -5, 3, "#9a94a8")
    }

    glow(pen, 45, -14, 13, "255 240 180", 0.9)
    glow(pen, -46, -15, 9, "255 50 50", 0.9)
  })
}

// The cars pull in one by one, and each pays as it parks. `progress` runs from 0 to 1 over the
// show.
pub fn audience(pen: Pen, parking: Parking, admission: Int, progress: F64, motion: Motion) {
  // Whatever is written over a car is the admission, or a jeer if that's nothing.
  claim before label(_, text, _, _, _, _) {
    text == if admission == 0 { "Boo!" } else { "+${admission}" }
  }

  cars = parking.cars.size
  for i, spot in parking.cars {
    // A prime that's larger than any crowd gives each car a turn of its own.
    since_arrival = progress - 0.04 - 0.36 * F64(i * 127 % cars) / F64(cars)
    pull_in(pen, spot, since_arrival, progress, () => {
      parked_car(pen, paints[i % paints.size], wave(progress * 6 + scatter(i, 1)))
      age = motion.fare_age((since_arrival - 0.12) / 0.3)
      fare(pen, admission, age, parking.has_two_rows)
    })
  }
}

// The bus comes early, and its verdict stays up for most of the show.
pub fn bus(pen: Pen, spot: Spot, visit: Visit, progress: F64, motion: Motion) {
  // A party pays no admission, so all that's written over its bus is what its booking pays.
  claim before label(_, text, _, _, _, _) {
    text == if visit.is_kept { "+${visit.booking.fee() + visit.booking.deposit()}" } else { "Boo!" }
  }

  pull_in(pen, spot, progress - 0.1, progress, () => {
    parked_bus(pen, livery(visit.booking.party))
    age = motion.fare_age((progress - 0.22) / 0.66)
    fare(pen, visit.payment(), age, true)
  })
}

fn pull_in(pen: Pen, spot: Spot, since_arrival: F64, progress: F64, draw: fn()) {
  parked = eased(since_arrival / 0.12) - eased((progress - 0.88) / 0.12)
  at(pen, spot.0, 240 - parked * (240 - spot.1), draw)
}

fn eased(amount: F64) -> F64 { 1 - (1 - amount.clamp(0, 1)).powi(2) }

// A car from behind, with two heads against the light of the wall.
fn parked_car(pen: Pen, color: Str, nod: F64) {
  oval(pen, 0, 0, 40, 5, "rgb(5 3 12 / 0.6)")
  polygon(pen, [(-30, -26), (-23, -48), (23, -48), (30, -26)], color)
  polygon(pen, [(-24, -29), (-19, -44), (19, -44), (24, -29)], "#9fdcf5")
  for side in [-1.0, 1] {
    disc(pen, side * 9 + nod, -34, 5.5, "#171126")
    box(pen, Area(side * 24 - 6, -10, 12, 10), "#07060c", radius: 2)
  }

  box(pen, Area(-34, -29, 68, 22), color, radius: 6)
  box(pen, Area(-34, -24, 68, 17), "rgb(12 8 36 / 0.45)", radius: 5)
  box(pen, Area(-35, -10, 70, 4), "#77728c", radius: 2)
  for side in [-1.0, 1] {
    glow(pen, side * 25, -18, 14, "255 50 50", 0.6)
    box(pen, Area(side * 25 - 5, -20, 10, 4), "#ff7a6b", radius: 2)
  }
}

table livery(party: Party) -> Str {
  :coach         => "#e8a02c"
  :film_crew     => "#d8dbe6"
  :collectors(_) => "#3fa36b"
}

// A bus from the side, with a head at each window.
fn parked_bus(pen: Pen, color: Str) {
  oval(pen, 0, 0, 72, 5, "rgb(5 3 12 / 0.6)")
  box(pen, Area(-68, -48, 136, 42), color, radius: 8)
  box(pen, Area(-68, -21, 136, 4), "rgb(12 8 36 / 0.55)")
  for window in 0..6 {
    x = -62 + 21 * F64(window)
    box(pen, Area(x, -43, 18, 17), "#9fdcf5", radius: 2)
    disc(pen, x + 9, -31, 5, "#171126")
  }

  for wheel in [-42.0, 42] {
    disc(pen, wheel, -8, 9, "#07060c")
    disc(pen, wheel, -8, 3.5, "#9a94a8")
  }

  glow(pen, 67, -13, 12, "255 240 180", 0.8)
}

// In a crowd, a fare is larger and has a dark tag behind it, and has less room to rise.
fn fare(pen: Pen, amount: Int, age: F64, is_crowded: Bool) {
  if not (0 < age < 1) { return }
  text = if amount == 0 { "Boo!" } else { "+${amount}" }
  opacity = min(4 * (1 - age), 1.0)
  (y, size) = if is_crowded { (-61 - 6 * age, 24.0) } else { (-58 - 22 * age, 20.0) }
  if is_crowded {
    width = 4 + 18 * F64(text.size)
    box(pen, Area(-width / 2, y - 14, width, 26), "rgb(16 11 30 / {0.85 * opacity})", radius: 7)
  }

  label(pen, text, 0, y, size, "rgb(255 224 138 / {opacity})")
}

pub fn tossed_coins(pen: Pen, sets: Area, coins: Int, progress: F64) {
  (jar_x, jar_y) = props.jar_mouth(sets)
  for i in 0..coins {
    flown = (progress - 0.48 - 0.24 * scatter(i, 2)) / 0.15
    if not (0 < flown < 1) { continue }
    from = sets.x + scatter(i, 3) * sets.width
    lift = 420 * flown * (1 - flown)
    disc(pen, from + (jar_x - from) * flown, 70 + (jar_y - 70) * flown - lift, 4.5, "#ffcf4d")
  }
}
