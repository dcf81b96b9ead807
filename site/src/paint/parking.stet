// Where the visitors park for a show.
import ./layout { Area }

const least_room_in_one_row = 80.0
const far_row = 92.0
const near_row = 170.0

// The middle of a vehicle's bottom edge.
pub type Spot = (F64, F64)

// The cars are listed from the far row to the near one. `bus` is left clear only if one is coming.
pub data Parking { cars: List<Spot>, bus: Spot, has_two_rows: Bool }

// A crowd parks in two rows, far enough apart that no fare covers a car.
pub fn Parking.new(sets: Area, cars: Int, has_bus: Bool) -> Parking {
  require cars >= 4
  claim result.cars.size == cars

  width = sets.width + 70
  if not has_bus and width / F64(cars) >= least_room_in_one_row {
    row = List.filled_by(cars, i => (across(width, i, cars), 112 - 10 * F64(i % 2)))
    return Parking { cars: row, bus: (0, near_row), has_two_rows: false }
  }

  // The bus takes two places in the middle of the near row.
  bus_places = if has_bus { 2 } else { 0 }
  near = (cars + bus_places) / 2
  far = cars + bus_places - near
  bus_at = (near - bus_places) / 2
  var spots = List.filled_by(far, i => (across(width, i, far), far_row))
  for i in 0..near {
    invariant spots.size == far + min(i, bus_at) + max(i - bus_at - bus_places, 0)

    if not (bus_at <= i < bus_at + bus_places) { spots.push((across(width, i, near), near_row)) }
  }

  bus = (across(width, bus_at, near) + width / F64(near) / 2, near_row)
  Parking { cars: spots, bus, has_two_rows: true }
}

fn across(width: F64, place: Int, places: Int) -> F64 {
  ((F64(place) + 0.5) / F64(places) - 0.5) * width
}
