// Each morning's offers of bookings.
import random { Rng }
import ./bookings { Booking, Party, most_nights_ahead }
import ./parts { Make }
import ./wall { Frame }

pub const first_night = 3
const fewest_nights_ahead = 2

// The fewest and the most screens in a block. A player who doesn't plan keeps about half of these.
table block_sizes(frame: Frame, party: Party) -> (Int, Int) {
  :crates   | :coach         => (3, 6)
  :crates   | :film_crew     => (2, 4)
  :crates   | :collectors(_) => (1, 2)
  :rack     | :coach         => (8, 12)
  :rack     | :film_crew     => (8, 12)
  :rack     | :collectors(_) => (3, 6)
  :scaffold | :coach         => (15, 20)
  :scaffold | :film_crew     => (15, 20)
  :scaffold | :collectors(_) => (4, 6)
  :tower    | :coach         => (24, 35)
  :tower    | :film_crew     => (24, 35)
  :tower    | :collectors(_) => (5, 8)
}

// The offers follow from the seed and the night, as the lots do, but from a stream of their own.
pub fn on_morning(seed: Int, night: Int, frame: Frame) -> List<Booking> {
  claim result.size == if night >= 3 { 2 } else { 0 }
  claim every offer in result { night + 2 <= offer.night <= night + 4 and offer.fits(frame) }

  if night < first_night { return [] }
  var rng = random.stream(seed, -night)
  var parties = [Party.coach, :film_crew, :collectors(Make.all[rng.below(Make.all.size)])]
  rng.shuffle(edit parties)
  first = draw_offer(edit rng, parties[0], night, frame)
  second = draw_offer(edit rng, parties[1], night, frame)
  [first, second]
}

fn draw_offer(edit rng: Rng, party: Party, tonight: Int, frame: Frame) -> Booking {
  night = tonight + rng.between(fewest_nights_ahead, most_nights_ahead)
  (fewest, most) = block_sizes(frame, party)

  // Each cell is the top right corner of one size of block.
  corners = frame.cells().filter(cell => fewest <= (cell.column + 1) * (cell.row + 1) <= most)
  corner = corners[rng.below(corners.size)]
  Booking { party, night, width: corner.column + 1, height: corner.row + 1 }
}
