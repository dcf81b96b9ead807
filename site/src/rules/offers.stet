// Each morning's offers of bookings.
import random { Rng }
import ./bookings { Booking, Party, most_nights_ahead }
import ./parts { Make }
import ./wall { Frame }

pub const first_night = 3
pub const fewest_nights_ahead = 2

// Each block's width and height. A player who doesn't plan keeps about half of these.
table block_sizes(frame: Frame, party: Party) -> List<(Int, Int)> {
  :crates   | :coach         => [(3, 1), (2, 2), (3, 2)]
  :crates   | :film_crew     => [(2, 1), (3, 1), (1, 2), (2, 2)]
  :crates   | :collectors(_) => [(1, 1), (2, 1), (1, 2)]
  :rack     | :collectors(_) => [(3, 1), (4, 1), (2, 2), (3, 2), (1, 3), (2, 3)]
  :rack     | _              => [(4, 2), (3, 3), (4, 3)]
  :scaffold | :collectors(_) => [(4, 1), (2, 2), (3, 2), (2, 3), (1, 4), (1, 5)]
  :scaffold | _              => [(4, 4), (3, 5), (4, 5)]
  :tower    | :collectors(_) => [(5, 1), (3, 2), (4, 2), (2, 3), (2, 4), (1, 5), (1, 6), (1, 7)]
  :tower    | _              => [(5, 5), (4, 6), (5, 6), (4, 7), (5, 7)]
}

// The offers follow from the seed and the night, as the lots do, but from a stream of their own.
pub fn on_morning(seed: Int, night: Int, frame: Frame) -> List<Booking> {
  claim result.size == if night >= 3 { 2 } else { 0 }
  claim every offer in result { night + 2 <= offer.night <= night + 4 and offer.fits(frame) }

  if night < first_night { return [] }
  var rng = random.stream(seed, -night)
  var parties = [Party.coach, :film_crew, :collectors(Make.all[rng.below(Make.all.size)])]
  rng.shuffle(edit parties)
  first = draw_offer(edit rng, parties[0], night, frame)
  second = draw_offer(edit rng, parties[1], night, frame)
  [first, second]
}

fn draw_offer(edit rng: Rng, party: Party, tonight: Int, frame: Frame) -> Booking {
  night = tonight + rng.between(fewest_nights_ahead, most_nights_ahead)
  sizes = block_sizes(frame, party)
  (width, height) = sizes[rng.below(sizes.size)]
  Booking { party, night, width, height }
}
