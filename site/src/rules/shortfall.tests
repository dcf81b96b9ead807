import ./fixtures { booking, game_with, offered, random_game, self_mending, spare, split_rack, tv }
import ./parts { Junk }

fn cell(column: Int, row: Int) -> Cell { Cell { column, row } }

fn causes_for(wanted: Booking, hung: [Junk]) -> List<Cause> {
  Shortfall(game_with(hung, night: 7), wanted).causes
}

test "one stage that will tire is blamed once for all four cells, until it's sent to the end" {
  crew = booking(:film_crew, 2, 2)
  var game = offered(crew, signal: 54)
  expect Shortfall(game, crew) == Shortfall {
    block: Stretch { right: 2, top: 2 },
    cells: [cell(0, 0), cell(1, 0), cell(0, 1), cell(1, 1)],
    causes: [:part(0, :signal, :tired)],
  }

  game.work(:splice(0, 5))
  right_pair = Stretch { left: 1, right: 3, top: 2 }
  expect Shortfall(game, crew) == Shortfall { block: right_pair, cells: [], causes: [] }
}

test "a club's row goes where the fewest cells fall short, and on a tie lowest" {
  game = game_with(split_rack(), frame: :rack, night: 5)
  expect Shortfall(game, booking(:collectors(:kuro), 3, 1, night: 5)) == Shortfall {
    block: Stretch { left: 1, right: 4, top: 1 },
    cells: [cell(1, 0), cell(2, 0)],
    causes: [:wrong_make(1), :wrong_make(2), :part(2, :tube, :dead)],
  }
}

test "on a tie, a lower block beats one that's further left" {
  game = game_with([tv(tube: 100), tv(tube: 100), tv(), tv()], night: 7)
  expect Shortfall(game, booking(:coach, 1, 1)).block == Stretch { left: 2, right: 3, top: 1 }
}

test "an empty cell is a cause, and a tired part is one only for a film crew" {
  hung = [tv(power: 70, sweep: 100), tv()]
  expect causes_for(booking(:coach, 3, 1), hung) == [:part(0, :sweep, :dead), :empty(cell(2, 0))]
  expect causes_for(booking(:film_crew, 2, 1), hung)
    == [:part(0, :power, :tired), :part(0, :sweep, :dead)]
}

test "a tired stage is blamed for a lost picture only along with another tired one" {
  row = booking(:coach, 3, 1)
  expect causes_for(row, [tv(signal: 70), tv(signal: 100), tv(), tv(signal: 70)])
    == [:part(1, :signal, :dead)]
  expect causes_for(row, [tv(signal: 70), tv(), tv(signal: 70), tv(signal: 100)])
    == [:part(0, :signal, :tired), :part(2, :signal, :tired)]
}

test "a stage is blamed even if its set is outside the block" {
  var game = game_with([tv(), tv(), tv(), tv(signal: 100)], night: 7)
  game.work(:splice(3, 0))
  expect Shortfall(game, booking(:coach, 3, 1)).causes == [:part(3, :signal, :dead)]
}

test "a part that the mornings will replace isn't blamed, and one that they can't is" {
  game = self_mending(tv(power: 58, tube: 58), [spare(:power, 0)])
  expect Shortfall(game, booking(:film_crew, 3, 2)).causes == [:part(0, :tube, :tired)]
}

// The same wall, with a new part in each socket that's named.
fn renewed(game: Game, causes: [Cause]) -> Stock {
  var stock = copy game.stock
  for cause in causes {
    if cause is :part(set, kind, _) {
      donor = stock.receive(tv(model: stock.cabinets[set].model))
      spare = stock.fitted(donor, kind) else panic("a set comes with four parts")
      stock.strip(donor)
      stock.fit(spare, set)
    }
  }

  stock
}

test "on made-up walls, renewing the blamed parts leaves only empty cells and wrong makes" (
  seed: Int,
  party: Party,
  is_ticked: Bool,
) {
  var game = random_game(seed, party, is_ticked)
  booked = copy game.bookings[0]
  found = Shortfall(game, booked)
  game = forecast.only_open_until(game, booked)
  liked = party.liked_cells(renewed(game, found.causes), game.wall)
  for marked in found.cells {
    lasting = game.wall.set_at(marked).map(set => Cause.wrong_make(set)) else :empty(marked)
    expect liked.has(marked) == not found.causes.has(lasting)
  }

  for cause in found.causes {
    if cause is :part(set, kind, grade) {
      expect game.stock.grade(set, kind) == grade and grade != :good
    }
  }
}
