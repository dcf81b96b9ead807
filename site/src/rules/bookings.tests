import ./fixtures { booking, game_with, split_rack, tv }
import ./parts { Junk }

fn is_met(wanted: Booking, hung: [Junk], frame: Frame = :crates) -> Bool {
  game = game_with(hung, frame: frame)
  wanted.is_met_by(game.stock, game.wall)
}

test "the fee goes by the party and the screens, and the deposit is half of it" {
  asked = [booking(:coach, 3, 2), booking(:film_crew, 1, 3), booking(:collectors(:kuro), 1, 3)]
  expect asked.map(one => (one.fee(), one.deposit())) == [(24, 12), (18, 9), (30, 15)]
}

test "a tired part will do for a coach party or a club, but not for a film crew" {
  hung = [each(tv(power: 60), tv(tube: 99), tv(sweep: 60), tv(signal: 60))]
  expect is_met(booking(:coach, 1, 1), hung) and is_met(booking(:collectors(:orbit), 1, 1), hung)
  expect not is_met(booking(:film_crew, 1, 1), hung)
  expect is_met(booking(:film_crew, 1, 1), [tv(power: 59, tube: 59, sweep: 59, signal: 59)])
}

test "a club takes any model of its make, so long as it works" {
  kuros = booking(:collectors(:kuro), 2, 1)
  expect is_met(kuros, [tv(), tv(model: :studio), tv(model: :slate)])
  expect not is_met(kuros, [tv(model: :studio), tv(), tv(model: :slate)])
  expect not is_met(kuros, [tv(), tv(model: :studio), tv(model: :slate, sweep: 100)])
}

test "a block may be outside the bulbs, but may not be turned" {
  expect is_met(booking(:collectors(:kuro), 1, 3), split_rack(), frame: :rack)
  expect not is_met(booking(:collectors(:kuro), 3, 1), split_rack(), frame: :rack)
  expect is_met(booking(:coach, 2, 3), split_rack(), frame: :rack)
  expect not is_met(booking(:coach, 3, 2), split_rack(), frame: :rack)
}

test "an empty cell breaks a block" {
  expect is_met(booking(:coach, 3, 2), [tv(); 6]) and not is_met(booking(:coach, 3, 2), [tv(); 5])
  expect not is_met(booking(:coach, 1, 1), [])
}
