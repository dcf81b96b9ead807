import ./bookings { Party }
import ./fixtures { booking, game_with, offered, split_rack, tv }

test "a stage that tires on the way wears out first, unless it's sent to the end of the cable" {
  crew = booking(:film_crew, 2, 2)
  expect outlook(offered(crew, signal: 53), crew) == :on_course
  var game = offered(crew, signal: 54)
  expect outlook(game, crew) == :wears_out
  game.work(:splice(0, 5))
  expect outlook(game, crew) == :on_course
}

test "a wall that wouldn't do tonight isn't ready" {
  game = game_with(split_rack(), frame: :rack, night: 5)
  night = each(5, 9)
  expect outlook(game, booking(:collectors(:kuro), 3, 1, night: night)) == :not_ready
  expect outlook(game, booking(:collectors(:kuro), 1, 3, night: night)) == :on_course
}

test "each part wears at its own make's rate, for each show before the booked one" {
  game = game_with([tv(model: :regent, tube: 88), tv(model: :slate, tube: 92)], night: 5)
  outlooks = [2, 1].map(
    width => [7, 8, 9].map(night => outlook(game, booking(:coach, width, 1, night: night)))
  )
  expect outlooks == [[:on_course, :wears_out, :wears_out], [:on_course, :on_course, :wears_out]]
}

test "on made-up walls, only opening keeps just the bookings that were on course" (
  seed: Int,
  party: Party,
) {
  var game = fixtures.random_game(seed, party)
  booked = copy game.bookings[0]
  said = outlook(game, booked)
  game = only_open_until(game, booked)
  game.hold_show()
  expect (game.stars == 1) == (said == :on_course) and game.bookings == []
}
