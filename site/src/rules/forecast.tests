import ./bookings { Party }
import ./fixtures { booking, game_with, offered, self_mending, spare, split_rack, tv }

test "a stage that tires on the way wears out first, unless it's sent to the end of the cable" {
  crew = booking(:film_crew, 2, 2)
  expect outlook(offered(crew, signal: 53), crew) == :on_course
  var game = offered(crew, signal: 54)
  expect outlook(game, crew) == :wears_out
  game.work(:splice(0, 5))
  expect outlook(game, crew) == :on_course
}

test "a wall that wouldn't do tonight isn't ready" {
  game = game_with(split_rack(), frame: :rack, night: 5)
  night = each(5, 9)
  expect outlook(game, booking(:collectors(:kuro), 3, 1, night: night)) == :not_ready
  expect outlook(game, booking(:collectors(:kuro), 1, 3, night: night)) == :on_course
}

test "each part wears at its own make's rate, for each show before the booked one" {
  game = game_with([tv(model: :regent, tube: 88), tv(model: :slate, tube: 92)], night: 5)
  outlooks = [2, 1].map(
    width => [7, 8, 9].map(night => outlook(game, booking(:coach, width, 1, night: night)))
  )
  expect outlooks == [[:on_course, :wears_out, :wears_out], [:on_course, :on_course, :wears_out]]
}

test "a stage that will be replaced in time is on course only while the box is ticked" {
  crew = booking(:film_crew, 2, 2)
  var game = self_mending(tv(signal: 54), [spare(:signal, 10)])
  expect outlook(game, crew) == :on_course
  game.set_mends_each_morning(false)
  expect outlook(game, crew) == :wears_out
}

test "the forecast counts on no mending before tonight's show, and wears a spare once it's fitted" {
  game = self_mending(tv(signal: 100), [spare(:signal, 54)])
  outlooks = [5, 6, 7, 8].map(night => outlook(game, booking(:film_crew, 2, 2, night: night)))
  expect outlooks == [:not_ready, :on_course, :on_course, :not_ready]
}

test "a spare is counted on only once, and a live part that it frees is a spare too" {
  (first, later) = each((97, Outlook.wears_out), (58, Outlook.on_course))
  game = self_mending(tv(tube: first), [spare(:tube, 0)], last: tv(tube: 95))
  expect outlook(game, booking(:coach, 3, 2, night: 6)) == :on_course
  expect outlook(game, booking(:coach, 3, 2, night: 7)) == later
}

test "on made-up walls, only opening keeps just the bookings that were on course" (
  seed: Int,
  party: Party,
  is_ticked: Bool,
) {
  var game = fixtures.random_game(seed, party, is_ticked)
  booked = copy game.bookings[0]
  said = outlook(game, booked)
  game = only_open_until(game, booked)
  game.hold_show()
  expect (game.stars == 1) == (said == :on_course) and game.bookings == []
}
