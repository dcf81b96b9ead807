import json
import ./fixtures { booking, game_with, offered, self_mending, spare, tv }

test "Undo refuses a game from before a bid, a new frame or a show" {
  var game = Game(1)
  game.hold_show()
  for move in [Move.bid(2, :low), :bid(2, :sure), :build, :show] {
    later = after(game, move)
    expect later != game and after(later, :undo(game)) == later
  }
}

test "Undo goes back over several jobs, even if a set was stripped" {
  game = game_with([tv(tube: 70)], floor: [tv()])
  later = after(after(game, :work(:strip(1))), :mend([0]))
  expect later.screens()[0].is_flawless() and after(later, :undo(game)) == game
}

test "Undo refuses a game in which a set is of another model" {
  game = after(game_with([tv(model: :pop)]), :work(:put_away(1)))
  other = json.decode<Game>(json.encode(game).replace(`[{"model":"pop"`, `[{"model":"comet"`))
  expect other.stock.cabinets[0].model == :comet
  expect after(game, :undo(other)) == game
}

test "Undo can't cancel a booking" {
  game = offered(booking(:coach, 3, 2))
  later = after(game, :accept(0))
  expect later.bookings.size == 1 and after(later, :undo(game)) == later
}

test "Undo takes back a tick, but not the morning's mending" {
  ticked = self_mending(tv(power: 58), [spare(:power, 10)])
  clear = after(ticked, :mend_each_morning(false))
  expect not clear.mends_each_morning and clear.stock == ticked.stock
  expect after(ticked, :undo(clear)) == clear and after(clear, :undo(ticked)) == ticked
  morning = after(ticked, :show)
  expect after(morning, :undo(ticked)) == morning
}
