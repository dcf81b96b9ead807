import ./rules/fixtures { game_with, tv }

test "a new player is sent to the auction, and then to the bench" {
  var game = Game(1)
  expect next_step(game).starts_with("Two flickering sets")
  game.hold_show()
  expect next_step(game).starts_with("Bid on a lot")
  game.bid(2, :sure)
  expect next_step(game).starts_with("Sets are waiting")
}

test "weak signal stages are pointed out until they're all at the end" {
  var game = game_with([tv(signal: 70), tv(signal: 70), tv()])
  expect next_step(game).starts_with("Orbit Pop #1 spoils")
  game.work(:splice(0, 2))
  expect next_step(game).starts_with("Orbit Pop #2 spoils")
  game.work(:splice(1, 2))
  expect next_step(game).starts_with("Cars pay")
  game.work(:strip(2))
  expect next_step(game).starts_with("You have spares")
}

expect next_step(game_with([tv(); 6], cash: 50)).starts_with("The frame is full")
expect next_step(game_with([tv(); 6], cash: 49)).starts_with("Cars pay")

test "a tired stage isn't sent behind a dead one, and a dead one before it is pointed out" {
  working = game_with([tv(signal: 70), tv(), tv(signal: 100)])
  expect not next_step(working).contains("to the end")
  spoiled = game_with([tv(), tv(signal: 100), tv(signal: 70)])
  expect next_step(spoiled).starts_with("Orbit Pop #2 spoils")
}
