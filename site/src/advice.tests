import ./rules/fixtures { game_with, tv }
import ./rules/game { Job }
import ./rules/parts { Grade }

test "a new player is sent to the auction, and then to the bench" {
  var game = Game(1)
  expect next_step(game).starts_with("Two flickering sets")
  game.hold_show()
  expect next_step(game).starts_with("Bid on a lot")
  game.bid(2, :sure)
  expect next_step(game).starts_with("Sets are waiting")
}

test "weak signal stages are pointed out until they're all at the end" {
  var game = game_with([tv(signal: 70), tv(signal: 70), tv()])
  expect next_step(game)
    == "Orbit Pop #2 spoils the sets after it. Send it to the end of the cable."
  game.work(:splice(1, 2))
  expect next_step(game)
    == "Orbit Pop #1 spoils the sets after it. Move it down the cable, to just after Orbit Pop #3."
  game.work(:splice(0, 1))
  expect next_step(game).starts_with("Cars pay")
  game.work(:strip(2))
  expect next_step(game).starts_with("You have spares")
}

expect next_step(game_with([tv(); 6], cash: 50)).starts_with("The frame is full")
expect next_step(game_with([tv(); 6], cash: 49)).starts_with("Cars pay")

test "a tired stage isn't sent behind a dead one, and a dead one before it is pointed out" {
  working = game_with([tv(signal: 70), tv(), tv(signal: 100)])
  expect not next_step(working).contains("to the end")
  spoiled = game_with([tv(), tv(signal: 100), tv(signal: 70)])
  expect next_step(spoiled).starts_with("Orbit Pop #2 spoils")
}

// What a player would do on reading the advice, if that's about the cable.
fn splice_advised(game: Game) -> Job? {
  (subject, some(order)) = next_step(game).cut_text(" spoils ") else return none
  sets = game.wall.sets()
  set = sets.first_where(other => subject == words.set_name(game.stock, other))
    else panic("the advice names a set on the wall")
  if order.ends_with("to the end of the cable.") { return :splice(set, sets.size - 1) }
  position = sets.find_where(other => order.ends_with("after {words.set_name(game.stock, other)}."))
  :splice(set, position else panic("the advice says where to move it"))
}

fn cabled(stages: [Grade]) -> Game {
  sets = stages[..min(stages.size, 35)].map(stage => tv(signal: [0, 70, 100][Int(stage)]))
  game_with(sets, frame: :tower)
}

test "advice on the cable never worsens a screen, and ends at the best order" (
  stages: List<Grade>,
) {
  var game = cabled(stages)
  for _ in 0..stages.size {
    job = splice_advised(game) else break
    before = copy game
    game.work(job)
    expect game.takings().total() >= before.takings().total()
    for was in before.screens() {
      now = game.screens().first_where(screen => screen.set == was.set) else panic("it still hangs")
      expect not was.reception().beats(now.reception())
    }
  }

  // No order does better than a clean picture for every good stage, and a snowy one for one tired.
  chain = game.screens()
  good = chain.count(screen => screen.grades.signal == :good)
  tired = chain.count(screen => screen.grades.signal == :tired)
  expect splice_advised(game) is none
  expect chain.count(screen => screen.is_flawless()) == good
  expect chain.count(screen => screen.is_working()) == good + min(tired, 1)
}
