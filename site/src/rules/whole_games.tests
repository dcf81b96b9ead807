// A scripted player plays whole games, to check the game's balance.
import ./chores { best_free_cell }
import ./game { Game }
import ./parts { Kind }

fn works_alone(game: Game, set: Int) -> Bool {
  game.stock.grade(set, :signal) == :good
    and Kind.all.all(kind => game.stock.grade(set, kind) != :dead)
}

// A plain way to play a day: buy what's needed, hang what works, and strip the rest.
fn work_a_day(edit game: Game) {
  is_full = game.wall.mounts.size == game.wall.frame.cells().size
  if is_full { game.build() }
  if game.takings().admission() < game.wall.frame.cells().size {
    for index in reverse 0..3 { game.bid(index, :sure) }
  }

  game.mend(game.wall.sets())
  for set in game.wall.sets() {
    if not works_alone(game, set) { game.work(:take_down(set)) }
  }

  for set in game.floor() {
    game.mend([set])
    if works_alone(game, set) and best_free_cell(game) is some(cell) {
      game.work(:hang(set, cell))
    } else {
      game.work(:strip(set))
    }
  }

  game.mend(game.wall.sets())
}

fn play_a_day(edit game: Game) {
  work_a_day(edit game)
  game.hold_show()
}

test "plain play outgrows the wear, and finishes the tower in two to six weeks" {
  var game = Game(each(0..20))
  while game.finished_on is none and game.night <= 42 { play_a_day(edit game) }
  expect game.finished_on is some(night) and night >= 14
}

// These figures are from the last version that had no bookings.
test "plain play that accepts nothing gets the lots and takings that it did before bookings" {
  (seed, night, cash, sets, wear) = each(
    (0, 23, 336, 88, 18_911),
    (1, 22, 414, 76, 17_356),
    (2, 18, 418, 67, 14_821),
    (3, 24, 597, 90, 20_533),
    (4, 23, 454, 85, 18_914),
  )

  var game = Game(seed)
  while game.night < night { play_a_day(edit game) }
  expect game.cash == cash and game.stars == 0 and game.finished_on == night - 1
  expect game.stock.cabinets.size == sets and game.stock.parts.sum(part => part.wear) == wear
}

fn accept_blindly(edit game: Game) {
  for index in reverse 0..game.offers.size { game.accept(index) }
}

test "plain play that accepts blindly keeps from a third to two thirds of its bookings" {
  set_time_limit(120s)
  accepts_before_buying = each(false, true)
  var kept = 0, settled = 0
  for seed in 0..20 {
    var game = Game(seed)
    while game.finished_on is none and game.night <= 42 {
      if accepts_before_buying { accept_blindly(edit game) }
      work_a_day(edit game)
      accept_blindly(edit game)
      if game.takings().visit is some(visit) {
        settled += 1
        if visit.is_kept { kept += 1 }
      }

      game.hold_show()
    }
  }

  expect settled > 100 and settled <= 3 * kept <= 2 * settled
}
