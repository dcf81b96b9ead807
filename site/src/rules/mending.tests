import ./fixtures { game_with, tv }
import ./parts { Junk }

test "mending fits the least worn spare, and leaves good parts alone" {
  var game = game_with([tv(power: 70, tube: 50)], spares: [tv(power: 30), tv(power: 10)])
  expect can_mend(game.stock, 0)
  game.mend([0])
  expect game.stock.ids_in(:in_set(0)) == [1, 2, 3, 8]
  expect not can_mend(game.stock, 0)
}

test "the only spare goes to a dead socket before a tired one" {
  var game = game_with([tv(tube: 70), tv(tube: 100)], spares: [tv()])
  game.mend([0, 1])
  expect game.screens().map(screen => screen.grades.tube) == [:tired, :good]
}

test "mending the wall leaves no spare that would help, and never lowers the takings" (
  hung: List<Junk>,
  donors: List<Junk>,
) {
  var game = game_with(hung[..min(hung.size, 35)], spares: donors, frame: :tower)
  before = game.takings().total()
  game.mend(game.wall.sets())
  expect game.takings().total() >= before
  for id in game.stock.ids_in(:drawer) {
    spare = game.stock.parts[id]
    for set in game.wall.sets() {
      expect not (spare.fits(game.stock.cabinets[set].model)
        and spare.grade().beats(game.stock.grade(set, spare.kind)))
    }
  }
}
