import ./fixtures { game_with, tv }
import ./game { Game }

test "offers begin on night 3, and those that are left alone lapse at no cost" {
  var game = Game(1), counts = List<Int>()
  for _ in 1..=5 {
    counts.push(game.offers.size)
    game.hold_show()
  }

  expect counts == [0, 0, 2, 2, 2]
  expect game.cash == 40 + 5 * 11 and game.bookings == [] and game.stars == 0
}

test "offers go on after the finale" {
  var game = game_with([tv(); 35], frame: :tower, night: 20)
  game.hold_show()
  game.hold_show()
  expect game.finished_on == 20 and game.offers.size == 2
}

test "on every frame, offers vary in their party, make, night and shape" {
  frame = each(Frame.all)
  drawn = List.filled_by(100, seed => seed).flat_map(seed => on_morning(seed, 5, frame))
  expect drawn.all(offer => offer.fits(frame))
  expect Set.of(drawn.map(offer => offer.party)).size == 5
  expect Set.of(drawn.map(offer => offer.night)) == Set.of([7, 8, 9])
  expect Set.of(drawn.map(offer => (offer.width, offer.height))).size >= 6
}

test "a morning's two offers are from different parties" (seed: Int, later: u8, frame: Frame) {
  [first, second] = on_morning(seed, 3 + Int(later), frame) else panic("there are two offers")
  expect first.party != second.party
}
