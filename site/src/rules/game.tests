import ./fixtures {
  booking, game_with, offered, self_mending, spare, split_rack, tiring_supply, tv,
}
import ./parts { Kind }

test "a game starts with two flickering sets, which both work" {
  game = Game(1)
  expect game.screens().map(screen => screen.grades.power) == [:tired, :tired]
  expect game.takings().total() == 4 * 2 + 3
}

test "a won lot is paid for once, and its sets arrive on the floor" {
  var game = Game(1)
  price = game.lots[2].price(:sure)
  game.bid(2, :sure)
  game.bid(2, :sure)
  expect game.cash == 40 - price and game.floor() == [2, 3]
}

test "a lost lot costs nothing, and can't be tried again" {
  var game = Game(1)
  game.lots[2].rival_percent = 100
  game.bid(2, :fair)
  game.bid(2, :sure)
  expect game.cash == 40 and game.floor() == [] and game.lots[2].outcome == :lost
}

test "a frame is built only when it can be paid for" {
  var game = Game(1)
  game.build()
  expect game.wall.frame == :crates
  game.hold_show()
  game.build()
  expect game.wall.frame == :rack and game.cash == 40 + 11 - 50
}

test "a stripped set leaves the wall, and can't be hung again" {
  var game = Game(1)
  game.work(:strip(0))
  game.work(:hang(0, Cell { column: 0, row: 0 }))
  expect game.wall.sets() == [1] and game.floor() == []
}

test "a game reads back as it was saved, after any jobs" (seed: Int, jobs: List<Job>) {
  var game = Game(seed)
  game.bid(2, :sure)
  for job in jobs { game.work(job) }
  game.hold_show()
  expect json.try_decode<Game>(json.encode(game)) == game
}

test "a save that puts two parts in one socket isn't read" {
  saved = json.encode(Game(1))
  expect json.try_decode<Game>(saved) is not none
  expect json.try_decode<Game>(saved.replace(`"kind":"tube"`, `"kind":"power"`)) is none
}

test "a save that breaks any other rule about places, cells or cash isn't read" {
  (sound, broken) = each(
    (`"cash":40`, `"cash":-1`),
    (`"wear":64`, `"wear":101`),
    (`"column":1`, `"column":0`),
    (`"column":1`, `"column":3`),
    (`"set":1`, `"set":0`),
    (`"set":1`, `"set":2`),
    (`"is_stripped":false`, `"is_stripped":true`),
    (`"kind":"tube","model":"regent"`, `"kind":"tube","model":"parlor"`),
    (`"places":[`, `"places":["drawer",`),
  )

  saved = json.encode(Game(1))
  expect saved.contains(sound)
  expect json.try_decode<Game>(saved.replace(sound, broken)) is none
}

test "the game is finished by the whole tower, and not by 34 screens or a smaller frame" {
  var sets = List.filled(35, tv())
  sets[34].signal = 100
  var game = game_with(sets, floor: [tv()], frame: :tower), small = game_with([tv(); 6])
  game.hold_show()
  small.hold_show()
  expect game.finished_on is none and small.finished_on is none
  game.work(:hang(35, Cell { column: 4, row: 6 }))
  game.hold_show()
  game.hold_show()
  expect game.finished_on == 2
}

// The cash on each of the next three mornings.
fn open_three_nights(edit game: Game) -> List<Int> {
  var mornings = List<Int>()
  for _ in 0..3 {
    game.hold_show()
    mornings.push(game.cash)
  }

  mornings
}

test "a kept booking pays its fee and deposit once, and its star brings a car from the next night" {
  var game = offered(booking(:coach, 3, 2))
  game.accept(0)
  game.accept(0)
  expect game.cash == 8 and game.offers == [] and game.bookings == [booking(:coach, 3, 2)]
  expect open_three_nights(edit game) == [41, 74, 143]
  expect game.stars == 1 and game.bookings == []
  expect game.takings().cars == 5 and game.takings().total() == 39
}

test "a missed booking loses its deposit and two stars, but never goes below none" {
  (stars, mornings, left) =
    each((0, [41, 74, 101], 0), (1, [47, 86, 119], 0), (3, [59, 110, 155], 1))
  var game = offered(booking(:film_crew, 2, 2), signal: 54, stars: stars)
  game.accept(0)
  expect open_three_nights(edit game) == mornings
  expect game.stars == left and game.takings().cars == 4 + left and game.bookings == []
}

test "a booking is judged before its own show's wear" {
  var game = offered(booking(:film_crew, 2, 2), signal: 53)
  game.accept(0)
  expect open_three_nights(edit game) == [41, 74, 143]
  expect game.stars == 1 and game.stock.grade(0, :signal) == :tired
}

test "a club's block is kept outside the bulbs, and missed if it would have to be turned" {
  (width, height, cash, stars) = each((1, 3, 87, 1), (3, 1, 42, 0))
  club = booking(:collectors(:kuro), width, height, night: 5)
  var game = game_with(split_rack(), frame: :rack, night: 5, bookings: [club])
  expect game.takings().stretch == Stretch { right: 2, top: 3 }
  game.hold_show()
  expect game.cash == cash and game.stars == stars
}

test "five stars bring thirteen cars to the tower, and are the most there are" {
  coach = booking(:coach, 5, 7, night: 5)
  var game = game_with([tv(); 35], frame: :tower, night: 5, bookings: [coach], stars: 5)
  expect game.takings().cars == 13 and game.takings().visit?.payment() == 210
  game.hold_show()
  expect game.cash == 703 and game.stars == 5 and game.finished_on == 5
}

test "an offer is refused if cash is short of its deposit" {
  coach = booking(:coach, 3, 2)
  poor = game_with([], cash: 11, night: 5, offers: [coach])
  var game = copy poor
  game.accept(0)
  expect game == poor and game.refusal(coach) == :cash_is_short
  game = game_with([], cash: 12, night: 5, offers: [coach])
  game.accept(0)
  expect game.cash == 0 and game.bookings == [coach]
}

test "an offer is refused if its night is booked, and not if another night is" {
  offers = [booking(:film_crew, 1, 1), booking(:film_crew, 1, 1, night: 8)]
  booked = game_with([], cash: 100, night: 5, offers: offers, bookings: [booking(:coach, 3, 2)])
  var game = copy booked
  game.accept(0)
  expect game == booked and game.refusal(offers[0]) == :night_is_booked
  game.accept(1)
  expect game.cash == 97 and game.bookings.map(one => one.night) == [7, 8]
}

test "a save that breaks a rule about bookings or stars isn't read" {
  (sound, broken) = each(
    (`"stars":5`, `"stars":6`),
    (`"stars":5`, `"stars":-1`),
    (`"night":7`, `"night":4`),
    (`"night":7`, `"night":10`),
    (`"night":7`, `"night":8`),
    (`"night":9`, `"night":4`),
    (`"width":3`, `"width":4`),
    (`"width":3`, `"width":0`),
    (`"height":2`, `"height":3`),
  )

  booked = [booking(:coach, 3, 1), booking(:collectors(:kuro), 1, 1, night: 8)]
  game = game_with(
    [],
    night: 5,
    offers: [booking(:film_crew, 1, 2, night: 9)],
    bookings: booked,
    stars: 5,
  )
  saved = json.encode(game)
  expect saved.contains(sound) and json.try_decode<Game>(saved) == game
  expect json.try_decode<Game>(saved.replace(sound, broken)) is none
}

fn wear_in(game: Game, place: Place) -> List<Int> {
  game.stock.ids_in(place).map(id => Int(game.stock.parts[id].wear))
}

fn wear_of(game: Game, set: Int, kind: Kind) -> Int? {
  game.stock.parts[try game.stock.fitted(set, kind)].wear
}

test "a show ends by fitting the least worn spare, unworn, and only if the box is ticked" {
  (is_ticked, supply, drawers, tonight) = each((true, 10, [61, 30], 33), (false, 61, [30, 10], 32))
  var game = tiring_supply()
  game.set_mends_each_morning(is_ticked)
  places = copy game.stock.places
  game.hold_show()
  expect game.cash == 33 and game.takings().total() == tonight
  expect wear_of(game, 0, :power) == supply and wear_in(game, :drawer) == drawers
  expect is_ticked or game.stock.places == places
}

test "the morning's one spare goes to the tube that died, and not to the one that tired" {
  var game = self_mending(tv(tube: 58), [spare(:tube, 20)], last: tv(tube: 98))
  game.hold_show()
  expect game.cash == 32 and wear_of(game, 5, :tube) == 20 and wear_of(game, 0, :tube) == 61
  expect game.stock.places[21] == :scrap_bin and wear_in(game, :drawer) == []
}

test "the morning's one spare goes to the earlier set on the cable" {
  var game = self_mending(tv(tube: 58), [spare(:tube, 20)], last: tv(tube: 59))
  game.work(:splice(5, 0))
  game.hold_show()
  expect wear_of(game, 5, :tube) == 20 and wear_of(game, 0, :tube) == 61
}

test "the morning's mending leaves a good part alone, and a set on the floor" {
  var game =
    self_mending(tv(sweep: 50), [spare(:sweep, 0), spare(:tube, 0)], floor: [tv(tube: 100)])
  places = copy game.stock.places
  game.hold_show()
  expect game.stock.places == places and wear_in(game, :drawer) == [0, 0]
}

test "a spare that tires in its turn isn't swapped back for the part that it replaced" {
  var game = self_mending(tv(signal: 58), [spare(:signal, 57)])
  game.hold_show()
  expect game.cash == 33 and wear_of(game, 0, :signal) == 57
  game.hold_show()
  expect game.cash == 66 and wear_of(game, 0, :signal) == 60 and wear_in(game, :drawer) == [61]
  expect game.takings().total() == 27
}

test "the morning's mending is too late for the night's booking" {
  coach = booking(:coach, 3, 2, night: 5)
  var game = self_mending(tv(tube: 100), [spare(:tube, 0)], bookings: [coach])
  game.hold_show()
  expect game.cash == 24 and game.stars == 0 and game.takings().total() == 33
}

// README.md's first day has to work whichever lots a first visit draws.
test "the first morning's barn find is two sets, and a sure bid on it is affordable" (seed: Int) {
  game = Game(seed)
  expect game.lots[2].seller == :barn and game.lots[2].sets.size == 2 and game.can_bid(2, :sure)
}
