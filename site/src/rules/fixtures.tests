// Games that are set up by hand, for the tests of the rules and of the page.
import json
import random
import ./auction { Lot }
import ./bookings { Booking, Party, Stars }
import ./game { Game }
import ./parts { Junk, Kind, Model, Wear }
import ./stock { Stock }
import ./wall { Frame, Wall }

pub fn tv(
  model: Model = :pop,
  power: Wear = 0,
  tube: Wear = 0,
  sweep: Wear = 0,
  signal: Wear = 0,
) -> Junk {
  Junk { model, power, tube, sweep, signal }
}

// The `hung` sets fill the frame from its bottom left, and are cabled in that order. The sets on
// the `floor` are numbered next, and then the `spares`, which are stripped for their parts. Only
// its own module can build a Game, so this one is read from a save.
pub fn game_with(
  hung: [Junk],
  floor: [Junk] = [],
  spares: [Junk] = [],
  frame: Frame = :crates,
  cash: Int = 0,
  lots: List<Lot> = [],
  night: Int = 1,
  offers: List<Booking> = [],
  bookings: List<Booking> = [],
  stars: Stars = 0,
  mends_each_morning: Bool = false,
) -> Game {
  var stock = Stock(), wall = Wall()
  while wall.frame != frame { wall.enlarge() }
  for i, junk in hung { wall.hang(stock.receive(junk), frame.cells()[i]) }
  stock.receive_all(floor)
  for junk in spares {
    set = stock.receive(junk)
    stock.strip(set)
  }

  save = json.fill(
    `{"stock": ?, "wall": ?, "lots": ?, "cash": ?, "night": ?, "seed": 1, "offers": ?, "bookings": ?, "stars": ?}`,
    stock,
    wall,
    lots,
    cash,
    night,
    offers,
    bookings,
    stars,
  )
  var game = json.try_decode<Game>(save) else panic("the fixture isn't a valid save")
  game.set_mends_each_morning(mends_each_morning)
  game
}

pub fn booking(party: Party, width: Int, height: Int, night: Int = 7) -> Booking {
  Booking { party, night, width, height }
}

// A 4 × 3 wall whose third column has dead tubes, and whose fourth is Kuro Slates.
pub fn split_rack() -> List<Junk> {
  List.filled_by(12, i => [tv(), tv(), tv(tube: 100), tv(model: :slate)][i % 4])
}

// Six sets on the morning of night 5, with $20 and one offer. `signal` is the first set's wear.
pub fn offered(offer: Booking, signal: Wear = 0, stars: Stars = 0) -> Game {
  hung = List.filled_by(6, i => tv(signal: if i == 0 { signal } else { 0 }))
  game_with(hung, cash: 20, night: 5, offers: [offer], stars: stars)
}

// Six sets, of which the first has a tired tube.
pub fn one_green_of_six() -> List<Junk> { [tv(tube: 70)] + List.filled(5, tv()) }

// The morning of night 5, with one star, and a film crew's booking for tonight that will be missed.
pub fn about_to_miss() -> Game {
  game_with(one_green_of_six(), night: 5, bookings: [booking(:film_crew, 3, 2, night: 5)], stars: 1)
}

// A Pop that leaves just this one spare when it's stripped.
pub fn spare(kind: Kind, wear: Wear) -> Junk {
  worn = Kind.all.map(other => if other == kind { wear } else { Wear(100) })
  tv(power: worn[0], tube: worn[1], sweep: worn[2], signal: worn[3])
}

// Six sets on the morning of night 5, with $0 and the box ticked. The first set's parts are 0 to 3
// and the last's are 20 to 23.
pub fn self_mending(
  first: Junk,
  spares: [Junk],
  last: Junk = tv(),
  floor: [Junk] = [],
  bookings: List<Booking> = [],
) -> Game {
  hung = [first, tv(), tv(), tv(), tv(), last]
  game_with(
    hung,
    floor: floor,
    spares: spares,
    night: 5,
    bookings: bookings,
    mends_each_morning: true,
  )
}

// The first set's power supply will tire tonight, and there are two spares for it.
pub fn tiring_supply() -> Game {
  self_mending(tv(power: 58), [spare(:power, 30), spare(:power, 10)])
}

// The morning of night 5, with the box ticked and one new power supply in the drawers.
pub fn with_one_supply(hung: [Junk], bookings: List<Booking>, floor: [Junk] = []) -> Game {
  spares = [spare(:power, 0)]
  game_with(
    hung,
    floor: floor,
    spares: spares,
    night: 5,
    bookings: bookings,
    mends_each_morning: true,
  )
}

// A well-worn 4 × 3 wall with a shuffled cable and a part pulled, and one booking by this party.
// Its drawers have a few spares, of any wear.
pub fn random_game(seed: Int, party: Party, is_ticked: Bool) -> Game {
  var rng = random.new(seed), hung = List<Junk>()
  for _ in 0..rng.between(8, 12) {
    var wear = List<Wear>()
    for _ in 0..4 {
      wear.push(if rng.chance(0.12) { min(50 + rng.below(60), 100) } else { 0 })
    }

    model = Model.all[rng.below(Model.all.size)]
    hung.push(Junk { model, power: wear[0], tube: wear[1], sweep: wear[2], signal: wear[3] })
  }

  (width, height) = (rng.between(1, 3), rng.between(1, 2))
  booked = booking(party, width, height, night: rng.between(5, 9))
  var donors = List<Junk>()
  for _ in 0..rng.below(4) {
    wear = Wear(rng.below(100))
    model = Model.all[rng.below(Model.all.size)]
    donors.push(Junk { model, power: wear, tube: wear, sweep: wear, signal: wear })
  }

  var game = game_with(
    hung,
    spares: donors,
    frame: :rack,
    night: 5,
    bookings: [booked],
    mends_each_morning: is_ticked,
  )
  for set in 0..hung.size { game.work(:splice(set, rng.below(hung.size))) }
  game.work(:put_away(rng.below(4 * hung.size)))
  game
}
