// A game's state, what always holds of it, and the rules by which it changes.
import json { Json }
import ./auction { Bid, Lot }
import ./bookings { Booking, Stars, Visit, has_block, most_nights_ahead }
import ./mending
import ./offers
import ./parts { Junk }
import ./screens { Screen, is_perfect, works }
import ./stock { Cabinet, Place, Stock }
import ./stretch { Stretch }
import ./takings { Takings }
import ./wall { Cell, Mount, Wall, next_frame }

part game/jobs, game/tonight

const starting_cash = 40

// The sets that aren't on the wall are on the floor. `night` is the show that's coming next.
pub type Game {
  pub readonly stock: Stock,
  pub readonly wall: Wall,
  pub readonly lots: List<Lot>,
  pub readonly cash: Int,
  pub readonly night: Int,
  pub readonly finished_on: Int? = none,
  pub readonly offers: List<Booking> = [],
  pub readonly bookings: List<Booking> = [],
  pub readonly stars: Stars = 0,
  pub readonly mends_each_morning: Bool = false,
  seed: Int,
}
  claim @cash >= 0
  claim every mount in @wall.mounts { @stock.has_set(mount.set) }
  // No booking outlives its night, or shares it with another.
  claim every offer in @offers { is_ahead(offer, @night) and offer.fits(@wall.frame) }
  claim every booking in @bookings { is_ahead(booking, @night) and booking.fits(@wall.frame) }
  // allow(slow-guard): There are at most five bookings.
  claim every i, a in @bookings {
    every j, b in @bookings { i == j or a.night != b.night }
  }
  // These cover every method, including any that's added later. No part is lost, and only a show
  // wears one.
  claim every method except [hold_show] {
    every id, part in old @stock.parts { @stock.parts.get(id) == part }
  }
  // Only an auction brings parts, and only a show brings cash or a new day.
  claim every method except [bid] { @stock.parts.size == old @stock.parts.size }
  claim every method except [hold_show] { @cash <= old @cash and @night == old @night }
  // Only a show settles a booking or changes the stars, and there's no canceling.
  claim every method except [hold_show] { @stars == old @stars }
  claim every method except [hold_show, accept] {
    @bookings == old @bookings and @offers == old @offers
  }
  // The box stays as the player left it.
  claim every method except [set_mends_each_morning] {
    @mends_each_morning == old @mends_each_morning
  }

pub Game is Json

fn is_ahead(booking: Booking, tonight: Int) -> Bool {
  tonight <= booking.night and i128(booking.night) - tonight <= most_nights_ahead
}

// Both of the first sets have a tired power supply, which is what makes them flicker.
pub fn Game.new(seed: Int) -> Game {
  claim result.stars == 0 and result.bookings == [] and result.offers == []
  claim not result.mends_each_morning

  var stock = Stock(), wall = Wall()
  left = stock.receive(Junk { model: :regent, power: 64, tube: 20, sweep: 32, signal: 12 })
  right = stock.receive(Junk { model: :comet, power: 70, tube: 30, sweep: 15, signal: 24 })
  wall.hang(left, Cell { column: 0, row: 0 })
  wall.hang(right, Cell { column: 1, row: 0 })
  Game { stock, wall, lots: auction.lots(seed, 1, :crates), cash: starting_cash, night: 1, seed }
}

pub fn Game.screens(self) -> List<Screen> {
  // The screens that the page draws are the ones that are paid for.
  claim result.size == @wall.mounts.size
  claim every at, screen in result {
    Mount { set: screen.set, cell: screen.cell } == @wall.mounts[at]
      and screen.is_working() == works(@stock, @wall, at)
      and screen.is_flawless() == is_perfect(@stock, @wall, at)
  } by {
    screens.a_screen_is_judged_by_its_parts(@stock, @wall, at)
  }

  screens.survey(@stock, @wall)
}

pub fn Game.booking_on(self, night: Int) -> Booking? {
  claim if result is some(found) { @bookings.has(found) and found.night == night }
  claim every booking in @bookings {
    if booking.night == night { result == booking }
  }

  @bookings.first_where(booking => booking.night == night)
}

pub fn Game.floor(self) -> List<Int> {
  // No set is out of reach: each one that isn't stripped or hung is listed, once.
  claim result
    == range_list(0, @stock.cabinets.size).filter(set => @stock.has_set(set) and not @wall.has(set))

  var sets = List<Int>()
  for set in 0..@stock.cabinets.size {
    if @stock.has_set(set) and not @wall.has(set) { sets.push(set) }
  }

  sets
}

// Whether this differs from another game only in where things are, and in "Mend each morning".
pub fn Game.is_rearranged(self, other: Game) -> Bool {
  // This covers the seed, and any field that's added later.
  claim if result {
    other == Game {
      ..self,
      stock: other.stock,
      wall: other.wall,
      mends_each_morning: other.mends_each_morning,
    }
  }

  @stock.parts == other.stock.parts
    and @stock.models() == other.stock.models()
    and @wall.frame == other.wall.frame
    and @lots == other.lots
    and @cash == other.cash
    and @night == other.night
    and @finished_on == other.finished_on
    and @offers == other.offers
    and @bookings == other.bookings
    and @stars == other.stars
    and @seed == other.seed
}

pub fn Game.mend(edit self, sets: [Int]) {
  claim @is_rearranged(old self)
  claim identical(self, Game { ..old self, stock: mending.mended(old @stock, sets) })

  mending.mend(edit @stock, sets)
}

pub fn Game.set_mends_each_morning(edit self, is_ticked: Bool) {
  claim identical(self, Game { ..old self, mends_each_morning: is_ticked })

  @mends_each_morning = is_ticked
}

pub fn Game.can_bid(self, index: Int, bid: Bid) -> Bool {
  claim result
    == (0 <= index < @lots.size
      and @lots[index].outcome == :open
      and @lots[index].price(bid) <= @cash)

  @lots.get(index) is some(lot) and lot.outcome == :open and lot.price(bid) <= @cash
}

pub fn Game.bid(edit self, index: Int, bid: Bid) {
  spec wins = (old self).can_bid(index, bid) and (old @lots)[index].is_won_by(bid)
  claim @cash == old @cash - if wins { (old @lots)[index].price(bid) } else { 0 }

  // A won lot delivers the sets that it showed, part for part, and nothing else arrives.
  claim if wins {
    @stock.has_gained((old @lots)[index].sets, old @stock)
  } else {
    @stock == old @stock
  }

  // A bid leaves the wall, the parts that you had and the other lots as they were.
  claim @stock.has_kept(old @stock)
  claim identical(self, Game { ..old self, stock: @stock, lots: @lots, cash: @cash })
  claim @lots.size == old @lots.size
  claim every i, lot in old @lots {
    is_settled = i == index and (old self).can_bid(index, bid)
    @lots[i]
      == if is_settled {
        Lot { ..lot, outcome: if wins { :won } else { :lost } }
      } else {
        lot
      }
  }

  // A lot can't be bought twice, or tried again after it's lost.
  claim if old @can_bid(index, bid) {
    every again: Bid { not @can_bid(index, again) }
  }

  if not @can_bid(index, bid) { return }
  if not @lots[index].is_won_by(bid) {
    @lots[index].outcome = :lost
    return
  }

  @cash -= @lots[index].price(bid)
  @lots[index].outcome = :won
  @stock.receive_all(@lots[index].sets)
}

pub type Refusal = night_is_booked | cash_is_short

// Why an offer can't be accepted, or none if it can.
pub fn Game.refusal(self, offer: Booking) -> Refusal? {
  spec is_booked = any booking in @bookings { booking.night == offer.night }
  claim (result == :night_is_booked) == is_booked
  claim (result == :cash_is_short) == (not is_booked and 2 * @cash < offer.fee())

  if @booking_on(offer.night) is not none { return :night_is_booked }
  if @cash < offer.deposit() { :cash_is_short } else { none }
}

pub fn Game.accept(edit self, index: Int) {
  claim identical(self, Game { ..old self, offers: @offers, bookings: @bookings, cash: @cash })
  claim if (old @offers).get(index) is some(offer) and (old self).refusal(offer) is none {
    @bookings == old @bookings + [offer]
      and @offers == (old @offers)[..index] + (old @offers)[index + 1..]
      and 2 * (old @cash - @cash) == offer.fee()
  } else {
    identical(self, old self)
  }

  if not (0 <= index < @offers.size) or @refusal(@offers[index]) is not none { return }
  accepted = @offers.remove(index)
  @cash -= accepted.deposit()
  @bookings.push(accepted)
}

pub fn Game.can_build(self) -> Bool {
  next_frame(@wall.frame) is some(next) and next.price <= @cash
}

pub fn Game.build(edit self) {
  claim identical(self, Game { ..old self, wall: @wall, cash: @cash })
  claim @wall.mounts == old @wall.mounts

  // The next frame is built whenever it can be paid for, and costs just its price.
  claim if next_frame(old @wall.frame) is some(next) and next.price <= old @cash {
    @wall.frame == next and @cash == old @cash - next.price
  } else {
    identical(self, old self)
  }

  // Nobody pays for a frame that's no larger, or that draws no more cars.
  claim if @cash != old @cash {
    was = old @wall.frame
    @wall.frame.columns * @wall.frame.rows > was.columns * was.rows and @wall.frame.cars > was.cars
  }

  if not @can_build() { return }
  @wall.enlarge()
  @cash -= @wall.frame.price
}

// The visitors pay for the wall as it was when the show began, and only then do its parts wear.
// Any mending comes after that, so a spare isn't worn by the show that it's fitted after.
pub fn Game.hold_show(edit self) {
  claim @cash == old @cash + (old self).takings().total()
  claim @wall == old @wall
  claim @mends_each_morning or @stock.places == old @stock.places
  claim @stock.cabinets == old @stock.cabinets and @night == old @night + 1 and @seed == old @seed
  claim every id, part in old @stock.parts {
    is_on_wall = any mount in @wall.mounts { (old @stock.places)[id] == :in_set(mount.set) }
    @stock.parts[id] == if is_on_wall { part.worn() } else { part }
  }

  claim @lots == auction.lots(@seed, @night, @wall.frame)
  claim @offers == offers.on_morning(@seed, @night, @wall.frame)

  // A show settles its own night's booking, and no other.
  claim @bookings == (old @bookings).filter(booking => booking.night != old @night)
  claim @stars == match (old self).booking_on(old @night) {
    some(booking) if has_block(booking, old @stock, @wall) => min(old @stars + 1, 5)
    some(_) => max(old @stars - 2, 0)
    none => old @stars
  }

  // The first show with all 35 screens finishes the game, and it then stays finished.
  spec is_first_whole = (old @finished_on) is none and (old self).takings().admission() == 35
  claim @finished_on == if is_first_whole { some(old @night) } else { old @finished_on }

  earned = @takings()
  is_whole_tower = @wall.frame == :tower and earned.admission() == @wall.frame.cells().size
  if is_whole_tower and @finished_on is none { @finished_on = @night }
  @cash += earned.total()
  if earned.visit is some(visit) { @stars = visit.stars_after(@stars) }
  tonight = @night
  @bookings.retain(booking => booking.night != tonight)
  @stock.run_for_a_night(@wall.sets())
  if @mends_each_morning { mending.mend(edit @stock, @wall.sets()) }
  @night += 1
  @lots = auction.lots(@seed, @night, @wall.frame)
  @offers = offers.on_morning(@seed, @night, @wall.frame)
}
