// A whole game, and every move that a player can make in it.
import json { Json }
import ./auction { Bid, Lot }
import ./parts { Junk }
import ./screens { Screen }
import ./stock { Stock }
import ./takings { Takings }
import ./wall { Cell, Wall, next_frame }

const starting_cash = 40

// The sets that aren't on the wall are on the floor. `night` is the show that's coming next.
pub type Game {
  pub readonly stock: Stock,
  pub readonly wall: Wall,
  pub readonly lots: List<Lot>,
  pub readonly cash: Int,
  pub readonly night: Int,
  pub readonly finished_on: Int? = none,
  seed: Int,
}
  claim @cash >= 0
  claim every mount in @wall.mounts { @stock.has_set(mount.set) }

pub Game is Json

// Both of the first sets have a tired power supply, which is what makes them flicker.
pub fn Game.new(seed: Int) -> Game {
  var stock = Stock(), wall = Wall()
  left = stock.receive(Junk { model: :regent, power: 64, tube: 20, sweep: 32, signal: 12 })
  right = stock.receive(Junk { model: :comet, power: 70, tube: 30, sweep: 15, signal: 24 })
  wall.hang(left, Cell { column: 0, row: 0 })
  wall.hang(right, Cell { column: 1, row: 0 })
  Game { stock, wall, lots: auction.lots(seed, 1, :crates), cash: starting_cash, night: 1, seed }
}

pub fn Game.screens(self) -> List<Screen> { screens.survey(@stock, @wall) }

pub fn Game.takings(self) -> Takings {
  claim result == takings.count(@wall.frame, screens.survey(@stock, @wall))

  takings.count(@wall.frame, @screens())
}

pub fn Game.floor(self) -> List<Int> {
  var sets = List<Int>()
  for set in 0..@stock.cabinets.size {
    if @stock.has_set(set) and not @wall.has(set) { sets.push(set) }
  }

  sets
}

// Work in the yard, which moves things about and costs nothing.
pub type Job =
  | fit(part: Int, set: Int)
  | put_away(part: Int)
  | scrap(part: Int)
  | strip(set: Int)
  | hang(set: Int, cell: Cell)
  | take_down(set: Int)
  | splice(set: Int, position: Int)

// A job that can't be done changes nothing.
pub fn Game.work(edit self, job: Job) {
  // No job makes a part, loses one or changes its wear.
  claim @stock.parts == old @stock.parts
  claim identical(self, Game { ..old self, stock: @stock, wall: @wall })

  match job {
    :fit(part, set) => @stock.fit(part, set)
    :put_away(part) => @stock.put_away(part)
    :scrap(part) => @stock.scrap(part)
    :strip(set) => {
      @wall.take_down(set)
      @stock.strip(set)
    }
    :hang(set, cell) => if @stock.has_set(set) { @wall.hang(set, cell) }
    :take_down(set) => @wall.take_down(set)
    :splice(set, position) => @wall.splice(set, position)
  }
}

pub fn Game.can_bid(self, index: Int, bid: Bid) -> Bool {
  claim result
    == (0 <= index < @lots.size
      and @lots[index].outcome == :open
      and @lots[index].price(bid) <= @cash)

  @lots.get(index) is some(lot) and lot.outcome == :open and lot.price(bid) <= @cash
}

pub fn Game.bid(edit self, index: Int, bid: Bid) {
  spec wins = (old self).can_bid(index, bid) and (old @lots)[index].is_won_by(bid)
  claim @cash == old @cash - if wins { (old @lots)[index].price(bid) } else { 0 }

  // A won lot delivers the sets that it showed, part for part, and nothing else arrives.
  claim if wins {
    @stock.has_gained((old @lots)[index].sets, old @stock)
  } else {
    @stock == old @stock
  }

  // A bid leaves the wall, the parts that you had and the other lots as they were.
  claim @stock.has_kept(old @stock)
  claim identical(self, Game { ..old self, stock: @stock, lots: @lots, cash: @cash })
  claim @lots.size == old @lots.size
  claim every i, lot in old @lots {
    is_settled = i == index and (old self).can_bid(index, bid)
    @lots[i]
      == if is_settled {
        Lot { ..lot, outcome: if wins { :won } else { :lost } }
      } else {
        lot
      }
  }

  // A lot can't be bought twice, or tried again after it's lost.
  claim if old @can_bid(index, bid) {
    every again: Bid { not @can_bid(index, again) }
  }

  if not @can_bid(index, bid) { return }
  if not @lots[index].is_won_by(bid) {
    @lots[index].outcome = :lost
    return
  }

  @cash -= @lots[index].price(bid)
  @lots[index].outcome = :won
  @stock.receive_all(@lots[index].sets)
}

pub fn Game.can_build(self) -> Bool {
  next_frame(@wall.frame) is some(next) and next.price <= @cash
}

pub fn Game.build(edit self) {
  claim @stock == old @stock and @wall.mounts == old @wall.mounts

  if not @can_build() { return }
  @wall.enlarge()
  @cash -= @wall.frame.price
}

// The visitors pay for the wall as it was when the show began, and only then do its parts wear.
pub fn Game.hold_show(edit self) {
  claim @cash == old @cash + (old self).takings().total()
  claim @wall == old @wall and @stock.places == old @stock.places
  claim every id, part in old @stock.parts {
    @stock.parts[id] == if @stock.places[id].is_among(@wall.sets()) { part.worn() } else { part }
  }

  earned = @takings()
  is_whole_tower = @wall.frame == :tower and earned.admission() == @wall.frame.cells().size
  if is_whole_tower and @finished_on is none { @finished_on = @night }
  @cash += earned.total()
  @stock.run_for_a_night(@wall.sets())
  @night += 1
  @lots = auction.lots(@seed, @night, @wall.frame)
}
