// Which step the advice gives.
import ./bookings { Booking }
import ./chores
import ./forecast { outlook }
import ./game { Game }
import ./moves { Move }
import ./screens { Screen }

pub type Step =
  | mend_wall
  | recable(set: Int, position: Int)
  | build
  | mend_and_hang
  | hang
  | strip(set: Int)
  | bid
  | see_to(Booking)
  | open_for_tips
  | open

pub fn choose(game: Game) -> Step {
  chain = game.screens()
  on_course = game.bookings.filter(booking => outlook(game, booking) == :on_course)
  if should_mend_wall(game, on_course) { return :mend_wall }
  if cable_step(game, chain, on_course) is some(step) { return step }
  if is_full(game) and game.can_build() { return :build }
  if floor_step(game, chain, on_course) is some(step) { return step }
  if is_yet_to_bid(game) { return :bid }
  last_step(game, chain, on_course)
}

fn should_mend_wall(game: Game, on_course: [Booking]) -> Bool {
  chores.can_mend_wall(game) and keeps(on_course, game, :mend(game.wall.sets()))
}

fn cable_step(game: Game, chain: [Screen], on_course: [Booking]) -> Step? {
  (set, position) = try rewiring(chain)
  if keeps(on_course, game, :work(:splice(set, position))) { :recable(set, position) } else { none }
}

// The last set whose signal stage comes before a better one, and the position to move it to. It
// passes only better stages, since behind one that's as weak, it could lose its own picture.
fn rewiring(chain: [Screen]) -> (Int, Int)? {
  for at in reverse 0..chain.size {
    stage = chain[at].grades.signal
    better =
      chain[at + 1..].find_last_where(later => later.grades.signal.beats(stage)) else continue
    return (chain[at].set, at + 1 + better)
  }

  none
}

fn is_full(game: Game) -> Bool { game.wall.mounts.size == game.wall.frame.cells().size }

fn floor_step(game: Game, chain: [Screen], on_course: [Booking]) -> Step? {
  if is_full(game) { return :strip(try donor(game, chain)) }
  floor = game.floor()
  if floor.is_empty() { return none }

  // A set on the floor may take a spare that a morning's mending was to have used.
  if floor.all(set => keeps(on_course, game, :mend([set]))) { :mend_and_hang } else { :hang }
}

// The first set on the floor that has a part which the wall wants.
fn donor(game: Game, chain: [Screen]) -> Int? {
  stock = game.stock
  game.floor().first_where(set => {
    stock.ids_in(:in_set(set)).any(id => chores.is_wanted(stock.parts[id], stock, chain))
  })
}

fn is_yet_to_bid(game: Game) -> Bool {
  game.lots.all(lot => lot.outcome != :won)
    and game.lots.any(lot => lot.outcome == :open and lot.price(:low) <= game.cash)
}

// With nothing else to do, the player should open for the night, unless a booking would be missed.
fn last_step(game: Game, chain: [Screen], on_course: [Booking]) -> Step {
  off_course = game.bookings.filter(booking => not on_course.has(booking))
  if off_course.min_by(booking => booking.night) is some(first) { return :see_to(first) }
  if chain.any(screen => screen.is_working()) { :open } else { :open_for_tips }
}

// Whether these bookings, which are on course, still would be after a move. This is asked for every
// set on the floor, so it has two shortcuts, neither of which changes the answer.
fn keeps(on_course: [Booking], game: Game, move: Move) -> Bool {
  // Trying a move copies the whole game, which is wasted if there's no booking to lose.
  if on_course.is_empty() { return true }
  next = moves.after(game, move)

  // A forecast plays out each night ahead, and a Mend that finds no spare can't have changed one.
  if next == game { return true }
  on_course.all(booking => outlook(next, booking) == :on_course)
}

// No Mend or cable move that's advised takes a booking off course.
pub proof fn advice_costs_no_booking(game: Game) {
  spec step = choose(game)
  claim if step == :mend_wall { costs_no_booking(game, :mend(game.wall.sets())) }
  claim if step is :recable(set, position) { costs_no_booking(game, :work(:splice(set, position))) }

  claim if step == :mend_and_hang {
    every set in game.floor() { costs_no_booking(game, :mend([set])) }
  }
}

// This repeats `keeps` on purpose. Merged, they would let a slip in either through.
spec fn costs_no_booking(game: Game, move: Move) -> Bool {
  every booking in game.bookings {
    if outlook(game, booking) == :on_course {
      outlook(moves.after(game, move), booking) == :on_course
    }
  }
}

pub proof fn advice_warns_of_a_miss(game: Game) {
  spec step = choose(game)

  // A player who's told to open for the night has no booking that would be missed.
  claim if step is :open | :open_for_tips {
    every booking in game.bookings { outlook(game, booking) == :on_course }
  }

  // A booking that's named is the earliest of those that would be.
  claim if step is :see_to(named) {
    game.bookings.has(named)
      and outlook(game, named) != :on_course
      and every booking in game.bookings {
        booking.night >= named.night or outlook(game, booking) == :on_course
      }
  }
}

// What the advice speaks of is there: a set to hang and a cell for it, a set to strip, and a screen
// that works, or else none.
pub proof fn advice_speaks_of_what_is_there(game: Game) {
  spec step = choose(game)
  claim if step is :mend_and_hang | :hang {
    game.floor() != [] and game.wall.mounts.size != game.wall.frame.columns * game.wall.frame.rows
  }

  claim if step is :strip(set) { game.floor().has(set) }
  claim if step is :open | :open_for_tips {
    (step == :open) == any screen in game.screens() { screen.is_working() }
  }
}
