// The list of moves: every way in which one game can lead to another. The page saves only what
// comes of one of these, a new game, or a game that's come back from the backup.
import ./auction { Bid }
import ./game { Game, Job }

pub type Move =
  | work(Job)
  | mend(sets: List<Int>)
  | mend_each_morning(is_ticked: Bool)
  | undo(earlier: Game)
  | bid(index: Int, bid: Bid)
  | accept(index: Int)
  | build
  | show

// A move that can't be made changes nothing.
pub fn after(game: Game, move: Move) -> Game {
  // A move is its own rule and nothing more, so all that the rule claims holds of the saved game.
  claim result == by_its_rule(game, move)

  // No move loses a part, and only a show wears one.
  claim every id, part in game.stock.parts {
    result.stock.parts.get(id) == part
      or (move == :show and result.stock.parts.get(id) == part.worn())
  }

  // No move turns a set into another model, and only an auction brings sets.
  claim every set, cabinet in game.stock.cabinets {
    result.stock.cabinets.get(set)?.model == cabinet.model
  }

  claim move is :bid(_, _) or result.stock.cabinets.size == game.stock.cabinets.size

  // Only an auction brings parts, and only a show brings cash or a new day.
  claim move is :bid(_, _) or result.stock.parts.size == game.stock.parts.size
  claim move == :show or (result.cash <= game.cash and result.night == game.night)

  // Whatever Undo is handed, it can't refund money, reopen a lot or an offer, or take back a frame
  // or the finish.
  claim if move is :work(_) | :mend(_) | :mend_each_morning(_) | :undo(_) {
    result.cash == game.cash
      and result.lots == game.lots
      and result.offers == game.offers
      and result.wall.frame == game.wall.frame
      and result.finished_on == game.finished_on
  }

  // Only its own night's show ends a booking, and only accepting an offer makes one.
  claim every booking in game.bookings {
    result.bookings.has(booking) == not (move == :show and booking.night == game.night)
  }

  claim every booking in result.bookings {
    game.bookings.has(booking) or (move is :accept(index) and game.offers.get(index) == booking)
  }

  // Only a booked show changes the stars, so a player who accepts nothing never has any.
  claim result.stars == game.stars or (move == :show and game.booking_on(game.night) is not none)

  var next = copy game
  match move {
    :work(job) => next.work(job)
    :mend(sets) => next.mend(sets)
    :mend_each_morning(is_ticked) => next.set_mends_each_morning(is_ticked)
    :undo(earlier) => if earlier.is_rearranged(game) { next = copy earlier }
    :bid(index, bid) => next.bid(index, bid)
    :accept(index) => next.accept(index)
    :build => next.build()
    :show => next.hold_show()
  }

  next
}

// Undo isn't too strict: it brings back the very game that a job, Mend or a tick began with.
pub proof fn yard_work_can_be_undone(game: Game, move: Move) {
  require move is :work(_) | :mend(_) | :mend_each_morning(_)
  claim after(after(game, move), :undo(game)) == game
}

// A show with the box ticked ends in the very game that a player would have who left it clear, and
// pressed Mend the wall first thing.
pub proof fn the_box_only_saves_a_press(game: Game) {
  spec woken = after(after(game, :mend_each_morning(false)), :show)
  spec pressed = after(woken, :mend(woken.wall.sets()))
  claim after(after(game, :mend_each_morning(true)), :show)
    == after(pressed, :mend_each_morning(true))
}

// This repeats `after` on purpose. Merged, they would let a slip in either through.
spec fn by_its_rule(game: Game, move: Move) -> Game {
  var next = game
  match move {
    :work(job) => next.work(job)
    :mend(sets) => next.mend(sets)
    :mend_each_morning(is_ticked) => next.set_mends_each_morning(is_ticked)
    :undo(earlier) => if earlier.is_rearranged(game) { next = earlier }
    :bid(index, bid) => next.bid(index, bid)
    :accept(index) => next.accept(index)
    :build => next.build()
    :show => next.hold_show()
  }

  next
}
