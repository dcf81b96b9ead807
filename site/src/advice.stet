// One sentence about what's most worth doing next.
import ./rules/bookings { Booking }
import ./rules/chores
import ./rules/forecast { outlook }
import ./rules/game { Game }
import ./rules/moves { Move }
import ./rules/screens { Screen }
import ./rules/takings { pity_tips }
import ./words

type Step =
  | mend_wall
  | recable(set: Int, position: Int)
  | build
  | mend_and_hang
  | hang
  | strip(set: Int)
  | bid
  | see_to(Booking)
  | open_for_tips
  | open

pub fn next_step(game: Game) -> Text {
  match choose(game) {
    :mend_wall => "You have spares that would help. Press Mend the wall."
    :recable(set, position) => {
      sets = game.wall.sets()
      remedy = if position == sets.size - 1 {
        "Send it to the end of the cable."
      } else {
        "Move it down the cable, to just after {words.set_name(game.stock, sets[position])}."
      }

      "{words.set_name(game.stock, set)} spoils the sets after it. {remedy}"
    }
    :build => "The frame is full, and you can afford a bigger one."
    :mend_and_hang =>
      "Sets are waiting at the bench. Strip the worst for parts, then mend and hang the rest."
    :hang => "Sets are waiting at the bench. Strip the worst for parts, then hang the rest."
    :strip(set) => "{words.set_name(game.stock, set)}, on the floor, has a part that your wall needs. Strip it for spares."
    :bid if game.night == 1 =>
      "Two flickering sets today, and a tower of 35 someday. Bid on a lot of junk to begin."
    :bid => "Bid on a lot at the auction, for more sets and their parts."
    :see_to(booking) => {
      party = words.party_name(booking.party).lower_ascii()
      "The {party}'s booking for night {booking.night} isn't on course. See why in the Bookings tab."
    }
    :open_for_tips => "No screen works, but a show still earns {words.dollars(pity_tips)} in tips."
    :open =>
      "Cars pay for the screens inside the string of bulbs. Open for the night when you're ready."
  }
}

fn choose(game: Game) -> Step {
  // No Mend or cable move that's advised takes a booking off course.
  claim if result == :mend_wall { costs_no_booking(game, :mend(game.wall.sets())) }
  claim if result is :recable(set, position) {
    costs_no_booking(game, :work(:splice(set, position)))
  }

  claim if result == :mend_and_hang {
    every set in game.floor() { costs_no_booking(game, :mend([set])) }
  }

  // A player who's told to open for the night has no booking that would be missed.
  claim if result is :open | :open_for_tips {
    every booking in game.bookings { outlook(game, booking) == :on_course }
  }

  // A booking that's named is the earliest of those that would be.
  claim if result is :see_to(named) {
    game.bookings.has(named)
      and outlook(game, named) != :on_course
      and every booking in game.bookings {
        booking.night >= named.night or outlook(game, booking) == :on_course
      }
  }

  // What the advice speaks of is there: a set to hang and a cell for it, a set to strip, and a
  // screen that works, or else none.
  claim if result is :mend_and_hang | :hang {
    game.floor() != [] and game.wall.mounts.size != game.wall.frame.columns * game.wall.frame.rows
  }

  claim if result is :strip(set) { game.floor().has(set) }
  claim if result is :open | :open_for_tips {
    (result == :open) == any screen in game.screens() { screen.is_working() }
  }

  chain = game.screens()
  is_full = chain.size == game.wall.frame.cells().size
  on_course = game.bookings.filter(booking => outlook(game, booking) == :on_course)
  if chores.can_mend_wall(game) and keeps(on_course, game, :mend(game.wall.sets())) {
    return :mend_wall
  }

  if rewiring(chain) is some((set, position))
      and keeps(on_course, game, :work(:splice(set, position))) {
    return :recable(set, position)
  }

  if is_full and game.can_build() { return :build }
  if is_full and chores.donor(game) is some(set) { return :strip(set) }
  if not is_full and not game.floor().is_empty() {
    // A set on the floor may take a spare that a morning's mending was to have used.
    can_mend = game.floor().all(set => keeps(on_course, game, :mend([set])))
    return if can_mend { :mend_and_hang } else { :hang }
  }

  if is_yet_to_bid(game) { return :bid }
  off_course = game.bookings.filter(booking => not on_course.has(booking))
  if off_course.min_by(booking => booking.night) is some(first) { return :see_to(first) }
  if chain.any(screen => screen.is_working()) { :open } else { :open_for_tips }
}

// Whether these bookings, which are on course, still would be after a move.
fn keeps(on_course: [Booking], game: Game, move: Move) -> Bool {
  if on_course.is_empty() { return true }
  next = moves.after(game, move)
  next == game or on_course.all(booking => outlook(next, booking) == :on_course)
}

spec fn costs_no_booking(game: Game, move: Move) -> Bool {
  every booking in game.bookings {
    if outlook(game, booking) == :on_course {
      outlook(moves.after(game, move), booking) == :on_course
    }
  }
}

// The last set whose signal stage comes before a better one, and the position to move it to. It
// passes only better stages, since behind one that's as weak, it could lose its own picture.
fn rewiring(chain: [Screen]) -> (Int, Int)? {
  for at in reverse 0..chain.size {
    stage = chain[at].grades.signal
    better =
      chain[at + 1..].find_last_where(later => later.grades.signal.beats(stage)) else continue
    return (chain[at].set, at + 1 + better)
  }

  none
}

fn is_yet_to_bid(game: Game) -> Bool {
  game.lots.all(lot => lot.outcome != :won)
    and game.lots.any(lot => lot.outcome == :open and lot.price(:low) <= game.cash)
}
