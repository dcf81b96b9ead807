// What the player is looking at: a tape, a pane of the workshop, and perhaps one set and one
// booking.
import ./paint/tapes/tapes { Tape }
import ./play
import ./rules/bookings { Booking }
import ./rules/shortfall { Shortfall }

pub table Pane | title: Str {
  auction      | "Auction"
  bench        | "Bench"
  cable        | "Cable"
  drawers      | "Drawers"
  bookings     | "Bookings"
}

pub var pane = Pane.auction
var picked: Int? = none

// The set that was picked may have been stripped since.
pub live chosen: Int? = if @picked is some(set) and play.game.stock.has_set(set) {
  set
} else {
  none
}

pub fn open(next: Pane) {
  @pane = next
  if next != :bench { let_go() }
}

pub fn choose(set: Int) {
  @picked = set
  @pane = :bench
  Window.scroll_into_view("open-set")
}

pub fn let_go() { @picked = none }

var picked_booking: Booking? = none

// This stays in every pane, so that its outline follows the work. It may have lapsed since.
pub live chosen_booking: Booking? = if @picked_booking is some(booking)
    and (play.game.offers.has(booking) or play.game.bookings.has(booking)) {
  booking
} else {
  none
}

pub live outlined = @chosen_booking.map(booking => Shortfall(play.game, booking))

pub fn toggle_booking(booking: Booking) {
  @picked_booking = if @chosen_booking == booking { none } else { booking }
}

// Closes the open set, or if there's none, clears the outline.
pub fn step_back() {
  if @chosen is none { @picked_booking = none }
  let_go()
}

pub var tape = Tape.aquarium

pub fn play_tape(next: Tape) { @tape = next }

task play_the_newest_tape {
  restart on play.game.wall.frame

  play_tape(tapes.newest(play.game.wall.frame))
}
