// What the player is looking at: a tape, a pane of the workshop, and perhaps one set.
import ./paint/tapes/tapes { Tape }
import ./play

pub table Pane | title: Str {
  auction      | "Auction"
  bench        | "Bench"
  cable        | "Cable"
  drawers      | "Drawers"
  bookings     | "Bookings"
}

pub var pane = Pane.auction
var picked: Int? = none

// The set that was picked may have been stripped since.
pub live chosen: Int? = if @picked is some(set) and play.game.stock.has_set(set) {
  set
} else {
  none
}

pub fn open(next: Pane) {
  @pane = next
  if next != :bench { let_go() }
}

pub fn choose(set: Int) {
  @picked = set
  @pane = :bench
  Window.scroll_into_view("open-set")
}

pub fn let_go() { @picked = none }

pub var tape = Tape.aquarium

pub fn play_tape(next: Tape) { @tape = next }

task play_the_newest_tape {
  restart on play.game.wall.frame

  play_tape(tapes.newest(play.game.wall.frame))
}
