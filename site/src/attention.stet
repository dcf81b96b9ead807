// What the player is looking at: a pane of the workshop, and perhaps one set.
import ./play

pub table Pane | title: Str {
  auction      | "Auction"
  bench        | "Bench"
  cable        | "Cable"
  drawers      | "Drawers"
}

pub var pane = Pane.auction
var picked: Int? = none

// The set that was picked may have been stripped since.
pub live chosen: Int? = if @picked is some(set) and play.game.stock.has_set(set) {
  set
} else {
  none
}

pub fn open(next: Pane) {
  @pane = next
  if next != :bench { let_go() }
}

pub fn choose(set: Int) {
  @picked = set
  @pane = :bench
  Window.scroll_into_view("open-set")
}

pub fn let_go() { @picked = none }
