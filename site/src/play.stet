// The game that's being played, which is saved after every move.
import storage
import ./rules/auction { Bid }
import ./rules/game { Game }
import ./rules/report { Report }

const show_length = 6s

// A show is saved as soon as it opens, so a reload can neither lose it nor repeat it. While it
// plays, the page goes on drawing the game as it was `before`.
data Show { before: Game, opened: MonotonicTime }

var first_game = new_game()
var show: Show? = none
pub var last_night: Report? = none

live save = storage.slot("tower", @first_game, on.outside_change: forget_the_past())

pub live game = if @show is some(show) { show.before } else { @save.value }
pub live screens = @game.screens()
pub live tonight = @game.takings()
pub live is_showing = @show is not none

fn new_game() -> Game { Game(Random.below(1_000_000_000)) }

fn forget_the_past() { @last_night = none }

// Another tab may have moved on to other lots unheard, so this bids only on the one that was seen.
pub fn place_bid(index: Int, bid: Bid) {
  if @is_showing { return }
  seen = copy @game.lots[index]
  @save.change(it => if it.lots.get(index) == seen { it.bid(index, bid) })
}

pub fn open_for_the_night() {
  if @is_showing { return }
  before = @save.change(it => {
    was = copy it
    it.hold_show()
    was
  })

  @last_night = Report(before, @save.value)
  @show = Show { before, opened: Clock.monotonic() }
}

pub fn end_show() { @show = none }

task close_at_dawn {
  run while @is_showing

  await sleep(show_length)
  end_show()
}

// How much of the show has played, from 0 to 1.
pub fn show_progress() -> F64? {
  opened = try @show?.opened
  min(F64((Clock.monotonic() - opened).ms()) / F64(show_length.ms()), 1.0)
}
