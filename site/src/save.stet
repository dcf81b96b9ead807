// The saved game. Only `write_move` and `overwrite` write it, and app.stet claims what each is
// given.
import storage
import ./backup
import ./history
import ./rules/game { Game }
import ./show

// This is played while there's no save that can be read.
var stand_in = new_game()

live slot = storage.slot("tower", @stand_in, on.outside_change: forget_the_past())

pub live game = @slot.value
pub live is_damaged = @slot.is_unreadable

fn new_game() -> Game { Game(Random.below(1_000_000_000)) }

// Saves the outcome of a move that was made on `seen`, and returns whether it could.
pub fn advance(seen: Game, next: Game) -> Bool {
  if not write_move(seen, next) { return false }
  backup.keep(next)
  true
}

// If another tab has played on unheard, `next` follows from a game that's gone, so it's dropped and
// the page catches up.
fn write_move(seen: Game, next: Game) -> Bool {
  @slot.change(it => {
    if it != seen { return false }
    it = copy next
    true
  })
}

fn overwrite(game: Game) { @slot.set(game) }

// Until the first game is saved, a reload would draw other lots. It isn't backed up, since a kill
// may be why there's no save.
task save_the_first_game { begin_if_unsaved() }

fn begin_if_unsaved() {
  if is_unsaved() { overwrite(new_game()) }
}

fn is_unsaved() -> Bool { @slot.found is none and not @is_damaged }

task recover_from_a_kill {
  await restore_any_lost_game()
  backup.allow_writes()
}

fn restore_any_lost_game() {
  if await backup.lost_game() is some(lost) { switch_to(lost) }
}

pub fn start_over() { switch_to(new_game()) }

// Goes on from a game that doesn't follow from the one on the page.
fn switch_to(game: Game) {
  show.end()
  forget_the_past()
  overwrite(game)
  backup.keep(game)
}

fn forget_the_past() {
  show.forget_last_night()
  history.clear()
}
