// The game that's being played, which is saved after every move.
import storage
import extra/undo
import ./backup
import ./rules/auction { Bid }
import ./rules/game { Game, Job }
import ./rules/moves { Move }
import ./rules/report { Report }
import ./sound

const show_length = 6s

// A show is saved as soon as it opens, so a reload can neither lose it nor repeat it. While it
// plays, the page goes on drawing the game as it was `before`.
data Show { before: Game, opened: MonotonicTime }

// This is played while there's no save that can be read.
var stand_in = new_game()
var history = new_history<Game>()
var show: Show? = none
pub var last_night: Report? = none

live save = storage.slot("tower", @stand_in, on.outside_change: forget_the_past())

pub live game = if @show is some(show) { show.before } else { @save.value }
pub live screens = @game.screens()
pub live tonight = @game.takings()
pub live can_undo = @history.can_undo()
pub live is_showing = @show is not none
pub live is_save_damaged = @save.is_unreadable
pub live has_just_finished = @game.finished_on == @game.night - 1

fn new_game() -> Game { Game(Random.below(1_000_000_000)) }

// It needs no limit, since each step takes a press, and every show clears it.
fn new_history<T>() -> undo.History<T> { undo.History<T>.new(max_steps: Size.largest()) }

fn save_afresh(fresh: Game) { @save.set(fresh) }

// Until the first game is saved, a reload would draw other lots. It isn't backed up, since a kill
// may be why there's no save.
task save_the_first_game { begin_if_unsaved() }

fn begin_if_unsaved() {
  if @save.found is none and not @is_save_damaged { save_afresh(new_game()) }
}

task recover_from_a_kill {
  lost = await backup.lost_game() else return
  end_show()
  forget_the_past()
  save_restored(lost)
  backup.keep(lost)
}

fn save_restored(lost: Game) { @save.set(lost) }

fn forget_the_past() {
  @last_night = none
  @history.clear()
}

pub fn start_over() {
  end_show()
  forget_the_past()
  fresh = new_game()
  save_afresh(fresh)
  backup.keep(fresh)
}

// Saves a move, and returns whether it changed anything.
fn make_move(move: Move) -> ignorable Bool {
  if @is_showing { return false }
  seen = copy @game
  next = moves.after(seen, move)
  if next == seen or not save_over(seen, next) { return false }
  backup.keep(next)
  true
}

// If another tab has played on unheard, `next` follows from a game that's gone, so it's dropped and
// the page catches up.
fn save_over(seen: Game, next: Game) -> Bool {
  @save.change(it => {
    if it != seen { return false }
    it = copy next
    true
  })
}

// Work in the yard can be undone, back as far as the last time that money was at stake.
fn tinker(move: Move) {
  before = copy @game
  if not make_move(move) { return }
  @history.record(before)
  sound.play(:clunk)
}

pub fn work(job: Job) { tinker(:work(job)) }

pub fn mend(sets: [Int]) { tinker(:mend(sets)) }

pub fn mend_each_morning(is_ticked: Bool) { tinker(:mend_each_morning(is_ticked)) }

pub fn take_back() {
  var earlier = copy @game
  if @history.undo(edit earlier) { make_move(:undo(earlier)) }
}

pub fn place_bid(index: Int, bid: Bid) {
  if not make_move(:bid(index, bid)) { return }
  @history.clear()
  sound.play(if @game.lots[index].outcome == :won { :won } else { :lost })
}

pub fn accept(index: Int) {
  if not make_move(:accept(index)) { return }
  @history.clear()
  sound.play(:won)
}

pub fn build() {
  if not make_move(:build) { return }
  @history.clear()
  sound.play(:won)
}

pub fn open_for_the_night() {
  before = copy @game
  if not make_move(:show) { return }
  @history.clear()
  @last_night = Report(before, @save.value)
  @show = Show { before, opened: Clock.monotonic() }
  sound.play(:show)
}

pub fn end_show() { @show = none }

task close_at_dawn {
  run while @is_showing

  await sleep(show_length)
  end_show()
}

// How much of the show has played, from 0 to 1.
pub fn show_progress() -> F64? {
  opened = try @show?.opened
  min(F64((Clock.monotonic() - opened).ms()) / F64(show_length.ms()), 1.0)
}
