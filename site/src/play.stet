// The game that the page shows, and the one way to make a move in it.
import ./history
import ./rules/moves { Move }
import ./save
import ./show
import ./sound

pub live game = if show.playing is some(playing) { playing.before } else { save.game }
pub live screens = @game.screens()
pub live tonight = @game.takings()
pub live has_just_finished = @game.finished_on == @game.night - 1

// Nothing comes of a move that changes nothing, or of one that's asked for during a show.
pub fn make(move: Move) {
  if show.is_on { return }
  seen = copy @game
  next = moves.after(seen, move)
  if next == seen or not save.advance(seen, next) { return }
  history.record(move, seen)
  if move == :show { show.open(seen, next) }
  if sound.cue_for(move, next) is some(cue) { sound.play(cue) }
}

pub fn take_back() {
  if history.step_back(@game) is some(earlier) { make(:undo(earlier)) }
}
