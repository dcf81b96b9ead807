// The earlier games that Undo can go back to.
import extra/undo
import ./rules/game { Game }
import ./rules/moves { Move }

var past = new_history<Game>()

pub live can_undo = @past.can_undo()

// It needs no limit, since each step takes a press, and every show clears it.
fn new_history<T>() -> undo.History<T> { undo.History<T>.new(max_steps: Size.largest()) }

// Work in the yard can be undone, back as far as the last time that money was at stake.
pub fn record(move: Move, before: Game) {
  match move {
    :work(_) | :mend(_) | :mend_each_morning(_) => @past.record(before)
    :bid(_, _) | :accept(_) | :build | :show => clear()
    :undo(_) => {}
  }
}

// Takes the latest game out of the history.
pub fn step_back(now: Game) -> Game? {
  var earlier = copy now
  if @past.undo(edit earlier) { earlier } else { none }
}

pub fn clear() { @past.clear() }
