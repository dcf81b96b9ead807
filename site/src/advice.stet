// One sentence about what's most worth doing next.
import ./rules/chores
import ./rules/game { Game }
import ./rules/screens { Screen }
import ./rules/stock { Stock }
import ./words

pub fn next_step(game: Game) -> Text {
  chain = game.screens()
  is_full = chain.size == game.wall.frame.cells().size
  if chores.can_mend_wall(game) {
    return "You have spares that would help. Press Mend the wall."
  }

  if rewiring(game.stock, chain) is some(advice) { return advice }
  if is_full and game.can_build() { return "The frame is full, and you can afford a bigger one." }
  if not game.floor().is_empty() {
    return "Sets are waiting at the bench. Strip the worst for parts, then mend and hang the rest."
  }

  if is_yet_to_bid(game) and game.night == 1 {
    return "Two flickering sets today, and a tower of 35 someday. Bid on a lot of junk to begin."
  }

  if is_yet_to_bid(game) {
    return "Bid on a lot at the auction, for more sets and their parts."
  }

  "Cars pay for the screens inside the string of bulbs. Open for the night when you're ready."
}

// Moves the last set whose signal stage comes before a better one. It passes only better stages,
// since behind one that's as weak, it could lose its own picture.
fn rewiring(stock: Stock, chain: [Screen]) -> Text? {
  for at in reverse 0..chain.size {
    stage = chain[at].grades.signal
    better = chain[at + 1..].last_where(later => later.grades.signal.beats(stage)) else continue
    remedy = if better == chain[chain.size - 1] {
      "Send it to the end of the cable."
    } else {
      "Move it down the cable, to just after {words.set_name(stock, better.set)}."
    }

    return "{words.set_name(stock, chain[at].set)} spoils the sets after it. {remedy}"
  }

  none
}

fn is_yet_to_bid(game: Game) -> Bool {
  game.lots.all(lot => lot.outcome != :won)
    and game.lots.any(lot => lot.outcome == :open and lot.price(:low) <= game.cash)
}
