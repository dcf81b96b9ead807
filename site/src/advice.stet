// One sentence about what's most worth doing next.
import ./rules/chores
import ./rules/game { Game }
import ./rules/screens { Screen }
import ./words

pub fn next_step(game: Game) -> Text {
  chain = game.screens()
  is_full = chain.size == game.wall.frame.cells().size
  if chores.can_mend_wall(game) {
    return "You have spares that would help. Press Mend the wall."
  }

  if spoiler(chain) is some(set) {
    return "{words.set_name(game.stock, set)} spoils the sets after it. Send it to the end of the cable."
  }

  if is_full and game.can_build() { return "The frame is full, and you can afford a bigger one." }
  if not game.floor().is_empty() {
    return "Sets are waiting at the bench. Strip the worst for parts, then mend and hang the rest."
  }

  if is_yet_to_bid(game) and game.night == 1 {
    return "Two flickering sets today, and a tower of 35 someday. Bid on a lot of junk to begin."
  }

  if is_yet_to_bid(game) {
    return "Bid on a lot at the auction, for more sets and their parts."
  }

  "Cars pay for the screens inside the string of bulbs. Open for the night when you're ready."
}

// The first set whose weak signal stage comes before a good one.
fn spoiler(chain: [Screen]) -> Int? {
  last_good = try chain.find_last_where(screen => screen.grades.signal == :good)
  chain[..last_good].first_where(screen => screen.grades.signal != :good)?.set
}

fn is_yet_to_bid(game: Game) -> Bool {
  game.lots.all(lot => lot.outcome != :won)
    and game.lots.any(lot => lot.outcome == :open and lot.price(:low) <= game.cash)
}
