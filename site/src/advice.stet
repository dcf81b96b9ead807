// One sentence about what's most worth doing next. rules/steps.stet makes the choice.
import ./rules/game { Game }
import ./rules/steps
import ./rules/takings { pity_tips }
import ./words

pub fn next_step(game: Game) -> Text {
  match steps.choose(game) {
    :mend_wall => "You have spares that would help. Press Mend the wall."
    :recable(set, position) => {
      sets = game.wall.sets()
      remedy = if position == sets.size - 1 {
        "Send it to the end of the cable."
      } else {
        "Move it down the cable, to just after {words.set_name(game.stock, sets[position])}."
      }

      "{words.set_name(game.stock, set)} spoils the sets after it. {remedy}"
    }
    :build => "The frame is full, and you can afford a bigger one."
    :mend_and_hang =>
      "Sets are waiting at the bench. Strip the worst for parts, then mend and hang the rest."
    :hang => "Sets are waiting at the bench. Strip the worst for parts, then hang the rest."
    :strip(set) => "{words.set_name(game.stock, set)}, on the floor, has a part that your wall needs. Strip it for spares."
    :bid if game.night == 1 =>
      "Two flickering sets today, and a tower of 35 someday. Bid on a lot of junk to begin."
    :bid => "Bid on a lot at the auction, for more sets and their parts."
    :see_to(booking) => {
      party = words.party_name(booking.party).lower_ascii()
      "The {party}'s booking for night {booking.night} isn't on course. See why in the Bookings tab."
    }
    :open_for_tips => "No screen works, but a show still earns {words.dollars(pity_tips)} in tips."
    :open =>
      "Cars pay for the screens inside the string of bulbs. Open for the night when you're ready."
  }
}
