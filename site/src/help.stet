// The page of instructions.
import widgets/dialog
import ./rules/bookings { coach_fee, collectors_fee, film_crew_fee, most_nights_ahead, most_stars }
import ./rules/offers
import ./rules/parts { Kind, dead_at, tired_at }
import ./rules/takings { pity_tips }
import ./words
import ./workshop/badges { KindIcon }

pub view Help(on.close) {
  <dialog.Dialog class="help" aria-label="How to play" on.close={on.close()}>
    <h2 tabindex="-1" autofocus>"How to play"</h2>
    <p>"Grow two flickering sets into a tower of 35, and open it with every screen working."</p>
    <ol>
      <li><b>"Buy junk"</b>" at the auction."</li>
      <li>
        <b>"Strip some sets to mend others."</b>
        " A tube fits only its own model, and the other parts fit any set of their make."
      </li>
      <li><b>"Hang them"</b>" on the wall, and drag them into a solid block."</li>
      <li>
        <b>"Mind the cable."</b>
        " A weak signal stage spoils every screen after it, and two tired ones are as bad as a dead one. The Cable tab marks the weak ones on the wall."
      </li>
      <li>
        <b>"Open for the night."</b>
        " Each car pays $1 a screen for your largest unbroken rectangle of working screens. Tips are ${pity_tips}, and $1 for each flawless screen."
      </li>
    </ol>
    <p>
      "Mend the wall fits your best spares in place of tired, dead and missing parts. Tick "
      <b>"Mend each morning"</b>
      ", and that's done for you after every show. Undo can't take the morning's mending back."
    </p>
    <h3>"Bookings and stars"</h3>
    <p>
      "From night {offers.first_night}, each morning brings two offers. Each is for a block of screens, width by height, {words.spelled(offers.fewest_nights_ahead)} to {words.spelled(most_nights_ahead)} nights ahead. A coach party pays ${coach_fee} a screen if they all work, a film crew ${film_crew_fee} if they're flawless, and a collectors' club ${collectors_fee} if they work and are of its make."
    </p>
    <p>
      "Accepting costs a deposit of half the fee. A night can be booked only once, and you can't cancel or undo a booking. If the block is anywhere on the wall as that show opens, and not turned, you get the fee, your deposit and a star. If not, you lose {words.penalty()}. Each star, up to {most_stars}, brings one more car."
    </p>
    <p>
      "The forecast supposes that you only open each night, and counts on Mend each morning if that's ticked. "
      <b class="is-on_course">"On course"</b>
      " will be kept, "
      <b class="is-wears_out">"Wears out first"</b>" would do tonight but not then, and "
      <b class="is-not_ready">"Not ready"</b>
      " wouldn't even do tonight. Choose an offer or a booking to outline its best block and see what's to blame, and choose a part to open its set. Choose the booking again, or press Escape, to clear the outline."
    </p>
    <h3>"Reading the picture"</h3>
    <p>
      "Every show wears the parts on the wall. At {tired_at}% a part is tired, which shows, and at {dead_at}% it's dead, which puts its screen out. The four lamps on a set stand for these parts, in order."
    </p>
    <ul class="symptoms">
      for kind in Kind.all {
        <li>
          <b><KindIcon kind={kind}/>" {kind.title}: "</b>
          "the set "<span class="is-tired">{words.symptom(kind, :tired)}</span>", and at last "
          <span class="is-dead">{words.symptom(kind, :dead)}</span>"."
        </li>
      }
    </ul>
    <button class="primary" on.click={on.close()}>"Back to the wall"</button>
  </dialog.Dialog>
}
