// What to do next, and how last night went.
import ./advice
import ./backup
import ./play
import ./save
import ./show
import ./words

pub view Notices() {
  <div class="notices">
    if not show.is_on { <p id="advice">{advice.next_step(play.game)}</p> }
    <p id="report" role="status">
      if save.is_damaged { "Your saved game couldn't be read, so this is a new one." }
      if backup.has_failed { " The backup failed, so a crash may lose your last moves. " }
      if not show.is_on and show.last_night is some(report) { {words.morning_news(report)} }
    </p>
    if show.is_on {
      <button class="small" on.click={show.end()}>"Skip to morning"</button>
    }
  </div>
}
