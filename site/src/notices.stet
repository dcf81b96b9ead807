// What to do next, and how last night went.
import ./advice
import ./backup
import ./play
import ./words

pub view Notices() {
  <div class="notices">
    if not play.is_showing { <p id="advice">{advice.next_step(play.game)}</p> }
    <p id="report" role="status">
      if play.is_save_damaged { "Your saved game couldn't be read, so this is a new one." }
      if backup.has_failed { " The backup failed, so a crash may lose your last moves. " }
      if not play.is_showing and play.last_night is some(report) { {words.morning_news(report)} }
    </p>
    if play.is_showing {
      <button class="small" on.click={play.end_show()}>"Skip to morning"</button>
    }
  </div>
}
