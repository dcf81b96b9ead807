// What the player sees on the morning after the whole tower was first lit.
import widgets/dialog
import ./play
import ./words
import ./workshop/badges { StarRow }

pub view Finale() {
  var is_dismissed = false
  live stock = play.game.stock
  live stripped = @stock.cabinets.count(cabinet => cabinet.is_stripped)

  if not @is_dismissed and play.game.finished_on is some(night) {
    <dialog.Dialog
      class="finale"
      aria-label="The tower is finished"
      on.close={@is_dismissed = true}
    >
      <h2>"You can see it from the next state"</h2>
      <p>
        "On night {night}, all 35 screens showed one picture. You salvaged {@stock.cabinets.size} sets to do it, and stripped {@stripped} of them for parts."
      </p>
      <p><StarRow stars={play.game.stars}/>" Your tower has {words.stars(play.game.stars)}."</p>
      <p>"It's wearing out already. How long can you keep it lit?"</p>
      <button class="primary" on.click={@is_dismissed = true}>"Keep it running"</button>
    </dialog.Dialog>
  }
}
