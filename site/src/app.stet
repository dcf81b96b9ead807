// The Television Tower: a roadside wall of salvaged televisions that share one picture.
import icons { Icon }
import widgets/dialog
import widgets/tooltips
import ./attention
import ./backup
import ./box_office { BoxOffice }
import ./carrying
import ./finale { Finale }
import ./help { Help }
import ./notices { Notices }
import ./paint/tapes/tapes
import ./play
import ./rules/game { Game }
import ./rules/moves
import ./save
import ./sound { BrowserSpeaker, MuteButton, Speaker }
import ./stage { Stage }
import ./words
import ./workshop/workshop { Workshop }

with Speaker = BrowserSpeaker {}

// These cover every handler, including any that's added later. Just two small functions write the
// saved game.
claim never uses Storage.set except [
  save.write_move,
  save.overwrite,
  backup.keep,
  sound.toggle_mute,
]

// One is given only the outcome of a move.
claim before save.write_move(seen, next) {
  any moves.after(game, _) returned moved { game == seen and moved == next }
}

// The other is given only the game that a kill had lost, or a new game. And a new one is begun only
// if nothing is saved, or the player has agreed to lose what is.
claim before save.overwrite(game) {
  (any backup.lost_game() returned lost { lost == game })
    or (Game.new returned game and (save.is_unsaved returned true or dialog.confirm returned true))
}

claim never uses save.overwrite except [
  save.begin_if_unsaved,
  save.restore_any_lost_game,
  save.start_over,
]

claim before save.start_over() { dialog.confirm returned true }

// Only a game that's been saved is backed up.
claim before backup.keep(game) {
  save.write_move(next: game) returned true or save.overwrite(game) called
}

// Only `sound.play`, which heeds Mute, starts the speaker.
claim never uses Speaker.start except [sound.play]

view Page() {
  // A finger that's carrying a set mustn't scroll the page as well.
  <main
    class="dark yard"
    on.keydown.escape={
      if carrying.carried is none { attention.step_back() } else { carrying.let_go() }
    }
    on.touchmove={if carrying.carried is not none { event.prevent_default() }}
  >
    <div class="roadside">
      <TopBar/>
      <Stage/>
      <Notices/>
      <BoxOffice/>
    </div>
    <Workshop/>
    if play.has_just_finished { <Finale/> }
    <dialog.ConfirmDialog/>
    <carrying.CarriedSet/>
    // A tooltip would take the Escape that's meant to end a drag.
    if carrying.carried is none { <tooltips.Tooltips/> }
  </main>
}

fn offer_to_start_over() {
  detail = "Your wall, your parts and your cash will all be gone."
  if await dialog.confirm(
    "Start a new game?",
    detail: detail,
    accept: "Start over",
    is_destructive: true,
  ) {
    save.start_over()
    attention.open(:auction)
  }
}

view TopBar() {
  var shows_help = false

  <header class="top-bar">
    <h1>"The Television Tower"</h1>
    <TapePicker/>
    <p id="night">"Night {play.game.night}"</p>
    <p id="cash"><span class="sr-only">"Cash: "</span><b>{words.dollars(play.game.cash)}</b></p>
    <div class="options">
      <MuteButton/>
      <button
        class="ghost icon small"
        aria-label="How to play"
        data-tip="How to play"
        on.click={@shows_help = true}
      >
        <Icon name={icons.circle_question_mark}/>
      </button>
      <button
        class="ghost icon small"
        aria-label="New game"
        data-tip="New game"
        on.click={await offer_to_start_over()}
      >
        <Icon name={icons.rotate_ccw}/>
      </button>
    </div>
  </header>
  if @shows_help { <Help on.close={@shows_help = false}/> }
}

view TapePicker() {
  live owned = tapes.owned(play.game.wall.frame)

  if @owned.size > 1 {
    <select aria-label="Tape" value={attention.tape} on.change={attention.play_tape(value)}>
      for tape in @owned { <option value={tape.name}>{tape.title}</option> }
    </select>
  }
}
