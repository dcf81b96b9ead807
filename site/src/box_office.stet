// The bar under the wall, which says what tonight will earn, and starts the show.
import ./play
import ./rules/wall { Frame, next_frame }
import ./show
import ./words { dollars }

pub view BoxOffice() {
  live stretch = play.tonight.stretch

  <section class="box-office" aria-label="Box office">
    <p id="warning" role="status">
      if play.tonight.visit is some(visit) and not visit.is_kept {
        {words.warning(visit, play.game.stars)}
      }
    </p>
    <dl>
      <div><dt>"Picture"</dt><dd>"{@stretch.width()} × {@stretch.height()}"</dd></div>
      <div>
        <dt>"Admission"</dt>
        <dd>"{dollars(play.tonight.admission())} × {play.tonight.cars} cars"</dd>
      </div>
      <div><dt>"Tips"</dt><dd>{dollars(play.tonight.tips)}</dd></div>
      if play.tonight.visit is some(visit) {
        <div><dt>"Booking"</dt><dd>{dollars(visit.payment())}</dd></div>
      }
      <div class="total"><dt>"Tonight"</dt><dd>{dollars(play.tonight.total())}</dd></div>
    </dl>
    if next_frame(play.game.wall.frame) is some(next) { <BuildButton frame={next} key={next}/> }
    <button class="primary" disabled={show.is_on} on.click={play.make(:show)}>
      "Open for the night"
    </button>
  </section>
}

// `disabled` would hide the tooltip from the keyboard. A move that can't be made changes nothing.
view BuildButton(frame: Frame) {
  <button
    aria-disabled={show.is_on or not play.game.can_build()}
    data-tip="{frame.title}: draws {frame.cars + play.game.stars} cars a night, and comes with a new tape"
    on.click={play.make(:build)}
  >
    "Build {frame.columns} × {frame.rows} for {dollars(frame.price)}"
  </button>
}
