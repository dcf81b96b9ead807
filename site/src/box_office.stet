// The bar under the wall, which says what tonight will earn.
import ./play
import ./words { dollars }

pub view BoxOffice() {
  live stretch = play.tonight.stretch

  <section class="box-office" aria-label="Box office">
    <dl>
      <div><dt>"Picture"</dt><dd>"{@stretch.width()} × {@stretch.height()}"</dd></div>
      <div>
        <dt>"Admission"</dt>
        <dd>"{dollars(play.tonight.admission())} × {play.tonight.cars} cars"</dd>
      </div>
      <div><dt>"Tips"</dt><dd>{dollars(play.tonight.tips)}</dd></div>
      <div class="total"><dt>"Tonight"</dt><dd>{dollars(play.tonight.total())}</dd></div>
    </dl>
    <button class="primary" disabled={play.is_showing} on.click={play.open_for_the_night()}>
      "Open for the night"
    </button>
  </section>
}
