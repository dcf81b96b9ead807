// The panel beside the wall.
import icons { Icon }
import widgets/tabs
import ../attention { Pane }
import ../history
import ../play
import ../rules/chores
import ../show
import ./auction_room { AuctionRoom }
import ./bench { Bench }
import ./booking_desk { BookingDesk }
import ./chain { Chain }
import ./drawers { Drawers }

// How many things are waiting for the player there.
fn waiting_in(pane: Pane) -> Int {
  match pane {
    :auction => play.game.lots.count(lot => lot.outcome == :open)
    :bench => play.game.floor().size
    :cable => play.screens.count(screen => screen.grades.signal != :good)
    :drawers => play.game.stock.ids_in(:drawer).size
    :bookings => play.game.offers.size
  }
}

pub view Workshop() {
  <aside class="workshop" aria-label="Workshop" inert={show.is_on}>
    <tabs.Tabs
      id="panes"
      aria-label="Workshop panes"
      items={Pane.all}
      selected={attention.pane}
      on.select={attention.open(value)}
    >
      view label(pane) {
        <span id="tab-{pane.name}">{pane.title}</span>
        if waiting_in(pane) > 0 { <span class="count">"{waiting_in(pane)}"</span> }
      }
    </tabs.Tabs>
    <tabs.Panel id="panes" class="pane" key={attention.pane}>
      match attention.pane {
        :auction => <AuctionRoom/>
        :bench => <Bench/>
        :cable => <Chain/>
        :drawers => <Drawers/>
        :bookings => <BookingDesk/>
      }
    </tabs.Panel>
    <Tools/>
  </aside>
}

view Tools() {
  <div class="tools">
    <button
      aria-disabled={not chores.can_mend_wall(play.game)}
      data-tip="Fit the best spares to every set on the wall"
      on.click={play.make(:mend(play.game.wall.sets()))}
    >
      <Icon name={icons.wrench}/>"Mend the wall"
    </button>
    <label>
      <input
        type="checkbox"
        checked={play.game.mends_each_morning}
        on.change={play.make(:mend_each_morning(checked))}
      />
      "Mend each morning"
    </label>
    <button disabled={not history.can_undo} on.click={play.take_back()}>
      <Icon name={icons.undo_2}/>"Undo"
    </button>
  </div>
}
