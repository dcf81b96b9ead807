// The morning's offers and the nights that are booked, each with its forecast.
import ../attention
import ../play
import ../rules/bookings { Booking }
import ../rules/forecast
import ../rules/offers
import ../rules/shortfall { Cause, Shortfall }
import ../words { dollars }
import ./badges { KindIcon, StarRow }

pub view BookingDesk() {
  <p class="note">
    "Promise a party a block of screens, width by height, anywhere on the wall. Keep it for the fee, your deposit back and a star. Miss it, and you lose {words.penalty()}."
  </p>
  <p class="note" id="stars">
    <StarRow stars={play.game.stars}/>
    " You have {words.stars(play.game.stars)}. Each brings one more car."
  </p>
  <section class="tray" id="offers" aria-label="Offers">
    <h2>"Offers"<small>"They last until the next show."</small></h2>
    if play.game.offers.is_empty() {
      <p class="note">
        if play.game.night < offers.first_night {
          "The first offers come on night {offers.first_night}."
        } else {
          "There will be two more tomorrow."
        }
      </p>
    }
    <ul>
      for index, offer in play.game.offers key offer {
        <Card booking={offer} id="offer-{index}"><Acceptance index={index} offer={offer}/></Card>
      }
    </ul>
  </section>
  <section class="tray" id="booked" aria-label="Booked">
    <h2>"Booked"<small>"There's no canceling."</small></h2>
    if play.game.bookings.is_empty() { <p class="note">"No night is booked."</p> }
    <ul>
      for booking in play.game.bookings.sorted_by(one => one.night) key booking.night {
        <Card booking={booking} id="booking-{booking.night}">
          <p class="note">"Your deposit of {dollars(booking.deposit())} is paid."</p>
        </Card>
      }
    </ul>
  </section>
}

view Card(booking: Booking, id: HtmlName, children: view()) {
  live outlook = forecast.outlook(play.game, booking)
  live is_chosen = attention.chosen_booking == booking

  <li class="booking">
    <button
      class="plain summary"
      id={id}
      aria-pressed={@is_chosen}
      on.click={attention.toggle_booking(booking)}
    >
      <b>{words.party_name(booking.party)}</b>
      <span class="outlook is-{@outlook.name}">{@outlook.title}</span>
      <span class="demand">{words.demand(booking)}</span>
      <span class="fee">"Fee {dollars(booking.fee())}"</span>
      <span class="date">
        "Night {booking.night}, {words.how_soon(booking.night, play.game.night)}"
      </span>
      <span class="prompt" aria-hidden="true">
        if @is_chosen { "Hide" } else { "Show on the wall" }
      </span>
    </button>
    children()
    if @is_chosen and attention.outlined is some(found) {
      <Causes found={found} night={booking.night}/>
    }
  </li>
}

view Causes(found: Shortfall, night: Int) {
  live how_many = if found.cells.is_empty() {
    "no cell"
  } else {
    found.cells.size.with_noun("cell", "cells")
  }

  <div class="causes">
    <p class="note">
      "In the best block ({words.block_name(found.block)}), {@how_many} would fall short on night {night}."
    </p>
    <ul>
      for cause in found.causes key cause { <CauseRow cause={cause}/> }
    </ul>
  </div>
}

// The button that was pressed goes with this pane, so the focus has to be given somewhere else.
fn open_at_the_bench(set: Int, focus: HtmlName) {
  attention.choose(set)
  Window.focus(focus)
}

view CauseRow(cause: Cause) {
  live stock = play.game.stock

  <li>
    match cause {
      :empty(cell) => "{words.cell_name(cell)} is empty"
      :wrong_make(set) => <button class="small" on.click={open_at_the_bench(set, "open-set")}>
        "{words.set_name(@stock, set)} is the wrong make"
      </button>
      :part(set, kind, grade) => <button
        class="small is-{grade.name}"
        on.click={open_at_the_bench(set, "socket-{kind.name}")}
      >
        <KindIcon kind={kind}/>{words.blame(@stock, set, kind, grade)}
      </button>
    }
  </li>
}

// The button stays within the keyboard's reach when it's refused, so that the reason is read out.
view Acceptance(index: Int, offer: Booking) {
  live refusal = play.game.refusal(offer)

  fn accept() {
    if @refusal is not none { return }
    night = offer.night
    play.make(:accept(index))
    Window.focus("booking-{night}")
  }

  <div class="terms">
    <button
      class="small"
      id="accept-{index}"
      aria-disabled={@refusal is not none}
      aria-describedby="refusal-{index}"
      on.click={accept()}
    >
      "Accept, for a {dollars(offer.deposit())} deposit"
    </button>
    <small class="is-dead" id="refusal-{index}">
      match @refusal {
        some(:night_is_booked) => "Night {offer.night} is already booked."
        some(:cash_is_short) => "You're {dollars(offer.deposit() - play.game.cash)} short."
        none => {}
      }
    </small>
  </div>
}
