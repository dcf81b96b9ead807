// The day's lots, and the buttons to bid on them.
import ../play
import ../rules/auction { Bid, Lot }
import ../rules/parts { Junk, Kind }
import ../words { dollars }
import ./badges { Chip, Legend, Thumbnail }

pub view AuctionRoom() {
  <p class="note">
    "One sealed bid on each lot, and you pay only if you win. New lots come every morning."
  </p>
  <Legend/>
  for index, lot in play.game.lots {
    <section class="tray" id="lot-{lot.seller.name}" aria-label={lot.seller.title} tabindex="-1">
      <h2>{lot.seller.title}<small>{lot.seller.blurb}</small></h2>
      <ul>
        for i, junk in lot.sets key i {
          <JunkRow junk={junk} is_known={lot.seller.is_tested or lot.outcome == :won}/>
        }
      </ul>
      <div class="bids" aria-live="polite">
        match lot.outcome {
          :open => for bid in Bid.all { <BidButton index={index} lot={lot} bid={bid}/> }
          :won => <p class="is-good">"Sold to you, and delivered to the bench!"</p>
          :lost => <p class="is-dead">"Outbid. Someone else took these home."</p>
        }
      </div>
    </section>
  }
}

view JunkRow(junk: Junk, is_known: Bool) {
  <li class="set-row">
    <Thumbnail model={junk.model}/>
    <span class="name">{junk.model.title}</span>
    for kind in Kind.all {
      <Chip
        kind={kind}
        part={if is_known { junk.part(kind) } else { none }}
        blank={:untested}
        is_donor
      />
    }
  </li>
}

view BidButton(index: Int, lot: Lot, bid: Bid) {
  <button
    class="bid-{bid.name}"
    disabled={not play.game.can_bid(index, bid)}
    on.click={play.make(:bid(index, bid))}
  >
    <b>"{bid.title} {dollars(lot.price(bid))}"</b>
    <small>{bid.odds}</small>
  </button>
}
