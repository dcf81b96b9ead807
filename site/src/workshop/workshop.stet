// The panel beside the wall.
import ../play
import ./auction_room { AuctionRoom }

pub view Workshop() {
  <aside class="workshop" aria-label="Workshop" inert={play.is_showing}>
    <div class="pane"><AuctionRoom/></div>
  </aside>
}
