// What a party asks for and pays, and whether a wall has it.
import json { Json }
import ./parts { Make }
import ./screens { Screen, is_perfect, works }
import ./stock { Stock }
import ./stretch { Stretch, is_placed }
import ./wall { Cell, Frame, Wall }

pub const most_nights_ahead = 4
pub const most_stars = 5
pub const stars_lost_by_a_miss = 2

// What each party pays for one screen, in dollars.
pub const coach_fee = 4
pub const film_crew_fee = 6
pub const collectors_fee = 10

pub type Stars = Int where 0 <= it <= most_stars
pub type Party = coach | film_crew | collectors(Make)

table fee_per_screen(party: Party) -> Int {
  :coach         => coach_fee
  :film_crew     => film_crew_fee
  :collectors(_) => collectors_fee
}

// A party wants a block of screens on one night. Until it's accepted, this is called an offer.
pub data Booking { party: Party, night: Int, width: Int, height: Int }
  where width >= 1 and height >= 1

pub Party is Json
pub Booking is Json

pub fn Booking.fits(self, frame: Frame) -> Bool {
  @width <= frame.columns and @height <= frame.rows
}

pub fn Booking.fee(self) -> Int {
  claim result
    == @width * @height * match @party {
      :coach => 4
      :film_crew => 6
      :collectors(_) => 10
    }

  fee_per_screen(@party) * @width * @height
}

pub fn Booking.deposit(self) -> Int {
  claim result > 0 and 2 * result == @fee()

  fee_per_screen(@party) / 2 * @width * @height
}

fn Party.likes(self, screen: Screen, stock: Stock) -> Bool {
  match self {
    :coach => screen.is_working()
    :film_crew => screen.is_flawless()
    :collectors(make) => screen.is_working() and stock.cabinets[screen.set].model.make == make
  }
}

// The cells that could be part of this party's block.
pub fn Party.liked_cells(self, stock: Stock, wall: Wall) -> List<Cell> {
  claim every cell: Cell { result.has(cell) == will_do(cell, self, stock, wall) }

  proof screens.every_screen_is_judged_by_its_parts(stock, wall)
  screens.survey(stock, wall).filter(screen => @likes(screen, stock)).map(screen => screen.cell)
}

pub fn Booking.is_met_by(self, stock: Stock, wall: Wall) -> Bool {
  claim result == has_block(self, stock, wall)

  stretch.has_filled(wall.frame, @width, @height, @party.liked_cells(stock, wall))
}

// How a booking turns out on its night.
pub data Visit { booking: Booking, is_kept: Bool }

pub fn Visit.payment(self) -> Int {
  claim result >= 0

  if @is_kept { @booking.fee() + @booking.deposit() } else { 0 }
}

pub fn Visit.stars_after(self, stars: Stars) -> Stars {
  if @is_kept { min(stars + 1, most_stars) } else { max(stars - stars_lost_by_a_miss, 0) }
}

// What a party asks of a cell, said of the parts alone so that it shares no mistake with the code.
pub spec fn will_do(cell: Cell, party: Party, stock: Stock, wall: Wall) -> Bool {
  any at, mount in wall.mounts {
    mount.cell == cell and match party {
      :coach => works(stock, wall, at)
      :film_crew => is_perfect(stock, wall, at)
      :collectors(make) => works(stock, wall, at) and stock.cabinets[mount.set].model.make == make
    }
  }
}

// Somewhere on the wall is a block of just that width and height, each of whose cells will do.
pub spec fn has_block(booking: Booking, stock: Stock, wall: Wall) -> Bool {
  any block: Stretch {
    is_placed(block, wall.frame, booking.width, booking.height) and every cell: Cell {
      if block.has(cell) { will_do(cell, booking.party, stock, wall) }
    }
  }
}
