// Where a booking's block would best go, and what would be wrong with it on its night.
import ./bookings { Booking, Party, will_do }
import ./forecast { foreseen }
import ./game { Game }
import ./parts { Grade, Kind }
import ./screens { Screen }
import ./stock { Stock }
import ./stretch { Stretch, is_as_full, is_placed }
import ./wall { Cell }

// `grade` is that of the part that will be in the socket on the night.
pub type Cause = empty(Cell) | wrong_make(set: Int) | part(set: Int, kind: Kind, grade: Grade)

// `cells` are those of the block that would fall short. No cause is listed twice.
pub data Shortfall { block: Stretch, cells: List<Cell>, causes: List<Cause> }

pub fn Shortfall.new(game: Game, booking: Booking) -> Shortfall {
  require booking.fits(game.wall.frame)

  spec worn = foreseen(game, booking.night)
  claim is_placed(result.block, game.wall.frame, booking.width, booking.height)
  claim every cell: Cell {
    result.cells.has(cell)
      == (result.block.has(cell) and not will_do(cell, booking.party, worn, game.wall))
  }

  claim every other: Stretch {
    if is_placed(other, game.wall.frame, booking.width, booking.height) {
      is_as_full(result.block, other, game.wall.frame, booking.party.liked_cells(worn, game.wall))
    }
  }

  // A player who has cleared every mark is on course, and one who's on course is shown no mark.
  claim result.cells.is_empty() == (forecast.outlook(game, booking) == :on_course)

  stock = forecast.stock_on(game, booking.night)
  liked = booking.party.liked_cells(stock, game.wall)
  block = stretch.fullest(game.wall.frame, booking.width, booking.height, liked)
  cells = stretch.gaps(block, game.wall.frame, liked)
  Shortfall {
    block,
    cells,
    causes: causes_in(cells, booking.party, stock, screens.survey(stock, game.wall)),
  }
}

fn causes_in(cells: [Cell], party: Party, stock: Stock, chain: [Screen]) -> List<Cause> {
  var causes = List<Cause>()
  for cell in cells {
    for cause in causes_at(cell, party, stock, chain) {
      if not causes.has(cause) { causes.push(cause) }
    }
  }

  causes
}

fn causes_at(cell: Cell, party: Party, stock: Stock, chain: [Screen]) -> List<Cause> {
  at = chain.find_where(screen => screen.cell == cell) else return [:empty(cell)]
  (set, grades) = (chain[at].set, chain[at].grades)
  var causes = List<Cause>()
  if party is :collectors(make) and stock.cabinets[set].model.make != make {
    causes.push(:wrong_make(set))
  }

  for kind in [Kind.power, :tube, :sweep] {
    if is_too_poor(grades.of(kind), party == :film_crew) {
      causes.push(:part(set, kind, grades.of(kind)))
    }
  }

  // A screen works through one tired stage, so it takes two before either is to blame.
  feed = chain[..at + 1]
  minds_tired = party == :film_crew or feed.count(link => link.grades.signal == :tired) > 1
  for link in feed {
    if is_too_poor(link.grades.signal, minds_tired) {
      causes.push(:part(link.set, :signal, link.grades.signal))
    }
  }

  causes
}

fn is_too_poor(grade: Grade, minds_tired: Bool) -> Bool {
  grade == :dead or (minds_tired and grade == :tired)
}
