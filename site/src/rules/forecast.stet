// How an offer or a booking would go if the player did nothing but open each night. While
// "Mend each morning" is ticked, that includes the mending.
import ./bookings { Booking, Visit, has_block }
import ./game { Game }
import ./mending
import ./moves
import ./stock { Stock }
import ./wall { Wall }

pub table Outlook | title: Str {
  on_course       | "On course"
  wears_out       | "Wears out first"
  not_ready       | "Not ready"
}

pub fn outlook(game: Game, booking: Booking) -> Outlook {
  spec will_do = has_block(booking, foreseen(game, booking.night), game.wall)
  claim (result == :on_course) == will_do
  claim (result == :wears_out) == (not will_do and has_block(booking, game.stock, game.wall))

  if booking.is_met_by(stock_on(game, booking.night), game.wall) { return :on_course }
  if booking.is_met_by(game.stock, game.wall) { :wears_out } else { :not_ready }
}

// The parts as they'll be when that night's show opens.
pub fn stock_on(game: Game, night: Int) -> Stock {
  claim result == foreseen(game, night)

  var stock = copy game.stock
  for _ in game.night..night {
    stock.run_for_a_night(game.wall.sets())
    if game.mends_each_morning { mending.mend(edit stock, game.wall.sets()) }
  }

  stock
}

pub spec fn foreseen(game: Game, night: Int) -> Stock {
  after_shows(game.stock, game.wall, game.mends_each_morning, night - game.night)
}

spec fn after_shows(stock: Stock, wall: Wall, is_mended: Bool, shows: Int) -> Stock {
  if shows <= 0 { return stock }
  var worn = after_shows(stock, wall, is_mended, shows - 1)
  worn.run_for_a_night(wall.sets())
  if is_mended { mending.mended(worn, wall.sets()) } else { worn }
}

// The morning of a booking's night, if the player only opens each night. The page never calls this.
// It's here for its claim, that the booking is then kept exactly when it was "On course".
pub fn only_open_until(game: Game, booking: Booking) -> Game {
  require game.bookings.has(booking)
  claim result.takings().visit == Visit { booking, is_kept: outlook(game, booking) == :on_course }

  var later = copy game
  while later.night < booking.night {
    invariant game.night <= later.night and later.bookings.has(booking) and later.wall == game.wall
    invariant later.stock == foreseen(game, later.night)
    invariant later.mends_each_morning == game.mends_each_morning

    later = moves.after(later, :show)
  }

  later
}

// So the same goes for what an offer said before it was accepted.
pub proof fn accepting_changes_no_forecast(game: Game, index: Int, booking: Booking) {
  claim outlook(moves.after(game, :accept(index)), booking) == outlook(game, booking)
}
