// What tonight's show would take, and a second account of that, for its claims.
part of game

pub fn Game.takings(self) -> Takings {
  claim result
    == takings.count(@wall.frame, screens.survey(@stock, @wall), stars: @stars, visit: @visit())

  // The same, from the parts to the dollars, and in words that the code doesn't share.
  claim @is_lit(result.stretch) and result.admission() == cells_in(result.stretch)
  claim every other: Stretch {
    if @is_lit(other) { cells_in(other) <= result.admission() }
  }

  claim result.tips
    == 3 + range_list(0, @wall.mounts.size).count(at => is_perfect(@stock, @wall, at))
  claim result.cars == @wall.frame.cars + @stars
  claim result.total()
    == (@wall.frame.cars + @stars) * result.admission() + result.tips + @owed_tonight()

  proof screens.every_screen_is_judged_by_its_parts(@stock, @wall)
  takings.count(@wall.frame, @screens(), stars: @stars, visit: @visit())
}

// How tonight's booking would go if the show opened now.
fn Game.visit(self) -> Visit? {
  claim result?.booking == @booking_on(@night)
  claim if result is some(visit) { visit.is_kept == has_block(visit.booking, @stock, @wall) }

  booking = try @booking_on(@night)
  Visit { booking, is_kept: booking.is_met_by(@stock, @wall) }
}

// The fee and the deposit, if tonight is booked and the wall has what was asked for.
spec fn Game.owed_tonight(self) -> Int {
  booking = @booking_on(@night) else return 0
  if has_block(booking, @stock, @wall) { booking.fee() + booking.deposit() } else { 0 }
}

// A rectangle in the frame, each of whose cells has a set that works.
spec fn Game.is_lit(self, stretch: Stretch) -> Bool {
  0 <= stretch.left <= stretch.right <= @wall.frame.columns
    and 0 <= stretch.bottom <= stretch.top <= @wall.frame.rows
    and every cell: Cell {
      if stretch.left <= cell.column < stretch.right and stretch.bottom <= cell.row < stretch.top {
        any at, mount in @wall.mounts { mount.cell == cell and works(@stock, @wall, at) }
      }
    }
}

spec fn cells_in(stretch: Stretch) -> Int {
  (stretch.right - stretch.left) * (stretch.top - stretch.bottom)
}
