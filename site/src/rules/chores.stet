// What the workshop can work out for a player, to save them looking through every set.
import ./game { Game }
import ./mending
import ./parts { Part }
import ./screens { Screen }
import ./stock { Stock }
import ./stretch
import ./takings
import ./wall { Cell }

pub fn can_mend_wall(game: Game) -> Bool {
  game.wall.sets().any(set => mending.can_mend(game.stock, set))
}

// Whether a part is of a better grade than one that it could replace on one of these screens.
pub fn is_wanted(part: Part, stock: Stock, screens: [Screen]) -> Bool {
  screens.any(screen => {
    part.fits(stock.cabinets[screen.set].model) and part.grade().beats(screen.grades.of(part.kind))
  })
}

// The empty cell where one more working screen would make the largest rectangle.
pub fn best_free_cell(game: Game) -> Cell? {
  frame = game.wall.frame
  working = takings.working_cells(game.screens())
  frame.cells()
    .filter(cell => game.wall.set_at(cell) is none)
    .min_by(cell => -stretch.largest(frame, copy working + [cell]).area())
}
