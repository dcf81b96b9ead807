// The sets on the wall.
import browser
import ../rules/game { Game }
import ../rules/screens { Screen }
import ./cabinet
import ./faults
import ./layout
import ./picture { Picture }
import ./shapes { Pen }

pub fn paint(pen: Pen, game: Game, screens: [Screen], picture: Picture, seconds: F64) {
  for screen in screens {
    cell = layout.cell_area(game.wall.frame, screen.cell)
    model = game.stock.cabinets[screen.set].model
    cabinet.paint(pen, cell, model, screen.grades, glass => {
      faults.paint_screen(pen, glass, screen, picture, seconds)
    })
  }
}
