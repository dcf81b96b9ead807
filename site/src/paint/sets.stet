// The sets on the wall.
import browser
import ../rules/game { Game }
import ../rules/screens { Screen }
import ./cabinet
import ./faults
import ./layout
import ./motion { Motion }
import ./picture { Picture }
import ./shapes { Pen }

pub fn paint(pen: Pen, game: Game, screens: [Screen], picture: Picture, motion: Motion) {
  for screen in screens {
    cell = layout.cell_area(game.wall.frame, screen.cell)
    model = game.stock.cabinets[screen.set].model
    cabinet.paint(pen, cell, model, screen.grades, glass => {
      faults.paint_screen(pen, glass, screen, picture, motion.seconds_for(screen.set))
    })
  }
}
