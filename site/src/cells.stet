// A button over each cell of the frame, so that the wall works by keyboard and can be read aloud.
import ./attention
import ./carrying
import ./paint/layout
import ./play
import ./rules/wall { Cell }
import ./words

fn press(cell: Cell) {
  match (play.game.wall.set_at(cell), attention.chosen) {
    (some(set), _) => attention.choose(set)
    (none, some(set)) => play.work(:hang(set, cell))
    (none, none) => attention.open(if play.game.floor().is_empty() { :auction } else { :bench })
  }
}

pub view Cells() {
  live frame = play.game.wall.frame
  live shot = layout.shot(@frame)

  // This fits the shot to the stage in the same way that the canvas does.
  <div
    class="shot"
    inert={play.is_showing}
    role="group"
    aria-label="The wall"
    style.--ratio="{@shot.width / @shot.height}"
  >
    for cell in @frame.cells() key cell { <CellButton cell={cell}/> }
  </div>
}

view CellButton(cell: Cell) {
  live shot = layout.shot(play.game.wall.frame)
  live area = layout.cell_area(play.game.wall.frame, cell)
  live screen = play.screens.first_where(other => other.cell == cell)
  live contents = if @screen is some(screen) {
    "{words.set_name(play.game.stock, screen.set)}. {words.condition(screen)}"
  } else {
    "Empty"
  }

  <button
    id="cell-{cell.column}-{cell.row}"
    class="plain cell"
    class.chosen={@screen is some(screen) and attention.chosen == screen.set}
    class.vacant={@screen is none and attention.chosen is not none}
    class.lifted={@screen is some(screen) and carrying.carried == screen.set}
    class.target={carrying.target == cell}
    data-tip={@contents}
    on.pointerdown={if @screen is some(screen) { carrying.grab(screen.set, event) }}
    on.click={press(cell)}
    aria-label="Row {cell.row + 1}, column {cell.column + 1}: {@contents}"
    style.left="{100 * (@area.x - @shot.x) / @shot.width}%"
    style.top="{100 * (@area.y - @shot.y) / @shot.height}%"
    style.width="{100 * @area.width / @shot.width}%"
    style.height="{100 * @area.height / @shot.height}%"
  ></button>
}
