// A button over each cell of the frame, so that the wall works by keyboard and can be read aloud.
import ./attention
import ./carrying
import ./paint/layout { Area }
import ./play
import ./rules/bookings { Booking }
import ./rules/forecast
import ./rules/stretch { Stretch }
import ./rules/wall { Cell }
import ./show
import ./words

fn press(cell: Cell) {
  match (play.game.wall.set_at(cell), attention.chosen) {
    (some(set), _) => attention.choose(set)
    (none, some(set)) => play.make(:work(:hang(set, cell)))
    (none, none) => attention.open(if play.game.floor().is_empty() { :auction } else { :bench })
  }
}

pub view Cells() {
  live frame = play.game.wall.frame
  live shot = layout.shot(@frame)

  // This fits the shot to the stage in the same way that the canvas does.
  <div
    class="shot"
    inert={show.is_on}
    role="group"
    aria-label="The wall"
    style.--ratio="{@shot.width / @shot.height}"
  >
    for cell in @frame.cells() key cell { <CellButton cell={cell}/> }
    if attention.chosen_booking is some(booking) and attention.outlined is some(found) {
      <Outline booking={booking} block={found.block}/>
    }
  </div>
}

// An area of the scene, in percent of the shot.
fn in_percent(area: Area) -> Area {
  shot = layout.shot(play.game.wall.frame)
  Area {
    x: 100 * (area.x - shot.x) / shot.width,
    y: 100 * (area.y - shot.y) / shot.height,
    width: 100 * area.width / shot.width,
    height: 100 * area.height / shot.height,
  }
}

view Outline(booking: Booking, block: Stretch) {
  live area = in_percent(layout.stretch_area(play.game.wall.frame, block))
  live outlook = forecast.outlook(play.game, booking)

  <div
    id="outline"
    style.left="{@area.x}%"
    style.top="{@area.y}%"
    style.width="{@area.width}%"
    style.height="{@area.height}%"
  >
    <p role="status">"Night {booking.night}: "<b class="is-{@outlook.name}">{@outlook.title}</b></p>
  </div>
}

view CellButton(cell: Cell) {
  live area = in_percent(layout.cell_area(play.game.wall.frame, cell))
  live is_short = attention.outlined is some(found) and found.cells.has(cell)
  live screen = play.screens.first_where(other => other.cell == cell)
  live contents = if @screen is some(screen) {
    "{words.set_name(play.game.stock, screen.set)}. {words.condition(screen)}"
  } else {
    "Empty"
  }

  <button
    id="cell-{cell.column}-{cell.row}"
    class="plain cell"
    class.chosen={@screen is some(screen) and attention.chosen == screen.set}
    class.vacant={@screen is none and attention.chosen is not none}
    class.lifted={@screen is some(screen) and carrying.carried == screen.set}
    class.target={carrying.target == cell}
    class.short={@is_short}
    data-tip={@contents}
    on.pointerdown={if @screen is some(screen) { carrying.grab(screen.set, event) }}
    on.click={press(cell)}
    aria-label="{words.cell_name(cell)}: {@contents}{if @is_short { ". Would fall short" } else { "" }}"
    style.left="{@area.x}%"
    style.top="{@area.y}%"
    style.width="{@area.width}%"
    style.height="{@area.height}%"
  ></button>
}
