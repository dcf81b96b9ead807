// Dragging a set, from the wall or the floor, to a cell of the wall.
import page
import extra/sortable/dragging
import ./play
import ./rules/wall { Cell }
import ./workshop/badges { Thumbnail }

pub var carried: Int? = none
pub var target: Cell? = none

live drag = dragging.drag<Int>(
  on.lift: @carried = value,
  on.follow: aim(),
  on.drop: put_down(),
  on.cancel: let_go(),
)

pub fn grab(set: Int, event: PointerEvent) { @drag.begin(set, event.handle) }

fn aim() {
  pointer = @drag.pointer
  @target = play.game.wall.frame.cells().first_where(cell => {
    box = page.rect("#cell-{cell.column}-{cell.row}") else return false
    0 <= pointer.x - box.x < box.width and 0 <= pointer.y - box.y < box.height
  })
}

fn put_down() {
  aim()
  if @carried is some(set) and @target is some(cell) { play.make(:work(:hang(set, cell))) }
  let_go()
}

pub fn let_go() {
  @drag.stop()
  @carried = none
  @target = none
}

pub view CarriedSet() {
  set = @carried else return
  cabinet = play.game.stock.cabinets.get(set) else return

  <div class="carried" style.left="{@drag.pointer.x}px" style.top="{@drag.pointer.y}px">
    <Thumbnail model={cabinet.model}/>
  </div>
}
