// The order of the sets on the cable.
import icons { Icon }
import extra/sortable { Sortable }
import ../play
import ../rules/screens { Screen }
import ../words
import ./badges { SetChip }

pub view Chain() {
  <p class="note">
    "The signal runs down this list. A tired signal stage puts snow on its own screen and every later one. "
    "A second tired stage, or one dead one, loses the picture. Put the good ones first, then the tired, then the dead. "
    "On the wall, a triangle marks each set whose own stage is weak."
  </p>
  <section class="tray" aria-label="The cable">
    <h2>"From the tape deck"</h2>
    if play.screens.is_empty() { <p class="note">"Hang a set, and it joins the cable."</p> }
    <Sortable
      items={play.screens}
      id={screen => screen.set}
      name={screen => words.set_name(play.game.stock, screen.set)}
      label="Sets on the cable"
      on.move={play.make(:work(:splice(value.id, value.to.index)))}
    >
      view row(screen) { <Link screen={screen}/> }
    </Sortable>
  </section>
}

view Link(screen: Screen) {
  live last = play.screens.size - 1
  position = play.game.wall.position_of(screen.set) else return
  name = words.set_name(play.game.stock, screen.set)

  <div class="set-row link-row" id="link-{screen.set}">
    <span class="position">"{position + 1}"</span>
    <span class="name">{name}</span>
    <SetChip set={screen.set} kind={:signal}/>
    <span class="reception is-{screen.reception().name}">
      {words.reception(screen.reception())}
    </span>
    <button
      class="ghost icon small"
      aria-label="Send {name} to the end"
      data-tip="Send to the end"
      aria-disabled={position == @last}
      on.click={play.make(:work(:splice(screen.set, @last)))}
    >
      <Icon name={icons.arrow_down_to_line}/>
    </button>
  </div>
}
