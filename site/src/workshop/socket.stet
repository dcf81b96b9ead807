// One of an open set's four sockets, with the spares that would fit it.
import ../play
import ../rules/mending
import ../rules/parts { Kind, Part }
import ../words
import ./badges { KindIcon }

pub view Socket(set: Int, kind: Kind) {
  live stock = play.game.stock
  live fitted = @stock.fitted(set, kind)

  <li id="socket-{kind.name}" tabindex="-1">
    <div class="heading">
      <KindIcon kind={kind}/>
      <b>{kind.title}</b>
      if @fitted is some(id) {
        <span class="state is-{@stock.parts[id].grade().name}">{words.wear(@stock.parts[id])}</span>
        <button
          class="ghost small"
          aria-label="Pull the {kind.noun}"
          on.click={play.make(:work(:put_away(id)))}
        >
          "Pull"
        </button>
      } else {
        <span class="state is-missing">"missing"</span>
      }
    </div>
    if @fitted is some(id) { <Life part={@stock.parts[id]}/> }
    <Spares set={set} kind={kind}/>
  </li>
}

view Life(part: Part) {
  <div class="life">
    <span class="gauge is-{part.grade().name}"><span style.width="{100 - part.wear}%"></span></span>
    <small>{words.life_left(part)}</small>
  </div>
}

view Spares(set: Int, kind: Kind) {
  live stock = play.game.stock
  live spares = mending.spares_for(@stock, set, kind)

  <div class="spares">
    if @spares.is_empty() {
      <small>
        "No spare. It takes one from any {words.fit(kind, @stock.cabinets[set].model)}."
      </small>
    } else {
      <small>"Fit a spare:"</small>
    }
    for id in @spares {
      part = @stock.parts[id]
      <button
        class="small is-{part.grade().name}"
        aria-label="Fit a {kind.noun} that's {words.wear(part)}"
        on.click={play.make(:work(:fit(id, set)))}
      >
        "{part.wear}%"
      </button>
    }
  </div>
}
