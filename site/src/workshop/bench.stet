// The sets that are waiting on the floor, and the one that's open for repair.
import icons { Icon }
import ../attention
import ../carrying
import ../play
import ../rules/chores
import ../rules/mending
import ../rules/parts { Kind }
import ../words
import ./badges { Legend, SetChip, Thumbnail }
import ./socket { Socket }

live free_cell = chores.best_free_cell(play.game)

pub view Bench() {
  live floor = play.game.floor()

  if attention.chosen is some(set) {
    <OpenSet set={set} key={set}/>
  } else {
    <p class="note">"Pick a set, here or on the wall, to open it up."</p>
  }
  <section class="tray" id="floor" aria-label="On the floor" tabindex="-1">
    <h2>"On the floor"<small>"Sets don't wear while they wait here."</small></h2>
    if @floor.is_empty() {
      <p class="note">"Nothing but dust. Win a lot at the auction."</p>
    } else {
      <Legend/>
      <ul>
        for set in @floor { <FloorRow set={set}/> }
      </ul>
    }
  </section>
}

view FloorRow(set: Int) {
  live stock = play.game.stock

  <li id="floor-{set}" class="floor-row">
    <button
      class="plain set-row"
      aria-pressed={attention.chosen == set}
      on.pointerdown={carrying.grab(set, event)}
      on.click={attention.choose(set)}
    >
      <Thumbnail model={@stock.cabinets[set].model}/>
      <span class="name">{words.set_name(@stock, set)}</span>
      for kind in Kind.all { <SetChip set={set} kind={kind}/> }
    </button>
    <SetActions set={set}/>
  </li>
}

view OpenSet(set: Int) {
  live model = play.game.stock.cabinets[set].model

  <section class="tray open-set" aria-label="The open set">
    <header class="set-row" id="open-set" tabindex="-1">
      <Thumbnail model={@model}/>
      <h2 class="name">
        {words.set_name(play.game.stock, set)}
        <small>"wears {@model.make.wear_per_night}% a night"</small>
      </h2>
      <button class="ghost icon small" aria-label="Close the set" on.click={attention.let_go()}>
        <Icon name={icons.x}/>
      </button>
    </header>
    <p class="note" id="diagnosis">{words.diagnosis(play.game.stock, play.screens, set)}</p>
    <ul>
      for kind in Kind.all { <Socket set={set} kind={kind}/> }
    </ul>
    <SetActions set={set}/>
  </section>
}

view SetActions(set: Int) {
  <div class="actions" role="group" aria-label={words.set_name(play.game.stock, set)}>
    <button
      class="small mend"
      disabled={not mending.can_mend(play.game.stock, set)}
      on.click={play.make(:mend([set]))}
    >
      "Mend"
    </button>
    if play.game.wall.has(set) {
      <button class="small" on.click={play.make(:work(:take_down(set)))}>"Take down"</button>
    } else {
      <button
        class="small hang"
        disabled={@free_cell is none}
        on.click={play.make(:work(:hang(set, @free_cell else return)))}
      >
        if @free_cell is none { "Wall is full" } else { "Hang" }
      </button>
    }
    <button class="small strip" on.click={play.make(:work(:strip(set)))}>"Strip for parts"</button>
  </div>
}
