// Small pictures of sets and parts, which all the workshop's panes use.
import icons { Icon }
import ../play
import ../rules/parts { Kind, Model, Part }
import ../words

pub view Thumbnail(model: Model) {
  <span class="thumbnail model-{model.name}" aria-hidden="true"></span>
}

pub view KindIcon(kind: Kind) {
  match kind {
    :power => <Icon name={icons.zap}/>
    :tube => <Icon name={icons.tv_minimal}/>
    :sweep => <Icon name={icons.arrow_up_down}/>
    :signal => <Icon name={icons.radio}/>
  }
}

// One socket, with the wear of the part in it. `blank` says why there's no part to show.
pub view Chip(kind: Kind, part: Part?, blank: Blank) {
  live description = "{kind.title}: {part.map(words.wear) else blank.name}"

  <span
    class="socket-chip is-{part?.grade().name else blank.name}"
    role="img"
    aria-label={@description}
    data-tip={@description}
  >
    <KindIcon kind={kind}/>
    match part {
      some(found) => if found.grade() == :dead { "✕" } else { "{found.wear}" }
      none => if blank == :untested { "?" } else { "–" }
    }
  </span>
}

pub type Blank = missing | untested

// A socket of a set that the player owns.
pub view SetChip(set: Int, kind: Kind) {
  live stock = play.game.stock

  <Chip kind={kind} part={@stock.fitted(set, kind).map(id => @stock.parts[id])} blank={:missing}/>
}

pub view Legend() {
  <p class="legend">
    for kind in Kind.all {
      <span><KindIcon kind={kind}/>{kind.name}</span>
    }
    <span>"Numbers are % worn."</span>
  </p>
}
