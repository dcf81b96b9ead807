// Small pictures of sets and parts, which all the workshop's panes use.
import icons { Icon }
import ../play
import ../rules/bookings { most_stars }
import ../rules/chores
import ../rules/parts { Kind, Model, Part }
import ../words

pub view Thumbnail(model: Model) {
  <span class="thumbnail model-{model.name}" aria-hidden="true"></span>
}

pub view KindIcon(kind: Kind) {
  match kind {
    :power => <Icon name={icons.zap}/>
    :tube => <Icon name={icons.tv_minimal}/>
    :sweep => <Icon name={icons.arrow_up_down}/>
    :signal => <Icon name={icons.radio}/>
  }
}

// One socket, with the wear of the part in it. `blank` says why there's no part to show. With
// `is_donor`, it's ringed if the wall could use that part.
pub view Chip(kind: Kind, part: Part?, blank: Blank = :missing, is_donor: Bool = false) {
  live is_wanted =
    is_donor and part is some(found) and chores.is_wanted(found, play.game.stock, play.screens)
  live description = "{kind.title}: {part.map(words.wear) else blank.name}"
    + if @is_wanted { ". Your wall needs it." } else { "" }

  <span
    class="socket-chip is-{part?.grade().name else blank.name}"
    class.wanted={@is_wanted}
    role="img"
    aria-label={@description}
    data-tip={@description}
  >
    <KindIcon kind={kind}/>
    match part {
      some(found) => if found.grade() == :dead { "✕" } else { "{found.wear}" }
      none => if blank == :untested { "?" } else { "–" }
    }
  </span>
}

pub type Blank = missing | untested

// A socket of a set that the player owns.
pub view SetChip(set: Int, kind: Kind) {
  live stock = play.game.stock

  <Chip
    kind={kind}
    part={@stock.fitted(set, kind).map(id => @stock.parts[id])}
    is_donor={not play.game.wall.has(set)}
  />
}

pub view Legend() {
  <p class="legend">
    for kind in Kind.all {
      <span><KindIcon kind={kind}/>{kind.name}</span>
    }
    <span>"Numbers are % worn. A ring marks a part that your wall needs."</span>
  </p>
}

// This is only a picture, so the words beside it have to give the number.
pub view StarRow(stars: Int) {
  <span class="star-row" aria-hidden="true">
    "{"★".repeat(stars)}{"☆".repeat(most_stars - stars)}"
  </span>
}
