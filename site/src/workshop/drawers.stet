// The loose parts: the spares in the drawers, and what's in the scrap bin.
import fields { Fields }
import extra/data_table { column }
import ../play
import ../rules/stock { Place }
import ../words
import ./badges { Chip }

data Row is Fields { id: Int, kind: Text, fits: Text, wear: Int }

fn rows_in(place: Place) -> List<Row> {
  play.game.stock.ids_in(place)
    .map(id => {
      part = play.game.stock.parts[id]
      Row { id, kind: part.kind.title, fits: words.fit(part.kind, part.model), wear: part.wear }
    })
    .sorted_by(row => (row.kind[..], row.wear))
}

pub view Drawers() {
  live places = play.game.stock.places
  live fitted = @places.count(place => place is :in_set(_))
  live spares = rows_in(:drawer)
  live scrap = rows_in(:scrap_bin)

  <p class="note" id="census">
    "Of your {@places.size} parts, the sets hold {@fitted}, the drawers {@spares.size} and the scrap bin {@scrap.size}."
  </p>
  <section class="tray" id="spares">
    <h2>"In the drawers"<small>"Spares don't wear."</small></h2>
    <Parts
      rows={@spares}
      label="Spares"
      empty="Strip a set at the bench, and its live parts land here."
    />
  </section>
  <section class="tray" id="scrap">
    <h2>"In the scrap bin"</h2>
    <Parts rows={@scrap} label="Scrap" empty="Dead parts end up here."/>
  </section>
}

view Parts(rows: List<Row>, label: Str, empty: Str) {
  live columns = [
    column("kind", "Part", width: 104),
    column("fits", "Fits any", width: 116),
    column("wear", "Worn", width: 64),
    data_table.actions_column("Move", width: 56),
  ]
  live table =
    data_table.table(rows, row => "{row.id}", @columns, default_sort: "fits", is_paged: false)

  <data_table.Table class="parts" table={@table} label={label} empty={empty} cards={false}>
    view cell(row, field) {
      match field {
        "kind" => "{row.kind}"
        "fits" => "{row.fits}"
        "wear" => if play.game.stock.parts.get(row.id) is some(part) {
          <Chip kind={part.kind} part={part}/>
        }
        else => <MoveButton id={row.id}/>
      }
    }
  </data_table.Table>
}

view MoveButton(id: Int) {
  part = play.game.stock.parts.get(id) else return

  if play.game.stock.places[id] == :drawer {
    <button id="move-{id}" class="ghost small" on.click={play.make(:work(:scrap(id)))}>
      "Bin"
    </button>
  } else if part.grade() != :dead {
    <button id="move-{id}" class="ghost small" on.click={play.make(:work(:put_away(id)))}>
      "Keep"
    </button>
  }
}
