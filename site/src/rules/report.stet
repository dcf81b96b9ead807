// What the player is told on the morning after a show.
import ./bookings { Visit }
import ./game { Game }
import ./parts { Grade }

pub data Report {
  night: Int,
  earned: Int,
  newly_tired: Int,
  newly_dead: Int,
  spares_fitted: Int,
  visit: Visit?,
  stars_gained: Int,
}

// `after` is `before`, one show later.
pub fn Report.new(before: Game, after: Game) -> Report {
  Report {
    night: before.night,
    earned: after.cash - before.cash,
    newly_tired: newly(:tired, before, after),
    newly_dead: newly(:dead, before, after),
    spares_fitted: before.stock.ids_in(:drawer).count(id => after.stock.places[id] is :in_set(_)),
    visit: before.takings().visit,
    stars_gained: after.stars - before.stars,
  }
}

fn newly(grade: Grade, before: Game, after: Game) -> Int {
  var count = 0
  for id, part in before.stock.parts {
    if part.grade() != grade and after.stock.parts[id].grade() == grade { count += 1 }
  }

  count
}
