// Shortcuts that save a player from doing many small jobs by hand. They only use Game.work.
import ./game { Game }
import ./parts { Grade, Kind, Part }
import ./screens { Screen }
import ./stock { Stock }
import ./stretch
import ./takings
import ./wall { Cell }

// The spares that fit one of a set's sockets, with the least worn first.
pub fn spares_for(stock: Stock, set: Int, kind: Kind) -> List<Int> {
  stock.ids_in(:drawer)
    .filter(id => stock.parts[id].kind == kind and stock.can_fit(id, set))
    .sorted_by(id => stock.parts[id].wear)
}

// The best spare for a socket, if it's of a better grade than what's there.
fn upgrade_for(stock: Stock, set: Int, kind: Kind) -> Int? {
  claim if result is some(spare) {
    stock.can_fit(spare, set)
      and stock.parts[spare].kind == kind
      and Int(stock.parts[spare].grade()) < Int(stock.grade(set, kind))
  }

  grade = stock.grade(set, kind)
  if grade == :good { return none }
  spare = try spares_for(stock, set, kind).first()
  if stock.parts[spare].grade().beats(grade) { spare } else { none }
}

pub fn can_mend(stock: Stock, set: Int) -> Bool {
  Kind.all.any(kind => upgrade_for(stock, set, kind) is not none)
}

pub fn can_mend_wall(game: Game) -> Bool { game.wall.sets().any(set => can_mend(game.stock, set)) }

// Spares may run short, so dead parts are replaced before tired ones, and earlier sets before
// later.
pub fn mend(edit game: Game, sets: [Int]) {
  claim game.is_rearranged(old game)
  claim game.wall == old game.wall and game.stock.cabinets == old game.stock.cabinets

  claim is_no_worse(game.stock, old game.stock)

  // It takes no part out of any other set.
  claim every id, place in old game.stock.places {
    if place is :in_set(set) and not sets.has(set) { game.stock.places[id] == place }
  }

  // It bins no live part, takes none out of the bin, and spends no spare on any other set.
  claim every id, was in old game.stock.places {
    now = game.stock.places[id]
    now == was
      or (was != :scrap_bin and match now {
        :in_set(set) => sets.has(set)
        :drawer => true
        :scrap_bin => game.stock.parts[id].wear == 100
      })
  }

  for grade in [Grade.dead, Grade.tired] {
    for set in sets {
      for kind in Kind.all {
        if game.stock.grade(set, kind) != grade { continue }
        mend_socket(edit game, set, kind)
      }
    }
  }
}

fn mend_socket(edit game: Game, set: Int, kind: Kind) {
  claim is_no_worse(game.stock, old game.stock)

  spare = upgrade_for(game.stock, set, kind) else return
  game.work(:fit(spare, set))
}

// No socket has a part of a worse grade than it had `earlier`.
spec fn is_no_worse(stock: Stock, earlier: Stock) -> Bool {
  every set: Int {
    every kind: Kind { Int(stock.grade(set, kind)) <= Int(earlier.grade(set, kind)) }
  }
}

// Whether a part is of a better grade than one that it could replace on one of these screens.
pub fn is_wanted(part: Part, stock: Stock, screens: [Screen]) -> Bool {
  screens.any(screen => {
    part.fits(stock.cabinets[screen.set].model) and part.grade().beats(screen.grades.of(part.kind))
  })
}

// The empty cell where one more working screen would make the largest rectangle.
pub fn best_free_cell(game: Game) -> Cell? {
  frame = game.wall.frame
  working = takings.working_cells(game.screens())
  frame.cells()
    .filter(cell => game.wall.set_at(cell) is none)
    .min_by(cell => -stretch.largest(frame, copy working + [cell]).area())
}
