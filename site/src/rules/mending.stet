// Which spares Mend fits.
import ./parts { Grade, Kind }
import ./stock { Stock }

// The spares that fit one of a set's sockets, with the least worn first.
pub fn spares_for(stock: Stock, set: Int, kind: Kind) -> List<Int> {
  stock.ids_in(:drawer)
    .filter(id => stock.parts[id].kind == kind and stock.can_fit(id, set))
    .sorted_by(id => stock.parts[id].wear)
}

// The best spare for a socket, if it's of a better grade than what's there.
fn upgrade_for(stock: Stock, set: Int, kind: Kind) -> Int? {
  claim if result is some(spare) {
    stock.can_fit(spare, set)
      and stock.parts[spare].kind == kind
      and Int(stock.parts[spare].grade()) < Int(stock.grade(set, kind))
  }

  grade = stock.grade(set, kind)
  if grade == :good { return none }
  spare = try spares_for(stock, set, kind).first()
  if stock.parts[spare].grade().beats(grade) { spare } else { none }
}

pub fn can_mend(stock: Stock, set: Int) -> Bool {
  Kind.all.any(kind => upgrade_for(stock, set, kind) is not none)
}

// Spares may run short, so dead parts are replaced before tired ones, and earlier sets before
// later.
pub fn mend(edit stock: Stock, sets: [Int]) {
  claim stock.parts == old stock.parts and stock.cabinets == old stock.cabinets
  claim is_no_worse(stock, old stock)

  // It takes no part out of any other set.
  claim every id, place in old stock.places {
    if place is :in_set(set) and not sets.has(set) { stock.places[id] == place }
  }

  // It bins no live part, takes none out of the bin, and spends no spare on any other set.
  claim every id, was in old stock.places {
    now = stock.places[id]
    now == was
      or (was != :scrap_bin and match now {
        :in_set(set) => sets.has(set)
        :drawer => true
        :scrap_bin => stock.parts[id].wear == 100
      })
  }

  for grade in [Grade.dead, Grade.tired] {
    for set in sets {
      for kind in Kind.all {
        if stock.grade(set, kind) != grade { continue }
        mend_socket(edit stock, set, kind)
      }
    }
  }
}

pub spec fn mended(stock: Stock, sets: [Int]) -> Stock {
  var after = stock
  mend(edit after, sets)
  after
}

fn mend_socket(edit stock: Stock, set: Int, kind: Kind) {
  claim is_no_worse(stock, old stock)

  spare = upgrade_for(stock, set, kind) else return
  stock.fit(spare, set)
}

// No socket has a part of a worse grade than it had `earlier`.
spec fn is_no_worse(stock: Stock, earlier: Stock) -> Bool {
  every set: Int {
    every kind: Kind { Int(stock.grade(set, kind)) <= Int(earlier.grade(set, kind)) }
  }
}
