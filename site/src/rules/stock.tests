// The Comet has parts 0 to 3, and the Pop has 4 to 7.
fn comet_and_pop() -> Stock {
  var stock = Stock()
  _ = stock.receive(Junk { model: :comet, power: 70, tube: 100, sweep: 100, signal: 5 })
  _ = stock.receive(Junk { model: :pop, power: 10, tube: 20, sweep: 65, signal: 100 })
  stock
}

test "stripping a set sends its live parts to the drawers, and its dead ones to the bin" {
  var stock = comet_and_pop()
  stock.strip(1)
  expect stock.ids_in(:drawer) == [4, 5, 6] and stock.ids_in(:scrap_bin) == [7]
  expect stock.has_set(0) and not stock.has_set(1)
}

test "a spare takes the place of the part in its socket" {
  var stock = comet_and_pop()
  stock.strip(1)
  stock.fit(4, 0)
  stock.fit(6, 0)
  expect stock.ids_in(:in_set(0)) == [1, 3, 4, 6]
  expect stock.ids_in(:drawer) == [0, 5] and stock.ids_in(:scrap_bin) == [2, 7]
  expect Kind.all.map(kind => stock.grade(0, kind)) == [:good, :dead, :tired, :good]
}

test "another model's tube, a binned part and a stripped set are all refused" {
  var stock = comet_and_pop()
  stock.strip(1)
  before = copy stock
  stock.fit(5, 0)
  stock.fit(7, 0)
  stock.fit(4, 1)
  stock.fit(99, 0)
  expect stock == before
}

test "an empty socket counts as dead, and a live part can come back from the bin" {
  var stock = comet_and_pop()
  stock.scrap(3)
  expect stock.grade(0, :signal) == :dead
  stock.put_away(3)
  expect stock.ids_in(:drawer) == [3]
}

test "only the sets that run wear out" {
  var stock = comet_and_pop()
  stock.run_for_a_night([0])
  expect stock.parts.map(part => part.wear) == [73, 100, 100, 8, 10, 20, 65, 100]
}
