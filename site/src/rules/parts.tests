test "a tube fits one model, and the other parts fit both models of their make" {
  tube = Part { kind: :tube, model: :comet, wear: 0 }
  coil = Part { kind: :sweep, model: :comet, wear: 0 }
  expect Model.all.filter(model => tube.fits(model)) == [:comet]
  expect Model.all.filter(model => coil.fits(model)) == [:comet, :pop]
}

test "a part drops a grade on just the night that was forecast" (part: Part) {
  if part.grade() == :dead {
    expect part.nights_left() == 0
    return
  }

  var later = part
  for _ in 0..part.nights_left() {
    expect later.grade() == part.grade()
    later = later.worn()
  }

  expect later.grade() != part.grade()
}

test "a junk set gives each part its own wear" {
  junk = Junk { model: :pop, power: 1, tube: 2, sweep: 3, signal: 4 }
  expect Kind.all.map(kind => junk.part(kind).wear) == [1, 2, 3, 4]
}
