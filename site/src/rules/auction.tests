import ./parts { Kind }

test "every set on sale has a good part and a poor one" (seed: Int, night: u8, frame: Frame) {
  for lot in lots(seed, night, frame) {
    expect 2 <= lot.sets.size <= 5
    for junk in lot.sets {
      expect 1 <= Kind.all.count(kind => junk.part(kind).grade() == :good) <= 3
    }
  }
}

test "a motel sells one model, and a shop one make" (seed: Int, frame: Frame) {
  [motel, shop, _] = lots(seed, 1, frame) else panic("there are three sellers")
  expect motel.sets.all(junk => junk.model == motel.sets[0].model)
  expect shop.sets.all(junk => junk.model.make == shop.sets[0].model.make)
}

test "each bigger frame brings larger lots" {
  sets = Frame.all.map(
    frame => List.filled_by(50, seed => lots(seed, 1, frame).sum(lot => lot.sets.size)).sum()
  )
  for i in 1..sets.size { expect sets[i - 1] < sets[i] }
}

test "each bid wins as often as it says" {
  rivals = List.filled_by(75, i => Lot { seller: :barn, sets: [], rival_percent: 50 + i })
  expect Bid.all.map(bid => rivals.count(lot => lot.is_won_by(bid))) == [25, 50, 75]
}

test "a price depends on the makes, the seller and the bid, and is rounded up" {
  junk = Junk { model: :regent, power: 0, tube: 0, sweep: 0, signal: 100 }
  lot = Lot { seller: :barn, sets: [junk, Junk { ..junk, model: :slate }], rival_percent: 50 }
  expect Bid.all.map(bid => lot.price(bid)) == [11, 14, 18]
}

expect lots(7, 3, :rack) != lots(7, 4, :rack)
