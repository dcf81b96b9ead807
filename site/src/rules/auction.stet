// Each morning's lots. The player gets one sealed bid on each, against a rival's.
import json { Json }
import random { Rng }
import ./parts { Junk, Model, Wear, dead_at, tired_at }
import ./wall { Frame }

// `percent` scales the estimate. Nobody sees the parts of an untested lot before buying it.
pub table Seller | title: Str            | blurb: Str                      | is_tested: Bool | percent: Size {
  motel          | "Motel clearance"     | "The same set from every room." | true            | 100
  shop           | "Repair shop closing" | "One make, and gently used."    | true            | 125
  barn           | "Barn find"           | "Untested, and sold as seen."   | false           | 60
}

// A rival offers from 50% to 124% of the estimate, which is where these odds come from.
pub table Bid | title: Str | odds: Str     | percent: Size {
  low         | "Low"      | "wins 1 in 3" | 75
  fair        | "Fair"     | "wins 2 in 3" | 100
  sure        | "Sure"     | "always wins" | 125
}

pub type Outcome = open | won | lost
pub type RivalPercent = Int where 50 <= it < 125

pub data Lot {
  key seller: Seller,
  sets: List<Junk>,
  rival_percent: RivalPercent,
  outcome: Outcome = :open,
}

pub Seller is Json
pub Outcome is Json
pub Lot is Json

pub fn Lot.price(self, bid: Bid) -> Int {
  claim result >= 0

  (@sets.sum(junk => junk.model.make.price) * @seller.percent * bid.percent).ceil_div(10_000)
}

pub fn Lot.is_won_by(self, bid: Bid) -> Bool {
  claim if bid == :sure { result }

  bid.percent > @rival_percent
}

// The fewest and the most sets in a lot. Sellers bring more to a larger wall.
table lot_sizes(frame: Frame, seller: Seller) -> (Int, Int) {
  :crates   | _     => (2, 2)
  :rack     | _     => (2, 3)
  :scaffold | :barn => (2, 4)
  :scaffold | _     => (3, 4)
  :tower    | :barn => (2, 5)
  :tower    | _     => (4, 5)
}

// The lots follow from the seed and the night, so reloading the page can't reroll them.
pub fn lots(seed: Int, night: Int, frame: Frame) -> List<Lot> {
  var rng = random.stream(seed, night)
  Seller.all.map(seller => draw_lot(edit rng, seller, frame))
}

fn draw_lot(edit rng: Rng, seller: Seller, frame: Frame) -> Lot {
  featured = Model.all[rng.below(Model.all.size)]
  models = Model.all.filter(model => match seller {
    :motel => model == featured
    :shop => model.make == featured.make
    :barn => true
  })

  (fewest, most) = lot_sizes(frame, seller)
  var sets = List<Junk>()
  for _ in 0..rng.between(fewest, most) {
    model = models[rng.below(models.size)]
    sets.push(draw_junk(edit rng, model, seller))
  }

  Lot { seller, sets, rival_percent: 50 + rng.below(75) }
}

// Every set is a mix: one part is sure to be good, and one is sure not to be.
fn draw_junk(edit rng: Rng, model: Model, seller: Seller) -> Junk {
  var wear: List<Wear> = [good_wear(edit rng, seller), poor_wear(edit rng)]
  for _ in 0..2 {
    is_good = rng.chance(if seller == :shop { 0.85 } else { 0.6 })
    wear.push(if is_good { good_wear(edit rng, seller) } else { poor_wear(edit rng) })
  }

  rng.shuffle(edit wear)
  Junk { model, power: wear[0], tube: wear[1], sweep: wear[2], signal: wear[3] }
}

fn good_wear(edit rng: Rng, seller: Seller) -> Wear {
  rng.below(if seller == :shop { 25 } else { 45 })
}

fn poor_wear(edit rng: Rng) -> Wear {
  if rng.chance(0.5) { dead_at } else { tired_at + rng.below(20) }
}
