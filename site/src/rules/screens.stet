// What each screen on the wall shows, given its own parts and the signal that reaches it.
import ./parts { Grade, Kind }
import ./stock { Stock }
import ./wall { Cell, Mount, Wall }

// A picture can be watched through one layer of snow, and is lost under two.
const lost_at = 2

pub data Grades { power: Grade, tube: Grade, sweep: Grade, signal: Grade }

pub fn Grades.of(self, kind: Kind) -> Grade {
  match kind {
    :power => @power
    :tube => @tube
    :sweep => @sweep
    :signal => @signal
  }
}

pub fn grades(stock: Stock, set: Int) -> Grades {
  claim every kind: Kind { result.of(kind) == stock.grade(set, kind) }

  Grades {
    power: stock.grade(set, :power),
    tube: stock.grade(set, :tube),
    sweep: stock.grade(set, :sweep),
    signal: stock.grade(set, :signal),
  }
}

pub table snow_from(signal: Grade) -> Int {
  :good  => 0
  :tired => 1
  :dead  => lost_at
}

// `snow` counts the layers from this set's signal stage, and from all of those before it.
pub data Screen { set: Int, cell: Cell, grades: Grades, snow: Int }

pub fn Screen.is_working(self) -> Bool {
  claim if @is_flawless() { result }

  @grades.power != :dead and @grades.tube != :dead and @grades.sweep != :dead and @snow < lost_at
}

pub fn Screen.is_flawless(self) -> Bool {
  @grades.power == :good and @grades.tube == :good and @grades.sweep == :good and @snow == 0
}

// The signal that gets through to the screen, whichever set spoiled it.
pub fn Screen.reception(self) -> Grade {
  // A screen that's paid for never shows static, and one that's tipped for never shows snow.
  claim if @is_working() { result != :dead }
  claim if @is_flawless() { result == :good }
  claim (result == :good) == (@snow <= 0) and (result == :dead) == (@snow >= 2)

  if @snow >= lost_at { :dead } else if @snow > 0 { :tired } else { :good }
}

// The snow on each screen of a chain that has these signal stages.
fn snow_along(stages: [Grade]) -> List<Int> {
  claim result.size == stages.size
  claim every i, snow in result { snow == stages[..i + 1].sum(snow_from) }

  var layers = List<Int>(), total = 0
  for stage in stages {
    total += snow_from(stage)
    layers.push(total)
  }

  layers
}

fn stages_of(stock: Stock, wall: Wall) -> List<Grade> {
  wall.mounts.map(mount => stock.grade(mount.set, :signal))
}

// The wall's screens, in the cable's order.
pub fn survey(stock: Stock, wall: Wall) -> List<Screen> {
  claim result.size == wall.mounts.size
  claim every i, screen in result {
    screen.set == wall.mounts[i].set
      and screen.cell == wall.mounts[i].cell
      and screen.grades == grades(stock, screen.set)
      and screen.snow == stages_of(stock, wall)[..i + 1].sum(snow_from)
  }

  snow = snow_along(stages_of(stock, wall))
  var screens = List<Screen>()
  for i, mount in wall.mounts {
    screens.push(Screen {
      set: mount.set,
      cell: mount.cell,
      grades: grades(stock, mount.set),
      snow: snow[i],
    })
  }

  screens
}

// Whatever happens to the signal stage at one position, every screen before it is exactly as it
// was.
pub proof fn a_signal_fault_stays_downstream(before: Stock, after: Stock, wall: Wall, at: Int) {
  require 0 <= at < wall.mounts.size
  require every set: Int {
    every kind: Kind {
      (set == wall.mounts[at].set and kind == :signal)
        or after.grade(set, kind) == before.grade(set, kind)
    }
  }

  claim every i in 0..at { survey(after, wall)[i] == survey(before, wall)[i] }
}

// A tired stage shows on its own screen and on every later one, and a dead one puts them all out.
pub proof fn a_poor_stage_spoils_all_after_it(stock: Stock, wall: Wall, at: Int, later: Int) {
  require 0 <= at <= later < wall.mounts.size

  spec stage = stock.grade(wall.mounts[at].set, :signal)
  claim if stage != :good { survey(stock, wall)[later].snow > 0 }
  claim if stage == :dead { not survey(stock, wall)[later].is_working() }
}

// Snow has no other cause. In particular, a set with no power still passes the signal on.
pub proof fn good_stages_make_no_snow(stock: Stock, wall: Wall, at: Int) {
  require 0 <= at < wall.mounts.size
  require every i in 0..=at { stock.grade(wall.mounts[i].set, :signal) == :good }
  claim survey(stock, wall)[at].snow == 0
}

pub proof fn a_dead_or_missing_part_puts_its_screen_out(
  stock: Stock,
  wall: Wall,
  at: Int,
  kind: Kind,
) {
  require 0 <= at < wall.mounts.size
  require stock.grade(wall.mounts[at].set, kind) == :dead
  claim not survey(stock, wall)[at].is_working()
}

// Whether a set's socket has a part in it that's less than `limit` percent worn.
spec fn has_part(stock: Stock, set: Int, kind: Kind, limit: Int) -> Bool {
  any id, part in stock.parts {
    stock.places[id] == :in_set(set) and part.kind == kind and part.wear < limit
  }
}

// What "working" means, said of the parts alone so that it shares no mistake with the code above.
// The screen has four live parts, and its signal has come through no dead stage and no two tired
// ones.
pub spec fn works(stock: Stock, wall: Wall, at: Int) -> Bool {
  require 0 <= at < wall.mounts.size

  (every kind: Kind { has_part(stock, wall.mounts[at].set, kind, 100) })
    and (every i in 0..=at { has_part(stock, wall.mounts[i].set, :signal, 100) })
    and every later in 0..=at {
      every earlier in 0..later {
        has_part(stock, wall.mounts[earlier].set, :signal, 60)
          or has_part(stock, wall.mounts[later].set, :signal, 60)
      }
    }
}

// A flawless screen has four good parts, and its signal has come only through good stages.
pub spec fn is_perfect(stock: Stock, wall: Wall, at: Int) -> Bool {
  require 0 <= at < wall.mounts.size

  (every kind: Kind { has_part(stock, wall.mounts[at].set, kind, 60) })
    and every i in 0..=at { has_part(stock, wall.mounts[i].set, :signal, 60) }
}

pub proof fn every_screen_is_judged_by_its_parts(stock: Stock, wall: Wall) {
  claim every at in 0..wall.mounts.size {
    screen = survey(stock, wall)[at]
    screen.is_working() == works(stock, wall, at)
      and screen.is_flawless() == is_perfect(stock, wall, at)
  } by {
    a_screen_is_judged_by_its_parts(stock, wall, at)
  }
}

pub proof fn a_screen_is_judged_by_its_parts(stock: Stock, wall: Wall, at: Int) {
  require 0 <= at < wall.mounts.size
  claim survey(stock, wall)[at].is_working() == works(stock, wall, at)
  claim survey(stock, wall)[at].is_flawless() == is_perfect(stock, wall, at)

  snow_tells_the_stages(stages_of(stock, wall), at + 1)
  prove every set: Int {
    every kind: Kind {
      (stock.grade(set, kind) == :good) == has_part(stock, set, kind, 60)
        and (stock.grade(set, kind) != :dead) == has_part(stock, set, kind, 100)
    }
  }
}

proof fn snow_tells_the_stages(stages: [Grade], count: Int) {
  require 0 <= count <= stages.size

  spec snow = stages[..count].sum(snow_from)
  claim snow >= 0
  claim (snow == 0) == every i in 0..count { stages[i] == :good }
  claim (snow < 2)
    == ((every i in 0..count { stages[i] != :dead }) and every later in 0..count {
      every earlier in 0..later { stages[earlier] == :good or stages[later] == :good }
    })

  if count > 0 { snow_tells_the_stages(stages, count - 1) }
}
