// What a night's show earns, in dollars.
import ./bookings { Stars, Visit }
import ./screens { Screen }
import ./stretch { Stretch, is_unbroken }
import ./wall { Cell, Frame }

// Someone always takes pity, so a player with no working sets and no money can still recover.
pub const pity_tips = 3

// Each car pays a dollar for each screen in the `stretch`. A party's bus isn't one of the cars.
pub data Takings { stretch: Stretch, cars: Int, tips: Int, visit: Visit? }

pub fn Takings.admission(self) -> Int { @stretch.area() }
pub fn Takings.total(self) -> Int { @cars * @admission() + @tips + (@visit?.payment() else 0) }

pub fn working_cells(screens: [Screen]) -> List<Cell> {
  claim every cell: Cell {
    result.has(cell) == any screen in screens { screen.cell == cell and screen.is_working() }
  }

  screens.filter(screen => screen.is_working()).map(screen => screen.cell)
}

pub fn count(frame: Frame, screens: [Screen], stars: Stars = 0, visit: Visit? = none) -> Takings {
  claim is_unbroken(result.stretch, frame, working_cells(screens))

  // Nobody pays for a screen that doesn't work, and no larger rectangle is overlooked.
  claim every cell: Cell {
    if result.stretch.has(cell) {
      any screen in screens { screen.cell == cell and screen.is_working() }
    }
  }

  claim every other: Stretch {
    if is_unbroken(other, frame, working_cells(screens)) { other.area() <= result.admission() }
  }

  claim result.total()
    == (frame.cars + stars) * result.stretch.width() * result.stretch.height()
      + result.tips
      + (visit?.payment() else 0)
  claim result.total() > 0

  Takings {
    stretch: stretch.largest(frame, working_cells(screens)),
    cars: frame.cars + stars,
    tips: pity_tips + screens.count(screen => screen.is_flawless()),
    visit,
  }
}

// A player is never punished at the gate for getting another screen to work.
pub proof fn a_repair_never_lowers_admission(frame: Frame, before: [Screen], after: [Screen]) {
  require every cell in working_cells(before) { working_cells(after).has(cell) }
  claim count(frame, before).admission() <= count(frame, after).admission()

  prove is_unbroken(count(frame, before).stretch, frame, working_cells(after))
}
