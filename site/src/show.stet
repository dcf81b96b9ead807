// The show that's playing, and the report that it leaves for the morning.
import ./rules/game { Game }
import ./rules/report { Report }

const length = 6s

// A show is saved as soon as it opens, so a reload can neither lose it nor repeat it. While it
// plays, the page goes on drawing the game as it was `before`.
pub data Show { before: Game, opened: MonotonicTime }

pub var playing: Show? = none
pub var last_night: Report? = none

pub live is_on = @playing is not none

pub fn open(before: Game, after: Game) {
  @last_night = Report(before, after)
  @playing = Show { before, opened: Clock.monotonic() }
}

pub fn end() { @playing = none }

pub fn forget_last_night() { @last_night = none }

task end_at_dawn {
  run while @is_on

  await sleep(length)
  end()
}

// How much of the show has played, from 0 to 1.
pub fn progress() -> F64? {
  opened = try @playing?.opened
  min(F64((Clock.monotonic() - opened).ms()) / F64(length.ms()), 1.0)
}
