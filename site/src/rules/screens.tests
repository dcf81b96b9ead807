import ./fixtures { tv }
import ./parts { Junk }

fn chain(sets: [Junk]) -> List<Screen> {
  var stock = Stock(), wall = Wall()
  cells = wall.frame.cells()
  for i, junk in sets { wall.hang(stock.receive(junk), cells[i]) }
  survey(stock, wall)
}

test "one tired signal stage makes snow from there on, and a second loses the picture" {
  screens = chain([tv(), tv(signal: 60), tv(), tv(signal: 99), tv()])
  expect screens.map(screen => screen.snow) == [0, 1, 1, 2, 2]
  expect screens.map(screen => screen.is_working()) == [true, true, true, false, false]
  expect screens.map(screen => screen.is_flawless()) == [true, false, false, false, false]
}

test "a dead signal stage loses the picture at once" {
  screens = chain([tv(), tv(signal: 100), tv()])
  expect screens.map(screen => screen.is_working()) == [true, false, false]
}

test "any other dead part puts out only its own screen" {
  screens = chain([tv(power: 100), tv(tube: 100), tv(sweep: 100), tv()])
  expect screens.map(screen => screen.is_working()) == [false, false, false, true]
  expect screens[3].is_flawless()
}

test "any other tired part leaves its screen working, but not flawless" {
  screens = chain([tv(power: 60), tv(tube: 60), tv(sweep: 60)])
  expect screens.all(screen => screen.is_working() and not screen.is_flawless())
}
