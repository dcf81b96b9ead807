// What a show looks like, read back from the canvas's pixels.
import test_tabs { BrowserTab, TestColor, css, wait }
import ../page_helpers { brightness, cash, open_game, saved_game, vividness }
import ../rules/bookings { Booking }
import ../rules/fixtures { booking, game_with, tv }
import ../rules/moves
import ../rules/wall { Frame }

with test_tabs

const tail_light = TestColor { r: 255, g: 122, b: 107, a: 255 }
const fare_ink = TestColor { r: 255, g: 224, b: 138, a: 255 }
const coach_paint = TestColor { r: 232, g: 160, b: 44, a: 255 }
const coin = TestColor { r: 255, g: 207, b: 77, a: 255 }

// A tab, and the frame that sets the scale of its scene.
data Roadside { tab: BrowserTab, built: Frame }

fn open_roadside(game: Game, is_still: Bool) -> Roadside {
  tab = open_game(game)
  tab.set_reduced_motion(is_still)
  Roadside { tab, built: game.wall.frame }
}

fn open_show(game: Game, is_still: Bool) -> Roadside {
  show = open_roadside(game, is_still)
  show.tab.click("Open for the night")
  show
}

// The colors at every `step` across an area of the scene, row by row.
fn Roadside.colors(self, area: Area, step: F64) -> List<TestColor> {
  (canvas, shot) = (@tab.bounding_box(css("#roadside")), layout.shot(@built))
  scale = min(canvas.width / shot.width, canvas.height / shot.height)
  columns = (area.width / step).ceil().to_int_clamped()
  rows = (area.height / step).ceil().to_int_clamped()
  List.filled_by(columns * rows, i => {
    (x, y) = (area.x + step * F64(i % columns), area.y + step * F64(i / columns))
    @tab.color_at(
      css("#roadside"),
      canvas.width / 2 + scale * x,
      canvas.height + scale * (y - shot.bottom()),
    )
  })
}

fn Roadside.whole_scene(self) -> List<TestColor> {
  shot = layout.shot(@built)
  @colors(shot.grown(-2), shot.width / 45)
}

fn Roadside.is_dark(self) -> Bool {
  @colors(Area(layout.wall_area(@built).x - 110, -80, 1, 1), 1).all(sky => brightness(sky) < 70)
}

// The sign's neon is on the right, so this looks in the sky on the left.
fn Roadside.has_fireworks(self) -> Bool {
  area = layout.wall_area(@built)
  sky = @colors(Area(area.x - 120, area.y - 50, 105, area.height * 0.55), 5)
  sky.any(color => brightness(color) > 200 and vividness(color) > 90)
}

// Coins rise from among the cars, and a coin is wider than these steps.
fn Roadside.has_flying_coins(self) -> Bool {
  area = layout.wall_area(@built)
  @colors(Area(area.x, 10, area.width, 65), 5).has(coin)
}

// Where each parked car's left tail light begins. The cars park in two rows.
fn Roadside.parked_cars(self) -> List<(F64, F64)> {
  area = layout.wall_area(@built).grown(40)
  var cars = List<(F64, F64)>()
  for y in [94.0, 84] {
    row = @colors(Area(area.x, y, area.width, 1), 3)
    var lights = 0
    for i in 1..row.size {
      if row[i] != tail_light or row[i - 1] == tail_light { continue }
      if lights % 2 == 0 { cars.push((area.x + 3 * F64(i), y)) }
      lights += 1
    }
  }

  cars
}

// The shape of the writing over each parked car.
fn Roadside.fares(self) -> List<List<Bool>> {
  @parked_cars().map(((x, y)) => @colors(Area(x, y - 70, 60, 36), 2).map(ink => ink == fare_ink))
}

fn is_written(fare: [Bool]) -> Bool { fare.count(is_inked => is_inked) > 10 }

fn lit_rack() -> Game { game_with([tv(); 12], frame: :rack, cash: 200) }

// Only the top row is unbroken, so six screens earn an admission of $3.
fn broken_crates() -> Game { game_with([tv(), tv(tube: 100), tv(), tv(), tv(), tv()]) }

test "with less motion, a show is one still scene from its first moment to its last" {
  set_time_limit(240s)
  show = open_show(lit_rack(), true)
  wait(250ms)
  still = show.whole_scene()
  expect show.is_dark() and show.has_fireworks() and not show.has_flying_coins()
  expect show.fares().map(is_written) == [true; 5]
  for gap in [250ms, 2.5s, 2.5s, 250ms] {
    wait(gap)
    expect show.whole_scene() == still
  }

  expect cash(show.tab) == "$200"
  wait(500ms)
  expect cash(show.tab) == "$275" and not show.is_dark() and show.parked_cars() == []
}

test "on every frame, a still show has all the cars and their fares, and fireworks if it's lit" {
  set_time_limit(240s)
  (built, cars) = each((Frame.crates, 4), (Frame.rack, 5), (Frame.scaffold, 6), (Frame.tower, 8))
  show = open_show(game_with(built.cells().map(_ => tv()), frame: built), true)
  wait(500ms)
  expect show.fares().map(is_written) == List.filled(cars, true)
  expect show.is_dark() and show.has_fireworks() and not show.has_flying_coins()
}

test "a show that earns no admission is still too, and can be skipped" {
  set_time_limit(240s)
  show = open_show(game_with([tv(power: 100)]), true)
  wait(500ms)
  still = show.whole_scene()
  expect show.fares().map(is_written) == [true; 4] and not show.has_fireworks()
  wait(3s)
  expect show.whole_scene() == still
  show.tab.click("Skip to morning")
  expect cash(show.tab) == "$3"
}

test "a change of the motion setting during a show takes effect at once" {
  set_time_limit(240s)
  earlier = open_show(lit_rack(), true)
  wait(500ms)
  still = earlier.whole_scene()
  earlier.tab.close()

  show = open_show(lit_rack(), false)
  wait(1s)
  (first, arrived) = (show.whole_scene(), show.parked_cars())
  wait(1s)
  expect show.whole_scene() != first and show.parked_cars().size > arrived.size
  show.tab.set_reduced_motion(true)
  for gap in [250ms, 3.5s] {
    wait(gap)
    expect show.whole_scene() == still
  }

  wait(250ms)
  expect cash(show.tab) == "$275"
}

test "coins fly as soon as less motion is no longer asked for" {
  set_time_limit(120s)
  show = open_show(lit_rack(), true)
  wait(3.5s)
  expect not show.has_flying_coins()
  show.tab.set_reduced_motion(false)
  wait(250ms)
  expect show.has_flying_coins()
}

test "the motion setting doesn't change what a show earns or wears" {
  set_time_limit(240s)
  show = open_show(broken_crates(), each(false, true))
  wait(3s)
  expect not show.has_fireworks()
  show.tab.set_reduced_motion(each(false, true))
  wait(3s)
  expect cash(show.tab) == "$20" and saved_game(show.tab) == moves.after(broken_crates(), :show)
}

test "with less motion, no tape, fault or cable moves, by day or during a show" {
  set_time_limit(240s)
  faulty = [tv(power: 70), tv(sweep: 70), tv(signal: 70), tv(signal: 100)]
  roadside = open_roadside(game_with(List.filled(16, tv()) + faulty, frame: :tower), true)
  roadside.tab.type("Tape", each(Tape.all).title)
  for control in [css("#tab-cable"), "Open for the night"] {
    roadside.tab.click(control)
    wait(250ms)
    still = roadside.whole_scene()
    wait(1.25s)
    expect roadside.whole_scene() == still
  }
}

// Each car's fare. A moving show has two cars' fares up at the first moment, and three at the
// second.
fn fares_in(game: Game, is_still: Bool) -> List<List<Bool>> {
  show = open_show(game, is_still)
  wait(2s)
  early = show.fares()
  wait(750ms)
  late = show.fares()
  show.tab.close()
  (early + late).filter(is_written)
}

// A test can't read the canvas's writing, so these compare it with that of plainer walls.
test "the fare over each car is the admission, and not the number of screens" {
  set_time_limit(240s)
  (is_still, count) = each((false, 5), (true, 8))
  fares = fares_in(broken_crates(), is_still)
  expect fares.size == count and fares == fares_in(game_with([tv(); 3]), is_still)
  six_dollars = fares_in(game_with([tv(); 6]), is_still)
  expect six_dollars.size == count and not fares.any(fare => six_dollars.has(fare))
}

test "a wall whose only set is dead gets the same jeers as an empty one" {
  set_time_limit(240s)
  jeers = fares_in(game_with([tv(power: 100)]), true)
  expect jeers.size == 8 and jeers == fares_in(game_with([]), true)
  one_dollar = fares_in(game_with([tv()]), true)
  expect not jeers.any(jeer => one_dollar.has(jeer))
}

fn booked(built: Frame, tonight: Booking, stars: Int = 0) -> Game {
  game_with(built.cells().map(_ => tv()), frame: built, night: 7, bookings: [tonight], stars: stars)
}

// The shape of the writing over a place in a crowd.
fn Roadside.tag_over(self, spot: (F64, F64)) -> List<Bool> {
  @colors(Area(spot.0 - 36, spot.1 - 74, 72, 24), 2).map(ink => ink == fare_ink)
}

test "a still show has thirteen cars and a bus, each under a fare that nothing covers" {
  set_time_limit(240s)
  show = open_show(booked(:tower, booking(:coach, 5, 7), stars: 5), true)
  wait(500ms)
  still = show.whole_scene()
  parked = Parking(layout.wall_area(:tower), 13, true)
  expect parked.cars.all(((x, y)) => show.colors(Area(x - 25, y - 18, 1, 1), 1) == [tail_light])
  expect show.colors(Area(parked.bus.0, parked.bus.1 - 12, 1, 1), 1) == [coach_paint]

  // The same words fall on the pixels a little differently in each place.
  inks = parked.cars.map(spot => show.tag_over(spot).count(is_inked => is_inked))
  expect inks.all(ink => ink > 30) and is_written(show.tag_over(parked.bus))
  wait(4s)
  expect show.whole_scene() == still
}

// What's over the bus, and over each of the four cars. In a narrow window, the canvas is the same
// size however long the box office's warning is.
fn tags_for(tonight: Booking, is_still: Bool) -> (List<Bool>, List<List<Bool>>) {
  show = open_roadside(booked(:crates, tonight), is_still)
  show.tab.resize(850, 900)
  show.tab.click("Open for the night")
  wait(2.5s)
  parked = Parking(layout.wall_area(:crates), 4, true)
  tags = (show.tag_over(parked.bus), parked.cars.map(spot => show.tag_over(spot)))
  show.tab.close()
  tags
}

test "the bus shows its own payment, and the cars' fares don't depend on it" {
  set_time_limit(240s)
  is_still = each(false, true)
  (bus, cars) = tags_for(booking(:coach, 3, 2), is_still)
  expect is_written(bus) and cars.count(is_written) == if is_still { 4 } else { 2 }

  // A film crew's 2 × 2 pays $36 too, and its 3 × 2 pays $54.
  expect tags_for(booking(:film_crew, 2, 2), is_still) == (bus, cars)
  (dearer, same_cars) = tags_for(booking(:film_crew, 3, 2), is_still)
  expect is_written(dearer) and dearer != bus and same_cars == cars
}

test "a missed booking's bus jeers, whatever its fee" {
  set_time_limit(240s)
  (jeer, _) = tags_for(booking(:collectors(:kuro), 1, 1), true)
  expect is_written(jeer) and jeer == tags_for(booking(:collectors(:kuro), 3, 2), true).0
  expect jeer != tags_for(booking(:collectors(:orbit), 1, 1), true).0
}

test "a star brings one more car to the show" {
  set_time_limit(120s)
  show = open_show(game_with([tv(); 6], stars: 1), true)
  wait(500ms)
  expect show.fares().map(is_written) == [true; 5]
}

test "the sign lights one star for each that's held" {
  set_time_limit(120s)
  stars = each(0, 2, 5)
  roadside = open_roadside(game_with([tv()], stars: stars), false)
  row = Area(layout.wall_area(:crates).right() + 24, -179, 100, 1)
  expect roadside.colors(row, 20).map(color => brightness(color) == 255)
    == List.filled_by(5, i => i < stars)
}
