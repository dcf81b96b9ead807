import test_tabs { BrowserTab, TestColor, wait }
import ./page_helpers { brightness, cell, color_under, colors_under, open_game, vividness }
import ./rules/fixtures { game_with, tv }

with test_tabs

// Five points down a screen, clear of its middle.
fn samples(tab: BrowserTab, target: Str) -> List<TestColor> {
  colors_under(tab, target, 0.3, [0.2, 0.3, 0.6, 0.66, 0.72])
}

fn most_vivid(tab: BrowserTab, target: Str) -> Int {
  samples(tab, target).map(vividness).max() else 0
}

test "snow follows the cable, and not the order of the cells" {
  var game = game_with([tv(), tv(signal: 100), tv(signal: 70), tv()])
  for position, set in [3, 2, 1, 0] { game.work(:splice(set, position)) }
  tab = open_game(game)
  expect most_vivid(tab, cell(0, 1)) > 145
  expect 40 < most_vivid(tab, cell(2, 0)) < 145
  expect most_vivid(tab, cell(1, 0)) < 12 and most_vivid(tab, cell(0, 0)) < 12
  expect tab.attribute(cell(0, 0), "aria-label")
    == "Row 1, column 1: Orbit Pop #1. Out: is all static"
  expect tab.attribute(cell(0, 1), "aria-label") == "Row 2, column 1: Orbit Pop #4. Flawless"
}

test "each dead part has a look of its own" {
  tab = open_game(game_with([tv(power: 100), tv(tube: 100), tv(sweep: 100)]))
  expect brightness(color_under(tab, cell(0, 0), 0.45, 0.47)) < 25
  burn = color_under(tab, cell(1, 0), 0.45, 0.47)
  expect burn.b > burn.r > burn.g
  expect color_under(tab, cell(2, 0), 0.45, 0.47).r > 200
  expect samples(tab, cell(2, 0)).all(color => brightness(color) < 25)
}

test "a tired tube turns its screen green, and lights its lamp amber" {
  tab = open_game(game_with([tv(tube: 70), tv()]))
  expect samples(tab, cell(0, 0)).all(color => color.g > color.r and color.g > color.b)
  expect samples(tab, cell(1, 0)).any(color => color.g < brightness(color))
  lamps = [48.0, 56, 64, 72].map(x => color_under(tab, cell(0, 0), x / 120, 0.932).r)
  expect lamps == [95, 255, 95, 95]
}

test "a tired power supply flickers, and a tired coil rolls a black bar past" {
  set_time_limit(120s)
  weak = open_game(game_with([tv(power: 70), tv(sweep: 70), tv()]))
  var flickering = List<Int>(), rolling = List<Int>(), steady = List<Int>()

  // These points are above the path of the goldfish's dark eye.
  for _ in 0..12 {
    wait(250ms)
    flickering.push(brightness(color_under(weak, cell(0, 0), 0.45, 0.18)))
    rolling.push(brightness(color_under(weak, cell(1, 0), 0.45, 0.18)))
    steady.push(brightness(color_under(weak, cell(2, 0), 0.45, 0.18)))
  }

  expect steady.all(level => level > 190)
  expect flickering.any(level => level < 150) and flickering.any(level => level > 170)
  expect rolling.any(level => level < 25) and rolling.any(level => level > 170)
}

test "the screens share one picture, so the water is deeper on the lower row" {
  tab = open_game(game_with([tv(); 6]))
  expect color_under(tab, cell(0, 1), 0.3, 0.25).g > color_under(tab, cell(0, 0), 0.3, 0.25).g + 50
}

test "nothing flickers or rolls for someone who has asked for less motion" {
  tab = open_game(game_with([tv(power: 70, sweep: 70, signal: 70)]))
  tab.set_reduced_motion(true)
  wait(500ms)
  before = samples(tab, cell(0, 0))
  wait(1s)
  expect samples(tab, cell(0, 0)) == before
}
