// Each fault is compared with the same screen when it's healthy, so that no tape can hide it.
import json
import test_tabs { BrowserTab, TestColor, wait }
import ../page_helpers { brightness, cell, colors_under, open_game, vividness }
import ../rules/fixtures { game_with, tv }
import ../rules/parts { Junk }
import ./tapes/tapes { Tape }

with test_tabs

// Eleven points down the middle of a screen on the tower, so close that no roll bar fits between.
fn strip_of(tab: BrowserTab, set: Int) -> List<TestColor> {
  colors_under(tab, cell(set % 5, set / 5), 0.45, List.filled_by(11, i => 0.17 + 0.06 * F64(i)))
}

fn is_black(color: TestColor) -> Bool { brightness(color) < 25 }
fn is_green(color: TestColor) -> Bool { color.g > color.r and color.g > color.b }
fn light(strip: [TestColor]) -> Int { strip.sum(brightness) }

fn open_tower(sets: [Junk], tape: Tape) -> BrowserTab {
  tab = open_game(game_with(sets, frame: :tower))
  tab.type("Tape", tape.title)
  tab
}

// With less motion the picture stands still, so two walls can be compared point for point.
fn still_of(tab: BrowserTab, sets: [Junk]) -> List<List<TestColor>> {
  tab.set_reduced_motion(true)
  tab.store(:local, "tower", json.encode(game_with(sets, frame: :tower)))
  wait(500ms)
  List.filled_by(sets.size, set => strip_of(tab, set))
}

test "every fault has its look on every tape, and leaves a healthy screen before it alone" {
  set_time_limit(240s)
  tab = open_tower([], each(Tape.all))
  well = still_of(tab, [tv(); 9])
  sick = still_of(tab, [
    tv(power: 70),
    tv(tube: 70),
    tv(sweep: 70),
    tv(power: 100),
    tv(tube: 100),
    tv(sweep: 100),
    tv(),
    tv(signal: 70),
    tv(signal: 100),
  ])

  expect well.all(strip => not strip.any(is_black) and strip.any(color => vividness(color) > 60))
  expect light(well[0]) / 3 < light(sick[0]) < light(well[0]) * 4 / 5
  expect sick[1].all(is_green) and not well[1].all(is_green)
  expect 1 <= sick[2].count(is_black) <= 2
  expect sick[3].all(is_black)
  burn = sick[4][5]
  expect burn.b > burn.r > burn.g and brightness(sick[4][0]) < 80 < brightness(well[4][0])
  expect sick[5][5].r > 200 and (sick[5][..3] + sick[5][8..]).all(is_black)
  expect sick[6] == well[6]
  expect well[7].sum(vividness) / 2 < sick[7].sum(vividness) < well[7].sum(vividness) * 3 / 4
  expect sick[8].all(color => vividness(color) < 12) and sick[8].any(color => color.r > 100)
}

// The two screens' strips, twice a second for three seconds.
fn film_of(sets: [Junk], tape: Tape) -> List<(List<TestColor>, List<TestColor>)> {
  tab = open_tower(sets, tape)
  frames = List.filled_by(6, _ => {
    wait(500ms)
    (strip_of(tab, 0), strip_of(tab, 1))
  })

  tab.close()
  frames
}

test "a tired power supply flickers, and a tired coil rolls, on every tape" {
  set_time_limit(240s)
  tape = each(Tape.all)
  well = film_of([tv(); 5], tape)
  sick = film_of([tv(power: 70), tv(sweep: 70), tv(), tv(), tv()], tape)
  percents = List.filled_by(6, i => 100 * light(sick[i].0) / light(well[i].0)).sorted()
  expect percents[5] < 90 and percents[5] - percents[0] > 15
  bars = sick.filter_map(frame => frame.1.find_where(is_black))
  expect Set.of(bars).size >= 4 and not well.any(frame => frame.1.any(is_black))
}

test "with less motion, a tired coil or power supply shows on every one of 35 sets" {
  set_time_limit(240s)
  tab = open_tower([], :cat)
  well = still_of(tab, [tv(); 35])
  coils = still_of(tab, [tv(sweep: 70); 35])
  supplies = still_of(tab, [tv(power: 70); 35])
  sets = List.filled_by(35, set => set)
  expect sets.filter(set => coils[set].count(is_black) <= well[set].count(is_black)) == []
  expect sets.filter(set => light(supplies[set]) >= light(well[set]) * 4 / 5) == []
}
