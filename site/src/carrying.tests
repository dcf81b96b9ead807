import test_tabs { BrowserTab, css, wait }
import ./page_helpers { cell, open_game, saved_game }
import ./rules/fixtures { game_with, tv }
import ./rules/moves

with test_tabs

fn carry(tab: BrowserTab, from: Str, to: Str) {
  tab.point_at(from, 15, 12)
  tab.pointer_down()
  tab.point_at(from, 30, 12)
  tab.point_at(to, 20, 20)
}

test "dragging one set onto another swaps them" {
  tab = open_game(game_with([tv(), tv(tube: 100), tv()]))
  carry(tab, cell(1, 0), cell(2, 0))
  expect tab.count(css("#cell-2-0.target")) == 1 and tab.is_visible("1 × 1")
  tab.pointer_up()
  expect tab.is_visible("2 × 1") and tab.count(css(".carried")) == 0
}

test "a set that's dragged from the floor replaces the one that it's dropped on" {
  tab = open_game(game_with([tv(tube: 100)], floor: [tv(model: :slate)]))
  tab.click(css("#tab-bench"))
  carry(tab, css("#floor-1 .set-row"), cell(0, 0))
  tab.pointer_up()
  expect tab.is_visible("1 × 1") and tab.texts(css("#floor .name")) == ["Orbit Pop #1"]
}

test "a drag that's dropped off the wall, or stopped by Escape, changes nothing" {
  tab = open_game(game_with([tv(), tv()]))
  carry(tab, cell(0, 0), css("h1"))
  tab.pointer_up()
  carry(tab, cell(0, 0), cell(2, 1))
  expect tab.count(css(".carried")) == 1
  tab.press("escape")
  tab.pointer_up()
  expect tab.is_visible("2 × 1") and tab.is_disabled("Undo") and tab.count(css(".carried")) == 0
}

// A finger lifts a set by resting on it.
fn lift(tab: BrowserTab, target: Str) {
  tab.finger_down(target, 20, 15)
  wait(1s)
}

fn scrolled(tab: BrowserTab) -> F64 { -tab.bounding_box(css("main")).y }

test "a finger carries a set up the wall, and the page holds still" {
  game = game_with([tv(), tv(tube: 100), tv()])
  tab = open_game(game, is_phone: true)
  lift(tab, cell(1, 0))
  tab.finger_move(cell(2, 1), 20, 15)
  expect tab.count(css("#cell-2-1.target")) == 1 and scrolled(tab) == 0
  tab.finger_up()
  expect saved_game(tab) == moves.after(game, :work(:hang(1, Cell { column: 2, row: 1 })))
  expect tab.count(css(".carried")) == 0
}

test "a finger that moves at once scrolls the page, and carries nothing" {
  game = game_with([tv(), tv(tube: 100), tv()])
  tab = open_game(game, is_phone: true)
  tab.finger_down(cell(1, 0), 20, 15)
  tab.finger_move(cell(2, 1), 20, 15)
  wait(1s)
  expect tab.count(css(".carried")) == 0 and scrolled(tab) > 0
  tab.finger_up()
  expect saved_game(tab) == game
}

test "a finger carries a set from the floor to the wall" {
  game = game_with([tv(tube: 100)], floor: [tv(model: :slate)])
  tab = open_game(game, is_phone: true)
  tab.tap(css("#tab-bench"))
  lift(tab, css("#floor-1 .set-row"))
  tab.finger_move(cell(0, 0), 20, 15)
  tab.finger_up()
  expect saved_game(tab) == moves.after(game, :work(:hang(1, Cell { column: 0, row: 0 })))
}

test "a touch that's interrupted moves nothing, and a tap then opens the set" {
  game = game_with([tv(), tv()])
  tab = open_game(game, is_phone: true)
  lift(tab, cell(0, 0))
  tab.finger_move(cell(2, 1), 20, 15)
  expect tab.count(css(".carried")) == 1
  tab.cancel_touch()
  expect tab.count(css(".carried, .target")) == 0 and saved_game(tab) == game
  tab.tap(cell(1, 0))
  expect tab.has_text(css("#open-set"), "Orbit Pop #2")
}

test "a second finger doesn't steal or drop the set that's being carried" {
  game = game_with([tv(), tv()])
  tab = open_game(game, is_phone: true)
  lift(tab, cell(0, 0))
  tab.finger_down(cell(1, 0), 20, 15, finger: 2)
  wait(1s)
  tab.finger_up(finger: 2)
  tab.finger_move(cell(2, 1), 20, 15)
  tab.finger_up()
  expect saved_game(tab) == moves.after(game, :work(:hang(0, Cell { column: 2, row: 1 })))
}

test "a finger that rests on a set and lifts leaves it where it was" {
  game = game_with([tv(), tv()])
  tab = open_game(game, is_phone: true)
  lift(tab, cell(0, 0))
  expect tab.count(css(".carried")) == 1
  tab.finger_up()
  expect tab.count(css(".carried")) == 0 and saved_game(tab) == game
}
