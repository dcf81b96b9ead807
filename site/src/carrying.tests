import test_tabs { BrowserTab, css }
import ./rules/fixtures { game_with, tv }
import ./visits { cell, open_game }

with test_tabs

fn carry(tab: BrowserTab, from: Str, to: Str) {
  tab.point_at(from, 15, 12)
  tab.pointer_down()
  tab.point_at(from, 30, 12)
  tab.point_at(to, 20, 20)
}

test "dragging one set onto another swaps them" {
  tab = open_game(game_with([tv(), tv(tube: 100), tv()]))
  carry(tab, cell(1, 0), cell(2, 0))
  expect tab.count(css("#cell-2-0.target")) == 1 and tab.is_visible("1 × 1")
  tab.pointer_up()
  expect tab.is_visible("2 × 1") and tab.count(css(".carried")) == 0
}

test "a set that's dragged from the floor replaces the one that it's dropped on" {
  tab = open_game(game_with([tv(tube: 100)], floor: [tv(model: :slate)]))
  tab.click(css("#tab-bench"))
  carry(tab, css("#floor-1 .set-row"), cell(0, 0))
  tab.pointer_up()
  expect tab.is_visible("1 × 1") and tab.texts(css("#floor .name")) == ["Orbit Pop #1"]
}

test "a drag that's dropped off the wall, or stopped by Escape, changes nothing" {
  tab = open_game(game_with([tv(), tv()]))
  carry(tab, cell(0, 0), css("h1"))
  tab.pointer_up()
  carry(tab, cell(0, 0), cell(2, 1))
  expect tab.count(css(".carried")) == 1
  tab.press("escape")
  tab.pointer_up()
  expect tab.is_visible("2 × 1") and tab.is_disabled("Undo") and tab.count(css(".carried")) == 0
}
