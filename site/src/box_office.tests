import test_tabs { css, wait }
import ./rules/fixtures { game_with, tv }
import ./visits { cash, cell, color_under, open_game }

with test_tabs

test "the forecast and the marquee both show the largest rectangle" {
  tab = open_game(game_with([tv(), tv(tube: 70), tv(), tv(sweep: 100), tv(), tv(power: 70)]))
  expect tab.texts(css(".box-office dd")) == ["2 × 2", "$4 × 4 cars", "$6", "$22"]

  // The marquee's wire is the only gold along the cells' top edges.
  wire = [0, 1, 2].map(column => color_under(tab, cell(column, 1), 0.42, 0).r == 217)
  expect wire == [false, true, true]
}

test "an empty wall earns only the tips" {
  tab = open_game(game_with([]))
  expect tab.texts(css(".box-office dd")) == ["0 × 0", "$0 × 4 cars", "$3", "$3"]
}

test "a show pays what was forecast, and the morning tells what wore out" {
  tab = open_game(game_with([tv(power: 58, sweep: 59), tv(tube: 98)], cash: 5))
  expect tab.texts(css(".total dd")) == ["$12"]
  tab.click("Open for the night")
  wait(3s)
  expect cash(tab) == "$5" and tab.is_visible("Night 1")
  wait(3s)
  expect cash(tab) == "$17" and tab.is_visible("Night 2")
  expect tab.is_visible("Night 1 took $12. 2 parts grew tired and 1 part died.")
  expect tab.texts(css(".total dd")) == ["$7"]
}

test "a show pays once, whether it's opened twice, skipped or reloaded" {
  tab = open_game(game_with([tv()]))
  tab.double_click("Open for the night")
  tab.click("Skip to morning")
  expect cash(tab) == "$8"
  tab.click("Open for the night")
  tab.reload()
  expect cash(tab) == "$16" and tab.is_visible("Night 3")
}
