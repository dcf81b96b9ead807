import json
import test_tabs { css, open_tab, wait }
import ./page_helpers { cash, cell, open_game, pass_the_night, saved_game }
import ./rules/fixtures { game_with, tv }

with test_tabs

test "Undo goes back one job at a time, and saves each step" {
  start = game_with([tv(tube: 70)], floor: [tv()])
  tab = open_game(start)
  tab.click(css("#tab-bench"))
  tab.click("Strip for parts")
  stripped = saved_game(tab)
  tab.click("Mend the wall")
  expect stripped != start and saved_game(tab) != stripped
  tab.click("Undo")
  expect saved_game(tab) == stripped
  wait(1s)
  tab.click("Undo")
  expect saved_game(tab) == start and tab.is_disabled("Undo")
}

test "Undo brings back a set that was stripped fifty jobs ago" {
  set_time_limit(240s)
  start = game_with([tv()], floor: [tv()])
  tab = open_game(start)
  tab.click(css("#tab-bench"))
  tab.click("Strip for parts")
  tab.click(cell(0, 0))
  for job in 1..=50 { tab.click(cell(job % 2, 0)) }
  for _ in 1..=50 { tab.click("Undo") }
  expect not tab.is_disabled("Undo")
  tab.click("Undo")
  expect saved_game(tab) == start
}

test "Undo's history forgets no job, however many there are" (jobs: u16) {
  var steps = new_history<Int>(), now = Int(jobs)
  for before in 0..jobs { steps.record(before) }
  while steps.can_undo() { steps.undo(edit now) }
  expect now == 0
}

test "Undo can't take back a show, in this tab or another" {
  tab = open_game(game_with([tv()], floor: [tv(), tv()]))
  tab.click(css("#tab-bench"))
  tab.click(css("#floor-1 .strip"))
  pass_the_night(tab)
  expect tab.is_disabled("Undo")
  tab.click(css("#floor-2 .strip"))
  expect not tab.is_disabled("Undo")
  open_tab("/").click("Open for the night")
  expect tab.is_disabled("Undo") and cash(tab) == "$16"
}

test "Undo doesn't erase work that another tab did unheard" {
  tab = open_game(game_with([tv()], floor: [tv(), tv(), tv()]))
  tab.click(css("#tab-bench"))
  tab.click(css("#floor-1 .strip"))
  tab.click(css("#floor-2 .hang"))
  newer = moves.after(saved_game(tab), :work(:strip(3)))
  tab.store(:local, "tower", json.encode(newer), is_heard: false)
  tab.click("Undo")
  expect saved_game(tab) == newer and tab.is_disabled("Undo")
  expect tab.count(css(".floor-row")) == 0
}
