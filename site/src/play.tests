import json
import test_tabs { BrowserTab, css, open_tab, wait }
import ./page_helpers { cash, cell, morning_report, open_game, saved_game }
import ./rules/auction { Lot }
import ./rules/fixtures { game_with, tv }
import ./rules/wall { Cell }

with test_tabs

// The claims say that only moves are saved, and not that a button asks for the right one.
test "each control saves the move that it stands for, and nothing else" {
  set_time_limit(120s)
  lots = [
    Lot { seller: :motel, sets: [tv(sweep: 7)], rival_percent: 90 },
    Lot { seller: :shop, sets: [tv(power: 8)], rival_percent: 90 },
  ]

  hung = [tv(power: 70), tv(tube: 71), tv(sweep: 72), tv(signal: 1)]
  var expected =
    game_with(hung, floor: [tv(power: 2, tube: 3, sweep: 4), tv()], cash: 99, lots: lots)
  tab = open_game(expected)
  presses: List<(Text, Move?)> = [
    (css("#lot-motel .bid-low"), :bid(0, :low)),
    (css("#lot-shop .bid-fair"), :bid(1, :fair)),
    (css("#tab-bench"), none),
    (css("#floor-4 .strip"), :work(:strip(4))),
    (css("#floor-5 .hang"), :work(:hang(5, Cell { column: 1, row: 1 }))),
    (cell(1, 0), none),
    (css(".open-set .mend"), :mend([1])),
    ("Pull the sweep coil", :work(:put_away(6))),
    ("Fit a sweep coil that's good, 4% worn", :work(:fit(18, 1))),
    (cell(2, 1), :work(:hang(1, Cell { column: 2, row: 1 }))),
    ("Take down", :work(:take_down(1))),
    ("Mend the wall", :mend([0, 2, 3, 5])),
    ("Mend each morning", :mend_each_morning(true)),
    (css("#tab-cable"), none),
    ("Send Orbit Pop #3 to the end", :work(:splice(2, 3))),
    (css("#tab-drawers"), none),
    (css("#spares #move-19"), :work(:scrap(19))),
    ("Keep", :work(:put_away(19))),
    ("Mute", none),
    ("Build 4 × 3 for $50", :build),
    ("Open for the night", :show),
    ("Skip to morning", none),
    ("Mend each morning", :mend_each_morning(false)),
  ]

  for (control, move) in presses {
    tab.click(control)
    if move is some(made) {
      expect moves.after(expected, made) != expected
      expected = moves.after(expected, made)
    }

    expect saved_game(tab) == expected
  }
}

test "Undo goes back one job at a time, and saves each step" {
  start = game_with([tv(tube: 70)], floor: [tv()])
  tab = open_game(start)
  tab.click(css("#tab-bench"))
  tab.click("Strip for parts")
  stripped = saved_game(tab)
  tab.click("Mend the wall")
  expect stripped != start and saved_game(tab) != stripped
  tab.click("Undo")
  expect saved_game(tab) == stripped
  wait(1s)
  tab.click("Undo")
  expect saved_game(tab) == start and tab.is_disabled("Undo")
}

test "Undo brings back a set that was stripped fifty jobs ago" {
  set_time_limit(240s)
  start = game_with([tv()], floor: [tv()])
  tab = open_game(start)
  tab.click(css("#tab-bench"))
  tab.click("Strip for parts")
  tab.click(cell(0, 0))
  for job in 1..=50 { tab.click(cell(job % 2, 0)) }
  for _ in 1..=50 { tab.click("Undo") }
  expect not tab.is_disabled("Undo")
  tab.click("Undo")
  expect saved_game(tab) == start
}

test "Undo doesn't erase work that another tab did unheard" {
  tab = open_game(game_with([tv()], floor: [tv(), tv(), tv()]))
  tab.click(css("#tab-bench"))
  tab.click(css("#floor-1 .strip"))
  tab.click(css("#floor-2 .hang"))
  newer = moves.after(saved_game(tab), :work(:strip(3)))
  tab.store(:local, "tower", json.encode(newer), is_heard: false)
  tab.click("Undo")
  expect saved_game(tab) == newer and tab.is_disabled("Undo")
  expect tab.count(css(".floor-row")) == 0
}

test "two tabs take turns at one game, and neither can undo the other's work" {
  var expected = game_with([tv()], floor: [tv(), tv()])
  tabs = [open_game(expected), open_tab("/")]
  for i, tab in tabs {
    tab.click(css("#tab-bench"))
    tab.click(css("#floor-{i + 1} .strip"))
    expected = moves.after(expected, :work(:strip(i + 1)))
  }

  expect saved_game(tabs[0]) == expected
  expect tabs[0].is_disabled("Undo") and not tabs[1].is_disabled("Undo")
}

test "a show that another tab has just held isn't held or reported again" {
  start = game_with([tv()])
  tab = open_game(start)
  held = moves.after(start, :show)
  tab.store(:local, "tower", json.encode(held), is_heard: false)
  tab.click("Open for the night")
  expect saved_game(tab) == held and cash(tab) == "$8"
  expect not tab.is_visible("Skip to morning") and morning_report(tab) == ""
}

test "with storage full, play goes on, and all of it is saved once there's room" {
  start = game_with([tv()], floor: [tv(), tv()])
  tab = open_game(start)
  tab.set_storage_full(true)
  tab.click(css("#tab-bench"))
  tab.click(css("#floor-1 .strip"))
  tab.click(css("#floor-2 .hang"))
  expect tab.is_visible("2 × 1") and saved_game(tab) == start
  expect tab.has_text(css("body"), "couldn't be saved")
  tab.set_storage_full(false)
  tab.click("Open for the night")
  var expected = copy start
  for move in [Move.work(:strip(1)), :work(:hang(2, Cell { column: 1, row: 0 })), :show] {
    expected = moves.after(expected, move)
  }

  expect saved_game(tab) == expected
}
