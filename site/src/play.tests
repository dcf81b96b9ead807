import test_tabs { css }
import ./page_helpers { cell, open_game, saved_game }
import ./rules/auction { Lot }
import ./rules/fixtures { game_with, tv }
import ./rules/wall { Cell }

with test_tabs

// The claims say that only moves are saved, and not that a button asks for the right one.
test "each control saves the move that it stands for, and nothing else" {
  set_time_limit(120s)
  lots = [
    Lot { seller: :motel, sets: [tv(sweep: 7)], rival_percent: 90 },
    Lot { seller: :shop, sets: [tv(power: 8)], rival_percent: 90 },
  ]

  hung = [tv(power: 70), tv(tube: 71), tv(sweep: 72), tv(signal: 1)]
  var expected =
    game_with(hung, floor: [tv(power: 2, tube: 3, sweep: 4), tv()], cash: 99, lots: lots)
  tab = open_game(expected)
  presses: List<(Text, Move?)> = [
    (css("#lot-motel .bid-low"), :bid(0, :low)),
    (css("#lot-shop .bid-fair"), :bid(1, :fair)),
    (css("#tab-bench"), none),
    (css("#floor-4 .strip"), :work(:strip(4))),
    (css("#floor-5 .hang"), :work(:hang(5, Cell { column: 1, row: 1 }))),
    (cell(1, 0), none),
    (css(".open-set .mend"), :mend([1])),
    ("Pull the sweep coil", :work(:put_away(6))),
    ("Fit a sweep coil that's good, 4% worn", :work(:fit(18, 1))),
    (cell(2, 1), :work(:hang(1, Cell { column: 2, row: 1 }))),
    ("Take down", :work(:take_down(1))),
    ("Mend the wall", :mend([0, 2, 3, 5])),
    ("Mend each morning", :mend_each_morning(true)),
    (css("#tab-cable"), none),
    ("Send Orbit Pop #3 to the end", :work(:splice(2, 3))),
    (css("#tab-drawers"), none),
    (css("#spares #move-19"), :work(:scrap(19))),
    ("Keep", :work(:put_away(19))),
    ("Mute", none),
    ("Build 4 × 3 for $50", :build),
    ("Open for the night", :show),
    ("Skip to morning", none),
    ("Mend each morning", :mend_each_morning(false)),
  ]

  for (control, move) in presses {
    tab.click(control)
    if move is some(made) {
      expect moves.after(expected, made) != expected
      expected = moves.after(expected, made)
    }

    expect saved_game(tab) == expected
  }
}
