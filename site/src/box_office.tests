import test_tabs { css }
import ./rules/fixtures { game_with, tv }
import ./visits { cell, color_under, open_game }

with test_tabs

test "the forecast and the marquee both show the largest rectangle" {
  tab = open_game(game_with([tv(), tv(tube: 70), tv(), tv(sweep: 100), tv(), tv(power: 70)]))
  expect tab.texts(css(".box-office dd")) == ["2 × 2", "$4 × 4 cars", "$6", "$22"]

  // The marquee's wire is the only gold along the cells' top edges.
  wire = [0, 1, 2].map(column => color_under(tab, cell(column, 1), 0.42, 0).r == 217)
  expect wire == [false, true, true]
}

test "an empty wall earns only the tips" {
  tab = open_game(game_with([]))
  expect tab.texts(css(".box-office dd")) == ["0 × 0", "$0 × 4 cars", "$3", "$3"]
}
