import test_tabs { css }
import ../page_helpers { open_game }
import ../rules/fixtures { game_with, tv }

with test_tabs

test "every part is accounted for, and keeps its wear in and out of the bin" {
  var game =
    game_with([tv()], floor: [tv(model: :slate, power: 100, tube: 12, sweep: 66, signal: 3)])
  game.work(:strip(1))
  tab = open_game(game)
  tab.click(css("#tab-drawers"))
  expect tab.is_visible("Of your 8 parts, the sets hold 4, the drawers 3 and the scrap bin 1.")
  expect tab.texts(css("#spares td")).join("|")
    == "Signal stage|Kuro|3|Bin|Sweep coil|Kuro|66|Bin|Picture tube|Kuro Slate|12|Bin"
  expect not tab.overflows_horizontally(css(".parts"))

  tab.click(css("#move-6"))
  expect tab.is_visible("Of your 8 parts, the sets hold 4, the drawers 2 and the scrap bin 2.")
  expect tab.texts(css("#scrap .socket-chip")) == ["✕", "66"]
  tab.click("Keep")
  expect tab.texts(css("#spares .socket-chip")) == ["3", "66", "12"]
}
