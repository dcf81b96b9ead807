import test_tabs { BrowserTab, css, open_tab, wait }
import ./page_helpers { cash, cell, morning_report, open_game, text_of, tonight, warning }
import ./rules/fixtures { about_to_miss, game_with, tv }
import ./rules/game { Game }

with test_tabs

test "a first visit has two flickering sets, a next step and instructions" {
  tab = open_tab("/")
  expect tab.attribute(cell(0, 0), "data-tip") == "Halcyon Regent #1. Working, but flickers"
  expect tab.attribute(cell(1, 0), "data-tip") == "Orbit Comet #2. Working, but flickers"
  expect cash(tab) == "$40" and tab.has_text(css("#advice"), "Bid on a lot")
  tab.click("How to play")
  expect tab.is_visible("Sweep coil: the set rolls, and at last shows one line.")
  expect tab.is_visible("Bookings and stars") and tab.has_text(css("dialog"), "From night 3")
  expect tab.has_text(css("dialog"), "Tick Mend each morning")
  tab.click("Back to the wall")
  tab.click(css("#lot-barn .bid-sure"))
  expect tab.has_text(css("#advice"), "Sets are waiting")
  expect tab.texts(css(".count")) == ["2", "2"]
}

test "the first day goes as README.md says" {
  set_time_limit(120s)
  tab = open_tab("/")
  tab.set_frame_rate(4)
  expect tab.is_visible("Night 1") and cash(tab) == "$40"
  expect tab.texts(css(".box-office dd")) == ["2 × 1", "$2 × 4 cars", "$3", "$11"]
  tab.click(css("#lot-barn .bid-sure"))
  tab.click(cell(0, 0))
  expect tab.count(css(".floor-row")) == 2
    and text_of(tab, "#diagnosis") == "Working, but flickers."
  tab.click("Pull the signal stage")
  expect tab.count(css(`.cell[data-tip$="is all static"]`)) == 2 and tonight(tab) == "$3"
  tab.click("Undo")
  expect tonight(tab) == "$11"
  tab.click("Open for the night")
  wait(6s)
  expect morning_report(tab) == "Night 1 took $11. Nothing wore out."
}

test "starting over asks first, and then clears the game and its Undo" {
  tab = open_game(game_with([tv()], frame: :rack, cash: 77))
  tab.click(cell(0, 0))
  tab.click("Take down")
  tab.click("New game")
  tab.click("Cancel")
  expect cash(tab) == "$77"
  tab.click("New game")
  tab.click("Start over")
  expect cash(tab) == "$40" and tab.count(css(".cell")) == 6 and tab.is_disabled("Undo")
  expect tab.count(css(".cell.chosen")) == 0
}

fn expect_a_first_morning(tab: BrowserTab) {
  expect tab.is_visible("Night 1") and cash(tab) == "$40" and not tab.is_visible("Skip to morning")
  expect morning_report(tab) == "" and warning(tab) == ""
}

test "starting over during a show ends it at once, and leaves nothing of it" {
  set_time_limit(120s)
  tab = open_game(about_to_miss())
  tab.click("Open for the night")
  expect tab.is_visible("Skip to morning") and warning(tab) != ""
  tab.click("New game")
  tab.click("Start over")
  expect_a_first_morning(tab)
  wait(7s)
  expect_a_first_morning(tab)
  tab.reload()
  expect_a_first_morning(tab)
}

test "every pane fits a phone, and the notices keep clear of the wall" {
  set_time_limit(120s)
  var game =
    game_with([tv(model: :regent); 2], floor: [tv(model: :regent); 2], frame: :tower, cash: 1234)
  game.work(:strip(3))
  game.hold_show()
  tab = open_game(game)
  tab.resize(390, 800)
  expect not tab.bounding_box(css("#advice")).overlaps(tab.bounding_box(css("#roadside")))
  for target in [css("#tab-cable"), css("#tab-drawers"), css("#tab-auction"), cell(0, 0)] {
    tab.click(target)
    expect not tab.overflows_horizontally(css("html, .pane, .parts"))
  }
}

// With no cash and no spares, every control that can be unavailable is.
test "every button that has a tooltip can take the focus, in every pane" {
  tab = open_game(game_with([tv(); 6], floor: [tv()], lots: Game(1).lots))
  for pane in attention.Pane.all {
    tab.click(css("#tab-{pane.name}"))
    expect tab.count(css("button[data-tip]")) > 0
    expect tab.texts(css("button[data-tip]:disabled")) == []
  }
}

test "random presses never break the page" {
  set_time_limit(240s)
  tab = open_game(Game(3))
  tab.run_random_steps(60)
  tab.reload()
  expect tab.count(css(".cell")) >= 6 and not tab.has_text(css("body"), "couldn't be read")
}
