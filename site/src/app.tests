import json
import test_tabs { BrowserTab, css, open_tab, wait }
import ./page_helpers { cash, cell, morning_report, open_game, pass_the_night, saved_game, warning }
import ./rules/fixtures { about_to_miss, booking, game_with, tv }
import ./rules/game { Game }

with test_tabs

test "a first visit has two flickering sets, a next step and instructions" {
  tab = open_tab("/")
  expect tab.attribute(cell(0, 0), "data-tip") == "Halcyon Regent #1. Working, but flickers"
  expect tab.attribute(cell(1, 0), "data-tip") == "Orbit Comet #2. Working, but flickers"
  expect cash(tab) == "$40" and tab.has_text(css("#advice"), "Bid on a lot")
  tab.click("How to play")
  expect tab.is_visible("Sweep coil: the set rolls, and at last shows one line.")
  expect tab.is_visible("Bookings and stars") and tab.has_text(css("dialog"), "From night 3")
  expect tab.has_text(css("dialog"), "Tick Mend each morning")
  tab.click("Back to the wall")
  tab.click(css("#lot-barn .bid-sure"))
  expect tab.has_text(css("#advice"), "Sets are waiting")
  expect tab.texts(css(".count")) == ["2", "2"]
}

test "starting over asks first, and then clears the game and its Undo" {
  tab = open_game(game_with([tv()], frame: :rack, cash: 77))
  tab.click(cell(0, 0))
  tab.click("Take down")
  tab.click("New game")
  tab.click("Cancel")
  expect cash(tab) == "$77"
  tab.click("New game")
  tab.click("Start over")
  expect cash(tab) == "$40" and tab.count(css(".cell")) == 6 and tab.is_disabled("Undo")
  expect tab.count(css(".cell.chosen")) == 0
}

fn expect_a_first_morning(tab: BrowserTab) {
  expect tab.is_visible("Night 1") and cash(tab) == "$40" and not tab.is_visible("Skip to morning")
  expect morning_report(tab) == "" and warning(tab) == ""
}

test "starting over during a show ends it at once, and leaves nothing of it" {
  set_time_limit(120s)
  tab = open_game(about_to_miss())
  tab.click("Open for the night")
  expect tab.is_visible("Skip to morning") and warning(tab) != ""
  tab.click("New game")
  tab.click("Start over")
  expect_a_first_morning(tab)
  wait(7s)
  expect_a_first_morning(tab)
  tab.reload()
  expect_a_first_morning(tab)
}

test "the finale comes once, after the first show with all 35 screens" {
  set_time_limit(120s)
  var game = game_with([tv(); 35], floor: [tv(), tv()], frame: :tower)
  game.work(:strip(36))
  tab = open_game(game)
  pass_the_night(tab)
  expect tab.has_text(
    css("dialog"),
    "On night 1, all 35 screens showed one picture. You salvaged 37 sets to do it, and stripped 1 of",
  )
  tab.click("Keep it running")
  pass_the_night(tab)
  expect not tab.is_visible("Keep it running") and cash(tab) == "$636"
}

test "the finale shows the stars, and the report promises no sixth" {
  set_time_limit(120s)
  coach = booking(:coach, 5, 7, night: 5)
  tab = open_game(game_with([tv(); 35], frame: :tower, night: 5, bookings: [coach], stars: 5))
  pass_the_night(tab)
  expect cash(tab) == "$703" and tab.has_text(css("dialog"), "★★★★★ Your tower has 5 stars.")
  expect tab.texts(css("#report"))
    == ["Night 5 took $703. The coach party got its block and paid $210 of that. Nothing wore out."]
}

test "a reload during the finishing show doesn't lose the finale" {
  set_time_limit(120s)
  tab = open_game(game_with([tv(); 35], frame: :tower))
  tab.click("Open for the night")
  tab.reload()
  expect tab.has_text(css("body"), "On night 1, all 35 screens showed one picture.")
}

type Interruption = waited_out | reopened | other_tab_works | other_tab_watches

test "the finale is there on the morning after the finish, however that's reached, and not later" {
  set_time_limit(240s)
  var tab = open_game(game_with([tv(); 35], frame: :tower))
  interruption = each(Interruption.all)
  watcher = if interruption == :other_tab_watches { open_tab("/") } else { tab }
  watcher.set_frame_rate(1)
  tab.set_frame_rate(1)
  tab.click("Open for the night")
  expect not tab.is_visible("Keep it running")
  match interruption {
    :waited_out => wait(6s)
    :reopened => {
      tab.close()
      tab = open_tab("/")
    }
    :other_tab_works => {
      tab.store(:local, "tower", json.encode(moves.after(saved_game(tab), :work(:splice(0, 1)))))
      wait(6s)
    }
    :other_tab_watches => {
      tab.close()
      tab = watcher
    }
  }

  expect tab.is_visible("Keep it running")
  tab.click("Keep it running")
  tab.click("Open for the night")
  expect not tab.is_visible("Keep it running")
  tab.reload()
  expect tab.is_visible("Night 3") and not tab.is_visible("Keep it running")
}

test "every pane fits a phone, and the notices keep clear of the wall" {
  set_time_limit(120s)
  var game =
    game_with([tv(model: :regent); 2], floor: [tv(model: :regent); 2], frame: :tower, cash: 1234)
  game.work(:strip(3))
  game.hold_show()
  tab = open_game(game)
  tab.resize(390, 800)
  expect not tab.bounding_box(css("#advice")).overlaps(tab.bounding_box(css("#roadside")))
  for target in [css("#tab-cable"), css("#tab-drawers"), css("#tab-auction"), cell(0, 0)] {
    tab.click(target)
    expect not tab.overflows_horizontally(css("html, .pane, .parts"))
  }
}

// With no cash and no spares, every control that can be unavailable is.
test "every button that has a tooltip can take the focus, in every pane" {
  tab = open_game(game_with([tv(); 6], floor: [tv()], lots: Game(1).lots))
  for pane in attention.Pane.all {
    tab.click(css("#tab-{pane.name}"))
    expect tab.count(css("button[data-tip]")) > 0
    expect tab.texts(css("button[data-tip]:disabled")) == []
  }
}

test "random presses never break the page" {
  set_time_limit(240s)
  tab = open_game(Game(3))
  tab.run_random_steps(60)
  tab.reload()
  expect tab.count(css(".cell")) >= 6 and not tab.has_text(css("body"), "couldn't be read")
}
