import json
import test_tabs { css, open_tab, wait }
import ./page_helpers { cash, open_game, pass_the_night, saved_game }
import ./rules/fixtures { booking, game_with, tv }
import ./rules/moves

with test_tabs

test "the finale comes once, after the first show with all 35 screens" {
  set_time_limit(120s)
  var game = game_with([tv(); 35], floor: [tv(), tv()], frame: :tower)
  game.work(:strip(36))
  tab = open_game(game)
  pass_the_night(tab)
  expect tab.has_text(
    css("dialog"),
    "On night 1, all 35 screens showed one picture. You salvaged 37 sets to do it, and stripped 1 of",
  )
  tab.click("Keep it running")
  pass_the_night(tab)
  expect not tab.is_visible("Keep it running") and cash(tab) == "$636"
}

test "the finale shows the stars, and the report promises no sixth" {
  set_time_limit(120s)
  coach = booking(:coach, 5, 7, night: 5)
  tab = open_game(game_with([tv(); 35], frame: :tower, night: 5, bookings: [coach], stars: 5))
  pass_the_night(tab)
  expect cash(tab) == "$703" and tab.has_text(css("dialog"), "★★★★★ Your tower has 5 stars.")
  expect tab.texts(css("#report"))
    == ["Night 5 took $703. The coach party got its block and paid $210 of that. Nothing wore out."]
}

test "a reload during the finishing show doesn't lose the finale" {
  set_time_limit(120s)
  tab = open_game(game_with([tv(); 35], frame: :tower))
  tab.click("Open for the night")
  tab.reload()
  expect tab.has_text(css("body"), "On night 1, all 35 screens showed one picture.")
}

type Interruption = waited_out | reopened | other_tab_works | other_tab_watches

test "the finale is there on the morning after the finish, however that's reached, and not later" {
  set_time_limit(240s)
  var tab = open_game(game_with([tv(); 35], frame: :tower))
  interruption = each(Interruption.all)
  watcher = if interruption == :other_tab_watches { open_tab("/") } else { tab }
  watcher.set_frame_rate(1)
  tab.set_frame_rate(1)
  tab.click("Open for the night")
  expect not tab.is_visible("Keep it running")
  match interruption {
    :waited_out => wait(6s)
    :reopened => {
      tab.close()
      tab = open_tab("/")
    }
    :other_tab_works => {
      tab.store(:local, "tower", json.encode(moves.after(saved_game(tab), :work(:splice(0, 1)))))
      wait(6s)
    }
    :other_tab_watches => {
      tab.close()
      tab = watcher
    }
  }

  expect tab.is_visible("Keep it running")
  tab.click("Keep it running")
  tab.click("Open for the night")
  expect not tab.is_visible("Keep it running")
  tab.reload()
  expect tab.is_visible("Night 3") and not tab.is_visible("Keep it running")
}
