// A killed browser keeps its files, but its texts go back to how they were at some earlier time.
import json
import test_tabs { BrowserTab, css, open_blank_tab, wait }
import ./page_helpers { cash, open_game, pass_the_night, saved_game }
import ./rules/fixtures { booking, game_with, tv }
import ./rules/game { Game }
import ./rules/moves

with test_tabs

type Texts = List<(Text, Text?)>

fn texts_in(tab: BrowserTab) -> Texts {
  tab.stored_keys(:local).map(key => (key, tab.stored(:local, key)))
}

fn kill_and_reopen(tab: BrowserTab, on_disk: Texts) -> BrowserTab {
  tab.close()
  reopened = open_blank_tab()
  for key in reopened.stored_keys(:local) { reopened.store(:local, key, none) }
  for (key, text) in on_disk { reopened.store(:local, key, text) }
  reopened.set_frame_rate(1)
  reopened.visit("/")
  wait(1s)
  reopened
}

type Loss = the_last_step | the_whole_visit | every_text

test "every kind of move, and starting over, outlasts a kill, whichever texts are lost" {
  set_time_limit(240s)
  loss = each(Loss.all)
  offers = [booking(:coach, 1, 1)]
  var tab = open_game(
    game_with([tv(tube: 70)], floor: [tv()], cash: 99, lots: Game(1).lots, night: 5, offers: offers)
  )
  at_first = texts_in(tab)
  steps: List<List<Text>> = [
    [css("#tab-bench"), "Strip for parts"],
    ["Mend the wall", "Mend each morning", "Undo"],
    ["Mend each morning"],
    [css("#lot-barn .bid-sure")],
    [css("#tab-bookings"), css("#accept-0")],
    ["Build 4 × 3 for $50"],
    ["Open for the night"],
    ["New game", "Start over"],
  ]

  for controls in steps {
    (before, on_disk) = (saved_game(tab), texts_in(tab))
    for control in controls { tab.click(control) }
    played = saved_game(tab)
    expect played != before
    tab = kill_and_reopen(tab, match loss {
      :the_last_step => on_disk
      :the_whole_visit => at_first
      :every_text => []
    })

    expect saved_game(tab) == played and cash(tab) == "${played.cash}"
  }
}

test "moves that were made after a recovery outlast a reload, and another kill" {
  var tab = open_game(game_with([tv()]))
  on_disk = texts_in(tab)
  for _ in 0..2 { pass_the_night(tab) }
  tab = kill_and_reopen(tab, on_disk)
  pass_the_night(tab)
  if each(false, true) { tab.reload() } else { tab = kill_and_reopen(tab, on_disk) }
  expect tab.is_visible("Night 4") and cash(tab) == "$24"
}

test "the backup doesn't undo what an older version has saved since" {
  tab = open_game(game_with([tv()]))
  pass_the_night(tab)
  newer = moves.after(saved_game(tab), :show)
  tab.store(:local, "tower", json.encode(newer))
  tab.reload()
  wait(1s)
  expect saved_game(tab) == newer and tab.is_visible("Night 3")
}

test "a backup that can't be read leaves the save alone, and play goes on" {
  tab = open_game(game_with([tv()]))
  tab.store_file(file_key, "static".bytes)
  tab.reload()
  pass_the_night(tab)
  expect cash(tab) == "$8"
}

test "the page says that the backup failed, until one succeeds" {
  tab = open_game(game_with([tv()]))
  for is_full in [true, false] {
    tab.set_storage_full(is_full)
    tab.click("Mend each morning")
    wait(1s)
    expect tab.has_text(css("#report"), "The backup failed") == is_full
  }
}
