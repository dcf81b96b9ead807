// The checkbox under the panes.
import test_tabs { BrowserTab, css, open_tab, wait }
import ../page_helpers {
  cash, cell, color_under, open_game, pass_the_night, saved_game, tonight, vividness,
}
import ../rules/fixtures { game_with, self_mending, spare, tiring_supply, tv }
import ../rules/moves

with test_tabs

const box = "Mend each morning"

test "the player wakes to a wall that's mended once and for good, even after a reload in the show" {
  set_time_limit(120s)
  tab = open_game(moves.after(tiring_supply(), :mend_each_morning(false)))
  tab.click(box)
  tab.click("Open for the night")
  if each(false, true) { tab.reload() } else { wait(6s) }
  expect cash(tab) == "$33" and tonight(tab) == "$33" and tab.is_visible("Night 6")
  expect tab.is_checked(box) and tab.is_disabled("Undo") and tab.is_disabled("Mend the wall")
  expect saved_game(tab) == moves.after(tiring_supply(), :show)
  tab.click(cell(0, 0))
  expect tab.texts(css("#socket-power .state")) == ["good, 10% worn"]
  expect tab.texts(css("#socket-power .spares button")) == ["30%", "61%"]
}

test "with the box cleared, the morning moves no part, and the button still mends" {
  tab = open_game(tiring_supply())
  tab.click(box)
  pass_the_night(tab)
  expect saved_game(tab).stock.places == tiring_supply().stock.places
  expect cash(tab) == "$33" and tonight(tab) == "$32" and not tab.is_checked(box)
  tab.click("Mend the wall")
  expect tonight(tab) == "$33" and not tab.is_checked(box)
}

fn shows_static(tab: BrowserTab) -> Bool {
  [cell(0, 0), cell(2, 1)].all(screen => {
    [0.2, 0.3, 0.6].all(down => vividness(color_under(tab, screen, 0.3, down)) < 12)
  })
}

test "ticking moves no part, and the show draws and is paid for the wall as it opened" {
  set_time_limit(120s)
  ticked = self_mending(tv(signal: 100), [spare(:signal, 10)])
  tab = open_game(moves.after(ticked, :mend_each_morning(false)))
  tab.click(box)
  expect saved_game(tab) == ticked and not tab.is_disabled("Mend the wall")
  tab.click("Open for the night")
  for _ in 0..3 {
    wait(1900ms)
    expect shows_static(tab) and tonight(tab) == "$3"
  }

  wait(1s)
  expect cash(tab) == "$3" and tonight(tab) == "$33" and not shows_static(tab)
}

test "a tick is undone like any job" {
  start = game_with([tv(); 6], night: 5)
  tab = open_game(start)
  tab.click(cell(0, 0))
  tab.click("Take down")
  tab.click(box)
  expect tab.is_checked(box)
  tab.click("Undo")
  expect not tab.is_checked(box) and saved_game(tab).floor() == [0]
  tab.click("Undo")
  expect saved_game(tab) == start and tab.is_disabled("Undo")
}

test "the box is clear on a first visit, and after starting over" {
  tab = open_tab("/")
  expect not tab.is_checked(box)
  tab.click(box)
  expect tab.is_checked(box)
  tab.click("New game")
  tab.click("Start over")
  expect not tab.is_checked(box) and not saved_game(tab).mends_each_morning
}

test "the keyboard reaches the box from the button, and can tick it and clear it" {
  tab = open_game(game_with([tv()]))
  tab.press_in("Mend the wall", "tab")
  for is_ticked in [true, false] {
    tab.press("space")
    expect tab.is_focused(box) and tab.is_checked(box) == is_ticked
    expect saved_game(tab).mends_each_morning == is_ticked
  }
}

test "a finger can tick the box by its words, and the tools fit a small phone" {
  set_time_limit(120s)
  tab = open_game(game_with([tv()]), is_phone: true)
  tab.resize(320, 640)
  tab.tap(css(".tools label"))
  expect tab.is_checked(box) and saved_game(tab).mends_each_morning
  expect tab.bounding_box(css(".tools label")).height >= 32
  expect not tab.overflows_horizontally(css("html, .tools, .tools > *"))
}
