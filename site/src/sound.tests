import test_tabs { BrowserTab, css, open_tab }
import ./page_helpers { cell, open_bookings, open_game, saved_game }
import ./rules/auction { Lot }
import ./rules/fixtures { booking, game_with, offered, tv }

shared type FakeSpeaker { heard: List<Cue> = [], is_playing: Bool = false }

FakeSpeaker is Speaker {
  fn start(edit self, cue: Cue) {
    @heard.push(cue)
    @is_playing = true
  }

  fn stop(edit self) { @is_playing = false }
}

with test_tabs, Speaker = FakeSpeaker {}

// A low bid wins the barn's lot, and loses the motel's.
fn open_yard() -> BrowserTab {
  motel = Lot { seller: :motel, sets: [tv()], rival_percent: 90 }
  barn = Lot { seller: :barn, sets: [tv()], rival_percent: 60 }
  open_game(game_with([tv(); 4], cash: 200, lots: [motel, barn]))
}

fn take_down(tab: BrowserTab, column: Int) {
  tab.click(cell(column, 0))
  tab.click("Take down")
  expect tab.attribute(cell(column, 0), "data-tip") == "Empty"
}

fn play_a_day(tab: BrowserTab) {
  take_down(tab, 0)
  tab.click(css("#tab-auction"))
  tab.click(css("#lot-barn .bid-low"))
  tab.click(css("#lot-motel .bid-low"))
  tab.click("Build 4 × 3 for $50")
  expect saved_game(tab).lots.map(lot => lot.outcome) == [:lost, :won]
  expect saved_game(tab).wall.frame == :rack
  tab.click("Open for the night")
  expect tab.is_visible("Skip to morning")
}

test "a job, a won bid, a lost bid, a new frame and a show each sound, whatever the motion" {
  set_time_limit(120s)
  tab = open_yard()
  tab.set_reduced_motion(each(false, true))
  play_a_day(tab)
  expect Speaker.heard == [:clunk, :won, :lost, :won, :show]
}

test "a booking sounds like a won bid" {
  open_bookings(offered(booking(:coach, 3, 2))).click(css("#accept-0"))
  expect Speaker.heard == [:won]
}

test "Mend and the box sound like a job, and Undo is silent" {
  tab = open_game(game_with([tv(tube: 70)], spares: [tv()]))
  for control in ["Mend the wall", "Mend each morning", "Undo"] { tab.click(control) }
  expect Speaker.heard == [:clunk, :clunk] and not saved_game(tab).mends_each_morning
}

test "Mute lasts through a reload" {
  tab = open_game(Game(1))
  expect tab.attribute("Mute", "aria-pressed") == "false"
  tab.click("Mute")
  tab.reload()
  expect tab.attribute("Mute", "aria-pressed") == "true"
}

test "nothing sounds while Mute is on, even after a reload" {
  set_time_limit(120s)
  tab = open_yard()
  tab.click("Mute")
  play_a_day(tab)
  tab.reload()
  take_down(tab, 1)
  expect Speaker.heard == []
  tab.click("Mute")
  take_down(tab, 2)
  expect Speaker.heard == [:clunk]
}

test "Mute in one tab silences another" {
  set_time_limit(120s)
  tab = open_yard()
  take_down(tab, 0)
  open_tab("/").click("Mute")
  take_down(tab, 1)
  expect Speaker.heard == [:clunk]
}

test "Mute cuts short a tune that has begun, whether it's pressed in this tab or another" {
  set_time_limit(120s)
  tab = open_yard()
  tab.click("Open for the night")
  expect Speaker.is_playing
  if each(false, true) { tab.store(:local, "muted", "true") } else { tab.click("Mute") }
  expect not Speaker.is_playing
}
