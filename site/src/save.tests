// Old saves, damaged saves, full storage and two tabs.
import json
import test_tabs { css, open_blank_tab, open_tab }
import ./page_helpers { cash, morning_report, open_bookings, open_game, pass_the_night, saved_game }
import ./rules/fixtures { booking, game_with, tv }
import ./rules/moves { Move }
import ./rules/wall { Cell }

with test_tabs

test "a reload doesn't reroll the first morning's lots" {
  tab = open_tab("/")
  lots = tab.texts(css(".tray"))
  tab.reload()
  expect lots.size == 3 and tab.texts(css(".tray")) == lots
}

test "neither the report nor Undo outlasts a reload" {
  tab = open_game(game_with([tv()]))
  pass_the_night(tab)
  tab.click("Mend each morning")
  expect morning_report(tab) != "" and not tab.is_disabled("Undo")
  tab.reload()
  expect morning_report(tab) == "" and tab.is_disabled("Undo")
}

// The last version that had no bookings wrote this.
const night_9_save = `{"stock":{"cabinets":[{"model":"regent","is_stripped":false},`
  + `{"model":"comet","is_stripped":false}],"parts":[{"kind":"power","model":"regent","wear":96},`
  + `{"kind":"tube","model":"regent","wear":52},{"kind":"sweep","model":"regent","wear":64},`
  + `{"kind":"signal","model":"regent","wear":44},{"kind":"power","model":"comet","wear":94},`
  + `{"kind":"tube","model":"comet","wear":54},{"kind":"sweep","model":"comet","wear":39},`
  + `{"kind":"signal","model":"comet","wear":48}],"places":[{"in_set":0},{"in_set":0},{"in_set":0},`
  + `{"in_set":0},{"in_set":1},{"in_set":1},{"in_set":1},{"in_set":1}]},"wall":{"frame":"crates",`
  + `"mounts":[{"set":0,"cell":{"column":0,"row":0}},{"set":1,"cell":{"column":1,"row":0}}]},`
  + `"lots":[{"seller":"motel","sets":[{"model":"pop","power":30,"tube":11,"sweep":100,`
  + `"signal":100},{"model":"pop","power":0,"tube":75,"sweep":100,"signal":74}],"rival_percent":74,`
  + `"outcome":"open"},{"seller":"shop","sets":[{"model":"pop","power":100,"tube":8,"sweep":7,`
  + `"signal":13},{"model":"pop","power":19,"tube":71,"sweep":11,"signal":10}],"rival_percent":80,`
  + `"outcome":"open"},{"seller":"barn","sets":[{"model":"studio","power":29,"tube":100,"sweep":79,`
  + `"signal":2},{"model":"regent","power":100,"tube":32,"sweep":41,"signal":11}],`
  + `"rival_percent":122,"outcome":"open"}],"cash":128,"night":9,"seed":7}`

test "an old save opens as it was, and gets offers from its next morning" {
  set_time_limit(120s)
  tab = open_blank_tab()
  tab.store(:local, "tower", night_9_save)
  tab.set_frame_rate(4)
  tab.visit("/")
  added = `"offers":[],"bookings":[],"stars":0,"mends_each_morning":false,"seed"`
  expect json.encode(saved_game(tab)) == night_9_save.replace(`"seed"`, added)
  tab.click(css("#tab-bookings"))
  expect cash(tab) == "$128" and tab.has_text(css("#stars"), "no stars")
  expect tab.count(css(".booking")) == 0 and not tab.is_checked("Mend each morning")

  pass_the_night(tab)
  expect cash(tab) == "$139" and saved_game(tab).lots.map(lot => lot.price(:fair)) == [16, 28, 12]
  (shown, lapsing) = (tab.texts(css(".booking")), saved_game(tab).offers)
  tab.reload()
  tab.click(css("#tab-bookings"))
  expect shown.size == 2 and tab.texts(css(".booking")) == shown

  pass_the_night(tab)
  expect cash(tab) == "$146" and saved_game(tab).bookings == []
  expect tab.count(css(".booking")) == 2
    and not saved_game(tab).offers.any(offer => lapsing.has(offer))
}

test "a damaged save gives way to a new game, and the page says so" {
  tab = open_blank_tab()
  tab.store(:local, "tower", "static")
  tab.visit("/")
  expect tab.has_text(css("#report"), "couldn't be read") and cash(tab) == "$40"
  tab.click("Open for the night")
  tab.reload()
  expect cash(tab) == "$51" and not tab.has_text(css("body"), "couldn't be read")
}

test "with storage full, play goes on, and all of it is saved once there's room" {
  start = game_with([tv()], floor: [tv(), tv()])
  tab = open_game(start)
  tab.set_storage_full(true)
  tab.click(css("#tab-bench"))
  tab.click(css("#floor-1 .strip"))
  tab.click(css("#floor-2 .hang"))
  expect tab.is_visible("2 × 1") and saved_game(tab) == start
  expect tab.has_text(css("body"), "couldn't be saved")
  tab.set_storage_full(false)
  tab.click("Open for the night")
  var expected = copy start
  for move in [Move.work(:strip(1)), :work(:hang(2, Cell { column: 1, row: 0 })), :show] {
    expected = moves.after(expected, move)
  }

  expect saved_game(tab) == expected
}

test "two tabs take turns at one game, and neither can undo the other's work" {
  var expected = game_with([tv()], floor: [tv(), tv()])
  tabs = [open_game(expected), open_tab("/")]
  for i, tab in tabs {
    tab.click(css("#tab-bench"))
    tab.click(css("#floor-{i + 1} .strip"))
    expected = moves.after(expected, :work(:strip(i + 1)))
  }

  expect saved_game(tabs[0]) == expected
  expect tabs[0].is_disabled("Undo") and not tabs[1].is_disabled("Undo")
}

test "a tab that missed another's move catches up, and doesn't save over it" {
  tab = open_game(game_with([tv()], floor: [tv()]))
  tab.click(css("#tab-bench"))
  newer = game_with([tv()], floor: [tv(model: :slate)], cash: 99)
  tab.store(:local, "tower", json.encode(newer), is_heard: false)
  tab.click("Strip for parts")
  expect cash(tab) == "$99" and tab.texts(css("#floor .name")) == ["Kuro Slate #2"]
}

test "a show that another tab has just held isn't held or reported again" {
  start = game_with([tv()])
  tab = open_game(start)
  held = moves.after(start, :show)
  tab.store(:local, "tower", json.encode(held), is_heard: false)
  tab.click("Open for the night")
  expect saved_game(tab) == held and cash(tab) == "$8"
  expect not tab.is_visible("Skip to morning") and morning_report(tab) == ""
}

test "two tabs can't both book one night" {
  start = game_with([tv()], cash: 100, night: 5, offers: [
    booking(:coach, 1, 1), booking(:film_crew, 1, 1),
  ])
  tab = open_bookings(start)
  taken = moves.after(start, :accept(1))
  tab.store(:local, "tower", json.encode(taken), is_heard: false)
  tab.click(css("#accept-0"))
  expect saved_game(tab) == taken and tab.is_visible("Night 7 is already booked.")
}

test "two tabs share the box, and a tick that's dropped doesn't stay on show" {
  box = "Mend each morning"
  start = game_with([tv()])
  (tab, other) = (open_game(start), open_tab("/"))
  other.click(box)
  expect tab.is_checked(box)
  other.close()
  newer = moves.after(saved_game(tab), :show)
  tab.store(:local, "tower", json.encode(newer), is_heard: false)
  tab.click(box)
  expect saved_game(tab) == newer and tab.is_checked(box)
}
