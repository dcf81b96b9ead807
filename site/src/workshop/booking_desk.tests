import json
import test_tabs { css, open_blank_tab }
import ../page_helpers { cash, cell, open_bookings, pass_the_night, saved_game }
import ../rules/fixtures { booking, game_with, offered, self_mending, spare, tv }
import ../rules/game { Game }
import ../rules/moves

with test_tabs

test "an offer gives its terms, and accepting it saves a booking that lasts through a reload" {
  start = offered(booking(:coach, 3, 2))
  tab = open_bookings(start)
  terms: List<Text> = [
    "Coach party",
    "On course",
    "3 × 2 working screens",
    "Fee $24",
    "Night 7, in 2 nights",
  ]
  expect tab.texts(css("#offers .summary > :not(.prompt)")) == terms
    and tab.is_visible("No night is booked.")
  tab.click("Accept, for a $12 deposit")
  expect cash(tab) == "$8" and saved_game(tab) == moves.after(start, :accept(0))
  expect tab.is_focused(css("#booking-7"))
  tab.reload()
  tab.click(css("#tab-bookings"))
  expect tab.texts(css("#booked .summary > :not(.prompt)")) == terms
    and tab.count(css("#offers li")) == 0
}

test "bookings are listed by their nights, each with its own forecast" {
  booked = [
    booking(:film_crew, 2, 2),
    booking(:collectors(:kuro), 1, 2, night: 5),
    booking(:film_crew, 1, 1, night: 6),
  ]
  tab = open_bookings(game_with([tv(signal: 54); 6], night: 5, bookings: booked, stars: 2))
  expect tab.texts(css(".date"))
    == ["Night 5, tonight", "Night 6, tomorrow", "Night 7, in 2 nights"]
  expect tab.texts(css(".outlook")) == ["Not ready", "On course", "Wears out first"]
  expect tab.texts(css(".demand"))
    == ["1 × 2 working Kuro screens", "1 × 1 flawless screens", "2 × 2 flawless screens"]
  expect tab.texts(css("#stars")) == ["★★☆☆☆ You have 2 stars. Each brings one more car."]
}

test "the forecast follows Mend each morning, and comes true" {
  set_time_limit(120s)
  crew = booking(:film_crew, 2, 2)
  tab = open_bookings(self_mending(tv(signal: 54), [spare(:signal, 10)], bookings: [crew]))
  expect tab.texts(css(".outlook")) == ["On course"]
  tab.click("Mend each morning")
  expect tab.texts(css(".outlook")) == ["Wears out first"]
  tab.click("Undo")
  expect tab.texts(css(".outlook")) == ["On course"]
  for _ in 5..=7 { pass_the_night(tab) }
  expect cash(tab) == "$135" and saved_game(tab).stars == 1
}

test "an offer is refused, with the reason, if cash is short" {
  start = game_with([tv()], cash: 11, night: 5, offers: [booking(:coach, 3, 2)])
  tab = open_bookings(start)
  expect tab.is_visible("You're $1 short.") and tab.is_disabled(css("#accept-0"))
  tab.press_in(css("#accept-0"), "enter")
  expect saved_game(tab) == start
}

test "Undo goes back no further than a booking" {
  tab = open_bookings(game_with([tv()], cash: 12, night: 5, offers: [booking(:coach, 3, 2)]))
  tab.click(cell(0, 0))
  tab.click("Take down")
  tab.click(css("#tab-bookings"))
  expect not tab.is_disabled("Undo")
  tab.click(css("#accept-0"))
  expect cash(tab) == "$0" and tab.is_disabled("Undo") and saved_game(tab).floor() == [0]
}

test "a second offer for a booked night is refused, and one for another night is accepted" {
  offers = [booking(:film_crew, 1, 1), booking(:film_crew, 1, 1, night: 8)]
  start = game_with([tv()], cash: 100, night: 5, offers: offers, bookings: [booking(:coach, 3, 2)])
  tab = open_bookings(start)
  expect tab.texts(css(".terms small")) == ["Night 7 is already booked.", ""]
  tab.press_in(css("#accept-0"), "enter")
  expect saved_game(tab) == start
  tab.click(css("#accept-1"))
  expect cash(tab) == "$97" and saved_game(tab).bookings.map(one => one.night) == [7, 8]
}

// Six sets and $2, with night 7 booked.
fn nearly_broke(offer: Booking) -> Game {
  game_with([tv(); 6], cash: 2, night: 5, offers: [offer], bookings: [booking(:coach, 1, 1)])
}

test "if the night is booked and cash is short too, the reason given is the night" {
  tab = open_bookings(nearly_broke(booking(:coach, 3, 2)))
  expect tab.texts(css(".terms small")) == ["Night 7 is already booked."]
}

test "the last offer can be accepted with the last dollar, and more are promised" {
  tab = open_bookings(nearly_broke(booking(:coach, 1, 1, night: 8)))
  tab.click(css("#accept-0"))
  expect cash(tab) == "$0"
    and tab.texts(css("#offers .note")) == ["There will be two more tomorrow."]
}

test "the desk says what a miss costs" {
  expect open_bookings(Game(1)).has_text(css(".pane"), "you lose the deposit and two stars.")
}

test "a double click accepts one offer" {
  offers = [booking(:coach, 1, 1), booking(:film_crew, 1, 1, night: 8)]
  tab = open_bookings(game_with([tv()], cash: 100, night: 5, offers: offers))
  tab.double_click(css("#accept-0"))
  expect cash(tab) == "$98"
}

test "two tabs can't both book one night" {
  start = game_with([tv()], cash: 100, night: 5, offers: [
    booking(:coach, 1, 1), booking(:film_crew, 1, 1),
  ])
  tab = open_bookings(start)
  taken = moves.after(start, :accept(1))
  tab.store(:local, "tower", json.encode(taken), is_heard: false)
  tab.click(css("#accept-0"))
  expect saved_game(tab) == taken and tab.is_visible("Night 7 is already booked.")
}

test "a new game has no offers until night 3" {
  tab = open_bookings(Game(1))
  for _ in 1..=2 {
    expect tab.is_visible("The first offers come on night 3.") and tab.count(css(".booking")) == 0
    pass_the_night(tab)
  }

  expect tab.count(css("#offers .booking")) == 2
}

// The last version that had no bookings wrote this.
const night_9_save = `{"stock":{"cabinets":[{"model":"regent","is_stripped":false},`
  + `{"model":"comet","is_stripped":false}],"parts":[{"kind":"power","model":"regent","wear":96},`
  + `{"kind":"tube","model":"regent","wear":52},{"kind":"sweep","model":"regent","wear":64},`
  + `{"kind":"signal","model":"regent","wear":44},{"kind":"power","model":"comet","wear":94},`
  + `{"kind":"tube","model":"comet","wear":54},{"kind":"sweep","model":"comet","wear":39},`
  + `{"kind":"signal","model":"comet","wear":48}],"places":[{"in_set":0},{"in_set":0},{"in_set":0},`
  + `{"in_set":0},{"in_set":1},{"in_set":1},{"in_set":1},{"in_set":1}]},"wall":{"frame":"crates",`
  + `"mounts":[{"set":0,"cell":{"column":0,"row":0}},{"set":1,"cell":{"column":1,"row":0}}]},`
  + `"lots":[{"seller":"motel","sets":[{"model":"pop","power":30,"tube":11,"sweep":100,`
  + `"signal":100},{"model":"pop","power":0,"tube":75,"sweep":100,"signal":74}],"rival_percent":74,`
  + `"outcome":"open"},{"seller":"shop","sets":[{"model":"pop","power":100,"tube":8,"sweep":7,`
  + `"signal":13},{"model":"pop","power":19,"tube":71,"sweep":11,"signal":10}],"rival_percent":80,`
  + `"outcome":"open"},{"seller":"barn","sets":[{"model":"studio","power":29,"tube":100,"sweep":79,`
  + `"signal":2},{"model":"regent","power":100,"tube":32,"sweep":41,"signal":11}],`
  + `"rival_percent":122,"outcome":"open"}],"cash":128,"night":9,"seed":7}`

test "an old save opens as it was, and gets offers from its next morning" {
  set_time_limit(120s)
  tab = open_blank_tab()
  tab.store(:local, "tower", night_9_save)
  tab.set_frame_rate(4)
  tab.visit("/")
  added = `"offers":[],"bookings":[],"stars":0,"mends_each_morning":false,"seed"`
  expect json.encode(saved_game(tab)) == night_9_save.replace(`"seed"`, added)
  tab.click(css("#tab-bookings"))
  expect cash(tab) == "$128" and tab.has_text(css("#stars"), "no stars")
  expect tab.count(css(".booking")) == 0 and not tab.is_checked("Mend each morning")

  pass_the_night(tab)
  expect cash(tab) == "$139" and saved_game(tab).lots.map(lot => lot.price(:fair)) == [16, 28, 12]
  (shown, lapsing) = (tab.texts(css(".booking")), saved_game(tab).offers)
  tab.reload()
  tab.click(css("#tab-bookings"))
  expect shown.size == 2 and tab.texts(css(".booking")) == shown

  pass_the_night(tab)
  expect cash(tab) == "$146" and saved_game(tab).bookings == []
  expect tab.count(css(".booking")) == 2
    and not saved_game(tab).offers.any(offer => lapsing.has(offer))
}
