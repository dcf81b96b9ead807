import test_tabs { css }
import ../page_helpers { cash, cell, open_bookings, pass_the_night, saved_game }
import ../rules/fixtures { booking, game_with, offered, self_mending, spare, tv }
import ../rules/game { Game }
import ../rules/moves

with test_tabs

test "an offer gives its terms, and accepting it saves a booking that lasts through a reload" {
  start = offered(booking(:coach, 3, 2))
  tab = open_bookings(start)
  terms: List<Text> = [
    "Coach party",
    "On course",
    "3 × 2 working screens",
    "Fee $24",
    "Night 7, in 2 nights",
  ]
  expect tab.texts(css("#offers .summary > :not(.prompt)")) == terms
    and tab.is_visible("No night is booked.")
  tab.click("Accept, for a $12 deposit")
  expect cash(tab) == "$8" and saved_game(tab) == moves.after(start, :accept(0))
  expect tab.is_focused(css("#booking-7"))
  tab.reload()
  tab.click(css("#tab-bookings"))
  expect tab.texts(css("#booked .summary > :not(.prompt)")) == terms
    and tab.count(css("#offers li")) == 0
}

test "bookings are listed by their nights, each with its own forecast" {
  booked = [
    booking(:film_crew, 2, 2),
    booking(:collectors(:kuro), 1, 2, night: 5),
    booking(:film_crew, 1, 1, night: 6),
  ]
  tab = open_bookings(game_with([tv(signal: 54); 6], night: 5, bookings: booked, stars: 2))
  expect tab.texts(css(".date"))
    == ["Night 5, tonight", "Night 6, tomorrow", "Night 7, in 2 nights"]
  expect tab.texts(css(".outlook")) == ["Not ready", "On course", "Wears out first"]
  expect tab.texts(css(".demand"))
    == ["1 × 2 working Kuro screens", "1 × 1 flawless screens", "2 × 2 flawless screens"]
  expect tab.texts(css("#stars")) == ["★★☆☆☆ You have 2 stars. Each brings one more car."]
}

test "the forecast follows Mend each morning, and comes true" {
  set_time_limit(120s)
  crew = booking(:film_crew, 2, 2)
  tab = open_bookings(self_mending(tv(signal: 54), [spare(:signal, 10)], bookings: [crew]))
  expect tab.texts(css(".outlook")) == ["On course"]
  tab.click("Mend each morning")
  expect tab.texts(css(".outlook")) == ["Wears out first"]
  tab.click("Undo")
  expect tab.texts(css(".outlook")) == ["On course"]
  for _ in 5..=7 { pass_the_night(tab) }
  expect cash(tab) == "$135" and saved_game(tab).stars == 1
}

test "an offer is refused, with the reason, if cash is short" {
  start = game_with([tv()], cash: 11, night: 5, offers: [booking(:coach, 3, 2)])
  tab = open_bookings(start)
  expect tab.is_visible("You're $1 short.") and tab.is_disabled(css("#accept-0"))
  tab.press_in(css("#accept-0"), "enter")
  expect saved_game(tab) == start
}

test "Undo goes back no further than a booking" {
  tab = open_bookings(game_with([tv()], cash: 12, night: 5, offers: [booking(:coach, 3, 2)]))
  tab.click(cell(0, 0))
  tab.click("Take down")
  tab.click(css("#tab-bookings"))
  expect not tab.is_disabled("Undo")
  tab.click(css("#accept-0"))
  expect cash(tab) == "$0" and tab.is_disabled("Undo") and saved_game(tab).floor() == [0]
}

test "a second offer for a booked night is refused, and one for another night is accepted" {
  offers = [booking(:film_crew, 1, 1), booking(:film_crew, 1, 1, night: 8)]
  start = game_with([tv()], cash: 100, night: 5, offers: offers, bookings: [booking(:coach, 3, 2)])
  tab = open_bookings(start)
  expect tab.texts(css(".terms small")) == ["Night 7 is already booked.", ""]
  tab.press_in(css("#accept-0"), "enter")
  expect saved_game(tab) == start
  tab.click(css("#accept-1"))
  expect cash(tab) == "$97" and saved_game(tab).bookings.map(one => one.night) == [7, 8]
}

// Six sets and $2, with night 7 booked.
fn nearly_broke(offer: Booking) -> Game {
  game_with([tv(); 6], cash: 2, night: 5, offers: [offer], bookings: [booking(:coach, 1, 1)])
}

test "if the night is booked and cash is short too, the reason given is the night" {
  tab = open_bookings(nearly_broke(booking(:coach, 3, 2)))
  expect tab.texts(css(".terms small")) == ["Night 7 is already booked."]
}

test "the last offer can be accepted with the last dollar, and more are promised" {
  tab = open_bookings(nearly_broke(booking(:coach, 1, 1, night: 8)))
  tab.click(css("#accept-0"))
  expect cash(tab) == "$0"
    and tab.texts(css("#offers .note")) == ["There will be two more tomorrow."]
}

test "the desk says what a miss costs" {
  expect open_bookings(Game(1)).has_text(css(".pane"), "you lose the deposit and two stars.")
}

test "a double click accepts one offer" {
  offers = [booking(:coach, 1, 1), booking(:film_crew, 1, 1, night: 8)]
  tab = open_bookings(game_with([tv()], cash: 100, night: 5, offers: offers))
  tab.double_click(css("#accept-0"))
  expect cash(tab) == "$98"
}

test "a new game has no offers until night 3" {
  tab = open_bookings(Game(1))
  for _ in 1..=2 {
    expect tab.is_visible("The first offers come on night 3.") and tab.count(css(".booking")) == 0
    pass_the_night(tab)
  }

  expect tab.count(css("#offers .booking")) == 2
}
