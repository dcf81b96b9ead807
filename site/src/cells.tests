// Pressing a cell, and the outline of a chosen booking, with its marks and its list of causes.
import test_tabs { BrowserTab, css }
import ./page_helpers { cell, open_bookings, open_game, pass_the_night, saved_game }
import ./rules/fixtures { booking, game_with, offered, self_mending, split_rack, tv }
import ./rules/game { Game }
import ./rules/parts { Junk }

with test_tabs

test "an empty cell leads to the auction, or to the bench if a set is waiting there" {
  (floor, pane) = each((List<Junk>(), "auction"), (List.filled(1, tv()), "bench"))
  tab = open_game(game_with([tv(); 2], floor: floor, night: 5))
  tab.click(css("#tab-cable"))
  tab.click(cell(2, 0))
  expect tab.count(css("[role=tab][aria-selected=true] #tab-{pane}")) == 1
}

// The cells as rows from the top, with "x" for a marked one, "o" for any other in the outline, and
// "." for the rest.
fn wall_map(tab: BrowserTab) -> Text {
  frame = saved_game(tab).wall.frame
  outline = if tab.count(css("#outline")) > 0 {
    some(tab.bounding_box(css("#outline")))
  } else {
    none
  }

  signs = frame.cells().map(at => {
    box = tab.bounding_box(cell(at.column, at.row))
    (x, y) = (box.x + box.width / 2, box.y + box.height / 2)
    is_inside =
      outline is some(edge) and 0 < x - edge.x < edge.width and 0 < y - edge.y < edge.height
    is_marked = tab.count(css("#cell-{at.column}-{at.row}.short")) > 0
    expect is_inside or not is_marked
    if is_marked { "x" } else if is_inside { "o" } else { "." }
  })

  signs.chunks(frame.columns).map(row => row.join("")).reversed().join(" ")
}

fn causes(tab: BrowserTab) -> List<Text> { tab.texts(css(".causes li")) }

test "the outline and the forecast follow a job in another pane, and its Undo" {
  set_time_limit(120s)
  tab = open_bookings(offered(booking(:film_crew, 2, 2), signal: 54))
  expect wall_map(tab) == "... ..."
  tab.click(css("#offer-0"))
  tab.click(css("#accept-0"))
  expect tab.texts(css(".outlook")) == ["Wears out first"] and wall_map(tab) == "xx. xx."
  expect causes(tab) == ["Orbit Pop #1: its signal stage will be tired"]
  expect tab.attribute(cell(1, 1), "aria-label")
    == "Row 2, column 2: Orbit Pop #5. Flawless. Would fall short"

  tab.click(css("#tab-cable"))
  tab.click("Send Orbit Pop #1 to the end")
  expect wall_map(tab) == ".oo .oo" and tab.is_visible("Night 7: On course")
  tab.click(css("#tab-bookings"))
  expect tab.texts(css(".outlook")) == ["On course"] and causes(tab) == []
  expect tab.is_visible(
    "In the best block (rows 1 to 2, columns 2 to 3), no cell would fall short on night 7."
  )

  tab.click("Undo")
  expect tab.texts(css(".outlook")) == ["Wears out first"] and wall_map(tab) == "xx. xx."
  tab.click(css("#booking-7"))
  expect wall_map(tab) == "... ..." and causes(tab) == []
}

test "a club's row is outlined at the bottom right, and goes once it's settled" {
  set_time_limit(120s)
  club = booking(:collectors(:kuro), 3, 1, night: 5)
  tab = open_bookings(game_with(split_rack(), frame: :rack, night: 5, bookings: [club]))
  tab.click(css("#booking-5"))
  expect tab.texts(css(".outlook")) == ["Not ready"] and wall_map(tab) == ".... .... .xxo"
  expect causes(tab) == [
    "Orbit Pop #2 is the wrong make",
    "Orbit Pop #3 is the wrong make",
    "Orbit Pop #3: its picture tube is dead",
  ]
  tab.click("Orbit Pop #2 is the wrong make")
  expect tab.has_text(css("#open-set"), "Orbit Pop #2") and tab.is_focused(css("#open-set"))
  pass_the_night(tab)
  expect wall_map(tab) == ".... .... ...."
}

test "the keyboard can choose an offer, open the part to blame, and clear the outline" {
  set_time_limit(120s)
  var game = game_with([tv(), tv()], cash: 9, night: 5, offers: [booking(:coach, 3, 1)])
  game.work(:put_away(6))
  tab = open_bookings(game)
  tab.press_in(css("#offer-0"), "enter")
  expect wall_map(tab) == "... oxx"
  expect causes(tab) == ["Orbit Pop #2: its sweep coil is missing", "Row 1, column 3 is empty"]
  for key in ["tab", "tab", "enter"] { tab.press(key) }
  expect tab.has_text(css("#open-set"), "Orbit Pop #2") and tab.is_focused(css("#socket-sweep"))
  for key in ["tab", "enter"] { tab.press(key) }
  expect wall_map(tab) == "... oox"

  tab.press("escape")
  expect tab.count(css("#open-set")) == 0 and wall_map(tab) == "... oox"
  tab.press("escape")
  expect wall_map(tab) == "... ..."
}

test "a finger can choose an offer, accept it and open a part, and it all fits a phone" {
  set_time_limit(120s)
  hung = List.filled(30, tv(model: :regent, tube: 99, signal: 70))
  offers = [booking(:collectors(:halcyon), 5, 7), booking(:coach, 1, 1)]
  var game = game_with(
    hung,
    floor: [tv(); 30],
    frame: :tower,
    cash: 1234,
    lots: Game(1).lots,
    night: 5,
    offers: offers,
  )
  for set in 30..50 { game.work(:strip(set)) }
  tab = open_bookings(game, is_phone: true)
  tab.tap(css("#offer-0"))
  tab.tap(css("#accept-0"))
  expect tab.count(css(".cell.short")) == 35 and causes(tab).size == 30 + 30 + 5
  expect not tab.overflows_horizontally(css("html, .pane, [role=tablist]"))
  tab.tap("Halcyon Regent #30: its picture tube will be dead")
  expect tab.has_text(css("#open-set"), "Halcyon Regent #30")
}

test "an empty socket that the morning will fill with a tired spare is blamed as tired" {
  var game = self_mending(tv(sweep: 70), [], bookings: [booking(:film_crew, 3, 2)])
  game.work(:put_away(2))
  tab = open_bookings(game)
  tab.click(css("#booking-7"))
  expect causes(tab) == ["Orbit Pop #1: its sweep coil will be tired"]
}
