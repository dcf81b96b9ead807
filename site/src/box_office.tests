import test_tabs { BrowserTab, css, wait }
import ./page_helpers {
  cash, cell, color_under, morning_report, open_bookings, open_game, pass_the_night, saved_game,
  tonight, warning,
}
import ./rules/fixtures { about_to_miss, booking, game_with, offered, tv }
import ./rules/game { Game }

with test_tabs

test "the forecast and the marquee both show the largest rectangle" {
  tab = open_game(game_with([tv(), tv(tube: 70), tv(), tv(sweep: 100), tv(), tv(power: 70)]))
  expect tab.texts(css(".box-office dd")) == ["2 × 2", "$4 × 4 cars", "$6", "$22"]

  // The marquee's wire is the only gold along the cells' top edges.
  wire = [0, 1, 2].map(column => color_under(tab, cell(column, 1), 0.42, 0).r == 217)
  expect wire == [false, true, true]
}

test "an empty wall earns only the tips" {
  tab = open_game(game_with([]))
  expect tab.texts(css(".box-office dd")) == ["0 × 0", "$0 × 4 cars", "$3", "$3"]
}

test "a show pays what was forecast, and the morning tells what wore out" {
  tab = open_game(game_with([tv(power: 58, sweep: 59), tv(tube: 98)], cash: 5))
  expect tab.texts(css(".total dd")) == ["$12"]
  tab.click("Open for the night")
  wait(3s)
  expect cash(tab) == "$5" and tab.is_visible("Night 1")
  wait(3s)
  expect cash(tab) == "$17" and tab.is_visible("Night 2")
  expect tab.is_visible("Night 1 took $12. 2 parts grew tired and 1 part died.")
  expect tab.texts(css(".total dd")) == ["$7"]
}

test "a show pays once, whether it's opened twice, skipped or reloaded" {
  tab = open_game(game_with([tv()]))
  tab.double_click("Open for the night")
  tab.click("Skip to morning")
  expect cash(tab) == "$8"
  tab.click("Open for the night")
  tab.reload()
  expect cash(tab) == "$16" and tab.is_visible("Night 3")
}

test "a larger frame costs what it says, and brings more cells, more cars and a new tape" {
  tab = open_game(game_with([tv()], cash: 189))
  expect tab.count(css(".cell")) == 6 and not tab.is_visible("Tape")
  tab.click("Build 4 × 3 for $50")
  expect cash(tab) == "$139" and tab.is_disabled("Build 4 × 5 for $140")
  expect tab.count(css(".cell")) == 12 and tab.is_visible("$1 × 5 cars")
  expect tab.value("Tape") == "drive"

  // The drive's sky is pink where the goldfish's water is blue.
  wait(300ms)
  expect color_under(tab, cell(0, 0), 0.14, 0.25).g < 110
  tab.type("Tape", "Goldfish")
  wait(300ms)
  expect color_under(tab, cell(0, 0), 0.14, 0.25).g > 150
}

test "the keyboard can find out what a frame brings before it's affordable, and can't build it" {
  tab = open_game(game_with([tv()], cash: 49))
  tab.focus("Open for the night")
  tab.press("shift+tab")
  wait(1s)
  expect tab.is_visible("Pallet rack: draws 5 cars a night, and comes with a new tape")
  tab.press("enter")
  expect cash(tab) == "$49" and tab.count(css(".cell")) == 6
}

test "a frame can't be built during a show" {
  tab = open_game(game_with([tv()], cash: 50))
  tab.click("Open for the night")
  expect tab.is_disabled("Build 4 × 3 for $50")
  tab.focus("Build 4 × 3 for $50")
  tab.press("enter")
  tab.click("Skip to morning")
  expect cash(tab) == "$58" and tab.count(css(".cell")) == 6
}

test "a double click builds one frame" {
  tab = open_game(game_with([tv()], cash: 500))
  tab.double_click("Build 4 × 3 for $50")
  expect cash(tab) == "$450"
}

fn figures(tab: BrowserTab) -> List<Text> { tab.texts(css(".box-office dd")) }

// Accepts the one offer on night 5, and plays on to the morning of night 7.
fn book_night_7(game: Game) -> BrowserTab {
  tab = open_bookings(game)
  tab.click(css("#accept-0"))
  for _ in 5..7 {
    expect figures(tab).size == 4 and warning(tab) == ""
    pass_the_night(tab)
  }

  tab
}

test "Tonight includes a booking, which is paid once even if its show is reloaded" {
  set_time_limit(120s)
  tab = book_night_7(offered(booking(:coach, 3, 2)))
  expect cash(tab) == "$74" and warning(tab) == ""
  expect figures(tab) == ["3 × 2", "$6 × 4 cars", "$9", "$36", "$69"]
  tab.click("Open for the night")
  if each(false, true) {
    tab.reload()
  } else {
    wait(6s)
    expect tab.is_visible(
      "Night 7 took $69. The coach party got its block and paid $36 of that, and you earned a star. Nothing wore out."
    )
  }

  expect cash(tab) == "$143" and saved_game(tab).stars == 1
  expect figures(tab) == ["3 × 2", "$6 × 5 cars", "$9", "$39"]
  expect tab.attribute("Build 4 × 3 for $50", "data-tip")
    == "Pallet rack: draws 6 cars a night, and comes with a new tape"
}

test "the box office warns of a miss, and the morning says what it cost" {
  set_time_limit(120s)
  (stars, total, loss, morning, fares) = each(
    (0, "$27", "your $12 deposit", "$101", "$6 × 4 cars"),
    (3, "$45", "your $12 deposit and 2 stars", "$155", "$6 × 5 cars"),
  )

  tab = book_night_7(offered(booking(:film_crew, 2, 2), signal: 54, stars: stars))
  expect figures(tab)[3] == "$0" and figures(tab)[4] == total
  expect warning(tab)
    == "Tonight's film crew wants 2 × 2 flawless screens. As the wall stands, you'll miss it and lose {loss}."
  pass_the_night(tab)
  expect tab.is_visible(
    "Night 7 took {total}. The film crew booed, and you lost {loss}. Nothing wore out."
  )
  expect cash(tab) == morning and figures(tab)[1] == fares and warning(tab) == ""
}

test "a miss with one star held costs just that star" {
  tab = open_game(about_to_miss())
  expect warning(tab).ends_with("lose your $18 deposit and 1 star.") and tonight(tab) == "$38"
  pass_the_night(tab)
  expect morning_report(tab)
    == "Night 5 took $38. The film crew booed, and you lost your $18 deposit and 1 star. Nothing wore out."
  expect tonight(tab) == "$32"
}

test "the warning goes as soon as a job would keep the booking, and fits a phone" {
  hung = [tv(signal: 60)] + List.filled(34, tv())
  game = game_with(hung, frame: :tower, night: 7, bookings: [booking(:film_crew, 5, 6)], stars: 5)
  tab = open_game(game, is_phone: true)
  expect warning(tab) != "" and not tab.overflows_horizontally(css("html"))
  tab.click(css("#tab-cable"))
  tab.click("Send Orbit Pop #1 to the end")
  expect warning(tab) == "" and figures(tab) == ["5 × 7", "$35 × 13 cars", "$37", "$270", "$762"]
  expect not tab.overflows_horizontally(css("html"))
}

// Which of some points on the sign's digit are lit.
fn sign_pattern(tab: BrowserTab) -> List<Bool> {
  wait(300ms)
  List.filled_by(9, i => {
    color_under(tab, cell(2, 1), 1.56 + 0.05 * F64(i % 3), 0.69 + 0.07 * F64(i / 3)).r > 150
  })
}

test "the sign changes with the admission, and not with the tips" {
  set_time_limit(120s)
  tab = open_game(game_with([tv()], floor: [tv()]))
  one_dollar = sign_pattern(tab)
  tab.click(css("#tab-bench"))
  tab.click(css("#floor-1 .set-row"))
  tab.click(cell(2, 0))
  expect sign_pattern(tab) == one_dollar
  tab.click(cell(1, 0))
  expect sign_pattern(tab) != one_dollar
}
