import test_tabs { BrowserTab, css }
import ./page_helpers { cell, morning_report, open_bookings, open_game, pass_the_night, tonight }
import ./rules/fixtures {
  booking, game_with, self_mending, spare, tiring_supply, tv, with_one_supply,
}
import ./rules/moves
import ./rules/wall { Frame }

with test_tabs

// The morning of night 6 on a full frame, with the longest kind of report and a booking outlined.
// The booking can't be kept, so the box office warns of it if it's for tonight.
fn busy_morning(frame: Frame, is_warned: Bool) -> BrowserTab {
  hung = [tv(power: 58, tube: 98), tv(sweep: 58), tv(sweep: 100)]
    + List.filled(frame.cells().size - 3, tv())
  night = if is_warned { 6 } else { 7 }
  bookings =
    [5, night].map(booked => booking(:collectors(:kuro), frame.columns, frame.rows, night: booked))
  game = game_with(
    hung,
    spares: [spare(:power, 0), spare(:sweep, 0)],
    frame: frame,
    night: 5,
    bookings: bookings,
    stars: 5,
    mends_each_morning: true,
  )
  tab = open_bookings(game)
  tab.set_frame_rate(1)
  pass_the_night(tab)
  tab.click(css("#booking-{night}"))
  for news in ["booed", "2 parts grew tired and 1 part died", "2 spares were fitted"] {
    expect tab.has_text(css("#report"), news)
  }

  expect tab.has_text(css("#warning"), "you'll miss it") == is_warned
  tab
}

// How many of the cells and the outline's label are under a notice.
fn covered(tab: BrowserTab) -> Int {
  notices = [css("#advice"), css("#report")].map(notice => tab.bounding_box(notice))
  tab.bounding_boxes(css(".cell, #outline p"))
    .count(box => notices.any(notice => notice.overlaps(box)))
}

test "on a laptop, the notices cover none of the tower or its label, and leave it its size" {
  set_time_limit(120s)
  is_warned = each(false, true)
  tab = busy_morning(:tower, is_warned)
  expect tab.count(css(".cell, #outline p")) == 36

  // The last figure is a cell's height, in pixels, when the notices lay over the sky.
  laptops = if is_warned {
    [(1280, 650, 49.5), (1160, 620, 46.5)]
  } else {
    [(1280, 650, 54.3), (1160, 620, 51.3)]
  }

  for (width, height, cell_height) in laptops {
    tab.resize(width, height)
    expect covered(tab) == 0
    expect tab.bounding_box(cell(0, 0)).height > 0.97 * cell_height
  }
}

// A label can stand on any cell and reach past the wall's sides, so only what's below the wall is
// safe.
test "in any window and on any frame, the notices are whole, and clear of wherever a label can be" {
  set_time_limit(240s)
  tab = busy_morning(each(Frame.all), true)
  for width in [320, 895, 896, 1151, 1152, 1366, 2560] {
    for height in [400, 620, 900, 1600] {
      tab.resize(width, height)
      expect covered(tab) == 0
      cells = tab.bounding_boxes(css(".cell"))
      wall_bottom = cells[0].y + cells[0].height
      (advice, report) = (tab.bounding_box(css("#advice")), tab.bounding_box(css("#report")))
      for notice in [advice, report] {
        expect notice.y >= wall_bottom
          and notice.width >= 280
          and notice.x + notice.width <= F64(width)
        expect not notice.overlaps(tab.bounding_box(css(".box-office")))
      }

      expect not advice.overlaps(report)
    }
  }
}

test "the advice follows a Mend that it had passed over, and its Undo" {
  hung = [tv(power: 58), tv(power: 70, tube: 70)]
  tab = open_bookings(with_one_supply(hung, [booking(:film_crew, 1, 1)]))
  expect tab.has_text(css("#advice"), "Open for the night")
  tab.click("Mend the wall")
  expect tab.texts(css(".outlook")) == ["Wears out first"]
  expect tab.texts(css("#advice"))
    == ["The film crew's booking for night 7 isn't on course. See why in the Bookings tab."]
  tab.click("Undo")
  expect tab.texts(css(".outlook")) == ["On course"]
  expect tab.has_text(css("#advice"), "Open for the night")
}

test "the report counts what wore out, even if it was replaced, and then any spares fitted" {
  set_time_limit(120s)
  (game, news) = each(
    (tiring_supply(), "$33. 1 part grew tired. 1 spare was fitted."),
    (moves.after(tiring_supply(), :mend_each_morning(false)), "$33. 1 part grew tired."),
    (
      self_mending(tv(tube: 58), [spare(:tube, 20)], last: tv(tube: 98)),
      "$32. 1 part grew tired and 1 part died. 1 spare was fitted.",
    ),
    (
      self_mending(tv(sweep: 50), [spare(:sweep, 0), spare(:tube, 0)], floor: [tv(tube: 100)]),
      "$33. Nothing wore out.",
    ),
    (
      self_mending(tv(power: 70, signal: 100), [tv()]),
      "$3. Nothing wore out. 2 spares were fitted.",
    ),
  )

  tab = open_game(game)
  pass_the_night(tab)
  expect morning_report(tab) == "Night 5 took {news}"
}

test "the report counts only its own morning's spares" {
  tab = open_game(self_mending(tv(signal: 58), [spare(:signal, 57)]))
  pass_the_night(tab)
  expect morning_report(tab) == "Night 5 took $33. 1 part grew tired. 1 spare was fitted."
  pass_the_night(tab)
  expect morning_report(tab) == "Night 6 took $33. 1 part grew tired." and tonight(tab) == "$27"
}
