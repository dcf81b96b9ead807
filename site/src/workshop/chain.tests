import test_tabs { BrowserTab, css, wait }
import ../page_helpers { cell, color_under, open_game }
import ../rules/fixtures { game_with, tv }

with test_tabs

test "sending a dead stage to the end of the cable brings the other screens back" {
  tab = open_game(game_with([tv(), tv(signal: 70), tv(), tv(signal: 100), tv(), tv()]))
  tab.click(css("#tab-cable"))
  expect tab.texts(css(".reception")) == ["clean", "snowy", "snowy", "lost", "lost", "lost"]
  expect tab.texts(css(".socket-chip")) == ["0", "70", "0", "✕", "0", "0"]
  expect tab.is_visible("3 × 1")
  tab.click("Send Orbit Pop #4 to the end")
  expect tab.texts(css(".reception")) == ["clean", "snowy", "snowy", "snowy", "snowy", "lost"]
  expect tab.is_visible("2 × 2")

  // On the wall, two plugs' rims are green and amber, and the dead stage's mark is red.
  wait(300ms)
  plugs = [cell(0, 0), cell(2, 1), cell(0, 1)].map(target => color_under(tab, target, 0.5, 0.36).g)
  expect plugs == [224, 194, 77]
}

// The positions on the cable, from 1, of the tower's sets that have an amber triangle.
fn marked(tab: BrowserTab, sets: Int) -> List<Int> {
  wait(300ms)
  List.filled_by(sets, i => i + 1).filter(position => {
    color = color_under(tab, cell((position - 1) % 5, (position - 1) / 5), 0.5, 0.27)
    (color.r, color.g, color.b) == (255, 194, 51)
  })
}

test "the Cable tab marks the two tired stages, and not the 21 sets that they spoil" {
  set_time_limit(120s)
  hung = List.filled_by(27, i => tv(signal: if i == 4 or i == 5 { 60 } else { 0 }))
  tab = open_game(game_with(hung, frame: :tower))
  expect marked(tab, 27) == []
  tab.click(css("#tab-cable"))
  expect marked(tab, 27) == [5, 6] and tab.count(css(".reception", text: "lost")) == 22
}

test "a row can be dragged along the cable" {
  tab = open_game(game_with([tv(signal: 70), tv(), tv()]))
  tab.click(css("#tab-cable"))
  tab.point_at(css("#link-0"), 80, 10)
  tab.pointer_down()
  for y in [30.0, 130] {
    tab.point_at(css("#link-0"), 80, y)
    wait(300ms)
  }

  tab.pointer_up()
  wait(500ms)
  expect tab.texts(css(".link-row .name")) == ["Orbit Pop #2", "Orbit Pop #3", "Orbit Pop #1"]
  expect tab.texts(css(".reception")) == ["clean", "clean", "snowy"]
}

test "a finger drags a row along the cable" {
  tab = open_game(game_with([tv(signal: 70), tv(), tv()]), is_phone: true)
  tab.tap(css("#tab-cable"))
  tab.scroll_by(css("#tab-cable"), 0, 600)
  tab.finger_down(css("#link-0"), 80, 10)
  wait(1s)
  for y in [30.0, 130] {
    tab.finger_move(css("#link-0"), 80, y)
    wait(300ms)
  }

  tab.finger_up()
  wait(500ms)
  expect tab.texts(css(".link-row .name")) == ["Orbit Pop #2", "Orbit Pop #3", "Orbit Pop #1"]
  expect tab.texts(css(".reception")) == ["clean", "clean", "snowy"]
}
