import test_tabs { css }
import ../page_helpers { cell, open_game }
import ../rules/fixtures { game_with, tv }

with test_tabs

test "a part that's stripped from one set keeps its wear in another" {
  tab = open_game(game_with([tv(power: 100, tube: 70, sweep: 53)], floor: [
    tv(model: :comet, power: 37),
  ]))
  tab.click(cell(0, 0))
  expect tab.texts(css("#diagnosis")) == ["Out: won't turn on and has gone green."]
  expect tab.texts(css(".life small"))
    == ["beyond repair", "dies in 10 nights", "tires in 3 nights", "tires in 20 nights"]
  tab.click(css("#floor-1 .strip"))
  expect tab.is_visible("No spare. It takes one from any Orbit Pop.")
  tab.click("Fit a power supply that's good, 37% worn")
  expect tab.texts(css(".state"))
    == ["good, 37% worn", "tired, 70% worn", "good, 53% worn", "good, 0% worn"]
  expect tab.texts(css("#diagnosis")) == ["Working, but has gone green."]
}

test "pulling a signal stage spoils the next set, which names the culprit" {
  tab = open_game(game_with([tv(), tv(), tv(), tv(signal: 70)]))
  tab.click(cell(1, 0))
  tab.click("Pull the signal stage")
  tab.click(cell(2, 0))
  expect tab.texts(css("#diagnosis"))
    == ["Out: is all static. The signal is spoiled upstream, by Orbit Pop #2."]
  tab.click("Mend the wall")
  expect tab.texts(css("#diagnosis")) == ["Flawless."] and tab.is_disabled("Mend the wall")
}

test "a set with several faults and several culprits names the first, and counts the rest" {
  tab = open_game(game_with([tv(signal: 70), tv(signal: 70), tv(power: 70, sweep: 70)], night: 5))
  tab.click(cell(2, 0))
  expect tab.texts(css("#diagnosis")) == [
    "Out: flickers, rolls and is all static. The signal is spoiled upstream, by Orbit Pop #1 and 1 more.",
  ]
}

test "a set on the floor says how to hang it" {
  tab = open_game(game_with([tv(); 2], floor: [tv()], night: 5))
  tab.click(cell(2, 0))
  tab.click(css("#floor-2 .set-row"))
  expect tab.texts(css("#diagnosis")) == ["On the floor. Pick an empty cell to hang it there."]
}

test "a set can be hung, moved to an empty cell and taken down" {
  tab = open_game(game_with([tv()], floor: [tv()]))
  tab.click(css("#tab-bench"))
  tab.click("Hang")
  expect tab.is_visible("2 × 1")
  tab.click(cell(1, 0))
  tab.click(cell(0, 1))
  expect tab.is_visible("1 × 2")
  tab.click("Take down")
  expect tab.is_visible("1 × 1") and tab.texts(css("#floor .name")) == ["Orbit Pop #2"]
}

test "a double click strips one set, and Undo brings it back" {
  tab = open_game(game_with([tv(); 6], floor: [tv(tube: 9), tv()]))
  tab.click(css("#tab-bench"))
  expect tab.is_disabled(css("#floor-6 .hang"))
  tab.double_click(css("#floor-6 .strip"))
  expect tab.texts(css("#floor .name")) == ["Orbit Pop #8"]
  tab.click("Undo")
  expect tab.texts(css("#floor-6 .socket-chip")) == ["0", "9", "0", "0"]
  expect tab.is_disabled("Undo")
}

test "a gauge shows how much life its part has left" {
  tab = open_game(game_with([tv(tube: 75)]))
  tab.click(cell(0, 0))
  whole = tab.bounding_box(css("#socket-tube .gauge")).width
  expect tab.bounding_box(css("#socket-tube .gauge span")).width.is_near(whole / 4, 0.5)
}
