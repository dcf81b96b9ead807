import test_tabs { css, open_tab }
import ./visits { cash, cell }

with test_tabs

test "a first visit has two flickering sets, a next step and instructions" {
  tab = open_tab("/")
  expect tab.attribute(cell(0, 0), "data-tip") == "Halcyon Regent #1. Working, but flickers"
  expect tab.attribute(cell(1, 0), "data-tip") == "Orbit Comet #2. Working, but flickers"
  expect cash(tab) == "$40" and tab.has_text(css("#advice"), "Bid on a lot")
  tab.click("How to play")
  expect tab.is_visible("Sweep coil: the set rolls, and at last shows one line.")
  tab.click("Back to the wall")
  tab.click(css("#lot-barn .bid-sure"))
  expect tab.has_text(css("#advice"), "Sets are waiting")
  expect tab.texts(css(".count")) == ["2", "2"]
}
