// How the page's tests open a game, and read it back.
import json
import test_tabs { BrowserTab, TestColor, css, open_blank_tab, wait }
import ./rules/game { Game }

pub fn open_game(game: Game, is_phone: Bool = false) -> BrowserTab {
  tab = open_blank_tab()
  if is_phone {
    tab.add_touch_screen()
    tab.resize(390, 800)
  }

  tab.store(:local, "tower", json.encode(game))
  tab.set_frame_rate(4)
  tab.visit("/")
  wait(500ms)
  tab
}

pub fn open_bookings(game: Game, is_phone: Bool = false) -> BrowserTab {
  tab = open_game(game, is_phone: is_phone)
  tab.click(css("#tab-bookings"))
  tab
}

pub fn pass_the_night(tab: BrowserTab) {
  tab.click("Open for the night")
  tab.click("Skip to morning")
}

pub fn saved_game(tab: BrowserTab) -> Game {
  text = tab.stored(:local, "tower") else panic("no game is saved")
  json.try_decode<Game>(text) else panic("the saved game can't be read")
}

// The text of the one element that a selector finds.
pub fn text_of(tab: BrowserTab, selector: Str) -> Text { tab.texts(css(selector)).join("") }

pub fn cash(tab: BrowserTab) -> Text { text_of(tab, "#cash b") }
pub fn tonight(tab: BrowserTab) -> Text { text_of(tab, ".total dd") }
pub fn warning(tab: BrowserTab) -> Text { text_of(tab, "#warning") }
pub fn morning_report(tab: BrowserTab) -> Text { text_of(tab, "#report") }

pub fn cell(column: Int, row: Int) -> Text { css("#cell-{column}-{row}") }

// The canvas's colors under some points of a cell's button, one above another. `across` and `downs`
// run from 0 to 1.
pub fn colors_under(tab: BrowserTab, target: Str, across: F64, downs: [F64]) -> List<TestColor> {
  (canvas, box) = (tab.bounding_box(css("#roadside")), tab.bounding_box(target))
  x = box.x - canvas.x + across * box.width
  downs.map(down => tab.color_at(css("#roadside"), x, box.y - canvas.y + down * box.height))
}

pub fn color_under(tab: BrowserTab, target: Str, across: F64, down: F64) -> TestColor {
  colors_under(tab, target, across, [down])[0]
}

pub fn brightness(color: TestColor) -> Int { max(color.r, max(color.g, color.b)) }

pub fn vividness(color: TestColor) -> Int {
  brightness(color) - min(color.r, min(color.g, color.b))
}
