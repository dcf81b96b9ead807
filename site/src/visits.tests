// What the page's tests share.
import json
import test_tabs { BrowserTab, TestColor, css, open_blank_tab, wait }
import ./rules/game { Game }

pub fn open_game(game: Game, is_phone: Bool = false) -> BrowserTab {
  tab = open_blank_tab()
  if is_phone {
    tab.add_touch_screen()
    tab.resize(390, 800)
  }

  tab.store(:local, "tower", json.encode(game))
  tab.set_frame_rate(4)
  tab.visit("/")
  wait(500ms)
  tab
}

pub fn cell(column: Int, row: Int) -> Text { css("#cell-{column}-{row}") }

// The canvas's color under a point of a cell's button. `across` and `down` run from 0 to 1.
pub fn color_under(tab: BrowserTab, target: Str, across: F64, down: F64) -> TestColor {
  (canvas, box) = (tab.bounding_box(css("#roadside")), tab.bounding_box(target))
  tab.color_at(
    css("#roadside"),
    box.x - canvas.x + across * box.width,
    box.y - canvas.y + down * box.height,
  )
}

pub fn brightness(color: TestColor) -> Int { max(color.r, max(color.g, color.b)) }

pub fn vividness(color: TestColor) -> Int {
  brightness(color) - min(color.r, min(color.g, color.b))
}

pub fn cash(tab: BrowserTab) -> Text { tab.texts(css("#cash b")).join("") }

pub fn saved_game(tab: BrowserTab) -> Game {
  text = tab.stored(:local, "tower") else panic("no game is saved")
  json.try_decode<Game>(text) else panic("the saved game can't be read")
}

pub fn open_bookings(game: Game, is_phone: Bool = false) -> BrowserTab {
  tab = open_game(game, is_phone: is_phone)
  tab.click(css("#tab-bookings"))
  tab
}

pub fn pass_the_night(tab: BrowserTab) {
  tab.click("Open for the night")
  tab.click("Skip to morning")
}
