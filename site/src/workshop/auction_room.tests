import test_tabs { BrowserTab, css }
import ../page_helpers { cash, cell, open_game }
import ../rules/auction { Lot }
import ../rules/fixtures { game_with, tv }

with test_tabs

// The motel's estimate is $22, and the barn's is $9.
fn open_auction(purse: Int) -> BrowserTab {
  motel = Lot { seller: :motel, sets: [tv(power: 70, tube: 100), tv(sweep: 5)], rival_percent: 90 }
  barn = Lot { seller: :barn, sets: [tv(model: :slate, signal: 61)], rival_percent: 60 }
  open_game(game_with([tv()], cash: purse, lots: [motel, barn]))
}

test "a tested lot shows its parts, and a barn find only once it's bought" {
  tab = open_auction(22)
  expect tab.texts(css("#lot-motel .socket-chip")) == ["70", "✕", "0", "0", "0", "0", "5", "0"]
  expect tab.texts(css("#lot-barn .socket-chip")) == ["?", "?", "?", "?"]
  tab.double_click(css("#lot-barn .bid-low"))
  expect tab.texts(css("#lot-barn .socket-chip")) == ["0", "0", "0", "61"]
  expect cash(tab) == "$15"
}

test "a won lot reaches the floor with the parts that it showed, and leaves the cable alone" {
  sets = [
    tv(model: :comet, power: 1, tube: 62, sweep: 3, signal: 100),
    tv(model: :slate, power: 75, tube: 6, sweep: 100, signal: 8),
  ]

  lots = [
    Lot { seller: :motel, sets: [tv()], rival_percent: 90 },
    Lot { seller: :shop, sets, rival_percent: 90 },
  ]

  tab = open_game(game_with([tv(), tv(), tv()], cash: 99, lots: lots))
  shown: List<Text> = ["1", "62", "3", "✕", "75", "6", "✕", "8"]
  expect tab.texts(css("#lot-shop .socket-chip")) == shown
  tab.click(css("#lot-shop .bid-sure"))
  tab.click(css("#tab-bench"))
  expect tab.texts(css("#floor .name")) == ["Orbit Comet #4", "Kuro Slate #5"]
  expect tab.texts(css("#floor .socket-chip")) == shown
  tab.click(css("#tab-cable"))
  expect tab.texts(css(".link-row .name")) == ["Orbit Pop #1", "Orbit Pop #2", "Orbit Pop #3"]
}

test "a bid needs the cash, and a lost lot stays lost after a reload" {
  tab = open_auction(22)
  expect tab.texts(css("#lot-motel button b")) == ["Low $17", "Fair $22", "Sure $28"]
  expect tab.is_disabled(css("#lot-motel .bid-sure"))
  expect not tab.is_disabled(css("#lot-motel .bid-fair"))
  tab.click(css("#lot-motel .bid-low"))
  tab.reload()
  expect tab.texts(css("#lot-motel .bids")) == ["Outbid. Someone else took these home."]
  expect cash(tab) == "$22"
}

test "a part is ringed if it fits a worse one on the wall, unless it's untested" {
  motel = Lot {
    seller: :motel,
    sets: [tv(model: :comet, power: 1, tube: 2, sweep: 63, signal: 4)],
    rival_percent: 90,
  }

  barn = Lot { seller: :barn, sets: [tv()], rival_percent: 60 }
  tab = open_game(game_with([tv(power: 70, tube: 100, sweep: 90)], lots: [motel, barn]))
  expect tab.texts(css(".wanted")) == ["1"]
}

test "Undo can't take back a lost bid, or a new frame" {
  tab = open_auction(60)
  for column, purchase in [css("#lot-motel .bid-low"), "Build 4 × 3 for $50"] {
    tab.click(cell(column, 0))
    tab.click(cell(column + 1, 0))
    tab.click(css("#tab-auction"))
    expect not tab.is_disabled("Undo")
    tab.click(purchase)
    expect tab.is_disabled("Undo")
  }
}
