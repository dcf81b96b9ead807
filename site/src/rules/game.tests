import ./fixtures { game_with, tv }

test "a game starts with two flickering sets, which both work" {
  game = Game(1)
  expect game.screens().map(screen => screen.grades.power) == [:tired, :tired]
  expect game.takings().total() == 4 * 2 + 3
}

test "a won lot is paid for once, and its sets arrive on the floor" {
  var game = Game(1)
  price = game.lots[2].price(:sure)
  game.bid(2, :sure)
  game.bid(2, :sure)
  expect game.cash == 40 - price and game.floor() == [2, 3]
}

test "a lost lot costs nothing, and can't be tried again" {
  var game = Game(1)
  game.lots[2].rival_percent = 100
  game.bid(2, :fair)
  game.bid(2, :sure)
  expect game.cash == 40 and game.floor() == [] and game.lots[2].outcome == :lost
}

test "a frame is built only when it can be paid for" {
  var game = Game(1)
  game.build()
  expect game.wall.frame == :crates
  game.hold_show()
  game.build()
  expect game.wall.frame == :rack and game.cash == 40 + 11 - 50
}

test "a stripped set leaves the wall, and can't be hung again" {
  var game = Game(1)
  game.work(:strip(0))
  game.work(:hang(0, Cell { column: 0, row: 0 }))
  expect game.wall.sets() == [1] and game.floor() == []
}

test "a game reads back as it was saved, after any jobs" (seed: Int, jobs: List<Job>) {
  var game = Game(seed)
  game.bid(2, :sure)
  for job in jobs { game.work(job) }
  game.hold_show()
  expect json.try_decode<Game>(json.encode(game)) == game
}

test "a save that puts two parts in one socket isn't read" {
  saved = json.encode(Game(1))
  expect json.try_decode<Game>(saved) is not none
  expect json.try_decode<Game>(saved.replace(`"kind":"tube"`, `"kind":"power"`)) is none
}

test "a save that breaks any other rule about places, cells or cash isn't read" {
  (sound, broken) = each(
    (`"cash":40`, `"cash":-1`),
    (`"wear":64`, `"wear":101`),
    (`"column":1`, `"column":0`),
    (`"column":1`, `"column":3`),
    (`"set":1`, `"set":0`),
    (`"set":1`, `"set":2`),
    (`"is_stripped":false`, `"is_stripped":true`),
    (`"kind":"tube","model":"regent"`, `"kind":"tube","model":"parlor"`),
    (`"places":[`, `"places":["drawer",`),
  )

  saved = json.encode(Game(1))
  expect saved.contains(sound)
  expect json.try_decode<Game>(saved.replace(sound, broken)) is none
}

test "the game is finished by the whole tower, and not by 34 screens or a smaller frame" {
  var sets = List.filled(35, tv())
  sets[34].signal = 100
  var game = game_with(sets, floor: [tv()], frame: :tower), small = game_with([tv(); 6])
  game.hold_show()
  small.hold_show()
  expect game.finished_on is none and small.finished_on is none
  game.work(:hang(35, Cell { column: 4, row: 6 }))
  game.hold_show()
  game.hold_show()
  expect game.finished_on == 2
}
