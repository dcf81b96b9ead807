import ./fixtures { game_with, tv }

test "a new set goes where it completes a rectangle" {
  var game = game_with([tv(), tv(), tv()])
  game.work(:hang(2, Cell { column: 0, row: 1 }))
  expect best_free_cell(game) == Cell { column: 1, row: 1 }
  expect best_free_cell(game_with([tv(); 6])) is none
}
