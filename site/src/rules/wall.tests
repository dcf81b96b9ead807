fn cell(column: Int, row: Int) -> Cell { Cell { column, row } }

// Sets 10, 11 and 12 stand along the bottom row, and are cabled in that order.
fn row_of_three() -> Wall {
  var wall = Wall()
  for column in 0..3 { wall.hang(10 + column, cell(column, 0)) }
  wall
}

test "two sets on the wall trade cells, and keep their order on the cable" {
  var wall = row_of_three()
  wall.hang(10, cell(2, 0))
  expect wall.set_at(cell(0, 0)) == 12 and wall.set_at(cell(2, 0)) == 10
  expect wall.sets() == [10, 11, 12]
}

test "a set from the floor joins the end of the cable, or replaces the set in its cell" {
  var wall = row_of_three()
  wall.hang(20, cell(0, 1))
  wall.hang(21, cell(1, 0))
  expect wall.sets() == [10, 21, 12, 20]
}

test "a cell outside the frame is refused until the frame has grown" {
  var wall = row_of_three()
  wall.hang(20, cell(3, 0))
  expect not wall.has(20)
  wall.enlarge()
  wall.hang(20, cell(3, 0))
  expect wall.has(20)
}

test "the cable can be reordered, and closes up when a set comes down" {
  var wall = row_of_three()
  wall.splice(10, 2)
  expect wall.sets() == [11, 12, 10] and wall.set_at(cell(0, 0)) == 10
  wall.take_down(12)
  expect wall.sets() == [11, 10]
}
