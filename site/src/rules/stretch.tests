// The rows are drawn from the top down, with a # for each working screen.
fn largest_in(rows: [Str]) -> Stretch {
  var working = List<Cell>()
  for row, line in rows.reversed() {
    for column, mark in line.bytes {
      if mark == '#' { working.push(Cell { column, row }) }
    }
  }

  largest(:tower, working)
}

expect largest_in([]).area() == 0
expect largest_in(["#.#", ".#.", "#.#"]).area() == 1
expect largest_in(["#####"; 7]).area() == 35

test "one hole in the middle breaks the picture" {
  expect largest_in(["###", "#.#", "###"]) == Stretch { left: 0, right: 3, bottom: 0, top: 1 }
}

test "the largest is neither the widest nor the tallest, and needn't touch the ground" {
  found = largest_in([
    "#....",
    "#.###",
    "#.###",
    "#....",
    "#####",
  ])
  expect found == Stretch { left: 2, right: 5, bottom: 2, top: 4 }
}
