import ./parts { Grade }
import ./screens { Grades }

fn screen(column: Int, row: Int, tube: Grade = :good, snow: Int = 0) -> Screen {
  grades = Grades { power: :good, tube, sweep: :good, signal: :good }
  Screen { set: 0, cell: Cell { column, row }, grades, snow }
}

expect count(:tower, []).total() == 3

test "cars pay for the rectangle, and tip for each flawless screen wherever it is" {
  square = [screen(0, 0), screen(1, 0, tube: :tired), screen(0, 1, snow: 1), screen(1, 1)]
  others = [screen(2, 0), screen(2, 1, tube: :dead), screen(0, 2, snow: 2), screen(1, 2)]
  takings = count(:rack, square[..] + others)
  expect (takings.cars, takings.admission(), takings.tips) == (5, 4, 3 + 4)
  expect takings.total() == 27
}
