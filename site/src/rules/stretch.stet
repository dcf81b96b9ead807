// Finds what visitors pay for: the largest unbroken rectangle of working screens, or a block of the
// size that was booked.
import ./wall { Cell, Frame }

// `left` and `bottom` are the first column and row in it, and `right` and `top` are just past it.
pub data Stretch { left: Int = 0, right: Int = 0, bottom: Int = 0, top: Int = 0 }

pub fn Stretch.width(self) -> Int { @right - @left }
pub fn Stretch.height(self) -> Int { @top - @bottom }
pub fn Stretch.area(self) -> Int { @width() * @height() }

pub fn Stretch.has(self, cell: Cell) -> Bool {
  @left <= cell.column < @right and @bottom <= cell.row < @top
}

// A rectangle in the frame, with a working screen in every one of its cells.
pub spec fn is_unbroken(stretch: Stretch, frame: Frame, working: [Cell]) -> Bool {
  0 <= stretch.left <= stretch.right <= frame.columns
    and 0 <= stretch.bottom <= stretch.top <= frame.rows
    and every cell: Cell {
      if stretch.has(cell) { working.has(cell) }
    }
}

// Of two that are as large, the lower wins, and then the one further left.
pub fn largest(frame: Frame, working: [Cell]) -> Stretch {
  claim is_unbroken(result, frame, working)
  claim every other: Stretch {
    if is_unbroken(other, frame, working) { other.area() <= result.area() }
  }

  var best = Stretch {}
  for bottom in 0..frame.rows {
    for left in 0..frame.columns {
      invariant every other: Stretch {
        is_tried = other.bottom < bottom or (other.bottom == bottom and other.left < left)
        if is_unbroken(other, frame, working) and is_tried { other.area() <= best.area() }
      }

      found = largest_from(left, bottom, frame, working)
      if found.area() > best.area() { best = found }
    }
  }

  best
}

// A frame has only a few hundred rectangles, so this tries all of those with the given corner.
fn largest_from(left: Int, bottom: Int, frame: Frame, working: [Cell]) -> Stretch {
  require left >= 0 and bottom >= 0
  claim is_unbroken(result, frame, working)
  claim every other: Stretch {
    if is_unbroken(other, frame, working) and other.left == left and other.bottom == bottom {
      other.area() <= result.area()
    }
  }

  var best = Stretch {}
  for top in bottom..=frame.rows {
    invariant every other: Stretch {
      is_tried = other.left == left and other.bottom == bottom and other.top < top
      if is_unbroken(other, frame, working) and is_tried { other.area() <= best.area() }
    }

    for right in left..=frame.columns {
      invariant every other: Stretch {
        is_tried = other.left == left
          and other.bottom == bottom
          and (other.top < top or (other.top == top and other.right < right))
        if is_unbroken(other, frame, working) and is_tried { other.area() <= best.area() }
      }

      tried = Stretch { left, right, bottom, top }
      if tried.area() > best.area() and is_filled(tried, working) { best = tried }
    }
  }

  best
}

// A rectangle of this size, inside the frame.
pub spec fn is_placed(block: Stretch, frame: Frame, width: Int, height: Int) -> Bool {
  0 <= block.left
    and block.left + width == block.right <= frame.columns
    and 0 <= block.bottom
    and block.bottom + height == block.top <= frame.rows
}

// Whether some block of this size has only `cells` in it.
pub fn has_filled(frame: Frame, width: Int, height: Int, cells: [Cell]) -> Bool {
  require width >= 1 and height >= 1
  claim result == any block: Stretch {
    is_placed(block, frame, width, height) and is_unbroken(block, frame, cells)
  }

  for bottom in 0..=frame.rows - height {
    for left in 0..=frame.columns - width {
      block = Stretch { left, right: left + width, bottom, top: bottom + height }
      if is_filled(block, cells) { return true }
    }
  }

  false
}

// The cells of a block that aren't among `cells`.
pub fn gaps(block: Stretch, frame: Frame, cells: [Cell]) -> List<Cell> {
  claim every cell: Cell {
    result.has(cell) == (frame.has(cell) and block.has(cell) and not cells.has(cell))
  }

  frame.cells().filter(cell => block.has(cell) and not cells.has(cell))
}

// The block of this size with the fewest gaps. On a tie the lowest wins, and then the leftmost.
pub fn fullest(frame: Frame, width: Int, height: Int, cells: [Cell]) -> Stretch {
  require 1 <= width <= frame.columns and 1 <= height <= frame.rows
  claim is_placed(result, frame, width, height)
  claim every other: Stretch {
    if is_placed(other, frame, width, height) { is_as_full(result, other, frame, cells) }
  }

  var best = Stretch { right: width, top: height }
  for bottom in 0..=frame.rows - height {
    for left in 0..=frame.columns - width {
      invariant best.bottom < bottom or (best.bottom == bottom and best.left <= left)
      invariant every other: Stretch {
        is_tried = other.bottom < bottom or (other.bottom == bottom and other.left < left)
        if is_placed(other, frame, width, height) and is_tried {
          is_as_full(best, other, frame, cells)
        }
      }

      block = Stretch { left, right: left + width, bottom, top: bottom + height }
      if gaps(block, frame, cells).size < gaps(best, frame, cells).size { best = block }
    }
  }

  best
}

pub spec fn is_as_full(block: Stretch, other: Stretch, frame: Frame, cells: [Cell]) -> Bool {
  (own, others) = (gaps(block, frame, cells).size, gaps(other, frame, cells).size)
  own < others
    or (own == others
      and (block.bottom < other.bottom
        or (block.bottom == other.bottom and block.left <= other.left)))
}

fn is_filled(stretch: Stretch, working: [Cell]) -> Bool {
  claim result == every cell: Cell {
    if stretch.has(cell) { working.has(cell) }
  }

  for row in stretch.bottom..stretch.top {
    for column in stretch.left..stretch.right {
      if not working.has(Cell { column, row }) { return false }
    }
  }

  true
}
