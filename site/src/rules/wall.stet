// Where the sets hang, and the order in which one cable runs through them.
import json { Json }

// Columns count from the left and rows from the ground, both from 0.
pub data Cell { column: Int, row: Int }

// What the sets stand on. A taller frame is seen from further off, so more `cars` stop each night.
pub table Frame | title: Str     | columns: Int | rows: Int | cars: Int | price: Int {
  crates        | "Fruit crates" | 3            | 2         | 4         | 0
  rack          | "Pallet rack"  | 4            | 3         | 5         | 50
  scaffold      | "Scaffold"     | 4            | 5         | 6         | 140
  tower         | "Tower"        | 5            | 7         | 8         | 320
}

pub table next_frame(frame: Frame) -> Frame? {
  :crates   => :rack
  :rack     => :scaffold
  :scaffold => :tower
  :tower    => none
}

pub fn Frame.has(self, cell: Cell) -> Bool { 0 <= cell.column < @columns and 0 <= cell.row < @rows }

// From the bottom row up.
pub fn Frame.cells(self) -> List<Cell> {
  // A set can be hung in just the cells that the page shows.
  claim result.size == @columns * @rows
  claim every cell in result { @has(cell) }
  claim every cell: Cell {
    if @has(cell) { result.get(cell.row * @columns + cell.column) == cell }
  }

  List.filled_by(@columns * @rows, i => Cell { column: i % @columns, row: i / @columns })
}

pub data Mount { set: Int, cell: Cell }

// The mounts are in the cable's order, starting from the tape deck.
pub type Wall { pub readonly frame: Frame, pub readonly mounts: List<Mount> }
  claim every mount in @mounts { @frame.has(mount.cell) }
  // No set hangs twice, and no cell has two sets.
  // allow(slow-guard): The largest frame holds 35 sets.
  claim every i, a in @mounts {
    every j, b in @mounts { i == j or (a.set != b.set and a.cell != b.cell) }
  }

pub Cell is Json
pub Frame is Json
pub Mount is Json
pub Wall is Json

pub fn Wall.new() -> Wall { Wall { frame: :crates, mounts: [] } }

pub fn Wall.sets(self) -> List<Int> {
  claim result.size == @mounts.size and every i, mount in @mounts { result[i] == mount.set }

  @mounts.map(mount => mount.set)
}

pub fn Wall.has(self, set: Int) -> Bool {
  claim result == @sets().has(set)

  @mounts.any(mount => mount.set == set)
}

// How far along the cable a set is, from 0.
pub fn Wall.position_of(self, set: Int) -> Int? { @mounts.find_where(mount => mount.set == set) }

pub fn Wall.set_at(self, cell: Cell) -> Int? {
  @mounts.first_where(mount => mount.cell == cell)?.set
}

// Puts a set in a cell. If the cell is taken, the two sets trade places. So a set that comes up
// from the floor then takes over the other's place on the cable, and otherwise it joins the cable's
// end.
pub fn Wall.hang(edit self, set: Int, cell: Cell) {
  claim @frame == old @frame
  claim if @frame.has(cell) { @has_hung(set, cell, old self) } else { identical(self, old self) }

  // The next two follow from that. They stay because they name the harms, and so would catch a
  // mistake that `has_hung` shared with the code.

  // Every other set stays in its cell, and at its position on the cable.
  claim every i, mount in old @mounts {
    if mount.set != set and mount.cell != cell { @mounts.get(i) == mount }
  }

  // Moving a set about the wall never reorders the cable.
  claim if old @has(set) { @sets() == old @sets() }

  if not @frame.has(cell) { return }
  match (@position_of(set), @mounts.find_where(mount => mount.cell == cell)) {
    (some(moved), some(other)) => {
      @mounts[other].cell = @mounts[moved].cell
      @mounts[moved].cell = cell
    }
    (some(moved), none) => @mounts[moved].cell = cell
    (none, some(other)) => @mounts[other].set = set
    (none, none) => @mounts.push(Mount { set, cell })
  }
}

// This is `earlier` with the set in that cell, and with nothing else moved but the set that was
// there.
pub spec fn Wall.has_hung(self, set: Int, cell: Cell, earlier: Wall) -> Bool {
  if earlier.mounts.first_where(mount => mount.set == set) is some(moved) {
    @mounts.size == earlier.mounts.size and every i, was in earlier.mounts {
      now = if was.set == set { cell } else if was.cell == cell { moved.cell } else { was.cell }
      @mounts[i] == Mount { set: was.set, cell: now }
    }
  } else if earlier.mounts.any(mount => mount.cell == cell) {
    @mounts.size == earlier.mounts.size and every i, was in earlier.mounts {
      @mounts[i] == if was.cell == cell { Mount { set, cell } } else { was }
    }
  } else {
    @mounts == earlier.mounts + [Mount { set, cell }]
  }
}

// The cable is joined up again around the gap.
pub fn Wall.take_down(edit self, set: Int) {
  claim @frame == old @frame
  claim @mounts == (old @mounts).filter(mount => mount.set != set)

  @mounts.retain(mount => mount.set != set)
}

// Moves a set to another position on the cable, without moving it on the wall.
pub fn Wall.splice(edit self, set: Int, position: Int) {
  claim @frame == old @frame
  claim is_permutation(@mounts, old @mounts)
  claim if old @has(set) and 0 <= position < @mounts.size {
    @has_spliced(set, position, old self)
  } else {
    identical(self, old self)
  }

  from = @position_of(set) else return
  if not (0 <= position < @mounts.size) { return }
  mount = @mounts.remove(from)
  @mounts.insert(position, mount)
}

// This is `earlier` with the set at that position on the cable, and the others in the same order.
pub spec fn Wall.has_spliced(self, set: Int, position: Int, earlier: Wall) -> Bool {
  earlier.mounts.find_where(mount => mount.set == set) is some(from)
    and @mounts.get(position) == earlier.mounts[from]
    and @mounts[..position] + @mounts[position + 1..]
      == earlier.mounts[..from] + earlier.mounts[from + 1..]
}

pub fn Wall.enlarge(edit self) {
  claim @mounts == old @mounts
  claim @frame == (next_frame(old @frame) else old @frame)

  @frame = next_frame(@frame) else return
}
