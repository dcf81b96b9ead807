// The jobs, and a second account of what each does, for their claims.
part of game

// Work in the yard, which moves things about and costs nothing.
pub type Job =
  | fit(part: Int, set: Int)
  | put_away(part: Int)
  | scrap(part: Int)
  | strip(set: Int)
  | hang(set: Int, cell: Cell)
  | take_down(set: Int)
  | splice(set: Int, position: Int)

// A job that can't be done changes nothing.
pub fn Game.work(edit self, job: Job) {
  // No job makes a part, loses one or changes its wear.
  claim @stock.parts == old @stock.parts
  claim identical(self, Game { ..old self, stock: @stock, wall: @wall })

  // A job does what it says to the parts and sets that it names.
  claim every id in 0..@stock.parts.size { @stock.places[id] == place_after(job, id, old @stock) }
  claim is_wall_after(job, old self, @wall)
  claim @stock.cabinets.size == old @stock.cabinets.size
  claim every set, cabinet in old @stock.cabinets {
    @stock.cabinets[set]
      == if job == :strip(set) { Cabinet { ..cabinet, is_stripped: true } } else { cabinet }
  }

  // The next two follow from those. They stay because they name the harms, and so would catch a
  // mistake that `place_after` or `is_wall_after` shared with the code.

  // No job bins a live part unless that's what was asked for.
  claim every id, part in @stock.parts {
    is_binned = @stock.places[id] == :scrap_bin and (old @stock.places)[id] != :scrap_bin
    if is_binned { job == :scrap(id) or part.wear == 100 }
  }

  // No job takes a set off the wall, unless it names that set or hangs another in its cell.
  claim every mount in old @wall.mounts {
    @wall.has(mount.set)
      or job == :take_down(mount.set)
      or job == :strip(mount.set)
      or (job is :hang(_, cell) and cell == mount.cell)
  }

  match job {
    :fit(part, set) => @stock.fit(part, set)
    :put_away(part) => @stock.put_away(part)
    :scrap(part) => @stock.scrap(part)
    :strip(set) => {
      @wall.take_down(set)
      @stock.strip(set)
    }
    :hang(set, cell) => if @stock.has_set(set) { @wall.hang(set, cell) }
    :take_down(set) => @wall.take_down(set)
    :splice(set, position) => @wall.splice(set, position)
  }
}

// Where a job leaves a part. This is written apart from Stock's code, so that it checks that code.
spec fn place_after(job: Job, id: Int, stock: Stock) -> Place {
  require 0 <= id < stock.parts.size

  (part, place) = (stock.parts[id], stock.places[id])
  loose = if part.wear == 100 { Place.scrap_bin } else { Place.drawer }
  match job {
    :fit(spare, set) if is_spare_for(spare, set, stock) => {
      is_replaced = place == :in_set(set) and part.kind == stock.parts[spare].kind
      if id == spare { :in_set(set) } else if is_replaced { loose } else { place }
    }
    :put_away(named) if named == id => loose
    :scrap(named) if named == id => :scrap_bin
    :strip(set) if place == :in_set(set) => loose
    else => place
  }
}

spec fn is_spare_for(id: Int, set: Int, stock: Stock) -> Bool {
  stock.places.get(id) == :drawer
    and stock.cabinets.get(set) is some(cabinet)
    and not cabinet.is_stripped
    and stock.parts[id].fits(cabinet.model)
}

spec fn is_wall_after(job: Job, before: Game, wall: Wall) -> Bool {
  was = before.wall
  wall.frame == was.frame and match job {
    :strip(set) | :take_down(set) => wall.mounts == was.mounts.filter(mount => mount.set != set)
    :hang(set, cell) if before.stock.has_set(set) and was.frame.has(cell) =>
      wall.has_hung(set, cell, was)
    :splice(set, position) if was.has(set) and 0 <= position < was.mounts.size =>
      wall.has_spliced(set, position, was)
    else => wall == was
  }
}
