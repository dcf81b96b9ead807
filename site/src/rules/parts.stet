// The catalog: which sets there are, which parts they take, and how those parts wear.
import json { Json }

pub const tired_at = 60
pub const dead_at = 100

pub type Wear = Int where 0 <= it <= dead_at
pub type Grade = good | tired | dead

pub fn Grade.beats(self, other: Grade) -> Bool { Int(self) < Int(other) }

// `price` is about what one junk set fetches at auction, in dollars.
pub table Make | title: Str | wear_per_night: Int | price: Int {
  halcyon      | "Halcyon"  | 4                   | 8
  orbit        | "Orbit"    | 3                   | 11
  kuro         | "Kuro"     | 2                   | 15
}

pub table Model | make: Make | title: Str {
  regent        | :halcyon   | "Halcyon Regent"
  parlor        | :halcyon   | "Halcyon Parlor"
  comet         | :orbit     | "Orbit Comet"
  pop           | :orbit     | "Orbit Pop"
  studio        | :kuro      | "Kuro Studio"
  slate         | :kuro      | "Kuro Slate"
}

// Every set has one socket for each kind of part.
pub table Kind | title: Str     | noun: Str {
  power        | "Power supply" | "power supply"
  tube         | "Picture tube" | "picture tube"
  sweep        | "Sweep coil"   | "sweep coil"
  signal       | "Signal stage" | "signal stage"
}

// `model` is the one that the part was made for.
pub data Part { kind: Kind, model: Model, wear: Wear }

pub Make is Json
pub Model is Json
pub Kind is Json
pub Part is Json

// A tube fits only its own model. The other parts fit any model of the same make.
pub fn Part.fits(self, model: Model) -> Bool {
  claim result == (@model == model or (@kind != :tube and @model.make == model.make))

  if @kind == :tube { @model == model } else { @model.make == model.make }
}

pub fn Part.grade(self) -> Grade {
  claim (result == :good) == (@wear < 60)
  claim (result == :dead) == (@wear == 100)

  if @wear >= dead_at { :dead } else if @wear >= tired_at { :tired } else { :good }
}

// The same part after a night on the wall.
pub fn Part.worn(self) -> Part {
  claim result.kind == @kind and result.model == @model
  claim result.wear > @wear or result.wear == dead_at
  claim result.wear == dead_at or result.wear == @wear + @model.make.wear_per_night

  // Nothing dies without warning: a part is always seen to be tired first.
  claim if @grade() == :good { result.grade() != :dead }

  Part { ..self, wear: min(@wear + @model.make.wear_per_night, dead_at) }
}

// How many more shows the part can give before it drops a grade.
pub fn Part.nights_left(self) -> Int {
  limit = if @grade() == :good { tired_at } else { dead_at }
  (limit - @wear).ceil_div(@model.make.wear_per_night)
}

// A set as it's sold, with the wear of each of its four parts.
pub data Junk { model: Model, power: Wear, tube: Wear, sweep: Wear, signal: Wear }

pub Junk is Json

pub fn Junk.part(self, kind: Kind) -> Part {
  claim result.kind == kind and result.model == @model
  claim result.wear == [@power, @tube, @sweep, @signal][Int(kind)]

  wear = match kind {
    :power => @power
    :tube => @tube
    :sweep => @sweep
    :signal => @signal
  }

  Part { kind, model: @model, wear }
}
