// Every set and part that the player has ever owned, and where each part is now. A set's or a
// part's id is its position in its list, and nothing is ever removed from those.
import json { Json }
import ./parts { Grade, Junk, Kind, Model, Part }

pub type Place = in_set(Int) | drawer | scrap_bin
pub data Cabinet { model: Model, is_stripped: Bool = false }

pub type Stock {
  pub readonly cabinets: List<Cabinet>,
  pub readonly parts: List<Part>,
  pub readonly places: List<Place>,
}
  // Every part has exactly one place.
  claim @places.size == @parts.size
  // A part that's in a set is in one that still exists, and that it fits.
  claim every id in 0..@parts.size {
    if @places[id] is :in_set(set) {
      0 <= set < @cabinets.size
        and not @cabinets[set].is_stripped
        and @parts[id].fits(@cabinets[set].model)
    }
  }
  // No socket holds two parts.
  // allow(slow-guard): The inner loop runs only for the few hundred parts that are in sets.
  claim every a in 0..@parts.size {
    if @places[a] is :in_set(_) {
      every b in 0..@parts.size {
        a == b or @places[a] != @places[b] or @parts[a].kind != @parts[b].kind
      }
    }
  }

pub Place is Json
pub Cabinet is Json
pub Stock is Json

pub fn Stock.new() -> Stock { Stock { cabinets: [], parts: [], places: [] } }

pub fn Stock.has_set(self, set: Int) -> Bool {
  claim result == (@cabinets.get(set) is some(cabinet) and not cabinet.is_stripped)

  0 <= set < @cabinets.size and not @cabinets[set].is_stripped
}

// The model of each set, stripped or not.
pub fn Stock.models(self) -> List<Model> { @cabinets.map(cabinet => cabinet.model) }

// The id of the part in one of a set's sockets, or none if that's empty.
pub fn Stock.fitted(self, set: Int, kind: Kind) -> Int? {
  claim if result is some(id) { @holds(set, kind, id) }
  claim every id in 0..@parts.size {
    if @holds(set, kind, id) { result == id }
  }

  for id in 0..@parts.size {
    if @holds(set, kind, id) { return id }
  }

  none
}

fn Stock.holds(self, set: Int, kind: Kind, id: Int) -> Bool {
  0 <= id < @parts.size and @parts[id].kind == kind and @places[id] == :in_set(set)
}

// An empty socket is as bad as a dead part.
pub fn Stock.grade(self, set: Int, kind: Kind) -> Grade {
  claim every id, part in @parts {
    if @holds(set, kind, id) { result == part.grade() }
  }

  claim result == :dead or any id in 0..@parts.size { @holds(set, kind, id) }

  id = @fitted(set, kind) else return :dead
  @parts[id].grade()
}

pub fn Stock.ids_in(self, place: Place) -> List<Int> {
  claim result == range_list(0, @parts.size).filter(id => @places[id] == place)

  var ids = List<Int>()
  for id, other in @places {
    if other == place { ids.push(id) }
  }

  ids
}

pub fn Stock.can_fit(self, id: Int, set: Int) -> Bool {
  @places.get(id) == :drawer and @has_set(set) and @parts[id].fits(@cabinets[set].model)
}

// Takes in a set with its four parts, and returns the set's id.
pub fn Stock.receive(edit self, junk: Junk) -> Int {
  claim result == old @cabinets.size
  claim @cabinets == old @cabinets + [Cabinet { model: junk.model }]
  claim @parts
    == old @parts + [junk.part(:power), junk.part(:tube), junk.part(:sweep), junk.part(:signal)]
  claim @places == old @places + [Place.in_set(result); 4]

  set = @cabinets.size
  @cabinets.push(Cabinet { model: junk.model })
  @parts.extend([junk.part(:power), junk.part(:tube), junk.part(:sweep), junk.part(:signal)])
  @places.extend([Place.in_set(set); 4])
  set
}

pub fn Stock.receive_all(edit self, sets: [Junk]) {
  claim @has_kept(old self)
  claim @has_gained(sets, old self)

  for junk in sets { _ = @receive(junk) }
}

// All that's new since `earlier` is these sets, each with the very parts that it was sold with.
pub spec fn Stock.has_gained(self, sets: [Junk], earlier: Stock) -> Bool {
  @cabinets.size == earlier.cabinets.size + sets.size
    and @parts.size == earlier.parts.size + 4 * sets.size
    and every i, junk in sets {
      set = earlier.cabinets.size + i
      @cabinets[set] == Cabinet { model: junk.model } and every kind: Kind {
        id = earlier.parts.size + 4 * i + Int(kind)
        @parts[id] == junk.part(kind) and @places[id] == :in_set(set)
      }
    }
}

// Everything that `earlier` had is still here, unmoved and no more worn.
pub spec fn Stock.has_kept(self, earlier: Stock) -> Bool {
  (every id, part in earlier.parts {
    @parts.get(id) == part and @places.get(id) == earlier.places[id]
  }) and every set, cabinet in earlier.cabinets { @cabinets.get(set) == cabinet }
}

// A loose part goes in a drawer, unless it's dead.
fn home_for(part: Part) -> Place {
  if part.grade() == :dead { :scrap_bin } else { :drawer }
}

// Moves a spare from its drawer into a set, and puts away the part that it replaces.
pub fn Stock.fit(edit self, id: Int, set: Int) {
  claim @parts == old @parts and @cabinets == old @cabinets
  claim if old @can_fit(id, set) { @places[id] == :in_set(set) } else { identical(self, old self) }
  claim every other in 0..@parts.size {
    if other != id and old @can_fit(id, set) {
      is_replaced = (old self).holds(set, @parts[id].kind, other)
      @places[other] == if is_replaced { home_for(@parts[other]) } else { (old @places)[other] }
    }
  }

  if not @can_fit(id, set) { return }
  if @fitted(set, @parts[id].kind) is some(replaced) {
    @places[replaced] = home_for(@parts[replaced])
  }

  @places[id] = :in_set(set)
}

// Takes a part out of its set, or back out of the scrap bin.
pub fn Stock.put_away(edit self, id: Int) {
  claim @parts == old @parts and @cabinets == old @cabinets
  claim every other, place in old @places {
    @places[other] == if other == id { home_for(@parts[id]) } else { place }
  }

  if 0 <= id < @parts.size { @places[id] = home_for(@parts[id]) }
}

pub fn Stock.scrap(edit self, id: Int) {
  claim @parts == old @parts and @cabinets == old @cabinets
  claim every other, place in old @places {
    @places[other] == if other == id { :scrap_bin } else { place }
  }

  if 0 <= id < @parts.size { @places[id] = :scrap_bin }
}

// Puts away all of a set's parts, and breaks up its cabinet.
pub fn Stock.strip(edit self, set: Int) {
  claim @parts == old @parts and @cabinets.size == old @cabinets.size
  claim every other, cabinet in old @cabinets {
    @cabinets[other]
      == if other == set { Cabinet { ..cabinet, is_stripped: true } } else { cabinet }
  }

  claim every other: Int {
    @has_set(other) == (other != set and (old self).has_set(other))
  }

  claim every id, place in old @places {
    @places[id] == if place == :in_set(set) { home_for(@parts[id]) } else { place }
  }

  if not @has_set(set) { return }
  for id, part in @parts {
    if @places[id] == :in_set(set) { @places[id] = home_for(part) }
  }

  @cabinets[set].is_stripped = true
}

// Gives a night's wear to the parts in these sets, and to no others.
pub fn Stock.run_for_a_night(edit self, sets: [Int]) {
  claim @places == old @places and @cabinets == old @cabinets
  claim every id, part in old @parts {
    @parts[id] == if @places[id].is_among(sets) { part.worn() } else { part }
  }

  for id, place in @places {
    if place.is_among(sets) { @parts[id] = @parts[id].worn() }
  }
}

pub fn Place.is_among(self, sets: [Int]) -> Bool { self is :in_set(set) and sets.has(set) }
