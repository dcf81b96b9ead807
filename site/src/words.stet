// How the page describes sets, parts, bookings and money.
import ./rules/bookings { Booking, Party, Stars, Visit, stars_lost_by_a_miss }
import ./rules/parts { Grade, Kind, Model, Part }
import ./rules/report { Report }
import ./rules/screens { Screen }
import ./rules/stock { Stock }
import ./rules/stretch { Stretch }
import ./rules/wall { Cell }

pub fn dollars(amount: Int) -> Text { "${amount.with_commas()}" }

// A small number as it's written in a sentence.
pub fn spelled(count: Int) -> Text {
  ["no", "one", "two", "three", "four", "five"].get(count).map(word => "{word}") else "{count}"
}

pub fn set_name(stock: Stock, set: Int) -> Text { "{stock.cabinets[set].model.title} #{set + 1}" }

pub fn cell_name(cell: Cell) -> Text { "Row {cell.row + 1}, column {cell.column + 1}" }

pub fn wear(part: Part) -> Text {
  if part.grade() == :dead { "dead" } else { "{part.grade().name}, {part.wear}% worn" }
}

pub fn life_left(part: Part) -> Text {
  nights = part.nights_left().with_noun("night", "nights")
  match part.grade() {
    :good => "tires in {nights}"
    :tired => "dies in {nights}"
    :dead => "beyond repair"
  }
}

// The sets that share this kind of part with a model.
pub fn fit(kind: Kind, model: Model) -> Str {
  if kind == :tube { model.title } else { model.make.title }
}

pub table symptom(kind: Kind, grade: Grade) -> Str {
  _       | :good  => ""
  :power  | :tired => "flickers"
  :power  | :dead  => "won't turn on"
  :tube   | :tired => "has gone green"
  :tube   | :dead  => "has no picture"
  :sweep  | :tired => "rolls"
  :sweep  | :dead  => "shows one line"
  :signal | :tired => "is snowy"
  :signal | :dead  => "is all static"
}

pub table reception(grade: Grade) -> Str {
  :good  => "clean"
  :tired => "snowy"
  :dead  => "lost"
}

// Such as "Working, but flickers and is snowy".
pub fn condition(screen: Screen) -> Text {
  if screen.is_flawless() { return "Flawless" }
  seen = screens.Grades { ..screen.grades, signal: screen.reception() }
  symptoms = Kind.all.map(kind => symptom(kind, seen.of(kind))).filter(text => not text.is_empty())
  "{if screen.is_working() { "Working, but" } else { "Out:" }} {listed(symptoms)}"
}

// How a set is doing, and which sets before it are to blame for any snow.
pub fn diagnosis(stock: Stock, chain: [Screen], set: Int) -> Text {
  position = chain.find_where(screen => screen.set == set)
    else return "On the floor. Pick an empty cell to hang it there."
  culprits = chain[..position].filter(screen => screen.grades.signal != :good)
  own = "{condition(chain[position])}."
  first = culprits.first() else return own
  others = if culprits.size > 1 { " and {culprits.size - 1} more" } else { "" }
  "{own} The signal is spoiled upstream, by {set_name(stock, first.set)}{others}."
}

pub table party_name(party: Party) -> Str {
  :coach         => "Coach party"
  :film_crew     => "Film crew"
  :collectors(_) => "Collectors' club"
}

// Such as "3 × 2 working screens".
pub fn demand(booking: Booking) -> Text {
  quality = match booking.party {
    :coach => "working"
    :film_crew => "flawless"
    :collectors(make) => "working {make.title}"
  }

  "{booking.width} × {booking.height} {quality} screens"
}

// Such as "row 1, columns 2 to 4".
pub fn block_name(block: Stretch) -> Text {
  "{span("row", block.bottom, block.top)}, {span("column", block.left, block.right)}"
}

fn span(noun: Str, from: Int, past: Int) -> Text {
  if past == from + 1 { "{noun} {past}" } else { "{noun}s {from + 1} to {past}" }
}

// `grade` is the one that the socket will have on the night, after any morning's mending.
pub fn blame(stock: Stock, set: Int, kind: Kind, grade: Grade) -> Text {
  state = if stock.fitted(set, kind) is none and grade == :dead {
    "is missing"
  } else if stock.grade(set, kind) == grade {
    "is {grade.name}"
  } else {
    "will be {grade.name}"
  }

  "{set_name(stock, set)}: its {kind.noun} {state}"
}

pub fn how_soon(night: Int, tonight: Int) -> Text {
  match night - tonight {
    0 => "tonight"
    1 => "tomorrow"
    else => "in {night - tonight} nights"
  }
}

pub fn stars(count: Int) -> Text {
  if count == 0 { "no stars" } else { count.with_noun("star", "stars") }
}

// What a missed booking costs, whichever it is.
pub fn penalty() -> Text { "the deposit and {spelled(stars_lost_by_a_miss)} stars" }

pub fn morning_news(report: Report) -> Text {
  var losses = List<Text>()
  if report.newly_tired > 0 {
    losses.push("{report.newly_tired.with_noun("part", "parts")} grew tired")
  }

  if report.newly_dead > 0 {
    losses.push("{report.newly_dead.with_noun("part", "parts")} died")
  }

  wear = if losses.is_empty() { "Nothing wore out" } else { losses.join(" and ") }
  booking = report.visit.map(visit => " {outcome(visit, report.stars_gained)}") else ""
  mending = if report.spares_fitted > 0 {
    " {report.spares_fitted.with_noun("spare was", "spares were")} fitted."
  } else {
    ""
  }

  "Night {report.night} took {dollars(report.earned)}.{booking} {wear}.{mending}"
}

fn outcome(visit: Visit, stars_gained: Int) -> Text {
  party = party_name(visit.booking.party).lower_ascii()
  if not visit.is_kept {
    return "The {party} booed, and you lost {forfeit(visit.booking, -stars_gained)}."
  }

  star = if stars_gained > 0 { ", and you earned a star" } else { "" }
  "The {party} got its block and paid {dollars(visit.payment())} of that{star}."
}

// What the box office says of a booking that would be missed.
pub fn warning(visit: Visit, held: Stars) -> Text {
  party = party_name(visit.booking.party).lower_ascii()
  loss = forfeit(visit.booking, held - visit.stars_after(held))
  "Tonight's {party} wants {demand(visit.booking)}. As the wall stands, you'll miss it and lose {loss}."
}

fn forfeit(booking: Booking, stars_lost: Int) -> Text {
  deposit = "your {dollars(booking.deposit())} deposit"
  if stars_lost > 0 { "{deposit} and {stars(stars_lost)}" } else { deposit }
}

fn listed(items: [Str]) -> Text {
  if items.size <= 1 { return items.join("") }
  "{items[..items.size - 1].join(", ")} and {items[items.size - 1]}"
}
