import random
import ./rules/auction { Lot }
import ./rules/bookings { Booking, Party, Visit }
import ./rules/chores
import ./rules/fixtures { booking, game_with, one_green_of_six, tv, with_one_supply }
import ./rules/forecast { Outlook }
import ./rules/game { Job }
import ./rules/moves { Move }
import ./rules/parts { Grade, Junk, Model, Wear }

test "a new player is sent to the auction, and then to the bench" {
  var game = Game(1)
  expect next_step(game).starts_with("Two flickering sets")
  game.hold_show()
  expect next_step(game).starts_with("Bid on a lot")
  game.bid(2, :sure)
  expect next_step(game).starts_with("Sets are waiting")
}

test "weak signal stages are pointed out until they're all at the end" {
  var game = game_with([tv(signal: 70), tv(signal: 70), tv()])
  expect next_step(game)
    == "Orbit Pop #2 spoils the sets after it. Send it to the end of the cable."
  game.work(:splice(1, 2))
  expect next_step(game)
    == "Orbit Pop #1 spoils the sets after it. Move it down the cable, to just after Orbit Pop #3."
  game.work(:splice(0, 1))
  expect next_step(game).starts_with("Cars pay")
  game.work(:strip(2))
  expect next_step(game).starts_with("You have spares")
}

expect next_step(game_with([tv(); 6], cash: 50)).starts_with("The frame is full")
expect next_step(game_with([tv(); 6], cash: 49)).starts_with("Cars pay")

test "a tired stage isn't sent behind a dead one, and a dead one before it is pointed out" {
  working = game_with([tv(signal: 70), tv(), tv(signal: 100)])
  expect not next_step(working).contains("to the end")
  spoiled = game_with([tv(), tv(signal: 100), tv(signal: 70)])
  expect next_step(spoiled).starts_with("Orbit Pop #2 spoils")
}

// What a player would do on reading the advice, if that's about the cable.
fn splice_advised(game: Game) -> Job? {
  (subject, some(order)) = next_step(game).cut_text(" spoils ") else return none
  sets = game.wall.sets()
  set = sets.first_where(other => subject == words.set_name(game.stock, other))
    else panic("the advice names a set on the wall")
  if order.ends_with("to the end of the cable.") { return :splice(set, sets.size - 1) }
  position = sets.find_where(other => order.ends_with("after {words.set_name(game.stock, other)}."))
  :splice(set, position else panic("the advice says where to move it"))
}

fn cabled(stages: [Grade]) -> Game {
  sets = stages[..min(stages.size, 35)].map(stage => tv(signal: [0, 70, 100][Int(stage)]))
  game_with(sets, frame: :tower)
}

test "advice on the cable never worsens a screen, and ends at the best order" (
  stages: List<Grade>,
) {
  var game = cabled(stages)
  for _ in 0..stages.size {
    job = splice_advised(game) else break
    before = copy game
    game.work(job)
    expect game.takings().total() >= before.takings().total()
    for was in before.screens() {
      now = game.screens().first_where(screen => screen.set == was.set) else panic("it still hangs")
      expect not was.reception().beats(now.reception())
    }
  }

  // No order does better than a clean picture for every good stage, and a snowy one for one tired.
  chain = game.screens()
  good = chain.count(screen => screen.grades.signal == :good)
  tired = chain.count(screen => screen.grades.signal == :tired)
  expect splice_advised(game) is none
  expect chain.count(screen => screen.is_flawless()) == good
  expect chain.count(screen => screen.is_working()) == good + min(tired, 1)
}

const ready =
  "Cars pay for the screens inside the string of bulbs. Open for the night when you're ready."

const all_dark = "No screen works, but a show still earns $3 in tips."

fn outlooks(game: Game) -> List<Outlook> {
  game.bookings.map(booked => forecast.outlook(game, booked))
}

fn pop_and_regents(bookings: List<Booking>) -> Game {
  hung = [tv(signal: 60), tv(model: :regent, signal: 58), tv(model: :regent)]
  game_with(hung, night: 5, bookings: bookings)
}

test "a cable move that would cost a booking isn't advised" {
  booked = pop_and_regents([booking(:collectors(:orbit), 1, 1)])
  expect outlooks(booked) == [:on_course] and next_step(booked) == ready

  var free = pop_and_regents([])
  expect next_step(free)
    == "Orbit Pop #1 spoils the sets after it. Send it to the end of the cable."
  expect free.takings().total() == 15
  free.work(:splice(0, 2))
  expect free.takings().total() == 17
}

test "a Mend that would cost a booking isn't advised, but still works" {
  hung = [tv(power: 58), tv(power: 70, tube: 70)]
  var booked = with_one_supply(hung, [booking(:film_crew, 1, 1)])
  expect outlooks(booked) == [:on_course] and next_step(booked) == ready
  booked.mend(booked.wall.sets())
  expect booked.stock.places[8] == :in_set(1) and outlooks(booked) == [:wears_out]
  expect next_step(with_one_supply(hung, [])).ends_with("Press Mend the wall.")
}

test "nor is mending a set on the floor, if a booking counts on that spare" {
  (hung, floor) = ([tv(power: 58)], [tv(power: 100)])
  booked = with_one_supply(hung, [booking(:film_crew, 1, 1)], floor: floor)
  expect outlooks(booked) == [:on_course]
  expect next_step(booked)
    == "Sets are waiting at the bench. Strip the worst for parts, then hang the rest."
  expect next_step(with_one_supply(hung, [booking(:coach, 1, 1)], floor: floor))
    .ends_with("then mend and hang the rest.")
}

test "the earliest booking that isn't on course is named, in place of opening" {
  hung = [tv(power: 58)] + List.filled(5, tv())
  coach = booking(:coach, 3, 2, night: 6)
  crews = [8, 7].map(night => booking(:film_crew, 3, 2, night: night))
  expect next_step(game_with(hung, night: 5, bookings: [coach] + crews))
    == "The film crew's booking for night 7 isn't on course. See why in the Bookings tab."
  expect next_step(game_with(hung, night: 5, bookings: [coach])) == ready
}

// Up to six sets whose parts are near a change of grade, with a few spares and bookings, and
// perhaps a set on the floor.
fn precarious(seed: Int, booked_odds: F64 = 0.6) -> Game {
  var rng = random.new(seed), sets = List<Junk>(), bookings = List<Booking>()
  (hung, waiting, stripped) = (rng.between(2, 6), rng.below(2), rng.below(2))
  for _ in 0..hung + waiting + stripped {
    wear = List.filled_by(4, _ => Wear([0, 0, 0, 0, 0, 58, 58, 70, 98, 100][rng.below(10)]))
    model = [Model.pop, Model.pop, Model.regent][rng.below(3)]
    sets.push(Junk { model, power: wear[0], tube: wear[1], sweep: wear[2], signal: wear[3] })
  }

  for night in 5..9 {
    party = [Party.coach, Party.film_crew, Party.collectors(:orbit)][rng.below(3)]
    if rng.chance(booked_odds) {
      bookings.push(booking(party, rng.between(1, 2), 1, night: night))
    }
  }

  game_with(
    sets[..hung],
    floor: sets[hung..hung + waiting],
    spares: sets[hung + waiting..],
    night: 5,
    bookings: bookings.reversed(),
    mends_each_morning: rng.chance(0.7),
  )
}

// This plays the shows, so that it doesn't rely on the forecast as the advice does.
fn visits_ahead(game: Game) -> List<Visit> {
  var later = copy game, visits = List<Visit>()
  while not later.bookings.is_empty() {
    if later.takings().visit is some(visit) { visits.push(visit) }
    later.hold_show()
  }

  visits
}

// Each Mend or cable move that a player might make on reading the advice.
fn moves_advised(game: Game) -> List<Move> {
  if splice_advised(game) is some(job) { return [Move.work(job)] }
  if next_step(game).contains("Mend the wall") { return [Move.mend(game.wall.sets())] }
  if next_step(game).contains("mend") { game.floor().map(set => Move.mend([set])) } else { [] }
}

test "a player who does as the advice says loses no booking by it, and is warned of a miss" {
  for seed in 0..2000 {
    var game = precarious(seed)
    loop {
      before = visits_ahead(game)
      outcomes = moves_advised(game).map(move => moves.after(game, move))
      for outcome in outcomes {
        after = visits_ahead(outcome)
        expect before.filter(visit => visit.is_kept and not after.has(visit)) == []
      }

      game = outcomes.first_where(outcome => outcome != game) else break
    }

    if not game.floor().is_empty() { continue }
    match visits_ahead(game).first_where(visit => not visit.is_kept) {
      some(missed) => expect next_step(game).contains("for night {missed.booking.night} isn't")
      none => expect next_step(game)
        == if game.takings().admission() > 0 { ready } else { all_dark }
    }
  }
}

test "with a full frame, the floor is mentioned only for a part that the wall needs" {
  expect next_step(game_with([tv(); 6], floor: [tv()], night: 5)) == ready
  green = one_green_of_six()
  expect next_step(game_with(green, floor: [tv()], night: 5))
    == "Orbit Pop #7, on the floor, has a part that your wall needs. Strip it for spares."
  expect next_step(game_with(green, floor: [tv(model: :comet), tv(tube: 60)], night: 5)) == ready
  expect next_step(game_with([tv(); 5], floor: [tv()], night: 5))
    == "Sets are waiting at the bench. Strip the worst for parts, then mend and hang the rest."
}

test "building comes before stripping a set, if it can be paid for" {
  expect next_step(game_with(one_green_of_six(), floor: [tv()], cash: 50, night: 5))
    == "The frame is full, and you can afford a bigger one."
  expect next_step(game_with(one_green_of_six(), floor: [tv()], cash: 49, night: 5))
    == "Orbit Pop #7, on the floor, has a part that your wall needs. Strip it for spares."
}

test "a bid is advised only if a low one can be paid for" {
  motel = Lot { seller: :motel, sets: [tv(), tv()], rival_percent: 90 }
  expect motel.price(:low) == 17
  expect next_step(game_with([tv(); 6], cash: 17, lots: [motel], night: 5))
    == "Bid on a lot at the auction, for more sets and their parts."
  expect next_step(game_with([tv(); 6], cash: 16, lots: [motel], night: 5)) == ready
}

test "with no working screen, the advice offers the tips, unless a booking would be missed" {
  hung = [tv(power: 100); 2]
  expect next_step(game_with(hung, night: 5)) == all_dark
  expect next_step(game_with([], night: 5)) == all_dark
  expect next_step(game_with(hung, night: 5, bookings: [booking(:coach, 1, 1, night: 6)]))
    == "The coach party's booking for night 6 isn't on course. See why in the Bookings tab."
}

test "whatever the advice speaks of is there, on any wall" {
  odds = each(0.0, 0.6)
  for seed in 0..2000 {
    game = precarious(seed, booked_odds: odds)
    advice = next_step(game)
    if advice.contains("hang") { expect chores.best_free_cell(game) is not none }
    if advice.contains("string of bulbs") { expect game.takings().admission() > 0 }
    if advice.contains("$3 in tips") { expect game.takings().total() == 3 }
    if advice.contains("Strip it") {
      set = game.floor().first_where(set => advice.starts_with(words.set_name(game.stock, set)))
        else panic("the advice names a set on the floor")
      expect chores.can_mend_wall(moves.after(game, :work(:strip(set))))
    }
  }
}
