// Compares undo with a model that starts again from the last cancellation, and makes every accept
// but the one that's undone. If the others can't be made without it, the undo has to be refused.
import idmap { Id }
import random { Rng }
import ./desk { Desk }
import ./model { expect_rules_hold }
import ./random_days { Shape, is_on_sale, stormy_day }
import ./roster { Booking, Leg, Pairing, Refusal, Roster }
import ./samples { expect_same_roster }

data Accepted { crew: Id<Pairing>, bookings: List<Booking> }

// Returns the roster after these accepts, or none if one of them is refused.
fn replay(start: Roster, accepts: [Accepted]) -> Roster? {
  var roster = copy start
  for accepted in accepts {
    roster.complete(accepted.crew, accepted.bookings) catch _ { return none }
  }

  roster
}

// A desk, its roster after the last cancellation, and the accepts since then that still stand.
type History {
  desk: Desk,
  start: Roster,
  accepts: List<Accepted> = [],
  undone: Size = 0,
  refused: Size = 0,
}

// The offer may be an old one, and may be refused.
fn History.accept(edit self, edit rng: Rng, crew: Id<Pairing>) {
  if @desk.offers_for(crew).is_empty() or rng.chance(0.5) {
    if @desk.roster.is_broken(crew) {
      @desk.retry(crew, is_on_sale)
    } else {
      @desk.call(crew, none, is_on_sale)
    }
  }

  offered = @desk.offers_for(crew).size
  if offered == 0 { return }
  kept = @desk.roster.pairings.at(crew).segments.size
  @desk.accept(crew, rng.below(offered), is_on_sale) catch _ { return }

  bookings = @desk.roster.pairings.at(crew).segments[kept..].map(segment => {
    if segment.seat is some(seat) { Booking.ride(seat) } else { Booking.fly(segment.leg) }
  })

  @accepts.push(Accepted { crew, bookings })
}

fn History.undo(edit self, crew: Id<Pairing>) {
  before = copy @desk
  others = @accepts.filter(accepted => accepted.crew != crew)
  if others.size == @accepts.size {
    expect @desk.undo(crew) fails Refusal.nothing_to_undo
    expect_same_roster(@desk.roster, before.roster)
  } else if replay(@start, others) is some(expected) {
    @desk.undo(crew)
    expect_same_roster(@desk.roster, expected)
    @accepts = others
    @undone += 1
  } else {
    expect @desk.undo(crew) fails Refusal.has_rider(_, _)
    expect_same_roster(@desk.roster, before.roster)
    @refused += 1
  }

  for id in @start.pairings.by_id.ids() { expect @desk.offers_for(id) == before.offers_for(id) }
}

fn History.cancel(edit self, leg: Id<Leg>) {
  @desk.cancel(leg)
  @start = @desk.roster
  @accepts.clear()
}

// Pairings and reserves compete for legs and seats, and ride with each other.
fn decide_at_random(edit rng: Rng, shape: Shape) -> History {
  start = stormy_day(edit rng, shape)
  crews = start.pairings.by_id.ids()
  var history = History { desk: Desk.new(start, 3), start }
  for _ in 0..100 {
    crew = crews[rng.below(crews.size)]
    if rng.chance(0.02) and rng.choice(history.desk.roster.legs.by_id.ids()) is some(leg) {
      history.cancel(leg)
    } else if history.desk.roster.is_waiting(crew) and rng.chance(0.9) {
      history.accept(edit rng, crew)
    } else {
      history.undo(crew)
    }

    expect_rules_hold(history.desk.roster)
  }

  history
}

test "an undo leaves the roster as if that accept had never been made" (seed: u64, shape: Shape) {
  set_time_limit(120s)
  var rng = random.new(seed)
  for _ in 0..5 { _ = decide_at_random(edit rng, shape) }
}

// Few generated shapes have a crew that rides on a leg that another has taken over.
test "an undo agrees with the model on days when crews often ride with each other" {
  set_time_limit(120s)
  shape = Shape { min_connection: 0, max_duty: 30, min_rest: 8, airports: 3, round_trips: 0 }
  var undone = 0, refused = 0
  for seed in 0..300 {
    var rng = random.new(u64(seed))
    history = decide_at_random(edit rng, shape)
    undone += history.undone
    refused += history.refused
  }

  expect undone >= 1000 and refused >= 100
}
