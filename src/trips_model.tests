// Compares the reserves' trips with the model in model.tests, on random days.
import idmap { Id }
import random { Rng }
import ./desk { Desk }
import ./model {
  Plan, Way, all_repairs, all_trips, duty_minutes, expect_best_offers, expect_rules_hold,
  pairings_after,
}
import ./random_days { Shape, is_on_sale, stormy_day }
import ./repairs { Repair }
import ./roster { Leg, Pairing, Roster, flights_of }
import ./samples { steps_of }
import ./trips

// Returns no leg, one that has no crew, and one that may have.
fn legs_to_call_for(edit rng: Rng, roster: Roster) -> List<Id<Leg>?> {
  legs = roster.legs.by_id.ids()
  [none, rng.choice(legs.filter(leg => roster.legs.at(leg).crew is :stranded(_))), rng.choice(legs)]
}

// Checks each reserve's offers in turn, and then calls it out for any trip.
fn check_calls(edit rng: Rng, shape: Shape) {
  var roster = stormy_day(edit rng, shape)
  for id in roster.reserves_on_call() {
    for wanted in legs_to_call_for(edit rng, roster) {
      ways = all_trips(roster, id, wanted)
      rejected = ways.first_items(8).filter(_ => rng.chance(0.5)).map(way => way.offer)
      for (count, left_out) in [(1, []), (3, copy rejected), (30, [])] {
        offers = trips.best_trips(roster, id, wanted, count, left_out, is_on_sale)
        expect_best_offers(offers, count, left_out, ways)
      }
    }

    way = rng.choice(all_trips(roster, id)) else continue
    repairs.apply(edit roster, way.offer, is_on_sale)
    expect_rules_hold(roster)
  }
}

test "the search finds the model's best trips, after any rejections" (seed: u64, shape: Shape) {
  set_time_limit(120s)
  var rng = random.new(seed)
  for _ in 0..10 { check_calls(edit rng, shape) }
}

// Few generated shapes give trips that rest, and only those can tell some routes apart.
test "the search finds the model's best trips when duty periods are short" {
  set_time_limit(120s)
  for seed in 0..1000 {
    var rng = random.new(u64(seed))
    shape = Shape {
      min_connection: rng.between(0, 1),
      max_duty: rng.between(5, 12),
      min_rest: rng.between(2, 8),
      airports: rng.between(2, 4),
      round_trips: 0,
    }

    check_calls(edit rng, shape)
  }
}

test "call_out_best gives each reserve its best trip in turn, and changes no pairing" (
  seed: u64,
  shape: Shape,
) {
  set_time_limit(120s)
  var rng = random.new(seed)
  for _ in 0..10 {
    var roster = stormy_day(edit rng, shape)
    var after = copy roster
    desk.call_out_best(edit after, is_on_sale)
    for id in roster.reserves_on_call() {
      ways = all_trips(roster, id)
      best = ways.first() else continue
      steps = steps_of(after.pairings.at(id).segments)
      way = ways.first_where(way => way.offer.steps == steps)
        else panic("the trip isn't the model's")
      expect way.rank == best.rank
      repairs.apply(edit roster, way.offer, is_on_sale)
    }

    expect after.pairings.by_id.values == roster.pairings.by_id.values
    expect_rules_hold(after)
  }
}

// A desk with reserves, and what the model remembers of the decisions made at it.
type Session {
  desk: Desk,
  count: Size,
  rejected: List<Repair> = [],
  wanted: Map<Id<Pairing>, Id<Leg>?> = Map(),
  planned: Map<Id<Pairing>, List<Int>> = Map(),  // the minutes of duty of each accepted trip
}

fn Session.search(edit self, edit rng: Rng, id: Id<Pairing>) {
  if @desk.roster.is_broken(id) {
    @desk.retry(id, is_on_sale)
  } else {
    @wanted[id] = legs_to_call_for(edit rng, @desk.roster)[rng.below(2)]
    @desk.call(id, @wanted[id], is_on_sale)
  }

  @expect_fresh_offers(id)
}

fn Session.reject(edit self, id: Id<Pairing>, position: Size) {
  @rejected.push(@desk.offers_for(id)[position])
  @desk.reject(id, position, is_on_sale)
  @expect_fresh_offers(id)
}

// Returns a reserve's trips, or its repairs if it's broken.
fn Session.ways(self, id: Id<Pairing>) -> List<Way> {
  if @desk.roster.is_broken(id) {
    return all_repairs(@desk.roster, id, Plan { minutes: @planned[id] })
  }

  all_trips(@desk.roster, id, @wanted[id])
}

fn Session.expect_fresh_offers(self, id: Id<Pairing>) {
  expect_best_offers(@desk.offers_for(id), @count, @rejected, @ways(id))
}

// The offer may be an old one. It has to be accepted just if the model still has it.
fn Session.accept(edit self, id: Id<Pairing>, position: Size) {
  before = copy @desk.roster
  steps = copy @desk.offers_for(id)[position].steps
  is_open = @ways(id).any(way => way.offer.steps == steps)
  @desk.accept(id, position, is_on_sale) catch _ {
    expect not is_open and @desk.roster.pairings.by_id.values == before.pairings.by_id.values
    return
  }

  crew = @desk.roster.pairings.at(id)
  expect is_open and steps_of(crew.segments) == steps_of(before.pairings.at(id).segments) + steps
  if before.is_on_call(id) {
    @planned[id] = duty_minutes(before.rules, crew.base, flights_of(crew.segments))
      else panic("the trip is legal")
  }
}

fn Session.cancel(edit self, leg: Id<Leg>) {
  expected = pairings_after(@desk.roster, [leg])
  @desk.cancel(leg)
  expect @desk.roster.pairings.by_id.values == expected
}

// Reserves get their offers together, compete for legs and seats, and lose flights of their trips.
test "the desk agrees with the model through any decisions on reserves" (seed: u64, shape: Shape) {
  set_time_limit(120s)
  var rng = random.new(seed)
  for _ in 0..10 {
    roster = stormy_day(edit rng, shape)
    reserves = roster.reserves_on_call()
    count = rng.between(1, 3)
    var session = Session { desk: Desk.new(roster, count), count }
    for _ in 0..20 {
      id = reserves[rng.below(reserves.size)]
      offered = session.desk.offers_for(id).size
      if not session.desk.roster.is_waiting(id) {
        segment = rng.choice(session.desk.roster.pairings.at(id).segments) else panic("no trip")
        if rng.chance(0.5) { session.cancel(segment.leg) }
      } else if offered == 0 {
        session.search(edit rng, id)
      } else if rng.chance(0.3) {
        session.reject(id, rng.below(offered))
      } else {
        session.accept(id, rng.below(offered))
      }

      expect_rules_hold(session.desk.roster)
    }
  }
}
