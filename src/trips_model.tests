// Compares the reserves' trips with the model in model.tests, on random days.
import idmap { Id }
import random { Rng }
import ./checked_desk { Session }
import ./desk
import ./model { all_trips, expect_best_offers, expect_rules_hold }
import ./random_days { Shape, is_on_sale, stormy_day }
import ./repairs
import ./roster { Leg, Roster }
import ./samples { steps_of }
import ./trips

// Returns no leg, one that has no crew, and one that may have.
fn legs_to_call_for(edit rng: Rng, roster: Roster) -> List<Id<Leg>?> {
  legs = roster.legs.by_id.ids()
  [none, rng.choice(legs.filter(leg => roster.legs.at(leg).crew is :stranded(_))), rng.choice(legs)]
}

// Checks each reserve's offers in turn, and then calls it out for any trip.
fn check_calls(edit rng: Rng, shape: Shape) {
  var roster = stormy_day(edit rng, shape)
  for id in roster.reserves_on_call() {
    for wanted in legs_to_call_for(edit rng, roster) {
      ways = all_trips(roster, id, wanted)
      rejected = ways.first_items(8).filter(_ => rng.chance(0.5)).map(way => way.offer)
      for (count, left_out) in [(1, []), (3, copy rejected), (30, [])] {
        offers = trips.best_trips(roster, id, wanted, count, left_out, is_on_sale)
        expect_best_offers(offers, count, left_out, ways)
      }
    }

    way = rng.choice(all_trips(roster, id)) else continue
    repairs.apply(edit roster, way.offer, is_on_sale)
    expect_rules_hold(roster)
  }
}

test "the search finds the model's best trips, after any rejections" (seed: u64, shape: Shape) {
  set_time_limit(120s)
  var rng = random.new(seed)
  for _ in 0..10 { check_calls(edit rng, shape) }
}

// Few generated shapes give trips that rest, and only those can tell some routes apart.
test "the search finds the model's best trips when duty periods are short" {
  set_time_limit(120s)
  for seed in 0..1000 {
    var rng = random.new(u64(seed))
    shape = Shape {
      min_connection: rng.between(0, 1),
      max_duty: rng.between(5, 12),
      min_rest: rng.between(2, 8),
      airports: rng.between(2, 4),
      round_trips: 0,
    }

    check_calls(edit rng, shape)
  }
}

test "call_out_best gives each reserve its best trip in turn, and changes no pairing" (
  seed: u64,
  shape: Shape,
) {
  set_time_limit(120s)
  var rng = random.new(seed)
  for _ in 0..10 {
    var roster = stormy_day(edit rng, shape)
    var after = copy roster
    desk.call_out_best(edit after, is_on_sale)
    for id in roster.reserves_on_call() {
      ways = all_trips(roster, id)
      best = ways.first() else continue
      steps = steps_of(after.pairings.at(id).segments)
      way = ways.first_where(way => way.offer.steps == steps)
        else panic("the trip isn't the model's")
      expect way.rank == best.rank
      repairs.apply(edit roster, way.offer, is_on_sale)
    }

    expect after.pairings.by_id.values == roster.pairings.by_id.values
    expect_rules_hold(after)
  }
}

// Reserves get their offers together, compete for legs and seats, and lose flights of their trips.
test "the desk agrees with the model through any decisions on reserves" (seed: u64, shape: Shape) {
  set_time_limit(120s)
  var rng = random.new(seed)
  for _ in 0..10 {
    roster = stormy_day(edit rng, shape)
    reserves = roster.reserves_on_call()
    var session = Session.new(roster, rng.between(1, 3), Map())
    for _ in 0..20 {
      id = reserves[rng.below(reserves.size)]
      offered = session.desk.offers_for(id).size
      if not session.desk.roster.is_waiting(id) {
        segment = rng.choice(session.desk.roster.pairings.at(id).segments) else panic("no trip")
        if rng.chance(0.5) { session.cancel(segment.leg) }
      } else if offered == 0 and session.desk.roster.is_broken(id) {
        session.retry(id)
      } else if offered == 0 {
        session.call(id, legs_to_call_for(edit rng, session.desk.roster)[rng.below(2)])
      } else if rng.chance(0.3) {
        session.reject(id, rng.below(offered))
      } else {
        session.accept(id, rng.below(offered))
      }

      expect_rules_hold(session.desk.roster)
    }
  }
}
