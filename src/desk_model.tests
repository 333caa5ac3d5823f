// Compares the desk's decisions with the model in model.tests, on random days.
import idmap { Id }
import random { Rng }
import ./checked_desk { Session }
import ./desk
import ./model { Plan, all_repairs, expect_rules_hold, plans }
import ./random_days { Shape, is_on_sale, random_day }
import ./roster { Booking, Pairing, Roster, Segment }
import ./samples { steps_of }

// Returns the segments that a pairing has gained.
fn added_segments(before: Roster, after: Roster, id: Id<Pairing>) -> List<Segment> {
  copy after.pairings.at(id).segments[before.pairings.at(id).segments.size..]
}

// Goes through the pairings in their turns, and expects `after` to give each a repair that's the
// model's best at that point, and to have no other change.
fn expect_best_were_accepted(before: Roster, after: Roster, planned: Map<Id<Pairing>, Plan>) {
  turns = before.broken_pairings().sorted_by(id => {
    choices = min(all_repairs(before, id, planned[id]).size, 2)
    (before.pairings.at(id).is_at_base(), choices)
  })

  var roster = copy before
  for _round in turns {
    for id in turns {
      if not roster.is_broken(id) { continue }
      ways = all_repairs(roster, id, planned[id])
      best = ways.first() else continue
      added = added_segments(before, after, id)
      expect ways.any(way => way.offer.steps == steps_of(added) and way.rank == best.rank)

      var bookings = List<Booking>()
      for segment in added {
        if segment.seat is some(seat) {
          expect after.seats.at(seat).name != "sold"
          bookings.push(:ride(seat))
        } else {
          bookings.push(:fly(segment.leg))
        }
      }

      roster.complete(id, bookings)
    }
  }

  expect after.pairings.by_id.values == roster.pairings.by_id.values
}

test "accept_best gives each crew its best repair, until none has one" (seed: u64, shape: Shape) {
  set_time_limit(120s)
  var rng = random.new(seed)
  for _ in 0..10 {
    var roster = random_day(edit rng, shape)
    planned = plans(roster)
    for _ in 0..3 {
      for leg in rng.sample(roster.legs.by_id.ids(), 4) { roster.cancel(leg) }
      before = copy roster
      desk.accept_best(edit roster, is_on_sale)

      expect_rules_hold(roster)
      expect_best_were_accepted(before, roster, planned)
      for id, plan in planned {
        if roster.is_broken(id) { expect all_repairs(roster, id, plan).is_empty() }
        if roster.is_broken(id) or not before.is_broken(id) {
          expect roster.pairings.at(id) == before.pairings.at(id)
        }
      }
    }
  }
}

fn decide_at_random(edit session: Session, edit rng: Rng) {
  id = rng.choice(session.desk.roster.broken_pairings()) else return
  offered = session.desk.offers_for(id).size
  match rng.below(4) {
    0 if offered > 0 => session.accept(id, rng.below(offered))
    1 if offered > 0 => session.reject(id, rng.below(offered))
    2 => session.full = rng.sample(session.desk.roster.legs.by_id.values.map(leg => leg.name), 6)
    else => session.retry(id)
  }

  expect_rules_hold(session.desk.roster)
}

// Crews get their offers together, and then compete for seats and legs while more are cancelled.
test "the desk agrees with the model through any decisions" (seed: u64, shape: Shape) {
  set_time_limit(120s)
  var rng = random.new(seed)
  for _ in 0..10 {
    roster = random_day(edit rng, shape)
    var session = Session.new(roster, rng.between(1, 3), plans(roster))
    for _ in 0..3 {
      for leg in rng.sample(session.desk.roster.legs.by_id.ids(), 4) { session.cancel(leg) }
      for id in session.desk.roster.broken_pairings() { session.retry(id) }
      for _ in 0..8 { decide_at_random(edit session, edit rng) }
    }
  }
}
