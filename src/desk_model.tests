// Compares the desk's decisions with the model in model.tests, on random days.
import idmap { Id }
import random { Rng }
import ./desk { Desk }
import ./model { Plan, all_repairs, expect_best_offers, expect_rules_hold, plans }
import ./random_days { Shape, is_on_sale, random_day }
import ./repairs { Repair }
import ./roster { Booking, Pairing, Roster, Segment }
import ./samples { steps_of }

// Returns the segments that a pairing has gained.
fn added_segments(before: Roster, after: Roster, id: Id<Pairing>) -> List<Segment> {
  copy after.pairings.at(id).segments[before.pairings.at(id).segments.size..]
}

// Goes through the pairings in their turns, and expects `after` to give each a repair that's the
// model's best at that point, and to have no other change.
fn expect_best_were_accepted(before: Roster, after: Roster, planned: Map<Id<Pairing>, Plan>) {
  turns = before.broken_pairings().sorted_by(id => {
    choices = min(all_repairs(before, id, planned[id]).size, 2)
    (before.pairings.at(id).is_at_base(), choices)
  })

  var roster = copy before
  for _round in turns {
    for id in turns {
      if not roster.is_broken(id) { continue }
      ways = all_repairs(roster, id, planned[id])
      best = ways.first() else continue
      added = added_segments(before, after, id)
      expect ways.any(way => way.offer.steps == steps_of(added) and way.rank == best.rank)

      var bookings = List<Booking>()
      for segment in added {
        if segment.seat is some(seat) {
          expect after.seats.at(seat).name != "sold"
          bookings.push(:ride(seat))
        } else {
          bookings.push(:fly(segment.leg))
        }
      }

      roster.complete(id, bookings)
    }
  }

  expect after.pairings.by_id.values == roster.pairings.by_id.values
}

test "accept_best gives each crew its best repair, until none has one" (seed: u64, shape: Shape) {
  set_time_limit(120s)
  var rng = random.new(seed)
  for _ in 0..10 {
    var roster = random_day(edit rng, shape)
    planned = plans(roster)
    for _ in 0..3 {
      for leg in rng.sample(roster.legs.by_id.ids(), 4) { roster.cancel(leg) }
      before = copy roster
      desk.accept_best(edit roster, is_on_sale)

      expect_rules_hold(roster)
      expect_best_were_accepted(before, roster, planned)
      for id, plan in planned {
        if roster.is_broken(id) { expect all_repairs(roster, id, plan).is_empty() }
        if roster.is_broken(id) or not before.is_broken(id) {
          expect roster.pairings.at(id) == before.pairings.at(id)
        }
      }
    }
  }
}

// A desk, and what the model remembers of the decisions made at it.
type Session {
  desk: Desk,
  count: Size,
  planned: Map<Id<Pairing>, Plan>,
  rejected: List<Repair> = [],
  full: List<Text> = [],  // the legs whose seats have all been sold, for now
}

fn Session.retry(edit self, id: Id<Pairing>) {
  @desk.retry(id, (leg, seat) => is_on_sale(leg, seat) and not @full.has(leg.name))
  @expect_fresh_offers(id)
}

fn Session.reject(edit self, id: Id<Pairing>, position: Size) {
  @rejected.push(@desk.offers_for(id)[position])
  @desk.reject(id, position, (leg, seat) => is_on_sale(leg, seat) and not @full.has(leg.name))
  @expect_fresh_offers(id)
}

fn Session.expect_fresh_offers(self, id: Id<Pairing>) {
  ways = all_repairs(@desk.roster, id, @planned[id], @full)
  expect_best_offers(@desk.offers_for(id), @count, @rejected, ways)
}

// The offer may be an old one. It has to be accepted just if the model still has it.
fn Session.accept(edit self, id: Id<Pairing>, position: Size) {
  before = copy @desk.roster
  steps = copy @desk.offers_for(id)[position].steps
  is_open = all_repairs(before, id, @planned[id], @full).any(way => way.offer.steps == steps)
  @desk.accept(
    id,
    position,
    (leg, seat) => is_on_sale(leg, seat) and not @full.has(leg.name),
  ) catch _ {
    expect not is_open and @desk.roster.pairings.by_id.values == before.pairings.by_id.values
    return
  }

  expect is_open and @desk.offers_for(id).is_empty()
  expect steps_of(added_segments(before, @desk.roster, id)) == steps
}

// Crews get their offers together, and then compete for seats and legs while more are cancelled.
test "the desk agrees with the model through any decisions" (seed: u64, shape: Shape) {
  set_time_limit(120s)
  var rng = random.new(seed)
  for _ in 0..10 {
    roster = random_day(edit rng, shape)
    count = rng.between(1, 3)
    var session = Session { desk: Desk.new(roster, count), count, planned: plans(roster) }
    for _ in 0..3 {
      for leg in rng.sample(session.desk.roster.legs.by_id.ids(), 4) { session.desk.cancel(leg) }
      for id in session.desk.roster.broken_pairings() { session.retry(id) }
      for _ in 0..8 { session.decide_at_random(edit rng) }
    }
  }
}

fn Session.decide_at_random(edit self, edit rng: Rng) {
  id = rng.choice(@desk.roster.broken_pairings()) else return
  offered = @desk.offers_for(id).size
  match rng.below(4) {
    0 if offered > 0 => @accept(id, rng.below(offered))
    1 if offered > 0 => @reject(id, rng.below(offered))
    2 => @full = rng.sample(@desk.roster.legs.by_id.values.map(leg => leg.name), 6)
    else => @retry(id)
  }

  expect_rules_hold(@desk.roster)
}
