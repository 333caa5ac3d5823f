// Compares the desk's decisions with the model in model.tests, on random days.
import idmap { Id }
import random { Rng }
import ./desk
import ./model { Shape, all_ways, expect_rules_hold, is_on_sale, planned_minutes, random_day }
import ./repairs { Step }
import ./roster { Booking, Pairing, Roster, Segment }
import ./search

// Returns the segments that a pairing has gained.
fn added_segments(before: Roster, after: Roster, id: Id<Pairing>) -> List<Segment> {
  copy after.pairings.at(id).segments[before.pairings.at(id).segments.size..]
}

fn steps_of(segments: [Segment]) -> List<Step> {
  segments.map(segment => Step { leg: segment.leg, is_deadhead: segment.seat is not none })
}

// Goes through the pairings in their turns, and expects `after` to give each a repair that's the
// model's best at that point, and to have no other change.
fn expect_best_were_accepted(before: Roster, after: Roster, planned: Map<Id<Pairing>, List<Int>>) {
  // The choices are counted by the search, since it may leave out a second one that's roundabout.
  turns = before.broken_pairings().sorted_by(id => {
    choices = search.best_repairs(before, id, 2, [], is_on_sale).size
    (before.pairings.at(id).is_at_base(), choices)
  })

  var roster = copy before
  for _round in turns {
    for id in turns {
      if not roster.is_broken(id) { continue }
      ways = all_ways(roster, id, planned[id], [])
      best = ways.min_by(way => way.rank) else continue
      added = added_segments(before, after, id)
      expect ways.any(way => way.steps == steps_of(added) and way.rank == best.rank)

      var bookings = List<Booking>()
      for segment in added {
        if segment.seat is some(seat) {
          expect after.seats.at(seat).name != "sold"
          bookings.push(:ride(seat))
        } else {
          bookings.push(:fly(segment.leg))
        }
      }

      roster.complete(id, bookings)
    }
  }

  expect after.pairings.by_id.values == roster.pairings.by_id.values
}

test "accept_best gives each crew its best repair, until none has one" (seed: u64, shape: Shape) {
  set_time_limit(120s)
  var rng = random.new(seed)
  for _ in 0..10 {
    var roster = random_day(edit rng, shape)
    planned = planned_minutes(roster)
    for _ in 0..3 {
      for leg in rng.sample(roster.legs.by_id.ids(), 4) { roster.cancel(leg) }
      before = copy roster
      desk.accept_best(edit roster, is_on_sale)

      expect_rules_hold(roster)
      expect_best_were_accepted(before, roster, planned)
      for id, minutes in planned {
        if roster.is_broken(id) { expect all_ways(roster, id, minutes, []).is_empty() }
        if roster.is_broken(id) or not before.is_broken(id) {
          expect roster.pairings.at(id) == before.pairings.at(id)
        }
      }
    }
  }
}
