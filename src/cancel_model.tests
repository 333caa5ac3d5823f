// Compares cancellation with a plain model, on the random days of model.tests.
import idmap { Id }
import random
import ./desk
import ./model { Shape, expect_rules_hold, is_on_sale, random_day }
import ./roster { Leg, Pairing, Roster, Segment }

// Returns the pairings as the cancellations should leave them. It goes through all of their flights
// in order of departure, and a crew takes each one until one is cancelled or has nobody to fly it.
pub fn pairings_after(roster: Roster, cancelled: [Id<Leg>]) -> List<Pairing> {
  planned = roster.pairings.by_id.values
  var pairings = planned.map(pairing => Pairing { ..pairing, segments: [] })
  var flights = List<(Size, Size, Segment)>()
  for number, pairing in planned {
    for position, segment in pairing.segments { flights.push((number, position, segment)) }
  }

  // A leg's own crew comes before its riders.
  flights.sort_by(((_, _, segment)) => (segment.flight.departs, segment.seat is not none))
  var grounded = Set.of(cancelled)
  for (number, position, segment) in flights {
    edit pairing = pairings[number]
    if pairing.segments.size == position and not grounded.has(segment.leg) {
      pairing.segments.push(segment)
    } else {
      is_unused_reserve = pairing.window is not none and pairing.segments.is_empty()
      pairing.status = if is_unused_reserve { :on_call } else { :broken }
      if segment.seat is none { grounded.add(segment.leg) }
    }
  }

  pairings
}

test "cancellations cut just the crews that can't go on, in any order" (seed: u64, shape: Shape) {
  set_time_limit(120s)
  var rng = random.new(seed)
  for _ in 0..10 {
    var roster = random_day(edit rng, shape)
    for _ in 0..3 {
      cancelled = rng.sample(roster.legs.by_id.ids(), 4)
      expected = pairings_after(roster, cancelled)
      var backwards = copy roster
      for leg in cancelled { roster.cancel(leg) }
      for leg in reverse cancelled { backwards.cancel(leg) }

      expect roster.pairings.by_id.values == expected
      expect backwards.pairings.by_id.values == expected
      expect_rules_hold(roster)

      // The next cancellations hit repaired pairings too.
      desk.accept_best(edit roster, is_on_sale)
    }
  }
}
