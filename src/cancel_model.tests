// Compares cancellation with the model in model.tests, on random days.
import random { Rng }
import ./desk { Desk }
import ./duty { Window }
import ./model { expect_rules_hold, pairings_after }
import ./random_days { Shape, is_on_sale, random_day }
import ./report
import ./roster { Leg, Roster }
import ./samples { leg_named }

test "cancellations cut just the crews that can't go on, in any order" (seed: u64, shape: Shape) {
  set_time_limit(120s)
  var rng = random.new(seed)
  for _ in 0..10 {
    var roster = random_day(edit rng, shape)
    for _ in 0..3 {
      cancelled = rng.sample(roster.legs.by_id.ids(), 4)
      expected = pairings_after(roster, cancelled)
      var backwards = copy roster
      for leg in cancelled { roster.cancel(leg) }
      for leg in reverse cancelled { backwards.cancel(leg) }

      expect roster.pairings.by_id.values == expected
      expect backwards.pairings.by_id.values == expected
      expect_rules_hold(roster)

      // The next cancellations hit repaired pairings too.
      desk.accept_best(edit roster, is_on_sale)
    }
  }
}

// Puts on two extra flights at the time of each of these legs, so that many repairs tie.
fn add_twins(edit roster: Roster, legs: [Leg], round: Int) {
  for leg in legs {
    for letter in ["a", "b"] {
      _ = roster.add_seat(roster.add_leg("{leg.name}-{round}{letter}", leg.flight), "1A")
    }
  }
}

// Returns every waiting crew's offers, and then the roster once they have all taken their best.
fn settle(edit roster: Roster) -> Text {
  var session = Desk.new(roster, 5), text = ""
  for id in roster.pairings.by_id.ids().filter(id => roster.is_waiting(id)) {
    if roster.is_broken(id) {
      session.retry(id, is_on_sale)
    } else {
      session.call(id, none, is_on_sale)
    }

    text.add(report.offers_text(roster, id, session.offers_for(id)))
  }

  desk.accept_best(edit roster, is_on_sale)
  desk.call_out_best(edit roster, is_on_sale)
  text + report.roster_text(roster)
}

// A leg that's added in a later round may get a cancelled one's slot, so its id depends on the
// order.
fn check_two_orders(edit rng: Rng, shape: Shape) {
  var roster = random_day(edit rng, shape)
  for base in ["ORD", "DEN"] {
    _ = roster.add_reserve(base, base, Window { from: 0, until: 40 })
  }

  var other = copy roster
  for round in 0..3 {
    twinned = rng.sample(roster.legs.by_id.values, 6)
    add_twins(edit roster, twinned, round)
    add_twins(edit other, twinned, round)

    var names = rng.sample(roster.legs.by_id.values.map(leg => leg.name).sorted(), 8)
    for name in names { roster.cancel(leg_named(roster, name)) }
    rng.shuffle(edit names)
    for name in names { other.cancel(leg_named(other, name)) }
    expect settle(edit roster) == settle(edit other)
  }
}

test "cancellations in any order give the same offers, trips and roster" (seed: u64, shape: Shape) {
  set_time_limit(120s)
  var rng = random.new(seed)
  for _ in 0..10 { check_two_orders(edit rng, shape) }
}
