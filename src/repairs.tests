import ./roster { Refusal }
import ./samples { any_seat, day, leg_named, pairing_named, two_stranded }

fn ride_home(roster: Roster, name: Text) -> Repair {
  steps = [Step { leg: leg_named(roster, "home"), is_deadhead: true }]
  Repair { pairing: pairing_named(roster, name), kept: 1, steps, added_duty: 60, deadheads: 1 }
}

test "two crews that were offered one flight get different seats" {
  var roster = day(two_stranded)
  for repair in [ride_home(roster, "A"), ride_home(roster, "B")] {
    apply(edit roster, repair, any_seat)
  }

  expect roster.seats.values.map(seat => seat.rider?.pairing)
    == [some(pairing_named(roster, "A")), some(pairing_named(roster, "B"))]
}

test "only a seat that the lookup allows is taken" {
  var roster = day(two_stranded)
  first = ride_home(roster, "A")
  second = ride_home(roster, "B")
  apply(edit roster, first, (_, seat) => seat.name == "1B")
  expect roster.seats.values[0].rider is none
  expect apply(edit roster, second, (_, seat) => seat.name == "1B") fails Stale.no_seat("home")
}

test "a later cancellation makes a repair stale" {
  var roster = day(two_stranded)
  first = ride_home(roster, "A")
  second = ride_home(roster, "B")
  for name in ["a1", "home"] { roster.cancel(leg_named(roster, name)) }
  expect apply(edit roster, first, any_seat) fails Stale.pairing_changed
  expect apply(edit roster, second, any_seat) fails Stale.leg_cancelled
}

test "a made-up repair can't break the rules" {
  var roster = day(two_stranded)
  repair = Repair { ..ride_home(roster, "A"), steps: [] }
  expect apply(edit roster, repair, any_seat) fails Refusal.illegal(:ends_away)
}

test "a made-up repair can't be later than max_late allows, whatever cost it gives" {
  var roster = day("{two_stranded}\nmax_late 59")
  repair = Repair { ..ride_home(roster, "A"), added_duty: 0 }
  expect apply(edit roster, repair, any_seat) fails Refusal.too_late
}
