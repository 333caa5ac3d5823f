// A repair of one broken pairing, and how it's applied to the roster.
import idmap { Id }
import ./roster { Booking, Leg, Pairing, Roster, Seat }

// The crew rides on a deadhead's leg. Any other leg is from a stranded fragment, and they fly it.
pub data Step { leg: Id<Leg>, is_deadhead: Bool }

// A repair names no seats. They're chosen when it's applied, so that two crews can be offered the
// same flight, and both get on if there's room.
pub data Repair {
  pairing: Id<Pairing>,
  kept: Size,  // how many segments the pairing had before the break
  steps: List<Step>,
  added_duty: Int,  // minutes on duty outside the pairing's planned duty periods
  deadheads: Size,
}

// Why a repair no longer applies, besides the roster's own refusals.
pub type Stale = pairing_changed | leg_cancelled | no_seat(leg: Text)

pub Stale is Shown {
  fn text(self) -> Text {
    match self {
      :pairing_changed => "the pairing has changed"
      :leg_cancelled => "a leg has been cancelled"
      :no_seat(leg) => "{leg} has no seat left"
    }
  }
}

// Returns the pairing's own stranded legs that a repair doesn't fly, in order of departure.
pub fn dropped_legs(roster: Roster, repair: Repair) -> List<Id<Leg>> {
  roster.legs.by_id.ids()
    .filter(leg => roster.legs.at(leg).crew == :stranded(repair.pairing))
    .filter(leg => not repair.steps.any(step => step.leg == leg))
    .sorted_by(leg => roster.legs.at(leg).flight.departs)
}

// Returns a seat on this leg that no pairing holds, and that the caller's lookup allows.
pub fn open_seat(
  roster: Roster,
  leg: Id<Leg>,
  is_available: readonly fn(Leg, Seat) -> Bool,
) -> Id<Seat>? {
  roster.cabins.members_of(leg).first_where(id => {
    seat = roster.seats.at(id)
    seat.rider is none and is_available(roster.legs.at(leg), seat)
  })
}

// Makes the repair, or else fails and changes nothing. The lookup is asked about the seats again.
pub fn apply(edit roster: Roster, repair: Repair, is_available: readonly fn(Leg, Seat) -> Bool) {
  claim succeeds == can_apply(old roster, repair, is_available)
  claim if fails { identical(roster, old roster) } else { is_made(old roster, roster, repair) }
  claim if succeeds {
    took_allowed_seats(old roster, roster, repair.pairing, is_available)
  }

  if roster.pairings.get(repair.pairing)?.segments.size != repair.kept {
    fail Stale.pairing_changed
  }

  var bookings = List<Booking>()
  for at, step in repair.steps {
    invariant bookings.size == at
      and every earlier, booking in bookings { is_for(roster, booking, repair.steps[earlier]) }
    invariant every booking in bookings {
      if booking is :ride(seat) {
        roster.cabins.owner_of(seat) is some(leg) and is_allowed(roster, leg, seat, is_available)
      }
    }

    leg = roster.legs.get(step.leg) else fail Stale.leg_cancelled
    if step.is_deadhead {
      seat = open_seat(roster, step.leg, is_available) else fail Stale.no_seat(leg.name)
      bookings.push(:ride(seat))
    } else {
      bookings.push(:fly(step.leg))
    }
  }

  prove bookings.map(booking => roster.flight_of(booking))
    == repair.steps.map(step => roster.legs.get(step.leg)?.flight)
  roster.complete(repair.pairing, bookings)
}

// True if the pairing is still broken at the same point, each leg to fly is stranded, each leg to
// ride on has a crew and a seat, and the whole trip would be legal.
pub spec fn can_apply(
  roster: Roster,
  repair: Repair,
  is_available: readonly fn(Leg, Seat) -> Bool,
) -> Bool {
  roster.pairings.get(repair.pairing)?.segments.size == repair.kept
    and every step in repair.steps {
      if step.is_deadhead {
        not roster.is_stranded(step.leg) and any seat in roster.cabins.members_of(step.leg) {
          is_allowed(roster, step.leg, seat, is_available)
        }
      } else {
        roster.is_stranded(step.leg)
      }
    }
    and roster.is_saved_by(
      repair.pairing,
      repair.steps.map(step => roster.legs.get(step.leg)?.flight),
    )
}

// True if the repair's pairing has gained exactly its steps, and nothing else has changed.
pub spec fn is_made(before: Roster, after: Roster, repair: Repair) -> Bool {
  added = after.gained(before, repair.pairing)
  after.has_repaired(before, repair.pairing)
    and added.size == repair.steps.size
    and every at, step in repair.steps {
      added[at].leg == step.leg
        and before.legs.get(step.leg)?.flight == added[at].flight
        and (added[at].seat is not none) == step.is_deadhead
    }
}

// True if each seat that the pairing has gained was free, and is one that the lookup allows.
pub spec fn took_allowed_seats(
  before: Roster,
  after: Roster,
  pairing: Id<Pairing>,
  is_available: readonly fn(Leg, Seat) -> Bool,
) -> Bool {
  every segment in after.gained(before, pairing) {
    if segment.seat is some(id) {
      after.legs.get(segment.leg) is some(leg)
        and before.seats.get(id) is some(seat)
        and seat.rider is none
        and is_available(leg, seat)
    }
  }
}

spec fn is_allowed(
  roster: Roster,
  leg_id: Id<Leg>,
  seat_id: Id<Seat>,
  is_available: readonly fn(Leg, Seat) -> Bool,
) -> Bool {
  leg = roster.legs.get(leg_id) else return false
  seat = roster.seats.get(seat_id) else return false
  seat.rider is none and is_available(leg, seat)
}

spec fn is_for(roster: Roster, booking: Booking, step: Step) -> Bool {
  match booking {
    :fly(leg) => leg == step.leg and not step.is_deadhead
    :ride(seat) => roster.cabins.owner_of(seat) == step.leg and step.is_deadhead
  }
}
