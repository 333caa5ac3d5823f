// A repair of one broken pairing or a trip for one reserve, and how it's applied to the roster.
import idmap { Id }
import ./roster { Booking, Leg, Pairing, Roster, Seat }

// The crew rides on a deadhead's leg. Any other leg is from a stranded fragment, and they fly it.
pub data Step { leg: Id<Leg>, is_deadhead: Bool }

// A repair names no seats. They're chosen when it's applied, so that two crews can be offered the
// same flight, and both get on if there's room. A reserve's trip has the same form. It keeps no
// segments, and all of its duty is added.
pub data Repair {
  pairing: Id<Pairing>,
  kept: Size,  // how many segments the pairing had before the break
  steps: List<Step>,
  added_duty: Int,  // minutes on duty outside the pairing's planned duty periods
  deadheads: Size,
}

// Why a repair no longer applies, besides the roster's own refusals.
pub type Stale = pairing_changed | leg_cancelled | no_seat(leg: Text)

pub Stale is Shown {
  fn text(self) -> Text {
    match self {
      :pairing_changed => "the pairing has changed"
      :leg_cancelled => "a leg has been cancelled"
      :no_seat(leg) => "{leg} has no seat left"
    }
  }
}

// Returns the pairing's own stranded legs that a repair doesn't fly, in order of departure.
pub fn dropped_legs(roster: Roster, repair: Repair) -> List<Id<Leg>> {
  roster
    .legs_where((id, leg) => leg.crew is :stranded(_) and roster.is_own_leg(repair.pairing, id))
    .filter(leg => not repair.steps.any(step => step.leg == leg))
}

// Returns a seat on this leg that no pairing holds, and that the caller's lookup allows.
pub fn available_seat(
  roster: Roster,
  leg: Id<Leg>,
  is_available: readonly fn(Leg, Seat) -> Bool,
) -> Id<Seat>? {
  roster.cabins.members_of(leg).first_where(id => {
    seat = roster.seats.at(id)
    seat.rider is none and is_available(roster.legs.at(leg), seat)
  })
}

// Makes the repair, or else fails and changes nothing. The lookup is asked about the seats again.
pub fn apply(edit roster: Roster, repair: Repair, is_available: readonly fn(Leg, Seat) -> Bool) {
  claim if fails { identical(roster, old roster) } else { is_made(old roster, roster, repair) }

  // proved.stet goes on to say when there's a seat.
  claim if succeeds {
    fits(old roster, repair)
  } else {
    not fits(old roster, repair) or lacked_a_seat(repair)
  }

  if roster.pairings.get(repair.pairing)?.segments.size != repair.kept {
    fail Stale.pairing_changed
  }

  bookings = repair.steps.map(step => booking_for(roster, step, is_available))
  prove bookings.size == repair.steps.size
    and every at, step in repair.steps { is_for(roster, bookings[at], step) }
  prove bookings.map(booking => roster.flight_of(booking))
    == repair.steps.map(step => roster.legs.get(step.leg)?.flight)
  prove if fits(roster, repair) { roster.can_complete(repair.pairing, bookings) }
  roster.complete(repair.pairing, bookings)
}

fn booking_for(
  roster: Roster,
  step: Step,
  is_available: readonly fn(Leg, Seat) -> Bool,
) -> Booking {
  claim if succeeds { is_for(roster, result, step) }

  leg = roster.legs.get(step.leg) else fail Stale.leg_cancelled
  if not step.is_deadhead { return :fly(step.leg) }
  :ride(available_seat(roster, step.leg, is_available) else fail Stale.no_seat(leg.name))
}

// True if the pairing is still waiting at the same point, each leg to fly is stranded, each leg to
// ride on has a crew, and the whole trip would be legal and in time. A reserve has to fly a leg.
pub spec fn fits(roster: Roster, repair: Repair) -> Bool {
  roster.pairings.get(repair.pairing)?.segments.size == repair.kept
    and every step in repair.steps { roster.is_stranded(step.leg) != step.is_deadhead }
    and (not roster.is_on_call(repair.pairing) or any step in repair.steps { not step.is_deadhead })
    and roster.is_saved_by(
      repair.pairing,
      repair.steps.map(step => roster.legs.get(step.leg)?.flight),
    )
}

// True if a seat was sought on one of the repair's deadheads, and there was none.
pub spec fn lacked_a_seat(repair: Repair) -> Bool {
  any step in repair.steps {
    step.is_deadhead
      and any available_seat(_, leg, _) returned seat { seat is none and leg == step.leg }
  }
}

// True if the repair's pairing has gained exactly its steps, and nothing else has changed.
pub spec fn is_made(before: Roster, after: Roster, repair: Repair) -> Bool {
  added = after.gained(before, repair.pairing)
  after.has_completed(before, repair.pairing)
    and after.has_recorded(before, repair.pairing)
    and added.size == repair.steps.size
    and every at, step in repair.steps {
      added[at].leg == step.leg
        and before.legs.get(step.leg)?.flight == added[at].flight
        and (added[at].seat is not none) == step.is_deadhead
    }
}

spec fn is_for(roster: Roster, booking: Booking, step: Step) -> Bool {
  match booking {
    :fly(leg) => leg == step.leg and not step.is_deadhead
    :ride(seat) => roster.cabins.owner_of(seat) == step.leg
      and step.is_deadhead
      and roster.seats.get(seat)?.rider is none
  }
}
