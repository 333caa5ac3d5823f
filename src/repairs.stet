// A repair of one broken pairing, and how it's applied to the roster.
import idmap { Id }
import ./roster { Booking, Leg, Pairing, Roster, Seat }

// The crew rides on a deadhead's leg. Any other leg is from a stranded fragment, and they fly it.
pub data Step { leg: Id<Leg>, is_deadhead: Bool }

// A repair names no seats. They're chosen when it's applied, so that two crews can be offered the
// same flight, and both get on if there's room.
pub data Repair {
  pairing: Id<Pairing>,
  kept: Size,  // how many segments the pairing had before the break
  steps: List<Step>,
  added_duty: Int,  // minutes on duty outside the pairing's planned duty periods
  deadheads: Size,
}

// Why a repair no longer applies, besides the roster's own refusals.
pub type Stale = pairing_changed | leg_cancelled | no_seat(leg: Text)

pub Stale is Shown {
  fn text(self) -> Text {
    match self {
      :pairing_changed => "the pairing has changed"
      :leg_cancelled => "a leg has been cancelled"
      :no_seat(leg) => "{leg} has no seat left"
    }
  }
}

// Returns the pairing's own stranded legs that a repair doesn't fly, in order of departure.
pub fn dropped_legs(roster: Roster, repair: Repair) -> List<Id<Leg>> {
  roster.legs.by_id.ids()
    .filter(leg => roster.legs.at(leg).crew == :stranded(repair.pairing))
    .filter(leg => not repair.steps.any(step => step.leg == leg))
    .sorted_by(leg => roster.legs.at(leg).flight.departs)
}

// Returns a seat on this leg that no pairing holds, and that the caller's lookup allows.
pub fn open_seat(
  roster: Roster,
  leg: Id<Leg>,
  is_available: readonly fn(Leg, Seat) -> Bool,
) -> Id<Seat>? {
  roster.cabins.members_of(leg).first_where(id => {
    seat = roster.seats.at(id)
    seat.rider is none and is_available(roster.legs.at(leg), seat)
  })
}

// Makes the repair, or else fails and changes nothing. The lookup is asked about the seats again.
pub fn apply(edit roster: Roster, repair: Repair, is_available: readonly fn(Leg, Seat) -> Bool) {
  claim if fails {
    identical(roster, old roster)
  } else {
    roster.has_repaired(old roster, repair.pairing)
  }

  if roster.pairings.get(repair.pairing)?.segments.size != repair.kept {
    fail Stale.pairing_changed
  }

  var bookings = List<Booking>()
  for step in repair.steps {
    leg = roster.legs.get(step.leg) else fail Stale.leg_cancelled
    if step.is_deadhead {
      seat = open_seat(roster, step.leg, is_available) else fail Stale.no_seat(leg.name)
      bookings.push(:ride(seat))
    } else {
      bookings.push(:fly(step.leg))
    }
  }

  roster.complete(repair.pairing, bookings)
}
