// What's proved about the caller's seat lookup, and that an accept can be undone at once.
//
// A function that takes a lookup is proved for those that it's given, and the command's are simple
// ones. So here the library is given a lookup that may say anything at any time, and one that
// allows a list of seats, which stands for any that depends only on the leg and the seat.
//
// Keep the claims that call the lookup here. On the library's own functions, they would stop its
// other claims from being proved for a lookup that uses a port.
import idmap { Id }
import ./desk { Desk }
import ./repairs { Repair }
import ./roster { Booking, Leg, Pairing, Roster, Seat }

pub port Reservations {
  is_available(leg: Leg, seat: Seat) readonly -> Bool
}

pub fn use_changing_lookup(
  edit session: Desk,
  edit roster: Roster,
  pairing: Id<Pairing>,
  position: Size,
  wanted: Id<Leg>?,
) {
  session.retry(pairing, Reservations.is_available)
  session.call(pairing, wanted, Reservations.is_available)
  session.reject(pairing, position, Reservations.is_available)
  session.accept(pairing, position, Reservations.is_available)
  desk.accept_best(edit roster, Reservations.is_available)
  desk.call_out_best(edit roster, Reservations.is_available)
}

pub fn apply(edit roster: Roster, repair: Repair, allowed: [(Leg, Seat)]) {
  claim found_any_seat_there_was(old roster, allowed)
  claim succeeds == can_apply(old roster, repair, allowed)
  claim before Roster.complete(now, _, bookings) { are_allowed(now, bookings, allowed) }

  repairs.apply(edit roster, repair, (leg, seat) => allowed.has((leg, seat)))
}

pub fn accept(edit session: Desk, pairing: Id<Pairing>, position: Size, allowed: [(Leg, Seat)]) {
  spec offer = (old session).offers_for(pairing).get(position)
  claim found_any_seat_there_was((old session).roster, allowed)
  claim succeeds == (offer is some(repair) and can_apply((old session).roster, repair, allowed))
  claim before Roster.complete(now, _, bookings) { are_allowed(now, bookings, allowed) }

  session.accept(pairing, position, (leg, seat) => allowed.has((leg, seat)))
}

pub fn accept_best(edit roster: Roster, allowed: [(Leg, Seat)]) {
  claim before Roster.complete(now, _, bookings) { are_allowed(now, bookings, allowed) }

  desk.accept_best(edit roster, (leg, seat) => allowed.has((leg, seat)))
}

pub fn call_out_best(edit roster: Roster, allowed: [(Leg, Seat)]) {
  claim before Roster.complete(now, _, bookings) { are_allowed(now, bookings, allowed) }

  desk.call_out_best(edit roster, (leg, seat) => allowed.has((leg, seat)))
}

// An accept can always be undone at once, and that leaves the roster as it was.
pub fn accept_and_undo(edit session: Desk, pairing: Id<Pairing>, position: Size) {
  claim is_same(session.roster, (old session).roster)
  claim succeeds

  session.accept(pairing, position, Reservations.is_available) catch _ { return }
  session.undo(pairing)
  proof roster.riders_follow_pairings(session.roster, (old session).roster)
  proof roster.riders_follow_pairings((old session).roster, session.roster)
  prove every id: Id<Seat> {
    session.roster.seats.get(id)?.name == (old session).roster.seats.get(id)?.name
      and session.roster.seats.get(id)?.rider == (old session).roster.seats.get(id)?.rider
  }
}

// True if every crew, leg and seat is the same, and so is what can be undone.
spec fn is_same(a: Roster, b: Roster) -> Bool {
  a.rules == b.rules
    and identical(a.cabins, b.cabins)
    and every id: Id<Pairing> { a.pairings.get(id) == b.pairings.get(id) }
    and every id: Id<Leg> { a.legs.get(id) == b.legs.get(id) }
    and every id: Id<Seat> { a.seats.get(id) == b.seats.get(id) }
    and every id: Id<Pairing> { identical(a.accepts.get(id), b.accepts.get(id)) }
}

// True if the repair is legal and in time, its legs are free, and each deadhead has a seat.
spec fn can_apply(roster: Roster, repair: Repair, allowed: [(Leg, Seat)]) -> Bool {
  repairs.fits(roster, repair) and every step in repair.steps {
    if step.is_deadhead { has_seat(roster, step.leg, allowed) }
  }
}

// True if each time a seat was sought, one was found just if the leg had one.
spec fn found_any_seat_there_was(roster: Roster, allowed: [(Leg, Seat)]) -> Bool {
  every repairs.available_seat(_, leg, _) returned seat {
    (seat is not none) == has_seat(roster, leg, allowed)
  }
}

spec fn has_seat(roster: Roster, leg: Id<Leg>, allowed: [(Leg, Seat)]) -> Bool {
  any seat in roster.cabins.members_of(leg) { is_allowed(roster, seat, allowed) }
}

spec fn are_allowed(roster: Roster, bookings: [Booking], allowed: [(Leg, Seat)]) -> Bool {
  every booking in bookings {
    if booking is :ride(seat) { is_allowed(roster, seat, allowed) }
  }
}

// True if nobody holds the seat, and the lookup allows it.
spec fn is_allowed(roster: Roster, id: Id<Seat>, allowed: [(Leg, Seat)]) -> Bool {
  seat = roster.seats.get(id) else return false
  leg_id = roster.cabins.owner_of(id) else return false
  leg = roster.legs.get(leg_id) else return false
  seat.rider is none and allowed.has((leg, seat))
}
