// Adding legs, seats, pairings and reserves.
part of roster

pub fn Roster.add_leg(edit self, name: Text, flight: Flight) -> Id<Leg> fails Refusal {
  leg = Leg { name, flight, crew: :elsewhere, number: @legs_added }
  id = @legs.add(name, leg) else fail Refusal.name_in_use
  @legs_added += 1
  id
}

pub fn Roster.add_seat(edit self, leg: Id<Leg>, name: Text) -> Id<Seat> fails Refusal {
  if not @legs.has(leg) { fail Refusal.no_such_leg }
  if @find_seat(leg, name) is not none { fail Refusal.name_in_use }

  seat = @seats.add(Seat { name, rider: none })
  @cabins.put(leg, seat)
  seat
}

// Adds a pairing as it was planned, which has to be legal.
pub fn Roster.add_pairing(edit self, name: Text, base: Text, bookings: [Booking]) -> Id<Pairing>
    fails Refusal {
  claim if fails {
    identical(self, old self)
  } else {
    not (old @pairings).has(result) and @changed_only(old self, result)
  }

  claim if succeeds {
    @pairings.get(result) is some(added)
      and added.base == base
      and added.status == :as_planned
      and added.window is none
      and are_booked(added.segments, bookings)
      and added.segments.last()?.flight.arrives == added.planned_arrival
  }

  claim if succeeds {
    @pairings.get(result) is some(added) and every leg: Id<Leg> {
      added.first_legs.has(leg)
        == (bookings.has(:fly(leg)) and (old @legs).get(leg)?.crew == :elsewhere)
    }
  }

  segments = bookings.map(booking => @free_segment(booking))
  flights = flights_of(segments)
  if @rules.find_fault(base, flights) is some(fault) { fail Refusal.illegal(fault) }

  // A segment's place has the pairing's id, so the pairing is added first, with no flights. The
  // roster's claims allow that only of one that's broken, so it's that until `finish` books it.
  unbooked = Pairing {
    name,
    base,
    status: :broken,
    segments: [],
    planned_duty: @rules.duty_periods(flights),
    planned_arrival: flights[flights.size - 1].arrives,
    first_legs: segments
      .filter(segment => segment.seat is none and @legs.at(segment.leg).crew is :elsewhere)
      .map(segment => segment.leg),
  }

  pairing = @pairings.add(name, unbooked) else fail Refusal.name_in_use
  @finish(pairing, segments, :as_planned)
  pairing
}

pub fn Roster.add_reserve(edit self, name: Text, base: Text, window: Window) -> Id<Pairing>
    fails Refusal {
  claim if fails {
    identical(self, old self)
  } else {
    not (old @pairings).has(result) and @changed_only(old self, result)
  }

  claim if succeeds {
    @pairings.get(result) is some(added)
      and added.base == base
      and added.status == :on_call
      and added.window == window
  }

  reserve = Pairing {
    name,
    base,
    status: :on_call,
    segments: [],
    planned_duty: [],
    planned_arrival: window.until,
    window,
  }

  @pairings.add(name, reserve) else fail Refusal.name_in_use
}
