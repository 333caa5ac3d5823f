// Giving segments to a crew and taking them away. The other parts make their changes with these.
part of roster

// Returns the segment that a booking would add, or fails if it's taken or is a ride with no crew.
fn Roster.free_segment(self, booking: Booking) -> Segment {
  match booking {
    :fly(id) => {
      leg = @legs.get(id) else fail Refusal.no_such_leg
      if leg.crew is :assigned(_) { fail Refusal.leg_taken(leg.name) }
      Segment { leg: id, seat: none, flight: leg.flight }
    }
    :ride(id) => {
      leg_id = @cabins.owner_of(id) else fail Refusal.no_such_seat
      leg = @legs.at(leg_id)
      seat = @seats.at(id)
      if leg.crew is :stranded(_) { fail Refusal.no_crew(leg.name) }
      if seat.rider is not none { fail Refusal.seat_taken(leg.name, seat.name) }
      Segment { leg: leg_id, seat: id, flight: leg.flight }
    }
  }
}

// Adds the segments that make a waiting pairing legal.
fn Roster.finish(edit self, pairing: Id<Pairing>, added: [Segment], status: Status) {
  spec start = old @pairings.at(pairing)
  proved require @is_waiting(pairing) and status != :on_call
  proved require every segment in added { @is_free(segment) }
  proved require is_legal(
    @rules,
    @pairings.at(pairing).base,
    flights_of(@pairings.at(pairing).segments + added),
  )
  proved require @pairings.at(pairing)
    .is_in_time(@rules, flights_of(@pairings.at(pairing).segments + added))
  claim @pairings.get(pairing) == Pairing { ..start, status, segments: start.segments + added }
  claim @changed_only(old self, pairing)
  claim @only_booked(old self, added)

  for at, segment in added {
    invariant @pairings.get(pairing) == Pairing {
      ..start,
      status: if at == 0 { start.status } else { :broken },
      segments: start.segments + added[..at],
    }

    invariant @changed_only(old self, pairing)
    invariant @only_booked(old self, added)
    invariant every later in at..added.size { @is_free(added[later]) }

    proof duty.departs_in_order(@rules, flights_of(start.segments + added))
    proof duty.start_is_flyable(
      @rules,
      start.base,
      flights_of(start.segments + added),
      flights_of(@pairings.at(pairing).segments + [segment]),
    )
    @push_segment(pairing, segment)
  }

  @pairings.at(pairing).status = status
}

fn Roster.push_segment(edit self, pairing: Id<Pairing>, segment: Segment) {
  proved require @is_waiting(pairing) and @is_free(segment)
  proved require if @pairings.at(pairing).window is some(window) { window.covers(segment.flight) }
  proved require is_flyable(
    @rules,
    @pairings.at(pairing).base,
    flights_of(@pairings.at(pairing).segments + [segment]),
  )

  place = Place { pairing, position: @pairings.at(pairing).segments.size }
  if segment.seat is some(seat) {
    @seats.at(seat).rider = place
  } else {
    @legs.at(segment.leg).crew = :assigned(place)
  }

  @pairings.at(pairing).status = :broken  // It isn't whole until `finish` says so.
  @pairings.at(pairing).segments.push(segment)
}

fn Roster.pop_segment(edit self, pairing: Id<Pairing>) {
  proved require @pairings.get(pairing)?.segments.last() is some(last)
    and @dependent_ride(last) is none
  proved require not @accepts.has(pairing)

  edit cut = @pairings.at(pairing)
  segment = cut.segments.pop() else panic("the pairing has a segment")
  cut.status = if cut.is_reserve() and cut.segments.is_empty() { :on_call } else { :broken }
  if segment.seat is some(seat) {
    @seats.at(seat).rider = none
  } else {
    @legs.at(segment.leg).crew = :stranded(pairing)
  }

  proof duty.start_is_flyable(
    @rules,
    @pairings.at(pairing).base,
    flights_of((old @pairings).at(pairing).segments),
    flights_of(@pairings.at(pairing).segments),
  )
}

// Returns the place of some deadhead that counts on this segment's crew to fly its leg.
fn Roster.dependent_ride(self, segment: Segment) -> Place? {
  if segment.seat is not none { return none }
  seat = try @cabins.members_of(segment.leg).first_where(id => @seats.at(id).rider is not none)
  @seats.at(seat).rider
}

// The rest of this file is only for the claims and their proofs.

// True if a pairing could be given this segment.
spec fn Roster.is_free(self, segment: Segment) -> Bool {
  @describes(segment) and @holder(segment) is none and not @is_lost_ride(segment)
}

// True if the segments are on just these legs and seats, in this order.
pub spec fn are_booked(segments: [Segment], bookings: [Booking]) -> Bool {
  segments.size == bookings.size and every at, segment in segments {
    bookings[at] == if segment.seat is some(seat) { :ride(seat) } else { :fly(segment.leg) }
  }
}

spec fn Roster.changed_only(self, before: Roster, pairing: Id<Pairing>) -> Bool {
  @rules == before.rules and every other: Id<Pairing> {
    other == pairing
      or (@pairings.get(other) == before.pairings.get(other)
        and identical(@accepts.get(other), before.accepts.get(other)))
  }
}

// True if the legs and seats are the same ones, whoever holds them.
spec fn Roster.has_same_timetable(self, before: Roster) -> Bool {
  identical(@cabins, before.cabins)
    and every id: Id<Seat> { @seats.get(id)?.name == before.seats.get(id)?.name }
    and every id: Id<Leg> {
      @legs.get(id)?.name == before.legs.get(id)?.name
        and @legs.get(id)?.flight == before.legs.get(id)?.flight
        and @legs.get(id)?.number == before.legs.get(id)?.number
    }
}

// True if the legs and seats are the same ones, and only a leg that's flown here has a new crew.
spec fn Roster.only_booked(self, before: Roster, added: [Segment]) -> Bool {
  @has_same_timetable(before) and every id: Id<Leg> {
    @legs.get(id) == before.legs.get(id)
      or any segment in added { segment.leg == id and segment.seat is none }
  }
}

// True if the legs and seats are the same ones, and none has a new holder.
spec fn Roster.only_released(self, before: Roster) -> Bool {
  @has_same_timetable(before)
    and every id: Id<Leg> { @is_kept_or_stranded(before, id) }
    and every id: Id<Seat> {
      if @seats.get(id)?.rider is some(place) { before.seats.get(id)?.rider == place }
    }
}

// True if a leg is as it was, unless its pairing has lost it, which leaves it stranded.
spec fn Roster.is_kept_or_stranded(self, before: Roster, id: Id<Leg>) -> Bool {
  if before.legs.get(id) is some(was)
      and was.crew is :assigned(place)
      and @segment_at(place) is none {
    @legs.get(id) == Leg { ..was, crew: :stranded(place.pairing) }
  } else {
    @legs.get(id) == before.legs.get(id)
  }
}
