// Completing a waiting crew's flights, which repairs a broken pairing or calls out a reserve.
part of roster

// Repairs a broken pairing by adding bookings after the break, which have to make it legal and
// bring its crew home in time. A reserve that's on call is called out for them, if it flies one.
pub fn Roster.complete(edit self, pairing: Id<Pairing>, bookings: [Booking]) fails Refusal {
  claim succeeds == (old self).can_complete(pairing, bookings)
  claim if fails { identical(self, old self) } else { @has_completed(old self, pairing) }
  claim if succeeds { are_booked(@gained(old self, pairing), bookings) }
  claim if succeeds { @has_recorded(old self, pairing) }

  added = @checked_segments(pairing, bookings)
  accept = Accept { crew: @pairings.at(pairing), owners: @last_crews_of(added) }
  if @is_on_call(pairing) { @call_out(pairing, added) } else { @finish(pairing, added, :repaired) }

  // The roster may only keep an accept that says just what its crew gained.
  proof accept_can_be_undone(old self, self, pairing, added, accept)
  prove @still_stands(pairing, accept)
  @accepts[pairing] = accept
}

// Returns the segments that these bookings would add, or fails if they don't complete the pairing.
fn Roster.checked_segments(self, pairing: Id<Pairing>, bookings: [Booking]) -> List<Segment> {
  claim succeeds == @can_complete(pairing, bookings)
  claim if succeeds { are_booked(result, bookings) and @can_gain(pairing, result) }

  if not @is_waiting(pairing) { fail Refusal.not_broken }

  added = bookings.map(booking => @free_segment(booking))
  for at, segment in added {
    invariant every booking in bookings[..at] { @is_open(booking) }

    leg = @legs.at(segment.leg)
    if segment.seat is none and leg.crew is :elsewhere { fail Refusal.leg_taken(leg.name) }
  }

  waiting = @pairings.at(pairing)
  flights = flights_of(waiting.segments + added)

  // These are the very flights that `can_complete` judges.
  prove flights
    == flights_of(waiting.segments) + existing(bookings.map(booking => @flight_of(booking)))
  if @rules.find_fault(waiting.base, flights) is some(fault) { fail Refusal.illegal(fault) }

  // The last flight is the latest, so it's within max_late just if they all are.
  proof duty.departs_in_order(@rules, flights)
  if not flights.all(flight => waiting.has_time_for(@rules, flight)) {
    fail if waiting.is_reserve() { Refusal.outside_window } else { Refusal.too_late }
  }

  if @is_on_call(pairing) and not bookings.any(booking => booking is :fly(_)) {
    fail Refusal.flies_nothing
  }

  added
}

// Gives a reserve its trip, which is its plan from now on.
fn Roster.call_out(edit self, reserve: Id<Pairing>, trip: [Segment]) {
  spec was = (old @pairings).at(reserve)
  proved require @is_on_call(reserve) and @can_gain(reserve, trip)
  claim @has_completed(old self, reserve) and @only_booked(old self, trip)
  claim @pairings.get(reserve) is some(now)
    and now.segments == was.segments + trip
    and now.first_legs == was.first_legs

  flights = flights_of(trip)
  @pairings.at(reserve).planned_duty = @rules.duty_periods(flights)
  @pairings.at(reserve).planned_arrival = flights[flights.size - 1].arrives
  @finish(reserve, trip, :called_out)
}

// Returns the crew that was the last to lose each of these segments' stranded legs.
fn Roster.last_crews_of(self, segments: [Segment]) -> Map<Id<Leg>, Id<Pairing>> {
  claim @are_last_crews(result, segments)

  var last_crews = Map<Id<Leg>, Id<Pairing>>()
  for segment in segments {
    if @legs.at(segment.leg).crew is :stranded(last) { last_crews[segment.leg] = last }
  }

  last_crews
}

// The rest of this file is only for the claims and their proofs.

// True if each booking is usable, and they save a broken pairing or are a trip for a reserve.
pub spec fn Roster.can_complete(self, id: Id<Pairing>, bookings: [Booking]) -> Bool {
  every booking in bookings { @is_open(booking) }
    and (not @is_on_call(id) or any booking in bookings { booking is :fly(_) })
    and @is_saved_by(id, bookings.map(booking => @flight_of(booking)))
}

// True if the booking is usable: it flies a stranded leg, or rides in a free seat of a leg that has
// a crew. Elsewhere "open" only means having no crew, but other projects' claims may use this name.
pub spec fn Roster.is_open(self, booking: Booking) -> Bool {
  match booking {
    :fly(leg) => @is_stranded(leg)
    :ride(seat) => @cabins.owner_of(seat) is some(leg)
      and not @is_stranded(leg)
      and @seats.get(seat)?.rider is none
  }
}

// True if the pairing is waiting, and these flights all exist and would make it legal in time.
pub spec fn Roster.is_saved_by(self, id: Id<Pairing>, added: [Flight?]) -> Bool {
  pairing = @pairings.get(id) else return false
  flights = flights_of(pairing.segments) + existing(added)
  pairing.status is (:broken | :on_call)
    and every flight in added { flight is not none }
    and is_legal(@rules, pairing.base, flights)
    and pairing.is_in_time(@rules, flights)
}

pub spec fn Roster.flight_of(self, booking: Booking) -> Flight? {
  match booking {
    :fly(leg) => @legs.get(leg)?.flight
    :ride(seat) => @legs.get(try @cabins.owner_of(seat))?.flight
  }
}

spec fn existing(flights: [Flight?]) -> [Flight] {
  claim if every flight in flights { flight is not none } {
    result.size == flights.size and every at, flight in flights { flight == result[at] }
  }

  if flights.is_empty() { return [] }
  earlier = existing(flights[..flights.size - 1])
  if flights[flights.size - 1] is some(last) { earlier + [last] } else { earlier }
}

// True if the crew is waiting, and these segments are usable and make it legal in time. It's what
// `can_complete` says of their bookings.
spec fn Roster.can_gain(self, id: Id<Pairing>, added: [Segment]) -> Bool {
  pairing = @pairings.get(id) else return false
  flights = flights_of(pairing.segments + added)
  pairing.status is (:broken | :on_call)
    and every segment in added {
      @is_free(segment) and @is_stranded(segment.leg) == (segment.seat is none)
    }
    and (pairing.status == :broken or any segment in added { segment.seat is none })
    and is_legal(@rules, pairing.base, flights)
    and pairing.is_in_time(@rules, flights)
}

// True if this pairing has been repaired or called out, and nothing else has changed.
pub spec fn Roster.has_completed(self, before: Roster, id: Id<Pairing>) -> Bool {
  (@is_repaired_since(before, id) or @is_called_out_since(before, id))
    and @changed_only(before, id)
    and @only_crewed(before)
}

// True if this pairing was broken and is now repaired, with its base and its earlier segments.
pub spec fn Roster.is_repaired_since(self, before: Roster, id: Id<Pairing>) -> Bool {
  broken = before.pairings.get(id) else return false
  broken.status == :broken
    and @pairings.get(id) is some(repaired)
    and repaired == Pairing { ..broken, status: :repaired, segments: repaired.segments }
    and broken.segments.is_prefix_of(repaired.segments)
    and @took_usable_legs(before, @gained(before, id))
}

// True if this reserve was on call, and now has a trip that flies a leg.
pub spec fn Roster.is_called_out_since(self, before: Roster, id: Id<Pairing>) -> Bool {
  was = before.pairings.get(id) else return false
  now = @pairings.get(id) else return false
  was.status == :on_call
    and now.status == :called_out
    and (now.name, now.base, now.window) == (was.name, was.base, was.window)
    and now.segments.last()?.flight.arrives == now.planned_arrival
    and any segment in now.segments { segment.seat is none }
    and @took_usable_legs(before, now.segments)
}

// Returns the segments that have been added to a pairing.
pub spec fn Roster.gained(self, before: Roster, id: Id<Pairing>) -> [Segment] {
  was = before.pairings.get(id) else return []
  now = @pairings.get(id) else return []
  now.segments[min(was.segments.size, now.segments.size)..]
}

// True if each leg that's flown had lost its crew, and each that's ridden has one.
spec fn Roster.took_usable_legs(self, before: Roster, added: [Segment]) -> Bool {
  every segment in added {
    if segment.seat is none {
      before.is_stranded(segment.leg)
    } else {
      not @is_stranded(segment.leg)
    }
  }
}

// True if the legs and seats are the same ones, and only a stranded leg has a new crew.
pub spec fn Roster.only_crewed(self, before: Roster) -> Bool {
  @has_same_timetable(before) and every id: Id<Leg> {
    before.is_stranded(id) or @legs.get(id) == before.legs.get(id)
  }
}

// True if the crew's accept says just how it and the legs were before, and nothing stops an undo.
pub spec fn Roster.has_recorded(self, before: Roster, id: Id<Pairing>) -> Bool {
  opaque
  accept = @accepts.get(id) else return false
  before.pairings.get(id) == accept.crew
    and before.has_legs_back(self, accept.owners)
    and @can_undo(id)
}

spec fn Roster.are_last_crews(
  self,
  last_crews: Map<Id<Leg>, Id<Pairing>>,
  segments: [Segment],
) -> Bool {
  every segment in segments { last_crews.has(segment.leg) == @is_stranded(segment.leg) }
    and every leg: Id<Leg> {
      if last_crews.get(leg) is some(last) {
        @legs.get(leg)?.crew == :stranded(last) and any segment in segments { segment.leg == leg }
      }
    }
}

// Once a crew has gained its segments, its accept has just the legs that it took, and nobody rides
// on those.
proof fn accept_can_be_undone(
  before: Roster,
  after: Roster,
  id: Id<Pairing>,
  added: [Segment],
  accept: Accept,
) {
  require before.can_gain(id, added) and before.are_last_crews(accept.owners, added)
  require before.pairings.get(id) == accept.crew
  require after.pairings.get(id)?.segments == accept.crew.segments + added
  require after.changed_only(before, id) and after.only_booked(before, added)

  spec kept = accept.crew.segments.size
  claim after.took_usable_legs(before, added)
  claim every leg: Id<Leg> { accept.owners.has(leg) == after.flies_from(id, kept, leg) }
  claim before.has_legs_back(after, accept.owners)
  claim every seat: Id<Seat> {
    if after.cabins.owner_of(seat) is some(leg) and accept.owners.has(leg) {
      after.seats.get(seat)?.rider is none
    }
  }

  // The crew holds each new segment's leg or seat. It flies just the legs that were stranded.
  prove every at, segment in added { after.pairings.at(id).segments[kept + at] == segment }
  prove every segment in added {
    if segment.seat is none {
      before.is_stranded(segment.leg) and after.flies_from(id, kept, segment.leg)
    } else {
      not before.is_stranded(segment.leg) and not after.is_stranded(segment.leg)
    }
  }

  // No ride, whether old or new, is on a leg that was stranded.
  prove every seat: Id<Seat> {
    if after.seats.get(seat)?.rider is some(place) {
      after.segment_at(place) is some(ride)
        and after.cabins.owner_of(seat) == ride.leg
        and not before.is_stranded(ride.leg)
    }
  }
}
