// Taking back an accepted repair or trip.
part of roster

// Takes back a crew's repair or trip, unless another crew rides on a leg that it took.
pub fn Roster.undo(edit self, pairing: Id<Pairing>) fails Refusal {
  claim succeeds == (old self).can_undo(pairing)
  claim if fails { identical(self, old self) } else { @has_undone(old self, pairing) }

  accept = @accepts.get(pairing) else fail Refusal.nothing_to_undo
  kept = accept.crew.segments.size
  added = @pairings.at(pairing).segments[kept..]
  for at, segment in added {
    invariant every earlier in added[..at] { @dependent_ride(earlier) is none }

    if @dependent_ride(segment) is some(ride) {
      fail Refusal.has_rider(@legs.at(segment.leg).name, @pairings.at(ride.pairing).name)
    }
  }

  // Each leg that the accept took is in one of those segments, so none of them has a rider.
  prove every leg: Id<Leg> {
    if accept.owners.has(leg) {
      @legs.get(leg)?.crew is some(:assigned(place))
        and added.get(place.position - kept) is some(segment)
        and segment.leg == leg
        and segment.seat is none
    }
  }

  prove @can_undo(pairing)
  _ = @accepts.swap_remove(pairing)
  while @pairings.at(pairing).segments.size > kept {
    invariant not @accepts.has(pairing) and @changed_only(old self, pairing)
    invariant @only_released(old self)
    invariant @pairings.get(pairing) is some(now)
      and now.segments.size >= kept
      and now.segments.is_prefix_of((old @pairings).at(pairing).segments)

    @pop_segment(pairing)
  }

  // The crew has its old segments, and just the legs that it took are stranded again.
  prove @pairings.at(pairing).segments == accept.crew.segments
  prove every leg: Id<Leg> {
    if accept.owners.has(leg) { @is_stranded(leg) } else { @legs.get(leg) == (old @legs).get(leg) }
  }

  @pairings.at(pairing) = accept.crew
  @restore_last_crews(accept.owners)
}

// Has each of these stranded legs name the crew that lost it before the accept.
fn Roster.restore_last_crews(edit self, last_crews: Map<Id<Leg>, Id<Pairing>>) {
  proved require every leg: Id<Leg> {
    if last_crews.has(leg) { @is_stranded(leg) }
  }

  claim @has_same_timetable(old self) and @has_legs_back(old self, last_crews)

  for leg, last in last_crews {
    invariant @has_same_timetable(old self)
    invariant every each: Id<Leg> {
      if last_crews.get(each) is some(its_last) and not _rest.has(each) {
        @legs.get(each)?.crew == :stranded(its_last)
      } else {
        @legs.get(each) == (old @legs).get(each)
      }
    }

    @legs.at(leg).crew = :stranded(last)
  }
}

// The rest of this file is only for the claims and their proofs.

// True if the crew has an accept that isn't final, and nobody rides on a leg that it took.
pub spec fn Roster.can_undo(self, id: Id<Pairing>) -> Bool {
  accept = @accepts.get(id) else return false
  every seat: Id<Seat> {
    if @cabins.owner_of(seat) is some(leg) and accept.owners.has(leg) {
      @seats.get(seat)?.rider is none
    }
  }
}

// True if the crew and the legs that it took are as its accept says, and nothing else has changed.
pub spec fn Roster.has_undone(self, before: Roster, id: Id<Pairing>) -> Bool {
  accept = before.accepts.get(id) else return false
  @pairings.get(id) == accept.crew
    and not @accepts.has(id)
    and @changed_only(before, id)
    and @has_same_timetable(before)
    and @has_legs_back(before, accept.owners)
}

// True if these legs are stranded from these crews, and the others are as in `accepted`.
spec fn Roster.has_legs_back(
  self,
  accepted: Roster,
  last_crews: Map<Id<Leg>, Id<Pairing>>,
) -> Bool {
  every leg: Id<Leg> {
    if last_crews.get(leg) is some(last) {
      @legs.get(leg)?.crew == :stranded(last)
    } else {
      @legs.get(leg) == accepted.legs.get(leg)
    }
  }
}
