// Cancelling a leg, and cutting off the crews that counted on it.
part of roster

// Removes a leg and its seats. Each pairing that flew it or rode on it is cut off there, and so is
// each that was to ride on a leg that's left with no crew. Every accept so far becomes final.
pub fn Roster.cancel(edit self, leg: Id<Leg>) fails Refusal {
  claim succeeds == (old @legs).has(leg)
  claim if fails { identical(self, old self) } else { @has_cancelled(old self, leg) }

  if not @legs.has(leg) { fail Refusal.no_such_leg }

  @accepts.clear()
  if @legs.at(leg).crew is :assigned(place) { @break_at(place) }
  while @cabins.members_of(leg).last() is some(seat) {
    invariant @legs.has(leg) and @legs.at(leg).crew is not :assigned(_)
    invariant @cut_only_at(old self, leg)
    invariant @kept_other_legs(old self, leg)
    invariant @accepts.is_empty()

    if @seats.at(seat).rider is some(place) { @break_at(place) }
    _ = @cabins.remove_member(seat)
    _ = @seats.remove(seat)
  }

  _ = @legs.remove(leg)
}

// Takes this segment and all later ones from a pairing, since its crew can't get to them. Before a
// leg loses its crew, each of its riders is cut off there in the same way.
fn Roster.break_at(edit self, place: Place) {
  proved require @segment_at(place) is not none and @accepts.is_empty()
  spec leg = (old @pairings).at(place.pairing).segments[place.position].leg
  claim @segment_at(place) is none
  claim @cut_only_at(old self, leg)
  claim @only_released(old self)

  // Each cut waits for those after it. A chain of riders may be too long for recursion.
  var cuts: List<Place> = [place]
  while cuts.last() is some(cut) {
    invariant @only_released(old self)
    invariant @segment_at(place) is none or is_due(place, cuts)
    invariant every each in cuts {
      (old self).segment_at(each) is some(segment) and @will_be_lost(segment, leg, cuts)
    }

    invariant @will_be_cut_only_at(old self, leg, cuts)

    segments = @pairings.at(cut.pairing).segments
    if segments.size <= cut.position {
      _ = cuts.pop()
    } else if @dependent_ride(segments[segments.size - 1]) is some(rider) {
      cuts.push(rider)
    } else {
      @pop_segment(cut.pairing)
    }
  }
}

// The rest of this file is only for the claims and their proofs.

// True if the leg is gone, each pairing that can't take one of its flights is cut off and has
// exactly its segments before the first of them, and every other pairing is as it was. No accept
// can be undone.
pub spec fn Roster.has_cancelled(self, before: Roster, leg: Id<Leg>) -> Bool {
  not @legs.has(leg)
    and @accepts.is_empty()
    and @rules == before.rules
    and @kept_other_legs(before, leg)
    and every id: Id<Pairing> {
      if before.pairings.get(id) is some(was)
          and was.segments.find_where(segment => @is_lost(segment, leg)) is some(position) {
        @pairings.get(id) == was.cut_at(position)
      } else {
        @pairings.get(id) == before.pairings.get(id)
      }
    }
}

spec fn Roster.is_lost(self, segment: Segment, cancelled: Id<Leg>) -> Bool {
  segment.leg == cancelled or @is_lost_ride(segment)
}

spec fn Pairing.cut_at(self, position: Size) -> Pairing {
  status: Status = if @window is not none and position == 0 { :on_call } else { :broken }
  Pairing { ..self, status, segments: @segments.first_items(position) }
}

// True if each pairing is as it was, or else is cut off at this leg or at a lost ride.
spec fn Roster.cut_only_at(self, before: Roster, leg: Id<Leg>) -> Bool {
  @rules == before.rules and every id: Id<Pairing> {
    @pairings.get(id) == before.pairings.get(id)
      or (before.pairings.get(id) is some(was)
        and @pairings.get(id) is some(now)
        and was.segments.get(now.segments.size) is some(segment)
        and @is_lost(segment, leg)
        and now == was.cut_at(now.segments.size))
  }
}

// True if every leg but this one is still there with its seats, and has only been released.
spec fn Roster.kept_other_legs(self, before: Roster, leg: Id<Leg>) -> Bool {
  every id: Id<Leg> { id == leg or @is_kept_or_stranded(before, id) } and every id: Id<Seat> {
    if before.cabins.owner_of(id) != leg {
      @cabins.owner_of(id) == before.cabins.owner_of(id)
        and @seats.get(id)?.name == before.seats.get(id)?.name
    }
  }
}

// True if one of the cuts that are still to be made takes the segment at this place.
spec fn is_due(place: Place, cuts: [Place]) -> Bool {
  any cut in cuts {
    cut.pairing == place.pairing and cut.position <= place.position
  }
}

spec fn Roster.will_be_lost(self, segment: Segment, cancelled: Id<Leg>, cuts: [Place]) -> Bool {
  @is_lost(segment, cancelled)
    or (segment.seat is not none
      and @legs.get(segment.leg)?.crew is some(:assigned(place))
      and is_due(place, cuts))
}

// True if `cut_only_at` will hold once these cuts are made.
spec fn Roster.will_be_cut_only_at(self, before: Roster, leg: Id<Leg>, cuts: [Place]) -> Bool {
  @rules == before.rules and every id: Id<Pairing> {
    @pairings.get(id) == before.pairings.get(id)
      or (before.pairings.get(id) is some(was)
        and @pairings.get(id) is some(now)
        and was.segments.get(now.segments.size) is some(segment)
        and now == was.cut_at(now.segments.size)
        and (@will_be_lost(segment, leg, cuts)
          or is_due(Place { pairing: id, position: now.segments.size }, cuts)))
  }
}
