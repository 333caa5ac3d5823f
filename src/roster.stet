// The day's legs, deadhead seats, pairings and reserves. This file has the rules that a roster
// always keeps, and the questions that it answers. Every change to it is made in one of the parts.
import idmap { Groups, Id, IdMap, NamedIdMap }
import ./duty {
  Fault, Flight, Minutes, Period, Rules, Window, is_flyable, is_home_in_time, is_legal,
  is_within_window,
}

part roster/add, roster/cancel, roster/complete, roster/records, roster/segments, roster/undo

pub type Roster {
  pub readonly rules: Rules,
  pub readonly legs: NamedIdMap<Text, Leg> = NamedIdMap.new(),
  pub readonly seats: IdMap<Seat> = IdMap.new(),
  pub readonly cabins: Groups<Leg, Seat> = Groups.new(),
  pub readonly pairings: NamedIdMap<Text, Pairing> = NamedIdMap.new(),
  pub readonly accepts: Map<Id<Pairing>, Accept> = Map(),  // those since the last cancellation
  legs_added: Size = 0,
}
  claim @cabins.joins(@legs.by_id, @seats)
  // Each segment is on a leg that exists, and is the one holder of that leg or of its seat.
  claim every id: Id<Pairing> {
    if @pairings.get(id) is some(pairing) {
      every position, segment in pairing.segments {
        @describes(segment) and @holder(segment) == Place { pairing: id, position }
      }
    }
  }
  // Nothing is held for a pairing that doesn't use it.
  claim every id: Id<Leg> {
    if @legs.get(id)?.crew is some(:assigned(place)) {
      @segment_at(place) is some(segment) and segment.leg == id and segment.seat is none
    }
  }
  claim every id: Id<Seat> {
    if @seats.get(id)?.rider is some(place) { @segment_at(place)?.seat == id }
  }
  // No pairing, broken or not, rides on a leg that has no crew.
  claim every id: Id<Pairing> {
    if @pairings.get(id) is some(pairing) {
      every segment in pairing.segments { not @is_lost_ride(segment) }
    }
  }
  // Even a broken pairing starts at its base, makes its connections and keeps its duty limit.
  claim every id: Id<Pairing> {
    if @pairings.get(id) is some(pairing) {
      is_flyable(@rules, pairing.base, flights_of(pairing.segments))
    }
  }
  // A pairing that isn't broken or on call keeps all the rules.
  claim every id: Id<Pairing> {
    if @pairings.get(id) is some(pairing) and pairing.status is not (:broken | :on_call) {
      is_legal(@rules, pairing.base, flights_of(pairing.segments))
        and pairing.is_in_time(@rules, flights_of(pairing.segments))
    }
  }
  // Even a broken reserve has no flight outside its window.
  claim every id: Id<Pairing> {
    if @pairings.get(id) is some(pairing) and pairing.window is some(window) {
      is_within_window(window, flights_of(pairing.segments))
    }
  }
  // Just the reserves that have no flights are on call.
  claim every id: Id<Pairing> {
    if @pairings.get(id) is some(pairing) {
      (pairing.status == :on_call) == (pairing.window is not none and pairing.segments.is_empty())
    }
  }
  // An accept can be undone only while its crew still has all that it gained.
  claim every id: Id<Pairing> {
    if @accepts.get(id) is some(accept) { @still_stands(id, accept) }
  }
  // Whatever is decided later, an undo puts back what was there before its accept.
  claim every pub method {
    every id: Id<Pairing> {
      if (old @accepts).get(id) is some(was) and @accepts.get(id) is some(now) {
        identical(now, was)
      }
    }
  }
  // However often a pairing is broken and repaired, it's held to the same time, and has the same
  // first legs. Only a reserve's plan changes, as it's called out or that's undone.
  claim every pub method {
    @rules == (old self).rules and every id: Id<Pairing> {
      if (old self).pairings.get(id) is some(was) {
        @pairings.get(id) is some(now)
          and now.window == was.window
          and now.first_legs == was.first_legs
          and (now.planned_arrival == was.planned_arrival
            or was.status == :on_call
            or (was.status == :called_out and now.status == :on_call))
      }
    }
  }

pub fn Roster.new(rules: Rules) -> Roster { Roster { rules } }

// Returns the legs that pass a test, in order of departure, and then in the order they were added.
// Use this wherever their order can show. The order of `legs`, and even the ids of later legs,
// depend on the order of the cancellations.
pub fn Roster.legs_where(self, is_wanted: fn(Id<Leg>, Leg) -> Bool) -> List<Id<Leg>> {
  var keyed = List<(Int, Id<Leg>)>()
  for position, leg in @legs.by_id.values {
    id = @legs.by_id.id_at(position)
    if is_wanted(id, leg) {
      keyed.push((leg.flight.departs * @legs_added + leg.number, id))
    }
  }

  keyed.sort_by_int(((key, _)) => key)
  keyed.map(((_, id)) => id)
}

pub fn Roster.find_seat(self, leg: Id<Leg>, name: Str) -> Id<Seat>? {
  @cabins.members_of(leg).first_where(seat => @seats.at(seat).name == name)
}

pub fn Roster.is_broken(self, pairing: Id<Pairing>) -> Bool {
  @pairings.get(pairing)?.status == :broken
}

pub fn Roster.broken_pairings(self) -> List<Id<Pairing>> {
  @pairings.by_id.ids().filter(pairing => @is_broken(pairing))
}

pub fn Roster.is_on_call(self, reserve: Id<Pairing>) -> Bool {
  @pairings.get(reserve)?.status == :on_call
}

// Returns the reserves that are on call, in the order they were added.
pub fn Roster.reserves_on_call(self) -> List<Id<Pairing>> {
  @pairings.by_id.ids().filter(reserve => @is_on_call(reserve))
}

// True if the crew is waiting for a repair or a trip.
pub fn Roster.is_waiting(self, id: Id<Pairing>) -> Bool { @is_broken(id) or @is_on_call(id) }

// True if the leg has no crew, and this pairing was the first planned to fly it or the last to lose
// it.
pub fn Roster.is_own_leg(self, pairing: Id<Pairing>, leg: Id<Leg>) -> Bool {
  @legs.at(leg).crew is :stranded(last)
    and (last == pairing or @pairings.at(pairing).first_legs.has(leg))
}

// The rest of this file is only for the claims and their proofs.

// True if the segment has the flight of a leg in the roster, and any seat is on that leg.
spec fn Roster.describes(self, segment: Segment) -> Bool {
  @legs.get(segment.leg)?.flight == segment.flight
    and if segment.seat is some(seat) { @cabins.owner_of(seat) == segment.leg }
}

// Returns who holds the segment's seat, or its leg if it has no seat.
spec fn Roster.holder(self, segment: Segment) -> Place? {
  if segment.seat is some(seat) { return @seats.get(seat)?.rider }
  if @legs.get(segment.leg)?.crew is some(:assigned(place)) { place } else { none }
}

spec fn Roster.segment_at(self, place: Place) -> Segment? {
  (try @pairings.get(place.pairing)).segments.get(place.position)
}

pub spec fn Roster.is_stranded(self, leg: Id<Leg>) -> Bool {
  @legs.get(leg)?.crew is some(:stranded(_))
}

spec fn Roster.is_lost_ride(self, segment: Segment) -> Bool {
  segment.seat is not none and @is_stranded(segment.leg)
}

// True if the crew is the accept's with more segments, and flies just the accept's legs in those.
spec fn Roster.still_stands(self, id: Id<Pairing>, accept: Accept) -> Bool {
  was = accept.crew
  now = @pairings.get(id) else return false
  (was.status, now.status) is ((:broken, :repaired) | (:on_call, :called_out))
    and (now.name, now.base, now.window) == (was.name, was.base, was.window)
    and now.first_legs == was.first_legs
    and (was.status == :on_call) == (was.window is not none and was.segments.is_empty())
    and (was.status == :on_call or now.planned_arrival == was.planned_arrival)
    and was.segments.is_prefix_of(now.segments)
    and every leg: Id<Leg> {
      accept.owners.has(leg) == @flies_from(id, was.segments.size, leg)
    }
}

// True if the crew flies the leg, at this position in its segments or later.
spec fn Roster.flies_from(self, id: Id<Pairing>, position: Size, leg: Id<Leg>) -> Bool {
  @legs.get(leg)?.crew is some(:assigned(place))
    and place.pairing == id
    and place.position >= position
}

// No crew is sent to a leg that has gone, and no two are sent to fly one leg or to sit in one seat.
pub proof fn nothing_is_missing_or_shared(roster: Roster, a: Id<Pairing>, b: Id<Pairing>) {
  require roster.pairings.has(a) and roster.pairings.has(b)
  claim every segment in roster.pairings.at(a).segments { roster.legs.has(segment.leg) }
  claim if a != b {
    every ours in roster.pairings.at(a).segments {
      every theirs in roster.pairings.at(b).segments {
        if ours.seat is none {
          theirs.leg != ours.leg or theirs.seat is not none
        } else {
          theirs.seat != ours.seat
        }
      }
    }
  }
}

// The pairings settle who is in each seat.
pub proof fn riders_follow_pairings(a: Roster, b: Roster) {
  require every id: Id<Pairing> { a.pairings.get(id) == b.pairings.get(id) }
  claim every id: Id<Seat> {
    if a.seats.get(id)?.rider is some(place) { b.seats.get(id)?.rider == place }
  }
}
