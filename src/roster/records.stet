// What a roster holds, and why it may refuse a change.
part of roster

pub data Leg {
  name: Text,
  flight: Flight,
  crew: Crew,
  number: Size,  // how many legs were added before it
}

pub type Crew =
  | elsewhere  // No pairing here was to fly the leg, so it's taken to have a crew.
  | assigned(Place)
  | stranded(Id<Pairing>)  // This was the last pairing to have the leg, and broke before it.

pub data Seat { name: Text, rider: Place? }

// A position in a pairing's segments.
pub data Place { pairing: Id<Pairing>, position: Size }

// One flight of a pairing. The crew deadheads if it has a seat, and otherwise flies the leg.
pub data Segment { leg: Id<Leg>, seat: Id<Seat>?, flight: Flight }

pub fn flights_of(segments: [Segment]) -> List<Flight> {
  claim result.size == segments.size
  claim every at, segment in segments { result[at] == segment.flight }

  segments.map(segment => segment.flight)
}

pub type Status = as_planned | broken | repaired | on_call | called_out

// A reserve is a pairing with a window. It has no flights while it's on call, and its plan is the
// trip that it was last called out for.
pub data Pairing {
  name: Text,
  base: Text,
  status: Status,
  segments: List<Segment>,  // For a broken pairing, these are the ones before the break.
  planned_duty: List<Period>,
  planned_arrival: Minutes,  // when the last flight of the original plan was to arrive
  window: Window? = none,
  first_legs: List<Id<Leg>> = [],  // the legs that it was the first pairing planned to fly
}

internal fn Pairing.is_reserve(self) -> Bool { @window is not none }

// Returns the airport where the pairing's segments leave its crew.
pub fn Pairing.location(self) -> Str {
  if @segments.last() is some(segment) { segment.flight.to } else { @base }
}

pub fn Pairing.is_at_base(self) -> Bool { @location() == @base }

// True if the flight is within a reserve's window, or lands within another pairing's max_late.
internal fn Pairing.has_time_for(self, rules: Rules, flight: Flight) -> Bool {
  if @window is some(window) { return window.covers(flight) }
  not rules.is_too_late(@planned_arrival, flight.arrives)
}

// True if a reserve's flights are within its window, or another pairing's end within any max_late.
pub spec fn Pairing.is_in_time(self, rules: Rules, flights: [Flight]) -> Bool {
  if @window is some(window) {
    is_within_window(window, flights)
  } else {
    is_home_in_time(rules, @planned_arrival, flights)
  }
}

// What an accepted repair or trip replaced, which `undo` puts back.
pub data Accept {
  crew: Pairing,  // as it was while it waited
  // For each leg that it took, the crew that had lost it last. That's only half of what
  // `is_own_leg` means, but other projects read the field by this name.
  owners: Map<Id<Leg>, Id<Pairing>>,
}

pub type Booking = fly(Id<Leg>) | ride(Id<Seat>)

// A change that's refused leaves the roster as it was.
pub type Refusal =
  | name_in_use
  | no_such_leg
  | no_such_seat
  | leg_taken(leg: Text)
  | seat_taken(leg: Text, seat: Text)
  | illegal(Fault)
  | not_broken
  | no_crew(leg: Text)  // A deadhead can't count on a leg that nobody is there to fly.
  | too_late
  | outside_window
  | flies_nothing
  | not_on_call
  | nothing_to_undo
  | has_rider(leg: Text, rider: Text)  // An undo can't take the crew from a leg that's ridden.

pub Refusal is Shown {
  fn text(self) -> Text {
    match self {
      :name_in_use => "that name is already in use"
      :no_such_leg => "there's no such leg"
      :no_such_seat => "there's no such seat"
      :leg_taken(leg) => "{leg} already has a crew"
      :seat_taken(leg, seat) => "seat {leg}/{seat} is taken"
      :illegal(fault) => "{fault}"
      :not_broken => "the pairing isn't broken"
      :no_crew(leg) => "{leg} has no crew to fly it"
      :too_late => "the crew would get home later than max_late allows"
      :outside_window => "the reserve would be away when it isn't on call"
      :flies_nothing => "the reserve wouldn't fly any leg"
      :not_on_call => "the crew isn't a reserve on call"
      :nothing_to_undo => "the crew has no accept to take back"
      :has_rider(leg, rider) => "{rider} rides on {leg}, which would have no crew"
    }
  }
}
