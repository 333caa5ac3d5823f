// The day's legs, deadhead seats and pairings. Every change to a pairing is made here.
import idmap { Groups, Id, IdMap, NamedIdMap }
import ./duty { Fault, Flight, Period, Rules }

pub data Leg { name: Text, flight: Flight, crew: Crew }

pub type Crew =
  | elsewhere  // No pairing here was to fly the leg, so it's taken to have a crew.
  | assigned(Place)
  | stranded(Id<Pairing>)  // This pairing was to fly the leg, and broke before it got there.

pub data Seat { name: Text, rider: Place? }

// A position in a pairing's segments.
pub data Place { pairing: Id<Pairing>, position: Size }

// One flight of a pairing. The crew deadheads if it has a seat, and otherwise flies the leg.
pub data Segment { leg: Id<Leg>, seat: Id<Seat>?, flight: Flight }

pub type Status = as_planned | broken | repaired

pub data Pairing {
  name: Text,
  base: Text,
  status: Status,
  segments: List<Segment>,  // For a broken pairing, these are the ones before the break.
  planned_duty: List<Period>,
}

// Returns the airport where the pairing's segments leave its crew.
pub fn Pairing.location(self) -> Str {
  if @segments.last() is some(segment) { segment.flight.to } else { @base }
}

pub fn Pairing.is_at_base(self) -> Bool { @location() == @base }

pub type Booking = fly(Id<Leg>) | ride(Id<Seat>)

// A change that's refused leaves the roster as it was.
pub type Refusal =
  | name_in_use
  | no_such_leg
  | no_such_seat
  | leg_taken(leg: Text)
  | seat_taken(leg: Text, seat: Text)
  | illegal(Fault)
  | not_broken
  | no_crew(leg: Text)  // A deadhead can't count on a leg that nobody is there to fly.

pub Refusal is Shown {
  fn text(self) -> Text {
    match self {
      :name_in_use => "that name is already in use"
      :no_such_leg => "there's no such leg"
      :no_such_seat => "there's no such seat"
      :leg_taken(leg) => "{leg} already has a crew"
      :seat_taken(leg, seat) => "seat {leg}/{seat} is taken"
      :illegal(fault) => "{fault}"
      :not_broken => "the pairing isn't broken"
      :no_crew(leg) => "{leg} has no crew to fly it"
    }
  }
}

pub type Roster {
  pub readonly rules: Rules,
  pub readonly legs: NamedIdMap<Text, Leg> = NamedIdMap.new(),
  pub readonly seats: IdMap<Seat> = IdMap.new(),
  pub readonly cabins: Groups<Leg, Seat> = Groups.new(),
  pub readonly pairings: NamedIdMap<Text, Pairing> = NamedIdMap.new(),
}

pub fn Roster.new(rules: Rules) -> Roster { Roster { rules } }

pub fn Roster.add_leg(edit self, name: Text, flight: Flight) -> Id<Leg> {
  @legs.add(name, Leg { name, flight, crew: :elsewhere }) else fail Refusal.name_in_use
}

pub fn Roster.add_seat(edit self, leg: Id<Leg>, name: Text) -> Id<Seat> {
  if not @legs.has(leg) { fail Refusal.no_such_leg }
  if @find_seat(leg, name) is not none { fail Refusal.name_in_use }

  seat = @seats.add(Seat { name, rider: none })
  @cabins.put(leg, seat)
  seat
}

pub fn Roster.find_seat(self, leg: Id<Leg>, name: Str) -> Id<Seat>? {
  @cabins.members_of(leg).first_where(seat => @seats.at(seat).name == name)
}

pub fn Roster.is_broken(self, pairing: Id<Pairing>) -> Bool {
  @pairings.get(pairing)?.status == :broken
}

pub fn Roster.broken_pairings(self) -> List<Id<Pairing>> {
  @pairings.by_id.ids().filter(pairing => @is_broken(pairing))
}

// Adds a pairing as it was planned, which has to be legal.
pub fn Roster.add_pairing(edit self, name: Text, base: Text, bookings: [Booking]) -> Id<Pairing> {
  segments = bookings.map(booking => @free_segment(booking))
  flights = flights_of(segments)
  if @rules.find_fault(base, flights) is some(fault) { fail Refusal.illegal(fault) }

  planned_duty = @rules.duty_periods(flights)
  pairing = @pairings.add(name, Pairing { name, base, status: :broken, segments: [], planned_duty })
    else fail Refusal.name_in_use
  for segment in segments { @push_segment(pairing, segment) }
  @pairings.at(pairing).status = :as_planned
  pairing
}

// Removes a leg and its seats. Each pairing that flew it or rode on it is cut off there.
pub fn Roster.cancel(edit self, leg: Id<Leg>) {
  if not @legs.has(leg) { fail Refusal.no_such_leg }

  if @legs.at(leg).crew is :assigned(place) { @break_at(place) }
  while @cabins.members_of(leg).last() is some(seat) {
    if @seats.at(seat).rider is some(place) { @break_at(place) }
    _ = @cabins.remove_member(seat)
    _ = @seats.remove(seat)
  }

  _ = @legs.remove(leg)
}

// Repairs a broken pairing by adding bookings after the break, which have to make it legal.
pub fn Roster.complete(edit self, pairing: Id<Pairing>, bookings: [Booking]) {
  if not @is_broken(pairing) { fail Refusal.not_broken }

  added = bookings.map(booking => @free_segment(booking))
  for segment in added {
    leg = @legs.at(segment.leg)
    if segment.seat is none and leg.crew is :elsewhere { fail Refusal.leg_taken(leg.name) }
    if segment.seat is not none and leg.crew is :stranded(_) { fail Refusal.no_crew(leg.name) }
  }

  broken = @pairings.at(pairing)
  flights = flights_of(broken.segments + added)
  if @rules.find_fault(broken.base, flights) is some(fault) { fail Refusal.illegal(fault) }

  for segment in added { @push_segment(pairing, segment) }
  @pairings.at(pairing).status = :repaired
}

// Takes this segment and all later ones from a pairing, since its crew can't get to them.
fn Roster.break_at(edit self, place: Place) {
  @pairings.at(place.pairing).status = :broken
  while @pairings.at(place.pairing).segments.size > place.position { @pop_segment(place.pairing) }
}

// Returns the segment that a booking would add, or fails if some pairing already has it.
fn Roster.free_segment(self, booking: Booking) -> Segment {
  match booking {
    :fly(id) => {
      leg = @legs.get(id) else fail Refusal.no_such_leg
      if leg.crew is :assigned(_) { fail Refusal.leg_taken(leg.name) }
      Segment { leg: id, seat: none, flight: leg.flight }
    }
    :ride(id) => {
      leg_id = @cabins.owner_of(id) else fail Refusal.no_such_seat
      leg = @legs.at(leg_id)
      seat = @seats.at(id)
      if seat.rider is not none { fail Refusal.seat_taken(leg.name, seat.name) }
      Segment { leg: leg_id, seat: id, flight: leg.flight }
    }
  }
}

fn Roster.push_segment(edit self, pairing: Id<Pairing>, segment: Segment) {
  place = Place { pairing, position: @pairings.at(pairing).segments.size }
  if segment.seat is some(seat) {
    @seats.at(seat).rider = place
  } else {
    @legs.at(segment.leg).crew = :assigned(place)
  }

  @pairings.at(pairing).segments.push(segment)
}

fn Roster.pop_segment(edit self, pairing: Id<Pairing>) {
  segment = @pairings.at(pairing).segments.pop() else panic("the pairing has a segment")
  if segment.seat is some(seat) {
    @seats.at(seat).rider = none
  } else {
    @legs.at(segment.leg).crew = :stranded(pairing)
  }
}

pub fn flights_of(segments: [Segment]) -> List<Flight> { segments.map(segment => segment.flight) }
