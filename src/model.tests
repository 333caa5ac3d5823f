// A slow and plain model of the library, for the *_model.tests files to compare it with. It tries
// every sequence of legs, and counts duty a minute at a time. It calls none of the library's rules.
import idmap { Id }
import ./duty { Flight, Rules }
import ./repairs { Repair, Step }
import ./roster { Leg, Pairing, Roster, Seat, Segment }

// Returns each minute that a crew is on duty, or none if it can't fly these flights in turn.
pub fn duty_minutes(rules: Rules, base: Text, flights: [Flight]) -> List<Int>? {
  var minutes = List<Int>(), since_rest = 0
  for at, flight in flights {
    var start: Int = flight.departs
    if at == 0 {
      if flight.from != base { return none }
    } else {
      gap = flight.departs - flights[at - 1].arrives
      if flight.from != flights[at - 1].to or gap < rules.min_connection { return none }
      if gap < rules.min_rest { start -= gap } else { since_rest = 0 }
    }

    for minute in start..flight.arrives {
      minutes.push(minute)
      since_rest += 1
    }

    if since_rest > rules.max_duty { return none }
  }

  minutes
}

// What the model remembers of a pairing: its minutes of duty, and the legs that it was first to
// fly.
pub data Plan { minutes: List<Int>, legs: List<Id<Leg>> = [] }

// Returns the plan of each pairing of a day with no cancellations.
pub fn plans(roster: Roster) -> Map<Id<Pairing>, Plan> {
  Map.of(roster.pairings.by_id.ids(), id => {
    pairing = roster.pairings.at(id)
    minutes =
      duty_minutes(roster.rules, pairing.base, flights(roster, pairing)) else panic("illegal")
    legs = pairing.segments.filter(segment => segment.seat is none).map(segment => segment.leg)
    (id, Plan { minutes, legs })
  })
}

// A leg with no crew is the own leg of its first pairing, and of the crew that lost it last.
pub fn is_own(roster: Roster, id: Id<Pairing>, planned: Plan, leg: Id<Leg>) -> Bool {
  roster.legs.get(leg)?.crew is some(:stranded(last)) and (last == id or planned.legs.has(leg))
}

// The pairing was to be home when its last minute of duty ended.
fn is_in_time(rules: Rules, pairing: Pairing, planned: Plan, home: Flight) -> Bool {
  if pairing.window is some(window) { return home.arrives <= window.until }
  limit = rules.max_late else return true
  home.arrives <= planned.minutes[planned.minutes.size - 1] + 1 + limit
}

fn flights(roster: Roster, pairing: Pairing) -> List<Flight> {
  pairing.segments.map(segment => roster.legs.at(segment.leg).flight)
}

// A repair or a trip, and what it's ranked by. Lower is better.
pub data Way { offer: Repair, rank: (Int, Int, Int, Int) }

// Returns every repair of a broken pairing, best first. Its rank is its added duty, its deadheads,
// the pairing's own legs (negated) and the time it's home. `full` names legs on which the lookup
// allows no seat.
pub fn all_repairs(roster: Roster, id: Id<Pairing>, planned: Plan, full: [Text] = []) -> List<Way> {
  repairs_after([], roster, id, planned, free_steps(roster, full)).sorted_by(way => way.rank)
}

// Returns every repair that begins with these steps.
fn repairs_after(
  steps: List<Step>,
  roster: Roster,
  id: Id<Pairing>,
  planned: Plan,
  free: [Step],
) -> List<Way> {
  pairing = roster.pairings.at(id)
  trip = flights(roster, pairing) + steps.map(step => roster.legs.at(step.leg).flight)
  minutes = duty_minutes(roster.rules, pairing.base, trip) else return []
  if ends_in_circle(roster, steps) { return [] }
  if trip.first() is some(first)
      and pairing.segments.is_empty()
      and first.departs < planned.minutes[0] {
    return []
  }

  var ways = List<Way>()
  if trip.last() is some(last)
      and last.to == pairing.base
      and is_in_time(roster.rules, pairing, planned, last) {
    added_duty = minutes.count(minute => not planned.minutes.has(minute))
    deadheads = steps.count(step => step.is_deadhead)
    own = steps.count(step => is_own(roster, id, planned, step.leg))
    offer = Repair { pairing: id, kept: pairing.segments.size, steps, added_duty, deadheads }
    ways.push(Way { offer, rank: (added_duty, deadheads, -own, last.arrives) })
  }

  for step in free {
    ways.append(repairs_after(steps + [step], roster, id, planned, free))
  }

  ways
}

// Returns every trip of a reserve that flies any `wanted` leg, best first. Its rank is the legs
// that it flies (negated), its deadheads, its minutes on duty and the time it's home.
pub fn all_trips(
  roster: Roster,
  id: Id<Pairing>,
  wanted: Id<Leg>? = none,
  full: [Text] = [],
) -> List<Way> {
  ways = trips_after([], roster, id, free_steps(roster, full)).sorted_by(way => way.rank)
  leg = wanted else return ways
  ways.filter(way => way.offer.steps.has(Step { leg, is_deadhead: false }))
}

// Returns every trip that begins with these steps.
fn trips_after(steps: List<Step>, roster: Roster, id: Id<Pairing>, free: [Step]) -> List<Way> {
  reserve = roster.pairings.at(id)
  window = reserve.window else panic("it's a reserve")
  trip = steps.map(step => roster.legs.at(step.leg).flight)
  minutes = duty_minutes(roster.rules, reserve.base, trip) else return []
  if ends_in_circle(roster, steps) { return [] }
  if minutes.any(minute => minute < window.from or minute >= window.until) { return [] }

  var ways = List<Way>()
  deadheads = steps.count(step => step.is_deadhead)
  flown = steps.size - deadheads
  if trip.last() is some(last) and last.to == reserve.base and flown > 0 {
    offer = Repair { pairing: id, kept: 0, steps, added_duty: minutes.size, deadheads }
    ways.push(Way { offer, rank: (-flown, deadheads, minutes.size, last.arrives) })
  }

  for step in free { ways.append(trips_after(steps + [step], roster, id, free)) }
  ways
}

// A crew can fly any leg that has no crew, and ride on any other that has a seat for it.
fn free_steps(roster: Roster, full: [Text]) -> List<Step> {
  roster.legs.by_id.ids().filter_map(leg => {
    if roster.legs.at(leg).crew is :stranded(_) { return Step { leg, is_deadhead: false } }
    seats = roster.cabins.members_of(leg).map(seat => roster.seats.at(seat))
    if full.has(roster.legs.at(leg).name) { return none }
    if not seats.any(seat => seat.rider is none and seat.name != "sold") { return none }
    Step { leg, is_deadhead: true }
  })
}

// True if the deadheads in a row at the end of these steps come back to an airport.
fn ends_in_circle(roster: Roster, steps: [Step]) -> Bool {
  last = steps.last() else return false
  for step in reverse steps {
    if not step.is_deadhead { break }
    if roster.legs.at(step.leg).flight.from == roster.legs.at(last.leg).flight.to { return true }
  }

  false
}

// Returns the pairings as the cancellations should leave them. It goes through all of their flights
// in order of departure, and a crew takes each one until one is cancelled or has nobody to fly it.
pub fn pairings_after(roster: Roster, cancelled: [Id<Leg>]) -> List<Pairing> {
  planned = roster.pairings.by_id.values
  var pairings = planned.map(pairing => Pairing { ..pairing, segments: [] })
  var flights = List<(Size, Size, Segment)>()
  for number, pairing in planned {
    for position, segment in pairing.segments { flights.push((number, position, segment)) }
  }

  // A leg's own crew comes before its riders.
  flights.sort_by(((_, _, segment)) => (segment.flight.departs, segment.seat is not none))
  var grounded = Set.of(cancelled)
  for (number, position, segment) in flights {
    edit pairing = pairings[number]
    if pairing.segments.size == position and not grounded.has(segment.leg) {
      pairing.segments.push(segment)
    } else {
      is_unused_reserve = pairing.window is not none and pairing.segments.is_empty()
      pairing.status = if is_unused_reserve { :on_call } else { :broken }
      if segment.seat is none { grounded.add(segment.leg) }
    }
  }

  pairings
}

// Expects the roster to keep the rules of a legal trip, and to share no leg or seat.
pub fn expect_rules_hold(roster: Roster) {
  var flown = List<Id<Leg>>(), ridden = List<Id<Seat>>()
  for pairing in roster.pairings.by_id.values {
    for segment in pairing.segments {
      expect roster.legs.has(segment.leg)
      if segment.seat is some(seat) {
        expect roster.cabins.owner_of(seat) == segment.leg and not ridden.has(seat)
        expect roster.legs.at(segment.leg).crew is not :stranded(_)
        ridden.push(seat)
      } else {
        expect not flown.has(segment.leg)
        flown.push(segment.leg)
      }
    }

    trip = flights(roster, pairing)
    expect duty_minutes(roster.rules, pairing.base, trip) is not none
    if pairing.status is not (:broken | :on_call) { expect trip.last()?.to == pairing.base }
    expect (pairing.status == :on_call) == (pairing.window is not none and trip.is_empty())
    if pairing.window is some(window) {
      expect trip.all(flight => window.from <= flight.departs and flight.arrives <= window.until)
    }
  }

  expect roster.legs.by_id.values.count(leg => leg.crew is :assigned(_)) == flown.size
  expect roster.seats.values.count(seat => seat.rider is not none) == ridden.size
}

// Expects the offers to be exactly the best `count` of the model's ways that aren't rejected, each
// rightly costed and there just once. Ways that tie may come in any order.
pub fn expect_best_offers(offers: [Repair], count: Size, rejected: [Repair], ways: [Way]) {
  left = ways.filter(way => not rejected.has(way.offer))
  rank_of = Map.of(left, way => (way.offer, way.rank))
  expect offers.all(offer => rank_of.has(offer)) and Set.of(offers).size == offers.size
  expect offers.map(offer => rank_of[offer]) == left.first_items(count).map(way => way.rank)
}
