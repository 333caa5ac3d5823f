// The best that a broken pairing's crew can hope for, after each leg that's open to it.
//
// One pass through the legs, latest first, works that out. It leaves aside how long a duty period
// has lasted, and any circle of deadheads but one back to the break. So the crew may do worse than
// its outlook, but never better.
import idmap { Id }
import ./duty { Flight, Minutes, Period, Rules }
import ./repairs { Step, open_seat }
import ./roster { Leg, Pairing, Roster, Seat }

// What some steps cost. Lower is better, field by field.
pub data Cost {
  added_duty: Int = 0,
  deadheads: Int = 0,
  own_legs_credit: Int = 0,  // -1 for each of the pairing's own stranded legs that's flown
}

pub Cost is Ordered

pub fn Cost.plus(self, other: Cost) -> Cost {
  Cost {
    added_duty: @added_duty + other.added_duty,
    deadheads: @deadheads + other.deadheads,
    own_legs_credit: @own_legs_credit + other.own_legs_credit,
  }
}

// Returns the cost of being on duty for this time. What the pairing had planned is free.
pub fn duty_cost(pairing: Pairing, start: Minutes, end: Minutes) -> Cost {
  planned =
    pairing.planned_duty.sum(period => max(min(end, period.end) - max(start, period.start), 0))
  Cost { added_duty: end - start - planned }
}

// What a way home is ranked by. Lower is better, field by field.
pub data Rank { cost: Cost, home_at: Minutes }

pub Rank is Ordered

pub fn Rank.plus(self, cost: Cost) -> Rank { Rank { cost: @cost.plus(cost), home_at: @home_at } }

// A leg that's open to the crew, and the best that could follow it.
pub data Departure {
  step: Step,
  departs: Minutes,
  cost: Cost,                    // of the flight alone
  onward: Rank,                  // if the crew has flown some leg since the break
  onward_if_only_ridden: Rank?,  // if it hasn't, and so mustn't ride back to the break
}

// Returns each airport's departures after which the crew might get home, latest first.
pub fn departures(
  roster: Roster,
  id: Id<Pairing>,
  earliest: Int,
  is_available: readonly fn(Leg, Seat) -> Bool,
) -> Map<Text, List<Departure>> {
  pairing = roster.pairings.at(id)
  steps = open_steps(roster, pairing, earliest, is_available)

  var airports = Map<Text, Airport>()
  no_departures = Airport {}
  for step in reverse steps {
    flight = roster.legs.at(step.leg).flight
    there = airports.get(flight.to) else no_departures
    onward = there.ways.best_after(flight, pairing, roster.rules) else continue
    onward_if_only_ridden: Rank? = if not step.is_deadhead {
      onward
    } else if flight.to == pairing.location() {
      none
    } else {
      there.ways_if_only_ridden.best_after(flight, pairing, roster.rules)
    }

    cost = Cost {
      ..duty_cost(pairing, flight.departs, flight.arrives),
      deadheads: Int(step.is_deadhead),
      own_legs_credit: -Int(roster.is_own_leg(id, step.leg)),
    }

    departure = Departure { step, departs: flight.departs, cost, onward, onward_if_only_ridden }
    airports.get_or_insert(flight.from, Airport {}).add(departure, pairing)
  }

  Map.of_pairs(airports.map((name, airport) => (name, airport.departures)))
}

// Returns a step on each leg that's stranded or has a seat, unless it's too early, late or long.
// They're in order of departure.
pub fn open_steps(
  roster: Roster,
  pairing: Pairing,
  earliest: Int,
  is_available: readonly fn(Leg, Seat) -> Bool,
) -> List<Step> {
  legs = roster.legs_where(leg => {
    flight = roster.legs.at(leg).flight
    flight.departs >= earliest
      and is_in_time(pairing, roster.rules, flight)
      and flight.arrives - flight.departs <= roster.rules.max_duty
  })

  legs.filter_map(leg => {
    is_deadhead = roster.legs.at(leg).crew is not :stranded(_)
    if is_deadhead and open_seat(roster, leg, is_available) is none { return none }
    Step { leg, is_deadhead }
  })
}

fn is_in_time(pairing: Pairing, rules: Rules, flight: Flight) -> Bool {
  if pairing.window is some(window) { return window.covers(flight) }
  not rules.is_too_late(pairing.planned_arrival, flight.arrives)
}

// What's known of an airport from the legs so far, which are the later ones.
type Airport {
  departures: List<Departure> = [],
  ways: Ways = Ways {},
  ways_if_only_ridden: Ways = Ways {},
}

fn Airport.add(edit self, departure: Departure, pairing: Pairing) {
  Departure { departs, cost, onward, onward_if_only_ridden, .. } = departure
  @departures.push(departure)
  wait = duty_cost(pairing, 0, departs)
  @ways.add(departs, onward.plus(cost), wait)
  if onward_if_only_ridden is some(rank) {
    @ways_if_only_ridden.add(departs, rank.plus(cost), wait)
  }
}

// The ways home from an airport. For a crew that hasn't rested, each one's cost includes a wait on
// duty from minute 0, so that their order doesn't depend on when the crew lands.
type Ways { if_rested: Shortlist = Shortlist {}, if_on_duty: Shortlist = Shortlist {} }

fn Ways.add(edit self, departs: Minutes, rank: Rank, wait: Cost) {
  @if_rested.add(departs, rank)
  @if_on_duty.add(departs, rank.plus(wait))
}

// Returns the best that could follow a flight to this airport, or none if there's no way home.
fn Ways.best_after(self, flight: Flight, pairing: Pairing, rules: Rules) -> Rank? {
  var best = @if_rested.best_from(flight.arrives + max(rules.min_rest, rules.min_connection))
  if @if_on_duty.best_from(flight.arrives + rules.min_connection) is some(from_zero) {
    on_duty = from_zero.plus(Cost { added_duty: -duty_cost(pairing, 0, flight.arrives).added_duty })
    best = min(on_duty, best else on_duty)
  }

  if flight.to != pairing.base { return best }
  home = Rank { cost: Cost {}, home_at: flight.arrives }
  min(home, best else home)
}

// Ways home and when they leave, latest first. Each is better than all those that leave later.
type Shortlist { entries: List<(Minutes, Rank)> = [] }

fn Shortlist.add(edit self, departs: Minutes, rank: Rank) {
  if @entries.last() is some((_, later)) and later <= rank { return }
  @entries.push((departs, rank))
}

// Returns the best way that leaves at this time or later.
fn Shortlist.best_from(self, time: Int) -> Rank? {
  @entries[..@entries.partition_point(((departs, _)) => departs >= time)].last()?.1
}
