// What the search for repairs and the search for trips share. Each builds routes a leg at a time,
// and keeps them in a list, where a route refers to the one that it goes on from.
import ./duty { Minutes, Period, Rules }
import ./repairs { Step, available_seat }
import ./roster { Leg, Pairing, Roster, Seat }

// Returns a step on each leg that's stranded or has a seat, unless it's too early, late or long.
// They're in order of departure.
pub fn usable_steps(
  roster: Roster,
  pairing: Pairing,
  earliest: Int,
  is_available: readonly fn(Leg, Seat) -> Bool,
) -> List<Step> {
  legs = roster.legs_where((_, leg) => {
    flight = leg.flight
    flight.departs >= earliest
      and pairing.has_time_for(roster.rules, flight)
      and flight.arrives - flight.departs <= roster.rules.max_duty
  })

  legs.filter_map(leg => {
    is_deadhead = roster.legs.at(leg).crew is not :stranded(_)
    if is_deadhead and available_seat(roster, leg, is_available) is none { return none }
    Step { leg, is_deadhead }
  })
}

// A route's last leg, and the position of the route that leads to it. Each search has its own way
// to name a leg.
pub data Link<LegName> { leg: LegName, previous: Size }

// Returns the legs of the route at this position, first to last. `link_of` returns none for the
// route that has no legs.
pub fn legs_of<LegName: Plain>(route: Size, link_of: fn(Size) -> Link<LegName>?) -> List<LegName> {
  var legs = List<LegName>(), at = route
  while link_of(at) is some(link) {
    legs.push(link.leg)
    at = link.previous
  }

  legs.reverse()
  legs
}

// Returns the duty period that a leg adds to, as it was before the wait for that leg. Unless the
// crew has rested, that's its latest one, and the wait is duty too. Otherwise it's a new and empty
// one, which begins as the leg departs.
pub fn duty_so_far(rules: Rules, latest: Period?, departs: Minutes) -> Period {
  if latest is some(period) and not rules.is_rest(period.end, departs) { return period }
  Period { start: departs, end: departs }
}

// Returns the shortest gap after which a crew has rested, and can make its connection too.
pub fn shortest_rest(rules: Rules) -> Minutes { max(rules.min_rest, rules.min_connection) }
