// Finds the best repairs of a broken pairing.
//
// The search goes through the legs in order of departure, and keeps at each airport the routes by
// which the crew could have got there. It tries each of those on each leg that leaves.
import idmap { Id }
import ./duty { Flight, Minutes, Period, Rules }
import ./repairs { Repair, Step, open_seat }
import ./roster { Leg, Pairing, Roster, Seat, flights_of }

// A way for the crew to get from the break to some airport.
data Route {
  last: Link?,    // This is none for the route that stays at the break.
  duty: Period?,  // This is the latest duty period, or none if the crew hasn't set out yet.
  added_duty: Int,
  deadheads: Size,
  own_legs: Size,     // how many of the pairing's own stranded legs it flies
  has_purpose: Bool,  // This is false if the whole trip so far is new deadheads.
}

// A route's last step, and the position in `Search.routes` of the route that leads to it.
data Link { step: Step, previous: Size }

type Search {
  roster: read Roster,
  id: Id<Pairing>,
  pairing: read Pairing,
  width: Int,  // how many repairs to find
  routes: List<Route> = [],
  waiting: Map<Text, List<Size>> = Map(),  // the routes that end at each airport
  finished: List<Size> = [],               // the best routes that end at the base, in order
}

// Returns up to `count` repairs that aren't among the rejected ones, best first.
pub fn best_repairs(
  roster: Roster,
  id: Id<Pairing>,
  count: Size,
  rejected: [Repair],
  is_available: readonly fn(Leg, Seat) -> Bool,
) -> List<Repair> {
  require roster.is_broken(id)
  claim result.size <= count
  claim every repair in result { repair.pairing == id and not rejected.has(repair) }

  pairing = roster.pairings.at(id)
  var search = Search { roster, id, pairing, width: count + rejected.size }
  search.add(pairing.location(), search.first_route())

  var legs = roster.legs.by_id.ids()
  legs.sort_by_int(leg => roster.legs.at(leg).flight.departs)
  for leg in legs {
    step = Step { leg, is_deadhead: roster.legs.at(leg).crew is not :stranded(_) }
    routes = search.routes_onto(step)
    if routes.is_empty() { continue }
    if step.is_deadhead and open_seat(roster, leg, is_available) is none { continue }
    for route in without_outdone(routes, search.width) {
      search.add(roster.legs.at(leg).flight.to, route)
    }
  }

  var found = List<Repair>()
  for at in search.finished {
    repair = search.repair(at)
    if not rejected.has(repair) { found.push(repair) }
  }

  found.truncate(count)
  found
}

// Lower is better. Of two that cost the same, it's better to keep more of the pairing's own flying.
fn Route.rank(self) -> (Int, Int, Int) { (@added_duty, @deadheads, -@own_legs) }

fn Search.first_route(self) -> Route {
  periods = @roster.rules.duty_periods(flights_of(@pairing.segments))
  Route {
    last: none,
    duty: periods.last(),
    added_duty: periods.sum(period => minutes_outside(period, @pairing.planned_duty)),
    deadheads: 0,
    own_legs: 0,
    has_purpose: not periods.is_empty(),
  }
}

// Returns how much of a period isn't in any of the planned ones, which don't overlap each other.
fn minutes_outside(period: Period, planned: [Period]) -> Int {
  inside = planned.sum(other => max(min(period.end, other.end) - max(period.start, other.start), 0))
  period.end - period.start - inside
}

fn Search.add(edit self, airport: Str, route: Route) {
  at = @routes.size
  @routes.push(route)
  @waiting.get_or_insert(airport, []).push(at)

  if airport == @pairing.base and route.has_purpose {
    @finished.push(at)
    @finished.sort_by(each => (@routes[each].rank(), @routes[each].duty?.end else 0))
    @finished.truncate(@width)
  }
}

// Returns the routes that end with this step, and could still lead to one of the best repairs.
fn Search.routes_onto(self, step: Step) -> List<Route> {
  flight = @roster.legs.at(step.leg).flight
  waiting = @waiting.get(flight.from) else return []
  if step.is_deadhead and flight.to == flight.from { return [] }  // It's a circle by itself.

  waiting.filter_map(previous => {
    route = try @extended(previous, step)
    if @is_too_costly(route) { return none }
    if step.is_deadhead and @has_ridden_from(previous, flight.to) { return none }
    route
  })
}

// Returns a route with one more step, or none if the rules don't allow that.
fn Search.extended(self, previous: Size, step: Step) -> Route? {
  route = @routes[previous]
  leg = @roster.legs.at(step.leg)
  duty = try @duty_after(route.duty, leg.flight)

  // Unless the crew has rested, the wait for this leg is duty too.
  start = max(duty.start, route.duty?.end else duty.start)
  Route {
    last: Link { step, previous },
    duty,
    added_duty: route.added_duty
      + minutes_outside(Period { start, end: duty.end }, @pairing.planned_duty),
    deadheads: route.deadheads + Int(step.is_deadhead),
    own_legs: route.own_legs + Int(leg.crew == :stranded(@id)),
    has_purpose: route.has_purpose or not step.is_deadhead,
  }
}

// Returns the duty period that ends with this flight, or none if the crew can't take it.
fn Search.duty_after(self, before: Period?, flight: Flight) -> Period? {
  rules = @roster.rules
  var start = flight.departs
  if before is some(duty) {
    if not rules.can_connect(duty.end, flight.departs) { return none }
    if not rules.is_rest(duty.end, flight.departs) { start = duty.start }
  } else if flight.departs < @pairing.planned_duty[0].start {
    return none  // The crew isn't at the airport yet.
  }

  if flight.arrives - start > rules.max_duty { return none }
  Period { start, end: flight.arrives }
}

// More steps never lower a route's added duty or its deadheads, though they may win it a tie.
fn Search.is_too_costly(self, route: Route) -> Bool {
  if @finished.size < @width { return false }
  worst = @routes[@finished.last() else return true]
  (route.added_duty, route.deadheads) > (worst.added_duty, worst.deadheads)
}

// True if the deadheads at the end of a route include one from this airport. Another deadhead to
// there would only close a circle.
fn Search.has_ridden_from(self, route: Size, airport: Str) -> Bool {
  var at = route
  while @routes[at].last is some(link) and link.step.is_deadhead {
    if @roster.legs.at(link.step.leg).flight.from == airport { return true }
    at = link.previous
  }

  false
}

// Of routes that end with the same leg, drops each that `width` others outdo. This is what keeps
// the number of routes from growing exponentially. It never loses the best repair. It can lose a
// lower one, if the better routes would have to go in a circle to follow it, but then one of them
// has a shortcut.
fn without_outdone(take routes: List<Route>, width: Int) -> List<Route> {
  routes.sort_by(route => (route.rank(), -route.duty_start()))
  var kept = List<Route>()
  for route in routes {
    if kept.count(better => better.can_go_as_far_as(route)) < width { kept.push(route) }
  }

  kept
}

fn Route.duty_start(self) -> Minutes { @duty?.start else panic("a route with a leg has begun") }

fn Route.can_go_as_far_as(self, other: Route) -> Bool {
  @duty_start() >= other.duty_start() and (@has_purpose or not other.has_purpose)
}

fn Search.repair(self, last: Size) -> Repair {
  var steps = List<Step>(), at = last
  while @routes[at].last is some(link) {
    steps.push(link.step)
    at = link.previous
  }

  steps.reverse()
  Route { added_duty, deadheads, .. } = @routes[last]
  Repair { pairing: @id, kept: @pairing.segments.size, steps, added_duty, deadheads }
}
