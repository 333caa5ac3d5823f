// Finds the best repairs of a broken pairing.
//
// The search keeps a queue of the routes that the crew could take from the break. It always goes on
// with the one that has the best outlook, so the repairs come out best first, and few other routes
// are ever followed.
import idmap { Id }
import ./duty { Minutes, Period, Rules }
import ./outlook { Cost, OpenLeg, Outlook, Rank, duty_cost, open_view }
import ./repairs { Repair, Step }
import ./roster { Leg, Pairing, Roster, Seat, flights_of }

// A way for the crew to get from the break to some airport.
data Route {
  last: Link?,    // This is none for the route that stays at the break.
  duty: Period?,  // This is the latest duty period, or none if the crew hasn't set out yet.
  cost: Cost,
  has_flown: Bool,  // This is false if every step since the break is a deadhead.

  // A fork is the first route, or one that a rejected repair begins with. This is the position of
  // the last fork on the way here, unless the crew has flown a leg since.
  fork: Size?,
}

// A route's last leg, and the position in `Search.routes` of the route that leads to it.
data Link { leg: OpenLeg, previous: Size }

// A route to go on from, or to offer as it is. No repair that comes of it beats `at_best`.
data Lead { at_best: Rank, route: Size, is_finished: Bool }

// Of leads that tie, the newest comes first, so that one route is followed all the way home.
fn comes_first(a: Lead, b: Lead) -> Bool { (a.at_best, b.route) < (b.at_best, a.route) }

type Search {
  roster: read Roster,
  id: Id<Pairing>,
  pairing: read Pairing,
  outlook: Outlook,
  // the view for a crew that hasn't flown, and so mustn't ride back to the break
  only_ridden: Size,
  count: Size,  // how many repairs to find
  rejected: [Repair],
  routes: List<Route>,
  ending_with: Map<Id<Leg>, List<Size>> = Map(),  // the routes that end with each leg
  leads: Heap<Lead> = Heap(),
}

// Returns up to `count` repairs that aren't among the rejected ones, best first.
pub fn best_repairs(
  roster: Roster,
  id: Id<Pairing>,
  count: Size,
  rejected: [Repair],
  is_available: readonly fn(Leg, Seat) -> Bool,
) -> List<Repair> {
  require roster.is_broken(id)
  claim result.size <= count
  claim every repair in result { repair.pairing == id and not rejected.has(repair) }

  var search = Search.new(roster, id, count, rejected, is_available)
  var found = List<Repair>()
  while found.size < count and search.next_finished() is some(route) {
    repair = search.repair(route)
    if not rejected.has(repair) { found.push(repair) }
  }

  found
}

fn Search.new(
  roster: Roster,
  id: Id<Pairing>,
  count: Size,
  rejected: [Repair],
  is_available: readonly fn(Leg, Seat) -> Bool,
) -> Search {
  pairing = roster.pairings.at(id)
  first = first_route(pairing, roster.rules)
  var outlook = Outlook.new(roster, id, first.ready_at(pairing, roster.rules), is_available)
  only_ridden = outlook.avoiding(open_view, outlook.start)
  var search = Search {
    roster,
    id,
    pairing,
    outlook,
    only_ridden,
    count,
    rejected,
    routes: [first],
  }

  search.go_on_from(0)
  search
}

fn first_route(pairing: Pairing, rules: Rules) -> Route {
  periods = rules.duty_periods(flights_of(pairing.segments))
  added_duty = periods.sum(period => duty_cost(pairing, period.start, period.end).added_duty)
  Route { last: none, duty: periods.last(), cost: Cost { added_duty }, has_flown: false, fork: 0 }
}

// Returns the time from which the crew can take its next flight.
fn Route.ready_at(self, pairing: Pairing, rules: Rules) -> Int {
  duty = @duty else return pairing.planned_duty[0].start  // It isn't called in early.
  duty.end + rules.min_connection
}

// Returns the next best route that ends at the base.
fn Search.next_finished(edit self) -> Size? {
  while @leads.pop(comes_first) is some(lead) {
    if lead.is_finished { return lead.route }
    @go_on_from(lead.route)
  }

  none
}

// Queues each thing that the crew could do at the end of a route.
fn Search.go_on_from(edit self, at: Size) {
  route = @routes[at]
  airport = @airport_after(route)
  if airport == @outlook.base and route.duty is some(duty) {
    at_best = Rank { cost: route.cost, home_at: duty.end }
    @leads.push(Lead { at_best, route: at, is_finished: true }, comes_first)
  }

  ready_at = route.ready_at(@pairing, @roster.rules)
  view = if route.has_flown { open_view } else { @only_ridden }
  departures = copy @outlook.departures_from(airport)
  for position in reverse departures {
    leg = @outlook.legs[position]
    if leg.departs < ready_at { break }
    next = @extended(at, leg)
    way = @outlook.best_way(view, position, next.duty_start()) else continue
    if @is_outdone(next, leg.step.leg) or @ends_in_circle(next) { continue }

    lead = Lead { at_best: way.onward.plus(next.cost), route: @routes.size, is_finished: false }
    @routes.push(next)
    @ending_with.get_or_insert(leg.step.leg, []).push(lead.route)
    @leads.push(lead, comes_first)
  }
}

fn Search.airport_after(self, route: Route) -> Size { route.last?.leg.to else @outlook.start }

// Returns a route with one more leg. The outlook has no way home for it if it's over the duty
// limit.
fn Search.extended(self, previous: Size, leg: OpenLeg) -> Route {
  route = @routes[previous]
  var start = leg.departs, cost = route.cost.plus(leg.cost)

  // Unless the crew has rested, the wait for this leg is duty too.
  if route.duty is some(duty) and not @roster.rules.is_rest(duty.end, leg.departs) {
    start = duty.start
    cost = cost.plus(duty_cost(@pairing, duty.end, leg.departs))
  }

  Route {
    last: Link { leg, previous },
    duty: Period { start, end: leg.arrives },
    cost,
    has_flown: route.has_flown or not leg.step.is_deadhead,
    fork: @fork_after(previous, leg.step),
  }
}

// Returns the `fork` of the route that's to be added next, which is this one with another step.
fn Search.fork_after(self, previous: Size, step: Step) -> Size? {
  fork = @routes[previous].fork
  if fork == previous {
    steps = @steps_of(previous) + [step]
    if @rejected.any(repair => repair.steps.first_items(steps.size) == steps) {
      return @routes.size
    }
  }

  if step.is_deadhead { fork } else { none }
}

// True if the deadheads at the end of a route include one from the airport where it ends.
fn Search.ends_in_circle(self, route: Route) -> Bool {
  airport = @airport_after(route)
  var last = route.last
  while last is some(link) and link.leg.step.is_deadhead {
    if link.leg.from == airport { return true }
    last = @routes[link.previous].last
  }

  false
}

// True if `count` other routes that end with this leg are as good. Dropping such a route is what
// keeps the number of routes from growing exponentially. It never loses the best repair that's
// left. It can lose a lower one, if the other routes would have to go in a circle to follow it, but
// then one of them has a shortcut.
fn Search.is_outdone(self, route: Route, leg: Id<Leg>) -> Bool {
  others = @ending_with.get(leg) else []
  others.count(other => @routes[other].is_as_good_as(route)) >= @count
}

// A shortcut from a fork may be a rejected repair, or no trip at all. So a route that could circle
// back to a fork only stands in for another that has ridden from the same one.
fn Route.is_as_good_as(self, other: Route) -> Bool {
  @cost <= other.cost
    and @duty_start() >= other.duty_start()
    and (@fork is none or @fork == other.fork)
}

fn Route.duty_start(self) -> Minutes { @duty?.start else panic("a route with a leg has begun") }

fn Search.steps_of(self, last: Size) -> List<Step> {
  var steps = List<Step>(), at = last
  while @routes[at].last is some(link) {
    steps.push(link.leg.step)
    at = link.previous
  }

  steps.reverse()
  steps
}

fn Search.repair(self, last: Size) -> Repair {
  steps = @steps_of(last)
  Cost { added_duty, deadheads, .. } = @routes[last].cost
  Repair { pairing: @id, kept: @pairing.segments.size, steps, added_duty, deadheads }
}
