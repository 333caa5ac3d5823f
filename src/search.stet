// Finds the best repairs of a broken pairing.
//
// The search keeps a queue of the routes that the crew could take from the break, each ranked by
// its best way home. It only goes on from a route once it has seen that this way closes no circle
// of deadheads. So the repairs come out best first, and no route is followed in vain.
import idmap { Id }
import ./duty { Minutes, Period, Rules }
import ./outlook { Cost, Outlook, Rank, Way, duty_cost, full_view }
import ./repairs { Repair, Step }
import ./roster { Leg, Pairing, Roster, Seat, flights_of }
import ./routes { Link, duty_so_far, legs_of }

// A way for the crew to get from the break to some airport.
data Route {
  last: Link<Size>?,  // This has a position in the outlook, or is none for the route with no legs.
  duty: Period?,      // This is the latest duty period, or none if the crew hasn't set out yet.
  cost: Cost,
}

// A route to go on from, or to offer as it is. No repair that comes of it beats `at_best`.
data Lead { at_best: Rank, route: Size, ahead: Ahead? }

// The best way home from a route's last leg, in one view of the outlook. A finished route has none.
data Ahead { view: Size, way: Way }

// Of leads that tie, the newest comes first, so that one route is followed all the way home.
fn comes_first(a: Lead, b: Lead) -> Bool { (a.at_best, b.route) < (b.at_best, a.route) }

type Search {
  roster: read Roster,
  id: Id<Pairing>,
  pairing: read Pairing,
  outlook: Outlook,
  count: Int,  // how many repairs may be asked for, including the rejected ones
  routes: List<Route>,
  ending_with: Map<Size, List<Size>> = Map(),  // the routes that end with each leg
  leads: Heap<Lead> = Heap(),
}

// Returns up to `count` repairs that aren't among the rejected ones, best first.
pub fn best_repairs(
  roster: Roster,
  id: Id<Pairing>,
  count: Size,
  rejected: [Repair],
  is_available: readonly fn(Leg, Seat) -> Bool,
) -> List<Repair> {
  require roster.is_broken(id)
  claim result.size <= count
  claim every repair in result { repair.pairing == id and not rejected.has(repair) }

  var search = Search.new(roster, id, count + rejected.size, is_available)
  var found = List<Repair>()
  while found.size < count and search.next_finished() is some(route) {
    repair = search.repair(route)
    if not rejected.has(repair) { found.push(repair) }
  }

  found
}

fn Search.new(
  roster: Roster,
  id: Id<Pairing>,
  count: Int,
  is_available: readonly fn(Leg, Seat) -> Bool,
) -> Search {
  pairing = roster.pairings.at(id)
  first = first_route(pairing, roster.rules)
  outlook = Outlook.new(roster, id, first.ready_at(pairing, roster.rules), is_available)
  var search = Search { roster, id, pairing, outlook, count, routes: [first] }
  search.go_on_from(0, full_view)
  search
}

fn first_route(pairing: Pairing, rules: Rules) -> Route {
  periods = rules.duty_periods(flights_of(pairing.segments))
  added_duty = periods.sum(period => duty_cost(pairing, period.start, period.end).added_duty)
  Route { last: none, duty: periods.last(), cost: Cost { added_duty } }
}

// Returns the time from which the crew can take its next flight.
fn Route.ready_at(self, pairing: Pairing, rules: Rules) -> Int {
  duty = @duty else return pairing.planned_duty[0].start  // It isn't called in early.
  duty.end + rules.min_connection
}

// Returns the next best route that ends at the base.
fn Search.next_finished(edit self) -> Size? {
  while @leads.pop(comes_first) is some(lead) {
    Ahead { view, way } = lead.ahead else return lead.route
    if @outlook.first_ride_to(@ridden_from(lead.route), way) is some(airport) {
      narrower = @outlook.avoiding(view, airport)
      again = @lead(@routes[lead.route], lead.route, narrower) else continue
      @leads.push(again, comes_first)
    } else {
      @go_on_from(lead.route, view)
    }
  }

  none
}

// Queues each thing that the crew could do at the end of a route.
fn Search.go_on_from(edit self, at: Size, view: Size) {
  route = @routes[at]
  airport = if route.last is some(link) { @outlook.legs[link.leg].to } else { @outlook.start }
  if airport == @outlook.base and route.duty is some(duty) {
    at_best = Rank { cost: route.cost, home_at: duty.end }
    @leads.push(Lead { at_best, route: at, ahead: none }, comes_first)
  }

  ready_at = route.ready_at(@pairing, @roster.rules)
  visited = @ridden_from(at) + [airport]
  departures = copy @outlook.departures_from(airport)
  for position in reverse departures {
    leg = @outlook.legs[position]
    if leg.departs < ready_at { break }
    if leg.step.is_deadhead and visited.has(leg.to) { continue }

    next = @extended(at, position)
    (next_view, barred) = if leg.step.is_deadhead { (view, visited[..]) } else { (full_view, []) }
    lead = @lead(next, @routes.size, next_view) else continue
    if @is_outdone(next, position, barred) { continue }

    @routes.push(next)
    @ending_with.get_or_insert(position, []).push(lead.route)
    @leads.push(lead, comes_first)
  }
}

// Ranks the route at this position by its best way home in a view, if it has one.
fn Search.lead(self, route: Route, at: Size, view: Size) -> Lead? {
  link = route.last else panic("the first route is never queued")
  way = try @outlook.best_way(view, link.leg, route.duty_start())
  Lead { at_best: way.onward.plus(route.cost), route: at, ahead: Ahead { view, way } }
}

// Returns a route with one more leg, which may take it over the duty limit.
fn Search.extended(self, previous: Size, position: Size) -> Route {
  route = @routes[previous]
  leg = @outlook.legs[position]
  so_far = duty_so_far(@roster.rules, route.duty, leg.departs)
  wait = if so_far.end < leg.departs {
    duty_cost(@pairing, so_far.end, leg.departs)
  } else {
    Cost {}
  }

  Route {
    last: Link { leg: position, previous },
    duty: Period { start: so_far.start, end: leg.arrives },
    cost: route.cost.plus(leg.cost).plus(wait),
  }
}

// Returns the airports that the deadheads at the end of a route leave from. The crew can't ride
// back to one of them until it has flown a leg.
fn Search.ridden_from(self, at: Size) -> List<Size> {
  var airports = List<Size>(), last = @routes[at].last
  while last is some(link) and @outlook.legs[link.leg].step.is_deadhead {
    airports.push(@outlook.legs[link.leg].from)
    last = @routes[link.previous].last
  }

  airports
}

// True if so many other routes with the same last leg are as good, and can go on in every way that
// this one can, that none of its repairs will be asked for. `barred` is where it can't ride to.
fn Search.is_outdone(self, route: Route, leg: Size, barred: [Size]) -> Bool {
  others = @ending_with.get(leg) else []
  others.size >= @count
    and others.count(other => {
      @routes[other].is_as_good_as(route)
        and @ridden_from(other).all(airport => barred.has(airport))
    }) >= @count
}

fn Route.is_as_good_as(self, other: Route) -> Bool {
  @cost <= other.cost and @duty_start() >= other.duty_start()
}

fn Route.duty_start(self) -> Minutes { @duty?.start else panic("a route with a leg has begun") }

fn Search.steps_of(self, route: Size) -> List<Step> {
  legs_of(route, at => @routes[at].last).map(leg => @outlook.legs[leg].step)
}

fn Search.repair(self, last: Size) -> Repair {
  steps = @steps_of(last)
  Cost { added_duty, deadheads, .. } = @routes[last].cost
  Repair { pairing: @id, kept: @pairing.segments.size, steps, added_duty, deadheads }
}
