// Finds the best trips for a reserve that's on call.
//
// A sweep goes through the legs once, earliest first, and keeps at each airport just the routes
// that no other is as good as. That gives the best trip. For the next, the other trips are divided
// into branches, and each of those is swept.
import idmap { Id }
import ./duty { Minutes, Period, Rules }
import ./repairs { Repair, Step }
import ./roster { Leg, Pairing, Roster, Seat }
import ./routes { Link, duty_so_far, legs_of, shortest_rest, usable_steps }

// What a route is ranked by. Lower is better, field by field.
data Cost {
  wanted_credit: Int = 0,  // -1 once it has flown the leg that the call is for
  legs_credit: Int = 0,    // -1 for each leg that it flies
  deadheads: Size = 0,
  duty: Int = 0,
}

Cost is Ordered

data Trip { cost: Cost, home_at: Minutes, steps: List<Step> }

// What a trip is sought for, and the steps that it can take, in order of departure.
type Call { roster: read Roster, base: Str, wanted: Id<Leg>?, usable: [Step] }

// The trips that begin with `start`, and whose next step isn't barred. If `none` is barred, `start`
// by itself isn't one of them.
data Branch { start: List<Step> = [], barred: List<Step?> = [] }

// A branch, and its best trip.
data Lead { branch: Branch, trip: Trip }

fn comes_first(a: Lead, b: Lead) -> Bool {
  (a.trip.cost, a.trip.home_at) < (b.trip.cost, b.trip.home_at)
}

// Returns up to `count` trips that aren't among the rejected ones, best first. If a leg is
// `wanted`, they all fly it.
pub fn best_trips(
  roster: Roster,
  id: Id<Pairing>,
  wanted: Id<Leg>?,
  count: Size,
  rejected: [Repair],
  is_available: readonly fn(Leg, Seat) -> Bool,
) -> List<Repair> {
  require roster.is_on_call(id)
  claim result.size <= count
  claim every trip in result { trip.pairing == id and not rejected.has(trip) }

  reserve = roster.pairings.at(id)
  usable = usable_steps(roster, reserve, 0, is_available)
  call = Call { roster, base: reserve.base, wanted, usable }

  var found = List<Repair>(), leads = Heap<Lead>(), unsearched: List<Branch> = [Branch {}]
  while found.size < count {
    for branch in unsearched {
      if call.best_in(branch) is some(trip) { leads.push(Lead { branch, trip }, comes_first) }
    }

    lead = leads.pop(comes_first) else break
    Trip { cost, steps, .. } = lead.trip
    offer = Repair { pairing: id, kept: 0, steps, added_duty: cost.duty, deadheads: cost.deadheads }
    if not rejected.has(offer) { found.push(offer) }
    unsearched = lead.branch.split_around(lead.trip.steps)
  }

  found
}

// Divides the branch's other trips by where they first differ from this one.
fn Branch.split_around(self, steps: [Step]) -> List<Branch> {
  var branches = [Branch { start: @start, barred: @barred + [steps.get(@start.size)] }].list()
  for at in @start.size + 1..=steps.size {
    branches.push(Branch { start: steps[..at], barred: [steps.get(at)] })
  }

  branches
}

// A way from the base to some airport. The first route has no steps, and so no duty period.
data Route { last: Link<Step>? = none, duty: Period? = none, cost: Cost = Cost {} }

// The time from which a route's crew can leave again, either still on duty or after a rest.
data Wait { until: Int, route: Size, is_rest: Bool }

fn ends_first(a: Wait, b: Wait) -> Bool { a.until < b.until }

// The routes that are ready to leave an airport. Of those that have rested, one is the best.
data Airport { rested: Size? = none, on_duty: List<Size> = [] }

type Sweep {
  call: read Call,
  routes: List<Route> = [Route {}],
  waits: Heap<Wait> = Heap(),
  airports: Map<Text, Airport> = Map(),
  best: Size? = none,  // the best route so far that's a whole trip
}

// Returns the branch's best trip, if it has any.
fn Call.best_in(self, branch: Branch) -> Trip? {
  var sweep = Sweep { call: self }
  for at, step in branch.start {
    sweep.routes.push(sweep.extended(at, step) else panic("a branch starts as a legal trip does"))
  }

  root = branch.start.size
  flown = sweep.routes[root].cost.legs_credit
  if root == 0 { sweep.airports[@base] = Airport { rested: root } } else { sweep.wait(root) }
  if not branch.barred.has(none) { sweep.offer(root) }

  // A crew can wait instead of riding round a circle, and that ranks higher. So the best trip has
  // no circle unless waiting would take it out of this branch, and only those need to be stopped.
  visited = @airports_since_flying(branch.start)
  for step in @usable {
    flight = @roster.legs.at(step.leg).flight
    for from in sweep.ready_routes(flight.from, flight.departs) {
      if from == root and branch.barred.has(step) { continue }
      route = sweep.extended(from, step) else continue
      if route.cost.legs_credit == flown and visited.has(flight.to) { continue }

      sweep.routes.push(route)
      sweep.offer(sweep.routes.size - 1)
      sweep.wait(sweep.routes.size - 1)
    }
  }

  sweep.trip(try sweep.best)
}

// Returns where the crew has been since it landed the last leg that it flew, or since it set out.
fn Call.airports_since_flying(self, steps: [Step]) -> List<Text> {
  var airports: List<Text> = [@base]
  for step in steps {
    if not step.is_deadhead { airports.clear() }
    airports.push(@roster.legs.at(step.leg).flight.to)
  }

  airports
}

// Returns the routes that are worth going on with from this airport, at this time.
fn Sweep.ready_routes(edit self, name: Text, now: Minutes) -> List<Size> {
  while @waits.peek() is some(next) and next.until <= now {
    @end_wait(@waits.pop(ends_first) else panic("there's a wait"))
  }

  edit airport = @airports.get(name) else return []
  airport.on_duty.retain(at => @routes[at].is_on_duty(@call.roster.rules, now))
  var ready = copy airport.on_duty
  if airport.rested is some(at) { ready.push(at) }
  ready
}

fn Sweep.end_wait(edit self, wait: Wait) {
  route = @routes[wait.route]
  edit airport = @airports.get_or_insert(@call.airport_after(route), Airport {})
  if wait.is_rest {
    if airport.rested is some(other) and @routes[other].cost <= route.cost { return }
    airport.rested = wait.route
  } else if not airport.on_duty.any(other => @routes[other].is_as_good_as(route)) {
    airport.on_duty.retain(other => not route.is_as_good_as(@routes[other]))
    airport.on_duty.push(wait.route)
  }
}

// Returns a route with one more step, or none if that would exceed the duty limit.
fn Sweep.extended(self, previous: Size, step: Step) -> Route? {
  Route { duty, cost, .. } = @routes[previous]
  rules = @call.roster.rules
  flight = @call.roster.legs.at(step.leg).flight
  so_far = duty_so_far(rules, duty, flight.departs)
  if flight.arrives - so_far.start > rules.max_duty { return none }

  Route {
    last: Link { leg: step, previous },
    duty: Period { start: so_far.start, end: flight.arrives },
    cost: Cost {
      wanted_credit: cost.wanted_credit - Int(not step.is_deadhead and step.leg == @call.wanted),
      legs_credit: cost.legs_credit - Int(not step.is_deadhead),
      deadheads: cost.deadheads + Int(step.is_deadhead),
      duty: cost.duty + flight.arrives - so_far.end,
    },
  }
}

// Keeps a route as the answer, if it's a whole trip and the best so far.
fn Sweep.offer(edit self, at: Size) {
  route = @routes[at]
  is_beaten = @best is some(best) and @routes[best].rank() <= route.rank()
  if not is_beaten and @call.is_met_by(route) { @best = at }
}

// Has a route's crew wait where it has landed.
fn Sweep.wait(edit self, at: Size) {
  rules = @call.roster.rules
  landed = @routes[at].period().end
  @waits.push(Wait { until: landed + rules.min_connection, route: at, is_rest: false }, ends_first)
  @waits.push(Wait { until: landed + shortest_rest(rules), route: at, is_rest: true }, ends_first)
}

fn Sweep.trip(self, route: Size) -> Trip {
  (cost, home_at) = @routes[route].rank()
  Trip { cost, home_at, steps: legs_of(route, at => @routes[at].last) }
}

fn Call.airport_after(self, route: Route) -> Str {
  step = route.last?.leg else return @base
  @roster.legs.at(step.leg).flight.to
}

fn Call.is_met_by(self, route: Route) -> Bool {
  route.cost.legs_credit < 0
    and (@wanted is none or route.cost.wanted_credit < 0)
    and @airport_after(route) == @base
}

fn Route.period(self) -> Period { @duty else panic("a route with a leg has begun") }

fn Route.rank(self) -> (Cost, Minutes) { (@cost, @period().end) }

// True if the crew hasn't rested by now, and has some of its duty period left.
fn Route.is_on_duty(self, rules: Rules, now: Minutes) -> Bool {
  not rules.is_rest(@period().end, now) and now - @period().start < rules.max_duty
}

// Compares two crews that wait at one airport on duty. The one that landed first is charged for
// the wait until the other did.
fn Route.is_as_good_as(self, other: Route) -> Bool {
  ours = @period()
  theirs = other.period()
  ours.start >= theirs.start
    and Cost { ..@cost, duty: @cost.duty + theirs.end - ours.end } <= other.cost
}
