// Compares the library with a slow and plain model on random days. The model tries every sequence
// of legs, and counts duty a minute at a time. It calls none of the library's rules.
import idmap { Id }
import random { Rng }
import ./duty { Flight, Rules }
import ./random_days { Shape, crowded_day, is_on_sale, random_day }
import ./repairs { Repair, Step }
import ./report
import ./roster { Leg, Pairing, Roster, Seat }
import ./samples { day, pairing_named, summary }
import ./search

// Returns each minute that a crew is on duty, or none if it can't fly these flights in turn.
pub fn duty_minutes(rules: Rules, base: Text, flights: [Flight]) -> List<Int>? {
  var minutes = List<Int>(), since_rest = 0
  for at, flight in flights {
    var start: Int = flight.departs
    if at == 0 {
      if flight.from != base { return none }
    } else {
      gap = flight.departs - flights[at - 1].arrives
      if flight.from != flights[at - 1].to or gap < rules.min_connection { return none }
      if gap < rules.min_rest { start -= gap } else { since_rest = 0 }
    }

    for minute in start..flight.arrives {
      minutes.push(minute)
      since_rest += 1
    }

    if since_rest > rules.max_duty { return none }
  }

  minutes
}

// What the model remembers of a pairing: its minutes of duty, and the legs that it was first to
// fly.
pub data Plan { minutes: List<Int>, legs: List<Id<Leg>> = [] }

// A leg with no crew is the own leg of its first pairing, and of the crew that lost it last.
fn is_own(roster: Roster, id: Id<Pairing>, planned: Plan, leg: Id<Leg>) -> Bool {
  roster.legs.get(leg)?.crew is some(:stranded(last)) and (last == id or planned.legs.has(leg))
}

// The pairing was to be home when its last minute of duty ended.
fn is_in_time(rules: Rules, pairing: Pairing, planned: Plan, home: Flight) -> Bool {
  if pairing.window is some(window) { return home.arrives <= window.until }
  limit = rules.max_late else return true
  home.arrives <= planned.minutes[planned.minutes.size - 1] + 1 + limit
}

fn flights(roster: Roster, pairing: Pairing) -> List<Flight> {
  pairing.segments.map(segment => roster.legs.at(segment.leg).flight)
}

// A repair or a trip, and what it's ranked by. Lower is better.
pub data Way { offer: Repair, rank: (Int, Int, Int, Int) }

// Returns every repair of a broken pairing, best first. Its rank is its added duty, its deadheads,
// the pairing's own legs (negated) and the time it's home. `full` names legs on which the lookup
// allows no seat.
pub fn all_repairs(roster: Roster, id: Id<Pairing>, planned: Plan, full: [Text] = []) -> List<Way> {
  repairs_after([], roster, id, planned, free_steps(roster, full)).sorted_by(way => way.rank)
}

// Returns every repair that begins with these steps.
fn repairs_after(
  steps: List<Step>,
  roster: Roster,
  id: Id<Pairing>,
  planned: Plan,
  free: [Step],
) -> List<Way> {
  pairing = roster.pairings.at(id)
  trip = flights(roster, pairing) + steps.map(step => roster.legs.at(step.leg).flight)
  minutes = duty_minutes(roster.rules, pairing.base, trip) else return []
  if ends_in_circle(roster, steps) { return [] }
  if trip.first() is some(first)
      and pairing.segments.is_empty()
      and first.departs < planned.minutes[0] {
    return []
  }

  var ways = List<Way>()
  if trip.last() is some(last)
      and last.to == pairing.base
      and is_in_time(roster.rules, pairing, planned, last) {
    added_duty = minutes.count(minute => not planned.minutes.has(minute))
    deadheads = steps.count(step => step.is_deadhead)
    own = steps.count(step => is_own(roster, id, planned, step.leg))
    offer = Repair { pairing: id, kept: pairing.segments.size, steps, added_duty, deadheads }
    ways.push(Way { offer, rank: (added_duty, deadheads, -own, last.arrives) })
  }

  for step in free {
    ways.append(repairs_after(steps + [step], roster, id, planned, free))
  }

  ways
}

// Returns every trip of a reserve that flies any `wanted` leg, best first. Its rank is the legs
// that it flies (negated), its deadheads, its minutes on duty and the time it's home.
pub fn all_trips(
  roster: Roster,
  id: Id<Pairing>,
  wanted: Id<Leg>? = none,
  full: [Text] = [],
) -> List<Way> {
  ways = trips_after([], roster, id, free_steps(roster, full)).sorted_by(way => way.rank)
  leg = wanted else return ways
  ways.filter(way => way.offer.steps.has(Step { leg, is_deadhead: false }))
}

// Returns every trip that begins with these steps.
fn trips_after(steps: List<Step>, roster: Roster, id: Id<Pairing>, free: [Step]) -> List<Way> {
  reserve = roster.pairings.at(id)
  window = reserve.window else panic("it's a reserve")
  trip = steps.map(step => roster.legs.at(step.leg).flight)
  minutes = duty_minutes(roster.rules, reserve.base, trip) else return []
  if ends_in_circle(roster, steps) { return [] }
  if minutes.any(minute => minute < window.from or minute >= window.until) { return [] }

  var ways = List<Way>()
  deadheads = steps.count(step => step.is_deadhead)
  flown = steps.size - deadheads
  if trip.last() is some(last) and last.to == reserve.base and flown > 0 {
    offer = Repair { pairing: id, kept: 0, steps, added_duty: minutes.size, deadheads }
    ways.push(Way { offer, rank: (-flown, deadheads, minutes.size, last.arrives) })
  }

  for step in free { ways.append(trips_after(steps + [step], roster, id, free)) }
  ways
}

// A crew can fly any leg that has no crew, and ride on any other that has a seat for it.
fn free_steps(roster: Roster, full: [Text]) -> List<Step> {
  roster.legs.by_id.ids().filter_map(leg => {
    if roster.legs.at(leg).crew is :stranded(_) { return Step { leg, is_deadhead: false } }
    seats = roster.cabins.members_of(leg).map(seat => roster.seats.at(seat))
    if full.has(roster.legs.at(leg).name) { return none }
    if not seats.any(seat => seat.rider is none and seat.name != "sold") { return none }
    Step { leg, is_deadhead: true }
  })
}

// True if the deadheads in a row at the end of these steps come back to an airport.
fn ends_in_circle(roster: Roster, steps: [Step]) -> Bool {
  last = steps.last() else return false
  for step in reverse steps {
    if not step.is_deadhead { break }
    if roster.legs.at(step.leg).flight.from == roster.legs.at(last.leg).flight.to { return true }
  }

  false
}

pub fn expect_rules_hold(roster: Roster) {
  var flown = List<Id<Leg>>(), ridden = List<Id<Seat>>()
  for pairing in roster.pairings.by_id.values {
    for segment in pairing.segments {
      expect roster.legs.has(segment.leg)
      if segment.seat is some(seat) {
        expect roster.cabins.owner_of(seat) == segment.leg and not ridden.has(seat)
        expect roster.legs.at(segment.leg).crew is not :stranded(_)
        ridden.push(seat)
      } else {
        expect not flown.has(segment.leg)
        flown.push(segment.leg)
      }
    }

    trip = flights(roster, pairing)
    expect duty_minutes(roster.rules, pairing.base, trip) is not none
    if pairing.status is not (:broken | :on_call) { expect trip.last()?.to == pairing.base }
    expect (pairing.status == :on_call) == (pairing.window is not none and trip.is_empty())
    if pairing.window is some(window) {
      expect trip.all(flight => window.from <= flight.departs and flight.arrives <= window.until)
    }
  }

  expect roster.legs.by_id.values.count(leg => leg.crew is :assigned(_)) == flown.size
  expect roster.seats.values.count(seat => seat.rider is not none) == ridden.size
}

// Checks the whole list of a pairing's repairs and some short ones, and returns the whole list.
fn checked_repairs(roster: Roster, id: Id<Pairing>, planned: Plan) -> List<Repair> {
  ways = all_repairs(roster, id, planned)
  found = checked_search(roster, id, ways.size + 1, [], ways)

  // A short list is where the search drops routes.
  for count in 1..=3 {
    for rejected in 0..=min(2, found.size) {
      _ = checked_search(roster, id, count, found[..rejected], ways)
    }
  }

  found
}

// Returns the search's offers, which have to be the best of the model's ways.
fn checked_search(
  roster: Roster,
  id: Id<Pairing>,
  count: Size,
  rejected: [Repair],
  ways: [Way],
) -> List<Repair> {
  offers = search.best_repairs(roster, id, count, rejected, is_on_sale)
  expect_best_offers(offers, count, rejected, ways)
  offers
}

// Expects the offers to be exactly the best `count` of the model's ways that aren't rejected, each
// rightly costed and there just once. Ways that tie may come in any order.
pub fn expect_best_offers(offers: [Repair], count: Size, rejected: [Repair], ways: [Way]) {
  left = ways.filter(way => not rejected.has(way.offer))
  rank_of = Map.of(left, way => (way.offer, way.rank))
  expect offers.all(offer => rank_of.has(offer)) and Set.of(offers).size == offers.size
  expect offers.map(offer => rank_of[offer]) == left.first_items(count).map(way => way.rank)
}

// Checks short lists of offers after rejections of the best, and of any. Returns every repair.
fn repairs_checked_after_rejections(
  edit rng: Rng,
  roster: Roster,
  id: Id<Pairing>,
  planned: Plan,
) -> List<Repair> {
  ways = all_repairs(roster, id, planned)
  every_repair = ways.map(way => way.offer)
  for count in 1..=3 {
    some_count = rng.below(min(ways.size, 6) + 1)
    for rejected in [[], copy every_repair[..some_count], rng.sample(every_repair, some_count)] {
      _ = checked_search(roster, id, count, rejected, ways)
    }
  }

  every_repair
}

// Returns the plan of each pairing of a day with no cancellations.
pub fn plans(roster: Roster) -> Map<Id<Pairing>, Plan> {
  Map.of(roster.pairings.by_id.ids(), id => {
    pairing = roster.pairings.at(id)
    minutes =
      duty_minutes(roster.rules, pairing.base, flights(roster, pairing)) else panic("illegal")
    legs = pairing.segments.filter(segment => segment.seat is none).map(segment => segment.leg)
    (id, Plan { minutes, legs })
  })
}

// Expects an offer to drop just the own legs that it doesn't fly, and to merge just the others.
fn expect_own_legs_shown(roster: Roster, repair: Repair, planned: Plan) {
  text = report.offers_text(roster, repair.pairing, [repair])
  lines = text.lines().map(line => line.words().list())
  for leg in roster.legs.by_id.ids() {
    name = roster.legs.at(leg).name
    is_flown = repair.steps.has(Step { leg, is_deadhead: false })
    is_ours = is_own(roster, repair.pairing, planned, leg)
    expect lines.any(words => words[0] == "drops" and words.has(name)) == (is_ours and not is_flown)
    expect lines.any(words => words.has("merged") and words[1] == name)
      == (is_flown and not is_ours)
  }
}

// Cancels legs and repairs pairings in turn, so that repaired pairings break again.
fn weather_storm(
  edit rng: Rng,
  shape: Shape,
  check_repairs: fn(edit Rng, Roster, Id<Pairing>, Plan) -> List<Repair>,
) {
  var roster = random_day(edit rng, shape)
  planned = plans(roster)
  for _ in 0..3 {
    for leg in rng.sample(roster.legs.by_id.ids(), 4) { roster.cancel(leg) }
    expect_rules_hold(roster)

    for id, plan in planned {
      if roster.pairings.at(id).status != :broken { continue }
      choices = check_repairs(edit rng, roster, id, plan)
      repair = rng.choice(choices) else continue
      expect_own_legs_shown(roster, repair, plan)
      repairs.apply(edit roster, repair, is_on_sale)
      expect_rules_hold(roster)
    }
  }
}

test "the search finds what the model does, and the rules hold through a storm" {
  set_time_limit(120s)
  for seed in 0..3000 {
    var rng = random.new(u64(seed))
    shape = Shape {
      min_connection: rng.between(0, 2),
      max_duty: rng.between(6, 20),
      min_rest: rng.between(3, 12),
      airports: 4,
      round_trips: 0,
    }

    weather_storm(
      edit rng,
      shape,
      (edit _, roster, id, planned) => checked_repairs(roster, id, planned),
    )
  }
}

test "under a limit on lateness, the offers are the best that keep it" (seed: u64, shape: Shape) {
  set_time_limit(120s)
  var rng = random.new(seed)
  for max_late in 0..10 {
    weather_storm(edit rng, Shape { ..shape, max_late }, repairs_checked_after_rejections)
  }
}

test "on any day, the offers are exactly the best repairs" (seed: u64, shape: Shape) {
  set_time_limit(120s)
  var rng = random.new(seed)
  for _ in 0..10 {
    weather_storm(edit rng, shape, repairs_checked_after_rejections)
  }
}

test "a scheduler who keeps rejecting is offered every repair, best first" (seed: u64) {
  set_time_limit(120s)
  var rng = random.new(seed)
  for _ in 0..10 {
    roster = crowded_day(edit rng)
    id = pairing_named(roster, "A")
    ways = all_repairs(roster, id, Plan { minutes: [0, 1] })
    count = rng.between(1, 3)
    var rejected = List<Repair>()
    loop {
      offers = checked_search(roster, id, count, rejected, ways)
      rejected.push(rng.choice(offers) else break)
    }
  }
}

// The route by `b2` comes back to DEN, which those by `north1` and `north2` can't. So they don't
// stand in for it on `west`, though they get there as cheaply. Random days almost never have that.
test "a roundabout repair is offered in its turn" {
  roster = day("""
    leg a1 ORD DEN 06:00 07:00
    leg a2 DEN ORD 14:00 15:00
    leg b1 ORD DEN 06:00 07:00
    leg b2 DEN ASE 08:00 08:30
    leg b3 ASE ORD 09:00 10:00
    leg north1 DEN MSP 07:30 08:30
    leg north2 DEN MSP 07:40 08:40
    leg north3 ASE MSP 09:00 09:30
    leg west MSP SFO 10:00 11:00
    leg back SFO DEN 11:30 12:30
    leg home DEN ORD 13:00 14:00
    leg slow SFO ORD 12:00 15:30
    seats north1 1A
    seats north2 1A
    seats north3 1A
    seats west 1A
    seats back 1A
    seats home 1A
    seats slow 1A
    pairing A ORD a1 a2
    pairing B ORD b1 b2 b3
    cancel a2 b1 b3
    """)
  id = pairing_named(roster, "A")
  planned = Plan { minutes: List.filled_by(9 * 60, minute => 6 * 60 + minute) }
  ways = all_repairs(roster, id, planned)
  expect ways.size == 5
  expect ways.any(way => summary(roster, way.offer) == "b2 *north3 *west *back *home +0")

  count = each(1..=5)
  rejected = ways[..each(0, 1)].map(way => way.offer)
  _ = checked_search(roster, id, count, rejected, ways)
}
