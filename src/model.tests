// Compares the library with a slow and plain model on random days. The model tries every sequence
// of legs, and counts duty a minute at a time. It calls none of the library's rules.
import idmap { Id }
import random { Rng }
import ./duty { Flight, Rules }
import ./random_days { Shape, crowded_day, is_on_sale, random_day }
import ./repairs { Repair, Step }
import ./report
import ./roster { Leg, Pairing, Roster, Seat }
import ./samples { day, pairing_named, summary }
import ./search

// Returns each minute that a crew is on duty, or none if it can't fly these flights in turn.
pub fn duty_minutes(rules: Rules, base: Text, flights: [Flight]) -> List<Int>? {
  var minutes = List<Int>(), since_rest = 0
  for at, flight in flights {
    var start: Int = flight.departs
    if at == 0 {
      if flight.from != base { return none }
    } else {
      gap = flight.departs - flights[at - 1].arrives
      if flight.from != flights[at - 1].to or gap < rules.min_connection { return none }
      if gap < rules.min_rest { start -= gap } else { since_rest = 0 }
    }

    for minute in start..flight.arrives {
      minutes.push(minute)
      since_rest += 1
    }

    if since_rest > rules.max_duty { return none }
  }

  minutes
}

// What the model remembers of a pairing: its minutes of duty, and the legs that it was first to
// fly.
pub data Plan { minutes: List<Int>, legs: List<Id<Leg>> = [] }

// A leg with no crew is the own leg of its first pairing, and of the crew that lost it last.
fn is_own(roster: Roster, id: Id<Pairing>, planned: Plan, leg: Id<Leg>) -> Bool {
  roster.legs.get(leg)?.crew is some(:stranded(last)) and (last == id or planned.legs.has(leg))
}

// The pairing was to be home when its last minute of duty ended.
fn is_in_time(rules: Rules, pairing: Pairing, planned: Plan, home: Flight) -> Bool {
  if pairing.window is some(window) { return home.arrives <= window.until }
  limit = rules.max_late else return true
  home.arrives <= planned.minutes[planned.minutes.size - 1] + 1 + limit
}

fn flights(roster: Roster, pairing: Pairing) -> List<Flight> {
  pairing.segments.map(segment => roster.legs.at(segment.leg).flight)
}

// What a repair is ranked by: added duty, deadheads, the pairing's own legs and the time it's home.
pub data Way { steps: List<Step>, rank: (Int, Int, Int, Int) }

// Returns every repair that begins with these steps. `full` names legs on which the lookup allows
// no seat.
pub fn all_ways(
  roster: Roster,
  id: Id<Pairing>,
  planned: Plan,
  steps: List<Step>,
  full: [Text] = [],
) -> List<Way> {
  pairing = roster.pairings.at(id)
  trip = flights(roster, pairing) + steps.map(step => roster.legs.at(step.leg).flight)
  minutes = duty_minutes(roster.rules, pairing.base, trip) else return []
  if trip.first() is some(first)
      and pairing.segments.is_empty()
      and first.departs < planned.minutes[0] {
    return []
  }

  // Deadheads in a row mustn't come back to an airport.
  for at in reverse 0..steps.size {
    if not steps[at].is_deadhead { break }
    if roster.legs.at(steps[at].leg).flight.from == trip[trip.size - 1].to { return [] }
  }

  var ways = List<Way>()
  if trip.last() is some(last)
      and last.to == pairing.base
      and is_in_time(roster.rules, pairing, planned, last) {
    added = minutes.count(minute => not planned.minutes.has(minute))
    own = steps.count(step => is_own(roster, id, planned, step.leg))
    ways.push(Way {
      steps,
      rank: (added, steps.count(step => step.is_deadhead), -own, last.arrives),
    })
  }

  for leg in roster.legs.by_id.ids() {
    is_deadhead = roster.legs.at(leg).crew is not :stranded(_)
    if is_deadhead and full.has(roster.legs.at(leg).name) { continue }
    seats = roster.cabins.members_of(leg).map(seat => roster.seats.at(seat))
    if is_deadhead and not seats.any(seat => seat.rider is none and seat.name != "sold") {
      continue
    }

    ways.append(all_ways(roster, id, planned, steps + [Step { leg, is_deadhead }], full))
  }

  ways
}

pub fn expect_rules_hold(roster: Roster) {
  var flown = List<Id<Leg>>(), ridden = List<Id<Seat>>()
  for pairing in roster.pairings.by_id.values {
    for segment in pairing.segments {
      expect roster.legs.has(segment.leg)
      if segment.seat is some(seat) {
        expect roster.cabins.owner_of(seat) == segment.leg and not ridden.has(seat)
        expect roster.legs.at(segment.leg).crew is not :stranded(_)
        ridden.push(seat)
      } else {
        expect not flown.has(segment.leg)
        flown.push(segment.leg)
      }
    }

    trip = flights(roster, pairing)
    expect duty_minutes(roster.rules, pairing.base, trip) is not none
    if pairing.status is not (:broken | :on_call) { expect trip.last()?.to == pairing.base }
    expect (pairing.status == :on_call) == (pairing.window is not none and trip.is_empty())
    if pairing.window is some(window) {
      expect trip.all(flight => window.from <= flight.departs and flight.arrives <= window.until)
    }
  }

  expect roster.legs.by_id.values.count(leg => leg.crew is :assigned(_)) == flown.size
  expect roster.seats.values.count(seat => seat.rider is not none) == ridden.size
}

// Checks a pairing's repairs against the model's, and returns them.
fn checked_repairs(roster: Roster, id: Id<Pairing>, planned: Plan) -> List<Repair> {
  ways = all_ways(roster, id, planned, []).sorted_by(way => way.rank)
  way_of = Map.of(ways, way => (way.steps, way))
  found = search.best_repairs(roster, id, ways.size + 1, [], is_on_sale)
  expect found.map(repair => way_of[repair.steps].rank) == ways.map(way => way.rank)
  expect Set.of(found.map(repair => repair.steps)).size == ways.size
  for repair in found {
    (added_duty, deadheads, _, _) = way_of[repair.steps].rank
    expect repair.added_duty == added_duty and repair.deadheads == deadheads
  }

  // A short list is where the search drops routes.
  for count in 1..=3 {
    for rejected in 0..=min(2, found.size) {
      best = search.best_repairs(roster, id, count, found[..rejected], is_on_sale)
      expect best.map(repair => way_of[repair.steps].rank)
        == ways[rejected..].first_items(count).map(way => way.rank)
    }
  }

  found
}

// Checks all that the search promises of a list of up to `count` offers. `ways` are the model's.
pub fn expect_best_offers(
  roster: Roster,
  id: Id<Pairing>,
  offers: [Repair],
  count: Size,
  rejected: [Repair],
  ways: [Way],
) {
  way_of = Map.of(ways, way => (way.steps, way))
  for offer in offers {
    expect way_of.has(offer.steps) and not rejected.has(offer)
    expect offer == repair_by(roster, id, way_of[offer.steps])
  }

  open = ways.filter(way => not rejected.has(repair_by(roster, id, way)))
  expect offers.map(offer => way_of[offer.steps].rank)
    == open.map(way => way.rank).sorted().first_items(count)
  expect Set.of(offers.map(offer => offer.steps)).size == offers.size
}

fn repair_by(roster: Roster, id: Id<Pairing>, way: Way) -> Repair {
  kept = roster.pairings.at(id).segments.size
  Repair { pairing: id, kept, steps: way.steps, added_duty: way.rank.0, deadheads: way.rank.1 }
}

// Checks short lists of offers after rejections of the best, and of any. Returns every repair.
fn repairs_checked_after_rejections(
  edit rng: Rng,
  roster: Roster,
  id: Id<Pairing>,
  planned: Plan,
) -> List<Repair> {
  ways = all_ways(roster, id, planned, []).sorted_by(way => way.rank)
  every_repair = ways.map(way => repair_by(roster, id, way))
  for count in 1..=3 {
    some_count = rng.below(min(ways.size, 6) + 1)
    for rejected in [[], copy every_repair[..some_count], rng.sample(every_repair, some_count)] {
      offers = search.best_repairs(roster, id, count, rejected, is_on_sale)
      expect_best_offers(roster, id, offers, count, rejected, ways)
    }
  }

  every_repair
}

// Returns the plan of each pairing of a day with no cancellations.
pub fn plans(roster: Roster) -> Map<Id<Pairing>, Plan> {
  Map.of(roster.pairings.by_id.ids(), id => {
    pairing = roster.pairings.at(id)
    minutes =
      duty_minutes(roster.rules, pairing.base, flights(roster, pairing)) else panic("illegal")
    legs = pairing.segments.filter(segment => segment.seat is none).map(segment => segment.leg)
    (id, Plan { minutes, legs })
  })
}

// Expects an offer to drop just the own legs that it doesn't fly, and to merge just the others.
fn expect_own_legs_shown(roster: Roster, repair: Repair, planned: Plan) {
  text = report.offers_text(roster, repair.pairing, [repair])
  lines = text.lines().map(line => line.words().list())
  for leg in roster.legs.by_id.ids() {
    name = roster.legs.at(leg).name
    is_flown = repair.steps.has(Step { leg, is_deadhead: false })
    is_ours = is_own(roster, repair.pairing, planned, leg)
    expect lines.any(words => words[0] == "drops" and words.has(name)) == (is_ours and not is_flown)
    expect lines.any(words => words.has("merged") and words[1] == name)
      == (is_flown and not is_ours)
  }
}

// Cancels legs and repairs pairings in turn, so that repaired pairings break again.
fn weather_storm(
  edit rng: Rng,
  shape: Shape,
  check_repairs: fn(edit Rng, Roster, Id<Pairing>, Plan) -> List<Repair>,
) {
  var roster = random_day(edit rng, shape)
  planned = plans(roster)
  for _ in 0..3 {
    for leg in rng.sample(roster.legs.by_id.ids(), 4) { roster.cancel(leg) }
    expect_rules_hold(roster)

    for id, plan in planned {
      if roster.pairings.at(id).status != :broken { continue }
      choices = check_repairs(edit rng, roster, id, plan)
      repair = rng.choice(choices) else continue
      expect_own_legs_shown(roster, repair, plan)
      repairs.apply(edit roster, repair, is_on_sale)
      expect_rules_hold(roster)
    }
  }
}

test "the search finds what the model does, and the rules hold through a storm" {
  set_time_limit(120s)
  for seed in 0..3000 {
    var rng = random.new(u64(seed))
    shape = Shape {
      min_connection: rng.between(0, 2),
      max_duty: rng.between(6, 20),
      min_rest: rng.between(3, 12),
      airports: 4,
      round_trips: 0,
    }

    weather_storm(
      edit rng,
      shape,
      (edit _, roster, id, planned) => checked_repairs(roster, id, planned),
    )
  }
}

test "under a limit on lateness, the offers are the best that keep it" (seed: u64, shape: Shape) {
  set_time_limit(120s)
  var rng = random.new(seed)
  for max_late in 0..10 {
    weather_storm(edit rng, Shape { ..shape, max_late }, repairs_checked_after_rejections)
  }
}

test "on any day, the offers are exactly the best repairs" (seed: u64, shape: Shape) {
  set_time_limit(120s)
  var rng = random.new(seed)
  for _ in 0..10 {
    weather_storm(edit rng, shape, repairs_checked_after_rejections)
  }
}

test "a scheduler who keeps rejecting is offered every repair, best first" (seed: u64) {
  set_time_limit(120s)
  var rng = random.new(seed)
  for _ in 0..10 {
    roster = crowded_day(edit rng)
    id = pairing_named(roster, "A")
    ways = all_ways(roster, id, Plan { minutes: [0, 1] }, [])
    count = rng.between(1, 3)
    var rejected = List<Repair>()
    loop {
      offers = search.best_repairs(roster, id, count, rejected, is_on_sale)
      expect_best_offers(roster, id, offers, count, rejected, ways)
      rejected.push(rng.choice(offers) else break)
    }
  }
}

// The route by `b2` comes back to DEN, which those by `north1` and `north2` can't. So they don't
// stand in for it on `west`, though they get there as cheaply. Random days almost never have that.
test "a roundabout repair is offered in its turn" {
  roster = day("""
    leg a1 ORD DEN 06:00 07:00
    leg a2 DEN ORD 14:00 15:00
    leg b1 ORD DEN 06:00 07:00
    leg b2 DEN ASE 08:00 08:30
    leg b3 ASE ORD 09:00 10:00
    leg north1 DEN MSP 07:30 08:30
    leg north2 DEN MSP 07:40 08:40
    leg north3 ASE MSP 09:00 09:30
    leg west MSP SFO 10:00 11:00
    leg back SFO DEN 11:30 12:30
    leg home DEN ORD 13:00 14:00
    leg slow SFO ORD 12:00 15:30
    seats north1 1A
    seats north2 1A
    seats north3 1A
    seats west 1A
    seats back 1A
    seats home 1A
    seats slow 1A
    pairing A ORD a1 a2
    pairing B ORD b1 b2 b3
    cancel a2 b1 b3
    """)
  id = pairing_named(roster, "A")
  planned = Plan { minutes: List.filled_by(9 * 60, minute => 6 * 60 + minute) }
  ways = all_ways(roster, id, planned, []).sorted_by(way => way.rank)
  expect ways.size == 5
  expect ways.any(way => {
    summary(roster, repair_by(roster, id, way)) == "b2 *north3 *west *back *home +0"
  })

  count = each(1..=5)
  rejected = ways[..each(0, 1)].map(way => repair_by(roster, id, way))
  offers = search.best_repairs(roster, id, count, rejected, is_on_sale)
  expect_best_offers(roster, id, offers, count, rejected, ways)
}
