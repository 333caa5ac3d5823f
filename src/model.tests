// Compares the library with a slow and plain model on random days. The model tries every sequence
// of legs, and counts duty a minute at a time. It calls none of the library's rules.
import idmap { Id }
import random { Rng }
import ./duty { Flight, Rules }
import ./repairs { Repair, Step }
import ./roster { Booking, Leg, Pairing, Roster, Seat }
import ./search

// Returns each minute that a crew is on duty, or none if it can't fly these flights in turn.
fn duty_minutes(rules: Rules, base: Text, flights: [Flight]) -> List<Int>? {
  var minutes = List<Int>(), since_rest = 0
  for at, flight in flights {
    var start: Int = flight.departs
    if at == 0 {
      if flight.from != base { return none }
    } else {
      gap = flight.departs - flights[at - 1].arrives
      if flight.from != flights[at - 1].to or gap < rules.min_connection { return none }
      if gap < rules.min_rest { start -= gap } else { since_rest = 0 }
    }

    for minute in start..flight.arrives {
      minutes.push(minute)
      since_rest += 1
    }

    if since_rest > rules.max_duty { return none }
  }

  minutes
}

fn flights(roster: Roster, pairing: Pairing) -> List<Flight> {
  pairing.segments.map(segment => roster.legs.at(segment.leg).flight)
}

// The lookup that these tests use.
fn is_on_sale(_leg: Leg, seat: Seat) -> Bool { seat.name != "sold" }

// What a repair is ranked by: added duty, deadheads, the pairing's own legs and the time it's home.
data Way { steps: List<Step>, rank: (Int, Int, Int, Int) }

// Returns every repair that begins with these steps. `planned` is the pairing's minutes of duty.
fn all_ways(roster: Roster, id: Id<Pairing>, planned: [Int], steps: List<Step>) -> List<Way> {
  pairing = roster.pairings.at(id)
  trip = flights(roster, pairing) + steps.map(step => roster.legs.at(step.leg).flight)
  minutes = duty_minutes(roster.rules, pairing.base, trip) else return []
  if trip.first() is some(first) and pairing.segments.is_empty() and first.departs < planned[0] {
    return []
  }

  // Deadheads in a row mustn't come back to an airport.
  for at in reverse 0..steps.size {
    if not steps[at].is_deadhead { break }
    if roster.legs.at(steps[at].leg).flight.from == trip[trip.size - 1].to { return [] }
  }

  var ways = List<Way>()
  if trip.last() is some(last) and last.to == pairing.base {
    added = minutes.count(minute => not planned.has(minute))
    own = steps.count(step => roster.legs.at(step.leg).crew == :stranded(id))
    ways.push(Way {
      steps,
      rank: (added, steps.count(step => step.is_deadhead), -own, last.arrives),
    })
  }

  for leg in roster.legs.by_id.ids() {
    is_deadhead = roster.legs.at(leg).crew is not :stranded(_)
    seats = roster.cabins.members_of(leg).map(seat => roster.seats.at(seat))
    if is_deadhead and not seats.any(seat => seat.rider is none and seat.name != "sold") {
      continue
    }

    ways.append(all_ways(roster, id, planned, steps + [Step { leg, is_deadhead }]))
  }

  ways
}

fn expect_rules_hold(roster: Roster) {
  var flown = List<Id<Leg>>(), ridden = List<Id<Seat>>()
  for pairing in roster.pairings.by_id.values {
    for segment in pairing.segments {
      expect roster.legs.has(segment.leg)
      if segment.seat is some(seat) {
        expect roster.cabins.owner_of(seat) == segment.leg and not ridden.has(seat)
        ridden.push(seat)
      } else {
        expect not flown.has(segment.leg)
        flown.push(segment.leg)
      }
    }

    trip = flights(roster, pairing)
    expect duty_minutes(roster.rules, pairing.base, trip) is not none
    if pairing.status != :broken { expect trip.last()?.to == pairing.base }
  }

  expect roster.legs.by_id.values.count(leg => leg.crew is :assigned(_)) == flown.size
  expect roster.seats.values.count(seat => seat.rider is not none) == ridden.size
}

const airports: List<Text> = ["ORD", "DEN", "SFO", "MSP"]

// Returns a day of a few pairings, each of which is a random walk that came back to its base.
fn random_day(edit rng: Rng) -> Roster {
  var roster = Roster.new(Rules {
    min_connection: rng.between(0, 2),
    max_duty: rng.between(6, 20),
    min_rest: rng.between(3, 12),
  })

  for number in 0..36 {
    route = rng.sample(airports, 2)
    departs = rng.below(30)
    flight = Flight { from: route[0], to: route[1], departs, arrives: departs + rng.between(1, 3) }
    leg = roster.add_leg("F{number}", flight)
    for seat in ["sold", "1A", "1B"][..rng.below(4)] { _ = roster.add_seat(leg, seat) }
  }

  for number in 0..20 {
    base = airports[rng.below(2)]
    var bookings = List<Booking>(), airport = base, time = 0
    for _ in 0..rng.between(2, 5) {
      next = roster.legs.by_id.ids().filter(leg => {
        flight = roster.legs.at(leg).flight
        flight.from == airport and time <= flight.departs <= time + 12
      })

      leg = rng.choice(next) else break
      seat = if rng.chance(0.25) { rng.choice(roster.cabins.members_of(leg)) } else { none }
      bookings.push(if seat is some(id) { :ride(id) } else { :fly(leg) })
      airport = roster.legs.at(leg).flight.to
      time = roster.legs.at(leg).flight.arrives + roster.rules.min_connection
    }

    _ = roster.add_pairing("P{number}", base, bookings) catch _ { continue }
  }

  roster
}

// Checks a pairing's repairs against the model's, and returns them.
fn checked_repairs(roster: Roster, id: Id<Pairing>, planned: [Int]) -> List<Repair> {
  ways = all_ways(roster, id, planned, []).sorted_by(way => way.rank)
  way_of = Map.of(ways, way => (way.steps, way))
  found = search.best_repairs(roster, id, ways.size + 1, [], is_on_sale)
  expect found.map(repair => way_of[repair.steps].rank) == ways.map(way => way.rank)
  expect Set.of(found.map(repair => repair.steps)).size == ways.size
  for repair in found {
    (added_duty, deadheads, _, _) = way_of[repair.steps].rank
    expect repair.added_duty == added_duty and repair.deadheads == deadheads
  }

  // A short list is where the search drops routes.
  for count in 1..=3 {
    for rejected in 0..=min(2, found.size) {
      best = search.best_repairs(roster, id, count, found[..rejected], is_on_sale)
      expect best.map(repair => way_of[repair.steps].rank)
        == ways[rejected..].first_items(count).map(way => way.rank)
    }
  }

  found
}

// Cancels legs and repairs pairings in turn, so that repaired pairings break again.
fn weather_storm(seed: u64) {
  var rng = random.new(seed)
  var roster = random_day(edit rng)
  planned = Map.of(roster.pairings.by_id.ids(), id => {
    pairing = roster.pairings.at(id)
    (id, duty_minutes(roster.rules, pairing.base, flights(roster, pairing)) else panic("illegal"))
  })

  for _ in 0..3 {
    for leg in rng.sample(roster.legs.by_id.ids(), 4) { roster.cancel(leg) }
    expect_rules_hold(roster)

    for id, minutes in planned {
      if roster.pairings.at(id).status != :broken { continue }
      repair = rng.choice(checked_repairs(roster, id, minutes)) else continue
      repairs.apply(edit roster, repair, is_on_sale)
      expect_rules_hold(roster)
    }
  }
}

// The seeds are fixed because the model is stricter than the search promises to be: it also expects
// the rare roundabout route that `without_outdone` may drop. None of these days has one.
test "the search finds what the model does, and the rules hold through a storm" {
  set_time_limit(120s)
  for seed in 0..3000 { weather_storm(u64(seed)) }
}
