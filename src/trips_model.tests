// Compares the reserves' trips with a model that tries every sequence of legs, on random days.
import idmap { Id }
import random { Rng }
import ./desk { Desk }
import ./cancel_model { pairings_after }
import ./model { Plan, Way, all_ways, duty_minutes, expect_best_offers, expect_rules_hold }
import ./random_days { Shape, is_on_sale, stormy_day }
import ./repairs { Repair, Step }
import ./roster { Leg, Pairing, Roster, flights_of }
import ./samples { steps_of }
import ./trips

// Returns every trip that begins with these steps. Its rank is the legs that it flies (negated),
// its deadheads, its minutes on duty and the time it's home.
fn all_trips(roster: Roster, id: Id<Pairing>, steps: List<Step> = []) -> List<Way> {
  reserve = roster.pairings.at(id)
  window = reserve.window else panic("it's a reserve")
  flights = steps.map(step => roster.legs.at(step.leg).flight)
  minutes = duty_minutes(roster.rules, reserve.base, flights) else return []
  if minutes.any(minute => minute < window.from or minute >= window.until) { return [] }

  // Deadheads in a row mustn't come back to an airport.
  for at in reverse 0..steps.size {
    if not steps[at].is_deadhead { break }
    if flights[at].from == flights[flights.size - 1].to { return [] }
  }

  var ways = List<Way>()
  flown = steps.count(step => not step.is_deadhead)
  if flights.last() is some(last) and last.to == reserve.base and flown > 0 {
    ways.push(Way { steps, rank: (-flown, steps.size - flown, minutes.size, last.arrives) })
  }

  for leg in roster.legs.by_id.ids() {
    is_deadhead = roster.legs.at(leg).crew is not :stranded(_)
    seats = roster.cabins.members_of(leg).map(seat => roster.seats.at(seat))
    if is_deadhead and not seats.any(seat => seat.rider is none and seat.name != "sold") {
      continue
    }

    ways.append(all_trips(roster, id, steps + [Step { leg, is_deadhead }]))
  }

  ways
}

fn trip_by(id: Id<Pairing>, way: Way) -> Repair {
  Repair { pairing: id, kept: 0, steps: way.steps, added_duty: way.rank.2, deadheads: way.rank.1 }
}

fn flies(way: Way, wanted: Id<Leg>?) -> Bool {
  leg = wanted else return true
  way.steps.has(Step { leg, is_deadhead: false })
}

// Returns no leg, one that has no crew, and one that may have.
fn legs_to_call_for(edit rng: Rng, roster: Roster) -> List<Id<Leg>?> {
  legs = roster.legs.by_id.ids()
  [none, rng.choice(legs.filter(leg => roster.legs.at(leg).crew is :stranded(_))), rng.choice(legs)]
}

// Expects the offers to be exactly the best of the model's ways that aren't rejected.
fn expect_best_trips(
  id: Id<Pairing>,
  offers: [Repair],
  count: Size,
  rejected: [Repair],
  ways: [Way],
) {
  left = ways.filter(way => not rejected.has(trip_by(id, way))).sorted_by(way => way.rank)
  rank_of = Map.of(left, way => (trip_by(id, way), way.rank))
  expect offers.all(offer => rank_of.has(offer)) and Set.of(offers).size == offers.size
  expect offers.map(offer => rank_of[offer]) == left.first_items(count).map(way => way.rank)
}

// Checks each reserve's offers in turn, and then calls it out for any trip.
fn check_calls(edit rng: Rng, shape: Shape) {
  var roster = stormy_day(edit rng, shape)
  for id in roster.reserves_on_call() {
    every_way = all_trips(roster, id).sorted_by(way => way.rank)
    for wanted in legs_to_call_for(edit rng, roster) {
      ways = every_way.filter(way => flies(way, wanted))
      rejected = ways.first_items(8).filter(_ => rng.chance(0.5)).map(way => trip_by(id, way))
      for (count, left_out) in [(1, []), (3, copy rejected), (30, [])] {
        offers = trips.best_trips(roster, id, wanted, count, left_out, is_on_sale)
        expect_best_trips(id, offers, count, left_out, ways)
      }
    }

    way = rng.choice(every_way) else continue
    repairs.apply(edit roster, trip_by(id, way), is_on_sale)
    expect_rules_hold(roster)
  }
}

test "the search finds the model's best trips, after any rejections" (seed: u64, shape: Shape) {
  set_time_limit(120s)
  var rng = random.new(seed)
  for _ in 0..10 { check_calls(edit rng, shape) }
}

// Few generated shapes give trips that rest, and only those can tell some routes apart.
test "the search finds the model's best trips when duty periods are short" {
  set_time_limit(120s)
  for seed in 0..1000 {
    var rng = random.new(u64(seed))
    shape = Shape {
      min_connection: rng.between(0, 1),
      max_duty: rng.between(5, 12),
      min_rest: rng.between(2, 8),
      airports: rng.between(2, 4),
      round_trips: 0,
    }

    check_calls(edit rng, shape)
  }
}

test "call_out_best gives each reserve its best trip in turn, and changes no pairing" (
  seed: u64,
  shape: Shape,
) {
  set_time_limit(120s)
  var rng = random.new(seed)
  for _ in 0..10 {
    var roster = stormy_day(edit rng, shape)
    var after = copy roster
    desk.call_out_best(edit after, is_on_sale)
    for id in roster.reserves_on_call() {
      ways = all_trips(roster, id)
      best = ways.min_by(way => way.rank) else continue
      steps = steps_of(after.pairings.at(id).segments)
      way = ways.first_where(way => way.steps == steps) else panic("the trip isn't the model's")
      expect way.rank == best.rank
      repairs.apply(edit roster, trip_by(id, way), is_on_sale)
    }

    expect after.pairings.by_id.values == roster.pairings.by_id.values
    expect_rules_hold(after)
  }
}

// A desk with reserves, and what the model remembers of the decisions made at it.
type Session {
  desk: Desk,
  count: Size,
  rejected: List<Repair> = [],
  wanted: Map<Id<Pairing>, Id<Leg>?> = Map(),
  planned: Map<Id<Pairing>, List<Int>> = Map(),  // the minutes of duty of each accepted trip
}

fn Session.search(edit self, edit rng: Rng, id: Id<Pairing>) {
  if @desk.roster.is_broken(id) {
    @desk.retry(id, is_on_sale)
  } else {
    @wanted[id] = legs_to_call_for(edit rng, @desk.roster)[rng.below(2)]
    @desk.call(id, @wanted[id], is_on_sale)
  }

  @expect_fresh_offers(id)
}

fn Session.reject(edit self, id: Id<Pairing>, position: Size) {
  @rejected.push(@desk.offers_for(id)[position])
  @desk.reject(id, position, is_on_sale)
  @expect_fresh_offers(id)
}

// Returns a reserve's trips, or its repairs if it's broken.
fn Session.ways(self, id: Id<Pairing>) -> List<Way> {
  if @desk.roster.is_broken(id) {
    return all_ways(@desk.roster, id, Plan { minutes: @planned[id] }, [])
  }

  all_trips(@desk.roster, id).filter(way => flies(way, @wanted[id]))
}

fn Session.expect_fresh_offers(self, id: Id<Pairing>) {
  if @desk.roster.is_broken(id) {
    expect_best_offers(@desk.roster, id, @desk.offers_for(id), @count, @rejected, @ways(id))
  } else {
    expect_best_trips(id, @desk.offers_for(id), @count, @rejected, @ways(id))
  }
}

// The offer may be an old one. It has to be accepted just if the model still has it.
fn Session.accept(edit self, id: Id<Pairing>, position: Size) {
  before = copy @desk.roster
  steps = copy @desk.offers_for(id)[position].steps
  is_open = @ways(id).any(way => way.steps == steps)
  @desk.accept(id, position, is_on_sale) catch _ {
    expect not is_open and @desk.roster.pairings.by_id.values == before.pairings.by_id.values
    return
  }

  crew = @desk.roster.pairings.at(id)
  expect is_open and steps_of(crew.segments) == steps_of(before.pairings.at(id).segments) + steps
  if before.is_on_call(id) {
    @planned[id] = duty_minutes(before.rules, crew.base, flights_of(crew.segments))
      else panic("the trip is legal")
  }
}

fn Session.cancel(edit self, leg: Id<Leg>) {
  expected = pairings_after(@desk.roster, [leg])
  @desk.cancel(leg)
  expect @desk.roster.pairings.by_id.values == expected
}

// Reserves get their offers together, compete for legs and seats, and lose flights of their trips.
test "the desk agrees with the model through any decisions on reserves" (seed: u64, shape: Shape) {
  set_time_limit(120s)
  var rng = random.new(seed)
  for _ in 0..10 {
    roster = stormy_day(edit rng, shape)
    reserves = roster.reserves_on_call()
    count = rng.between(1, 3)
    var session = Session { desk: Desk.new(roster, count), count }
    for _ in 0..20 {
      id = reserves[rng.below(reserves.size)]
      offered = session.desk.offers_for(id).size
      if not session.desk.roster.is_waiting(id) {
        segment = rng.choice(session.desk.roster.pairings.at(id).segments) else panic("no trip")
        if rng.chance(0.5) { session.cancel(segment.leg) }
      } else if offered == 0 {
        session.search(edit rng, id)
      } else if rng.chance(0.3) {
        session.reject(id, rng.below(offered))
      } else {
        session.accept(id, rng.below(offered))
      }

      expect_rules_hold(session.desk.roster)
    }
  }
}
