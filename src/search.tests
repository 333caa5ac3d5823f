import random { Rng }
import ./duty { Flight }
import ./model { all_repairs, plans }
import ./random_days { Shape, is_on_sale, random_day }
import ./samples { any_seat, day, leg_named, pairing_named, seated, summary, two_stranded }

// Returns the best repairs of the pairing A, as `summary` describes them.
fn offers(lines: Str, count: Size = 9) -> List<Text> {
  roster = day(lines)
  best_repairs(roster, pairing_named(roster, "A"), count, [], any_seat)
    .map(repair => summary(roster, repair))
}

// A is stranded at DEN from 08:00, and was to be on duty until 15:00.
const stranded = """
  leg out ORD DEN 06:00 08:00
  leg lost DEN SFO 09:00 11:00
  leg back SFO ORD 12:00 15:00
  pairing A ORD out lost back
  cancel lost

  """

test "a deadhead home needs a seat, a connection and room in the duty period" {
  expect offers(stranded + "leg full DEN ORD 09:00 11:00") == []
  expect offers(stranded + seated("soon", "DEN ORD 08:29 11:00")) == []
  expect offers(stranded + seated("home", "DEN ORD 08:30 16:00")) == ["*home +60"]
  expect offers(stranded + seated("late", "DEN ORD 08:30 16:01")) == []
}

test "a rest isn't duty, and allows a new duty period" {
  expect offers(stranded + seated("night", "DEN ORD 18:00 20:00")) == ["*night +120"]
  expect offers(stranded + seated("night", "DEN ORD 17:59 20:00")) == []
}

test "a crew can fly another pairing's stranded fragment, but not ride on it" {
  other = """
    leg b1 ORD DEN 05:00 07:00
    leg b2 DEN MSP 09:00 10:00
    leg b3 MSP ORD 11:00 12:00
    seats b2 1A
    pairing B ORD b1 b2 b3
    """
  expect offers(stranded + other) == []
  expect offers(stranded + other + "\ncancel b1") == ["b2 b3 +0"]
}

test "repairs rank by added duty, deadheads, the pairing's own legs, and then time of arrival" {
  lines = stranded
    + seated("late", "DEN ORD 13:00 15:01")
    + seated("west", "DEN SFO 09:00 11:30")
    + seated("slow", "DEN ORD 09:00 14:00")
    + seated("quick", "DEN ORD 10:00 12:00")
    + seated("north", "DEN MSP 08:30 09:30")
    + seated("east", "MSP ORD 10:00 11:00")
  ranked: List<Text> = ["*west back +0", "*quick +0", "*slow +0", "*north *east +0", "*late +1"]
  count = each(0..=5)
  expect offers(lines, count) == ranked[..count]
}

test "a crew that's home in time goes on with its own trip" {
  lines = seated("home", "DEN ORD 09:00 11:00") + """
    leg a1 ORD DEN 06:00 08:00
    leg a2 DEN ORD 08:30 10:30
    leg a3 ORD MSP 12:00 13:00
    leg a4 MSP ORD 14:00 15:00
    pairing A ORD a1 a2 a3 a4

    """
  expect offers(lines + "cancel a2") == ["*home a3 a4 +0", "*home +0"]
  expect offers(lines + "cancel a1 a2") == ["a3 a4 +0"]
  expect offers(lines + "cancel a3") == ["+0"]
}

test "a crew at its base isn't called in early, or sent out just to ride back" {
  lines = stranded + "cancel out\n" + seated("home", "SFO ORD 12:00 14:00")
  expect offers(lines + seated("west", "ORD SFO 06:00 10:00")) == ["*west back +0"]
  expect offers(lines + seated("west", "ORD SFO 05:59 10:00")) == []
}

test "deadheads don't go in a circle" {
  lines = stranded
    + seated("away", "DEN ASE 09:00 10:00")
    + seated("again", "ASE DEN 10:30 11:30")
    + seated("home", "DEN ORD 12:00 14:00")
  expect offers(lines) == ["*home +0"]
}

test "a leg that lands where it took off is no deadhead" {
  lines = stranded + seated("tour", "DEN DEN 09:00 10:00") + seated("home", "DEN ORD 12:00 14:00")
  expect offers(lines) == ["*home +0"]
}

test "a costlier route is kept if only it has the duty time to get home" {
  lines = seated("direct", "ORD SFO 06:00 10:00")
    + seated("north", "ORD MSP 08:00 09:00")
    + seated("west", "MSP SFO 09:30 11:30")
    + seated("home", "DEN ORD 14:00 17:00")
    + """
      leg a1 ORD SFO 06:00 09:00
      leg a2 SFO DEN 12:00 13:00
      leg a3 DEN ORD 14:00 15:00
      pairing A ORD a1 a2 a3
      cancel a1 a3
      """
  expect offers(lines, 1) == ["*north *west a2 *home +120"]
}

test "the lookup's refusals and the rejected repairs are left out" {
  roster = day(two_stranded + "\n" + seated("late", "DEN ORD 11:00 13:00"))
  id = pairing_named(roster, "A")
  [best, second] = best_repairs(roster, id, 9, [], any_seat) else panic("there are two")
  expect best_repairs(roster, id, 1, [best], any_seat) == [second]
  expect best_repairs(roster, id, 9, [], (leg, _) => leg.name != "home") == [second]
}

test "any count gives that many of the repairs that are left" (count: Size, rejections: u8) {
  roster = day(two_stranded + "\n" + seated("late", "DEN ORD 11:00 13:00"))
  id = pairing_named(roster, "A")
  all = best_repairs(roster, id, 9, [], any_seat)
  rejected = all.first_items(Int(rejections) % 3)
  expect best_repairs(roster, id, count, rejected, any_seat)
    == all[rejected.size..].first_items(count)
}

test "a broken reserve's repairs end by UNTIL, and the duty of its trip is free" {
  var roster = day(
    stranded
      + "max_late 0\nreserve R ORD 07:00 16:00\n"
      + seated("west", "ORD SFO 07:00 11:00")
      + seated("due", "SFO ORD 13:00 16:00")
      + seated("over", "SFO ORD 13:00 16:01")
  )
  reserve = pairing_named(roster, "R")
  seat = roster.find_seat(leg_named(roster, "west"), "1A") else panic("it has a seat")
  roster.complete(reserve, [:ride(seat), :fly(leg_named(roster, "back"))])
  roster.cancel(leg_named(roster, "back"))
  expect best_repairs(roster, reserve, 9, [], any_seat).map(repair => summary(roster, repair))
    == ["*due +60"]
}

// A large day has millions of routes, so the search is only quick if it wastes no time on one that
// leads nowhere, or only to worse repairs than those that are asked for.
fn expect_no_wasted_route(roster: Roster, id: Id<Pairing>, count: Size, ways: [model.Way]) {
  var search = Search.new(roster, id, count, is_on_sale)
  for _ in 0..count { _ = search.next_finished() }
  best = ways.filter(way => way.rank <= ways[min(count, ways.size) - 1].rank)
  for at in Set.of(search.routes.filter_map(route => route.last?.previous)) {
    steps = search.steps_of(at)
    expect steps.is_empty() or best.any(way => way.offer.steps.first_items(steps.size) == steps)
  }
}

// Adds flights with seats, for ways home that are longer and more tangled than a random day's.
fn add_flights(edit roster: Roster, edit rng: Rng) {
  for number, leg in rng.sample(roster.legs.by_id.values, rng.below(25)) {
    delay = rng.below(15)
    Flight { from, to, departs, arrives } = leg.flight
    later = Flight { from, to, departs: departs + delay, arrives: arrives + delay }
    _ = roster.add_seat(roster.add_leg("extra{number}", later), "1A")
  }
}

test "the search only goes on from routes that begin the best repairs" (seed: u64) {
  set_time_limit(120s)
  var rng = random.new(seed)
  for _ in 0..30 {
    // Duty periods are short, so that the limit often rules a route out.
    shape = Shape {
      min_connection: rng.between(0, 1),
      max_duty: rng.between(5, 14),
      min_rest: rng.between(3, 12),
      airports: rng.between(3, 5),
      round_trips: rng.below(2),
    }

    var roster = random_day(edit rng, shape)
    planned = plans(roster)

    // The fewer legs are there to fly, the more routes can only end in a circle of deadheads.
    for leg in rng.sample(roster.legs.by_id.ids(), rng.between(1, 8)) { roster.cancel(leg) }
    add_flights(edit roster, edit rng)
    for id in roster.broken_pairings() {
      ways = all_repairs(roster, id, planned[id])
      for count in [1, 3, 30] { expect_no_wasted_route(roster, id, count, ways) }
    }
  }
}
