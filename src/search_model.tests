// Compares the search for repairs with the model in model.tests.
import idmap { Id }
import random { Rng }
import ./model { Plan, Way, all_repairs, expect_best_offers, expect_rules_hold, is_own, plans }
import ./random_days { Shape, crowded_day, is_on_sale, random_day }
import ./repairs { Repair, Step }
import ./report
import ./roster { Pairing, Roster }
import ./samples { day, pairing_named, summary }
import ./search

// Returns the search's offers, which have to be the best of the model's ways.
fn checked_search(
  roster: Roster,
  id: Id<Pairing>,
  count: Size,
  rejected: [Repair],
  ways: [Way],
) -> List<Repair> {
  offers = search.best_repairs(roster, id, count, rejected, is_on_sale)
  expect_best_offers(offers, count, rejected, ways)
  offers
}

// Checks the whole list of a pairing's repairs and some short ones, and returns the whole list.
fn checked_repairs(roster: Roster, id: Id<Pairing>, planned: Plan) -> List<Repair> {
  ways = all_repairs(roster, id, planned)
  found = checked_search(roster, id, ways.size + 1, [], ways)

  // A short list is where the search drops routes.
  for count in 1..=3 {
    for rejected in 0..=min(2, found.size) {
      _ = checked_search(roster, id, count, found[..rejected], ways)
    }
  }

  found
}

// Checks short lists of offers after rejections of the best, and of any. Returns every repair.
fn repairs_checked_after_rejections(
  edit rng: Rng,
  roster: Roster,
  id: Id<Pairing>,
  planned: Plan,
) -> List<Repair> {
  ways = all_repairs(roster, id, planned)
  every_repair = ways.map(way => way.offer)
  for count in 1..=3 {
    some_count = rng.below(min(ways.size, 6) + 1)
    for rejected in [[], copy every_repair[..some_count], rng.sample(every_repair, some_count)] {
      _ = checked_search(roster, id, count, rejected, ways)
    }
  }

  every_repair
}

// Expects an offer to drop just the own legs that it doesn't fly, and to merge just the others.
fn expect_own_legs_shown(roster: Roster, repair: Repair, planned: Plan) {
  text = report.offers_text(roster, repair.pairing, [repair])
  lines = text.lines().map(line => line.words().list())
  for leg in roster.legs.by_id.ids() {
    name = roster.legs.at(leg).name
    is_flown = repair.steps.has(Step { leg, is_deadhead: false })
    is_ours = is_own(roster, repair.pairing, planned, leg)
    expect lines.any(words => words[0] == "drops" and words.has(name)) == (is_ours and not is_flown)
    expect lines.any(words => words.has("merged") and words[1] == name)
      == (is_flown and not is_ours)
  }
}

// Cancels legs and repairs pairings in turn, so that repaired pairings break again.
fn weather_storm(
  edit rng: Rng,
  shape: Shape,
  check_repairs: fn(edit Rng, Roster, Id<Pairing>, Plan) -> List<Repair>,
) {
  var roster = random_day(edit rng, shape)
  planned = plans(roster)
  for _ in 0..3 {
    for leg in rng.sample(roster.legs.by_id.ids(), 4) { roster.cancel(leg) }
    expect_rules_hold(roster)

    for id, plan in planned {
      if roster.pairings.at(id).status != :broken { continue }
      choices = check_repairs(edit rng, roster, id, plan)
      repair = rng.choice(choices) else continue
      expect_own_legs_shown(roster, repair, plan)
      repairs.apply(edit roster, repair, is_on_sale)
      expect_rules_hold(roster)
    }
  }
}

test "the search finds what the model does, and the rules hold through a storm" {
  set_time_limit(120s)
  for seed in 0..3000 {
    var rng = random.new(u64(seed))
    shape = Shape {
      min_connection: rng.between(0, 2),
      max_duty: rng.between(6, 20),
      min_rest: rng.between(3, 12),
      airports: 4,
      round_trips: 0,
    }

    weather_storm(
      edit rng,
      shape,
      (edit _, roster, id, planned) => checked_repairs(roster, id, planned),
    )
  }
}

test "under a limit on lateness, the offers are the best that keep it" (seed: u64, shape: Shape) {
  set_time_limit(120s)
  var rng = random.new(seed)
  for max_late in 0..10 {
    weather_storm(edit rng, Shape { ..shape, max_late }, repairs_checked_after_rejections)
  }
}

test "on any day, the offers are exactly the best repairs" (seed: u64, shape: Shape) {
  set_time_limit(120s)
  var rng = random.new(seed)
  for _ in 0..10 {
    weather_storm(edit rng, shape, repairs_checked_after_rejections)
  }
}

test "a scheduler who keeps rejecting is offered every repair, best first" (seed: u64) {
  set_time_limit(120s)
  var rng = random.new(seed)
  for _ in 0..10 {
    roster = crowded_day(edit rng)
    id = pairing_named(roster, "A")
    ways = all_repairs(roster, id, Plan { minutes: [0, 1] })
    count = rng.between(1, 3)
    var rejected = List<Repair>()
    loop {
      offers = checked_search(roster, id, count, rejected, ways)
      rejected.push(rng.choice(offers) else break)
    }
  }
}

// The route by `b2` comes back to DEN, which those by `north1` and `north2` can't. So they don't
// stand in for it on `west`, though they get there as cheaply. Random days almost never have that.
test "a roundabout repair is offered in its turn" {
  roster = day("""
    leg a1 ORD DEN 06:00 07:00
    leg a2 DEN ORD 14:00 15:00
    leg b1 ORD DEN 06:00 07:00
    leg b2 DEN ASE 08:00 08:30
    leg b3 ASE ORD 09:00 10:00
    leg north1 DEN MSP 07:30 08:30
    leg north2 DEN MSP 07:40 08:40
    leg north3 ASE MSP 09:00 09:30
    leg west MSP SFO 10:00 11:00
    leg back SFO DEN 11:30 12:30
    leg home DEN ORD 13:00 14:00
    leg slow SFO ORD 12:00 15:30
    seats north1 1A
    seats north2 1A
    seats north3 1A
    seats west 1A
    seats back 1A
    seats home 1A
    seats slow 1A
    pairing A ORD a1 a2
    pairing B ORD b1 b2 b3
    cancel a2 b1 b3
    """)
  id = pairing_named(roster, "A")
  planned = Plan { minutes: List.filled_by(9 * 60, minute => 6 * 60 + minute) }
  ways = all_repairs(roster, id, planned)
  expect ways.size == 5
  expect ways.any(way => summary(roster, way.offer) == "b2 *north3 *west *back *home +0")

  count = each(1..=5)
  rejected = ways[..each(0, 1)].map(way => way.offer)
  _ = checked_search(roster, id, count, rejected, ways)
}
