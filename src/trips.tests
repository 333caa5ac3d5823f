import ./clock
import ./samples { any_seat, day, leg_named, pairing_named, seated, summary }

// Declares a leg that has no crew, since the other legs of its pairing are cancelled.
fn uncrewed(name: Str, flight: Str) -> Text {
  [from, to, departs, arrives] = flight.words().list() else panic("a flight has four fields")
  hour_before = clock.format((clock.parse(departs) else panic("not a time")) - 60)
  half_hour_before = clock.format((clock.parse(departs) else panic("not a time")) - 30)
  """
    leg {name}-out ZZZ {from} {hour_before} {half_hour_before}
    leg {name} {from} {to} {departs} {arrives}
    leg {name}-back {to} ZZZ 00:00+9 01:00+9
    pairing {name}-crew ZZZ {name}-out {name} {name}-back
    cancel {name}-out {name}-back

    """
}

// Returns the best trip of a reserve at ORD, as `summary` describes it.
fn best(lines: Str, window: Str = "06:00 23:00+1", wanted: Text? = none) -> Text? {
  roster = day("{lines}reserve R ORD {window}")
  leg = wanted.map(name => leg_named(roster, name))
  summary(roster, try best_trips(roster, pairing_named(roster, "R"), leg, 1, [], any_seat).first())
}

test "a trip may fill its window to the minute, whatever max_late is" {
  lines =
    "max_late 0\n" + seated("out", "ORD DEN 08:00 10:00") + uncrewed("back", "DEN ORD 11:00 13:00")
  expect best(lines, "08:00 13:00") == "*out back +300"
  expect best(lines, each("08:01 13:00", "08:00 12:59")) is none
}

test "a reserve isn't sent out just to ride back" {
  expect best(seated("out", "ORD DEN 08:00 10:00") + seated("back", "DEN ORD 11:00 13:00")) is none
}

test "a trip may rest and pass through its base, and a rest isn't duty" {
  lines = uncrewed("a", "ORD DEN 06:00 08:00")
    + uncrewed("b", "DEN ORD 09:00 11:00")
    + uncrewed("c", "ORD SFO 12:00 16:00")
  expect best(lines + seated("home", "SFO ORD 02:00+1 06:00+1")) == "a b c *home +840"
  expect best(lines + seated("home", "SFO ORD 01:59+1 06:00+1")) == "a b +300"
}

test "a route that has flown less is kept if only it has the duty time to go on" {
  lines = uncrewed("a", "ORD DEN 06:00 08:00")
    + seated("west", "ORD DEN 10:00 12:00")
    + uncrewed("b", "DEN SFO 13:00 15:00")
    + uncrewed("c", "SFO ORD 16:00 20:00")
  expect best(lines) == "*west b c +600"
}

test "a call for a leg finds only a trip that flies it" {
  lines = uncrewed("a", "ORD DEN 06:00 08:00")
    + uncrewed("b", "DEN ORD 09:00 11:00")
    + uncrewed("c", "ORD SFO 07:00 11:00")
    + seated("home", "SFO ORD 12:00 16:00")
  expect best(lines) == "a b +300"
  expect best(lines, wanted: "c") == "c *home +540"
  expect best(lines, wanted: "home") is none
}

// Returns the trips of a reserve at ORD, but for the best `rejections` of them.
fn offers(lines: Str, count: Size = 9, rejections: Size = 0) -> List<Text> {
  roster = day("{lines}reserve R ORD 06:00 23:00")
  id = pairing_named(roster, "R")
  rejected = best_trips(roster, id, none, rejections, [], any_seat)
  best_trips(roster, id, none, count, rejected, any_seat).map(trip => summary(roster, trip))
}

test "trips rank by legs flown, deadheads, duty, and then time of arrival" {
  lines = uncrewed("a", "ORD DEN 08:00 10:00")
    + uncrewed("b", "DEN MSP 14:00 15:00")
    + uncrewed("c", "ORD ORD 17:00 23:00")
    + seated("east", "MSP ORD 16:00 18:00")
    + seated("slow", "DEN ORD 11:00 14:00")
    + uncrewed("d", "ORD SFO 09:00 12:00")
    + seated("home", "SFO ORD 13:00 15:00")
    + uncrewed("e", "ORD ASE 15:00 16:00")
    + seated("quick", "ASE ORD 18:00 19:00")
  ranked: List<Text> = [
    "a b *east +600",
    "c +360",
    "e *quick +240",
    "a *slow +360",
    "d *home +360",
  ]
  (count, rejections) = (each(0..=6), each(0..=5))
  expect offers(lines, count, rejections) == ranked[rejections..].first_items(count)
}

test "deadheads don't go in a circle, before a leg or after it, even if nothing else is left" {
  lines = seated("away", "ORD MSP 06:00 06:30")
    + seated("again", "MSP ORD 07:00 07:30")
    + uncrewed("a", "ORD DEN 08:00 09:00")
    + seated("tour", "DEN DEN 09:30 10:00")
    + seated("home", "DEN ORD 11:00 12:00")
    + seated("off", "ORD MSP 12:30 13:00")
    + seated("back", "MSP ORD 13:30 14:00")
  expect offers(lines) == ["a *home +240"]
  expect offers(lines, rejections: 1) == []
}

test "of two trips with the same duty, the one that's home first wins, whenever it leaves" {
  lines = uncrewed("a", "ORD DEN 06:00 08:00")
    + seated("slow", "DEN ORD 12:00 15:00")
    + uncrewed("b", "ORD MSP 05:00 09:00")
    + seated("quick", "MSP ORD 13:00 14:00")
  expect best(lines, "05:00 23:00") == "b *quick +540"
}

test "a route that has had more duty is kept if it has less time to wait" {
  lines = uncrewed("a", "ORD MSP 06:00 09:00")
    + seated("short", "MSP DEN 08:00+1 09:00+1")
    + uncrewed("b", "ORD SFO 06:00 07:00")
    + seated("long", "SFO DEN 08:00+1 12:00+1")
    + uncrewed("c", "DEN ORD 13:00+1 14:00+1")
  expect best(lines) == "b *long c +420"
}
