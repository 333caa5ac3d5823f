import ./duty { Minutes }
import ./samples { expect_same_roster, leg_named }

fn Roster.seat(self, leg: Text, name: Str) -> Id<Seat> {
  @find_seat(leg_named(self, leg), name) else panic("no seat {name}")
}

// Turns "out back/1A" into bookings to fly the leg `out`, and to ride in seat 1A of `back`.
fn Roster.bookings(self, text: Str) -> List<Booking> {
  text.words().map(word => match word.cut('/') {
    (leg, some(seat)) => Booking.ride(@seat(leg, seat))
    (leg, none) => Booking.fly(leg_named(self, leg))
  })
}

fn Roster.plan(edit self, name: Text, bookings: Str) -> Id<Pairing> {
  @add_pairing(name, "ORD", @bookings(bookings))
}

const timetable: [(Str, Str, Str, Minutes, Minutes)] = [
  ("out", "ORD", "DEN", 0, 100),
  ("west", "DEN", "SFO", 130, 200),
  ("east", "SFO", "DEN", 230, 300),
  ("back", "DEN", "ORD", 330, 400),
  ("late", "DEN", "ORD", 500, 601),
]

// Returns a roster with no pairings, in which each leg has the seats 1A and 1B.
fn sample(max_late: Minutes? = none) -> Roster {
  var roster = Roster.new(Rules { min_connection: 30, max_duty: 600, min_rest: 600, max_late })
  for (name, from, to, departs, arrives) in timetable {
    leg = roster.add_leg(name, Flight { from, to, departs, arrives })
    for seat in ["1A", "1B"] { _ = roster.add_seat(leg, seat) }
  }

  roster
}

test "a pairing holds the legs that it flies and the seats that it rides in" {
  var roster = sample()
  pairing = roster.plan("A", "out back/1B")
  expect roster.pairings.at(pairing).status == :as_planned
  expect roster.legs.at(leg_named(roster, "out")).crew == :assigned(Place { pairing, position: 0 })
  expect roster.legs.at(leg_named(roster, "back")).crew == :elsewhere
  expect roster.seats.at(roster.seat("back", "1B")).rider == Place { pairing, position: 1 }
}

test "a second pairing can't have the same leg or seat, and its attempt holds nothing" {
  var roster = sample()
  _ = roster.plan("A", "out back/1A")
  expect roster.plan("B", "out back") fails Refusal.leg_taken("out")
  expect roster.plan("B", "out/1A back/1A") fails Refusal.seat_taken("back", "1A")
  _ = roster.plan("B", "out/1A back/1B")
}

test "an illegal pairing is refused" {
  var roster = sample()
  expect roster.plan("A", "out west") fails Refusal.illegal(:ends_away)
  expect roster.plan("A", "out late") fails Refusal.illegal(:duty_too_long(1))
  expect roster.pairings.by_id.size() == 0
}

test "a name can be used once" {
  var roster = sample()
  _ = roster.plan("A", "out back")
  expect roster.plan("A", "out/1A back/1A") fails Refusal.name_in_use
  expect roster.add_seat(leg_named(roster, "out"), "1A") fails Refusal.name_in_use
  expect roster.add_leg("out", Flight {
    from: "A",
    to: "B",
    departs: 0,
    arrives: 1,
  }) fails Refusal.name_in_use
}

fn Roster.leg_names(self, pairing: Id<Pairing>) -> Text {
  @pairings.at(pairing).segments.map(segment => @legs.at(segment.leg).name).join(" ")
}

test "a cancellation cuts off the crew and the riders, and frees what came later" {
  var roster = sample()
  flying = roster.plan("A", "out west east back/1A")
  riding = roster.plan("B", "out/1A west/1A east/1A back")
  riding_later = roster.plan("C", "out/1B back/1B")
  _ = roster.add_seat(leg_named(roster, "out"), "1C")
  _ = roster.add_leg("early", Flight { from: "DEN", to: "ORD", departs: 130, arrives: 200 })
  unaffected = roster.plan("D", "out/1C early")
  west = leg_named(roster, "west")
  roster.cancel(west)

  for pairing in [flying, riding, riding_later] {
    expect roster.pairings.at(pairing).status == :broken and roster.leg_names(pairing) == "out"
  }

  expect roster.pairings.at(unaffected).status == :as_planned
  expect roster.leg_names(unaffected) == "out early"
  expect roster.legs.at(leg_named(roster, "east")).crew == :stranded(flying)
  expect roster.legs.at(leg_named(roster, "back")).crew == :stranded(riding)
  expect roster.seats.at(roster.seat("back", "1A")).rider is none
  expect roster.legs.find("west") is none and roster.seats.size() == 9
  expect roster.cancel(west) fails Refusal.no_such_leg
}

test "the earliest cancellation is the break, in whichever order they come" {
  var roster = sample()
  pairing = roster.plan("A", "out west east back")
  for name in each(["west", "back"], ["back", "west"]) { roster.cancel(leg_named(roster, name)) }
  expect roster.leg_names(pairing) == "out"
}

test "a broken pairing is completed by a deadhead or by another's stranded leg" {
  var roster = sample()
  first = roster.plan("A", "out west east back/1A")
  second = roster.plan("B", "out/1A west/1A east/1A back")
  roster.cancel(leg_named(roster, "west"))

  expect roster.complete(first, roster.bookings("back/1A")) fails Refusal.no_crew("back")
  roster.complete(first, roster.bookings("back"))
  expect roster.complete(second, roster.bookings("back")) fails Refusal.leg_taken("back")
  roster.complete(second, roster.bookings("back/1A"))

  for pairing in [first, second] {
    expect roster.pairings.at(pairing).status == :repaired
    expect roster.leg_names(pairing) == "out back"
    expect roster.complete(pairing, []) fails Refusal.not_broken
  }
}

test "a completion has to be legal, and can't fly a leg that has a crew elsewhere" {
  var roster = sample()
  pairing = roster.plan("A", "out west east back/1A")
  roster.cancel(leg_named(roster, "west"))

  expect roster.complete(pairing, []) fails Refusal.illegal(:ends_away)
  expect roster.complete(pairing, roster.bookings("east")) fails Refusal.illegal(:wrong_airport(1))
  expect roster.complete(pairing, roster.bookings("late/1A")) fails Refusal.illegal(
    :duty_too_long(1)
  )
  expect roster.complete(pairing, roster.bookings("back")) fails Refusal.leg_taken("back")
  expect roster.pairings.at(pairing).status == :broken and roster.leg_names(pairing) == "out"
}

test "the id of a cancelled leg, or of one of its seats, can't be used again" {
  var roster = sample()
  leg = leg_named(roster, "back")
  plans = [roster.bookings("out back"), roster.bookings("out back/1A")]
  roster.cancel(leg)
  expect roster.add_seat(leg, "1C") fails Refusal.no_such_leg
  expect roster.add_pairing("A", "ORD", plans[0]) fails Refusal.no_such_leg
  expect roster.add_pairing("A", "ORD", plans[1]) fails Refusal.no_such_seat
}

test "a new pairing can't ride on a leg that has no crew, until another flies it" {
  var roster = sample()
  flying = roster.plan("A", "out west east back")
  roster.cancel(leg_named(roster, "west"))
  expect roster.plan("B", "out/1A back/1A") fails Refusal.no_crew("back")

  roster.complete(flying, roster.bookings("back"))
  _ = roster.plan("B", "out/1A back/1A")
}

test "a leg stays its first pairing's own, though later ones were planned to fly it" {
  var roster = sample()
  back = leg_named(roster, "back")
  var crews = List<Id<Pairing>>()
  for name in ["A", "B", "C"] {
    leg = roster.add_leg(name, Flight { from: "ORD", to: "DEN", departs: 0, arrives: 100 })
    crews.push(roster.plan(name, "{name} back"))
    expect not roster.is_own_leg(crews[0], back)
    roster.cancel(leg)
  }

  expect crews.map(crew => roster.is_own_leg(crew, back)) == [true, false, true]
}

test "a completion may be just as late as the limit allows, counted from the original plan" {
  limit: Minutes = each(0, 50)
  var roster = sample(limit)
  pairing = roster.plan("A", "out back")
  for (name, arrives) in [("due", 400 + limit), ("over", 401 + limit)] {
    leg = roster.add_leg(name, Flight { from: "DEN", to: "ORD", departs: 340, arrives })
    _ = roster.add_seat(leg, "1A")
  }

  roster.cancel(leg_named(roster, "back"))
  expect roster.complete(pairing, roster.bookings("over/1A")) fails Refusal.too_late
  roster.complete(pairing, roster.bookings("due/1A"))

  roster.cancel(leg_named(roster, "due"))
  expect roster.complete(pairing, roster.bookings("over/1A")) fails Refusal.too_late
}

// Returns a roster in which `east` and `back` have no crew, and a reserve that can get to them.
fn with_reserve(from: Minutes = 0, until: Minutes = 400) -> (Roster, Id<Pairing>) {
  var roster = sample(max_late: 0)
  _ = roster.plan("A", "out west east back")
  roster.cancel(leg_named(roster, "west"))
  leg = roster.add_leg("direct", Flight { from: "ORD", to: "SFO", departs: 10, arrives: 200 })
  _ = roster.add_seat(leg, "1A")
  reserve = roster.add_reserve("R", "ORD", Window { from, until })
  (roster, reserve)
}

test "a reserve is called out for one trip, which is then its plan" {
  var (roster, reserve) = with_reserve(10, 400)
  expect roster.reserves_on_call() == [reserve] and not roster.is_broken(reserve)
  roster.complete(reserve, roster.bookings("direct/1A east back"))

  called = roster.pairings.at(reserve)
  expect called.status == :called_out and roster.leg_names(reserve) == "direct east back"
  expect called.planned_duty == [Period { start: 10, end: 400 }] and called.planned_arrival == 400
  expect roster.complete(reserve, []) fails Refusal.not_broken
  _ = roster.plan("B", "out/1A back/1A")
}

test "a made-up trip is refused if it's outside the window" {
  var (roster, reserve) = each(with_reserve(11, 400), with_reserve(10, 399))
  expect roster.complete(
    reserve,
    roster.bookings("direct/1A east back"),
  ) fails Refusal.outside_window
  expect roster.is_on_call(reserve)
}

test "a made-up trip is refused if it flies nothing, or breaks a pairing's rules" {
  var (roster, reserve) = with_reserve()
  leg = roster.add_leg("home", Flight { from: "DEN", to: "ORD", departs: 130, arrives: 200 })
  _ = roster.add_seat(leg, "1A")
  expect roster.complete(reserve, roster.bookings("out/1A home/1A")) fails Refusal.flies_nothing
  expect roster.complete(reserve, []) fails Refusal.illegal(:no_flights)
  expect roster.complete(reserve, roster.bookings("east back")) fails Refusal.illegal(:starts_away)
  expect roster.complete(reserve, roster.bookings("out/1A home")) fails Refusal.leg_taken("home")
}

test "a reserve that loses its first flight is on call again" {
  var (roster, reserve) = with_reserve()
  roster.complete(reserve, roster.bookings("direct/1A east back"))
  roster.cancel(leg_named(roster, "direct"))
  expect roster.is_on_call(reserve)
    and roster.legs.at(leg_named(roster, "back")).crew is :stranded(_)

  roster.complete(reserve, roster.bookings("out/1A back"))
  expect roster.pairings.at(reserve).planned_duty == [Period { start: 0, end: 400 }]
}

test "a reserve that loses a later flight is broken, and is held to UNTIL and not to max_late" {
  var (roster, reserve) = with_reserve(0, 500)
  roster.complete(reserve, roster.bookings("out/1A back"))
  for (name, arrives) in [("due", 500), ("over", 501)] {
    leg = roster.add_leg(name, Flight { from: "DEN", to: "ORD", departs: 340, arrives })
    _ = roster.add_seat(leg, "1A")
  }

  roster.cancel(leg_named(roster, "back"))
  expect roster.is_broken(reserve) and roster.leg_names(reserve) == "out"
  expect roster.complete(reserve, roster.bookings("over/1A")) fails Refusal.outside_window
  roster.complete(reserve, roster.bookings("due/1A"))
  expect roster.pairings.at(reserve).status == :repaired

  roster.cancel(leg_named(roster, "out"))
  expect roster.is_on_call(reserve)
}

// Returns a roster in which A and B are stranded at DEN. `east` and `back` were B's to fly.
fn with_two_stranded() -> (Roster, Id<Pairing>, Id<Pairing>) {
  var roster = sample()
  leg = roster.add_leg("home", Flight { from: "DEN", to: "ORD", departs: 340, arrives: 410 })
  _ = roster.add_seat(leg, "1A")
  a = roster.plan("A", "out west/1A east/1A back/1A")
  b = roster.plan("B", "out/1A west east back")
  roster.cancel(leg_named(roster, "west"))
  (roster, a, b)
}

test "an undo frees a repair's seat, and gives a merged leg back to its own pairing" {
  var (roster, a, _) = with_two_stranded()
  before = copy roster
  roster.complete(a, roster.bookings(each("home/1A", "back")))
  roster.undo(a)
  expect_same_roster(roster, before)
  expect roster.undo(a) fails Refusal.nothing_to_undo
}

test "an undo puts a reserve on call again, with the plan that it had" {
  var (roster, reserve) = with_reserve(0, 500)
  if each(false, true) {
    roster.complete(reserve, roster.bookings("direct/1A east back"))
    roster.cancel(leg_named(roster, "direct"))
  }

  before = copy roster
  roster.complete(reserve, roster.bookings("out/1A back"))
  roster.undo(reserve)
  expect_same_roster(roster, before)
}

test "a crew that ended its trip at its base is broken again by an undo, even a reserve" {
  var (roster, reserve) = with_reserve(0, 600)
  leg = roster.add_leg("tour", Flight { from: "ORD", to: "ORD", departs: 430, arrives: 500 })
  _ = roster.add_seat(leg, "1A")
  roster.complete(reserve, roster.bookings("out/1A back tour/1A"))
  roster.cancel(leg)

  before = copy roster
  roster.complete(reserve, [])
  roster.undo(reserve)
  expect roster.is_broken(reserve)
  expect_same_roster(roster, before)
}

test "an undo is refused while another crew rides on a leg that the repair took" {
  var (roster, a, b) = with_two_stranded()
  start = copy roster
  roster.complete(a, roster.bookings("back"))
  roster.complete(b, roster.bookings("back/1B"))
  before = copy roster
  expect roster.undo(a) fails Refusal.has_rider("back", "B")
  expect_same_roster(roster, before)

  // B still rides on `out`, but A keeps that leg.
  roster.undo(b)
  roster.undo(a)
  expect_same_roster(roster, start)
}

test "a pairing as planned has nothing to undo, and its ride stops an undo too" {
  var (roster, a, _) = with_two_stranded()
  roster.complete(a, roster.bookings("back"))
  rider = roster.plan("C", "out/1B back/1A")
  expect roster.undo(rider) fails Refusal.nothing_to_undo
  expect roster.undo(a) fails Refusal.has_rider("back", "C")
}

test "any cancellation makes the earlier accepts final, unless it's refused" {
  var (roster, a, b) = with_two_stranded()
  roster.complete(a, roster.bookings("home/1A"))
  unused = leg_named(roster, "late")
  roster.cancel(unused)
  roster.complete(b, roster.bookings("back"))
  expect roster.cancel(unused) fails Refusal.no_such_leg

  expect roster.undo(a) fails Refusal.nothing_to_undo
  roster.undo(b)
  expect roster.broken_pairings() == [b]
}
