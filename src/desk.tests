import ./day_file
import ./repairs { Stale }
import ./report
import ./samples { any_seat, day, leg_named, pairing_named, summary, two_reserves, two_stranded }

// A and B are stranded together, with one seat on the early flight and two on each later one.
fn open_desk(count: Size) -> (Desk, Id<Pairing>, Id<Pairing>) {
  roster = day("""
    {two_stranded}
    leg early DEN ORD 09:30 11:30
    leg late DEN ORD 11:00 13:00
    seats early 1A
    seats late 1A 1B
    """)
  var desk = Desk.new(roster, count)
  for pairing in roster.broken_pairings() { desk.retry(pairing, any_seat) }
  (desk, pairing_named(roster, "A"), pairing_named(roster, "B"))
}

fn Desk.shown(self, pairing: Id<Pairing>) -> Text {
  @offers_for(pairing).map(repair => summary(@roster, repair)).join(", ")
}

test "accepting an offer repairs the pairing, and ends its offers" {
  var (desk, a, b) = open_desk(2)
  expect desk.shown(a) == "*early +30, *home +60"
  expect desk.accept(a, 2, any_seat) fails NotOnOffer {}
  desk.accept(a, 1, any_seat)

  expect desk.roster.pairings.at(a).segments[1].leg == leg_named(desk.roster, "home")
  expect desk.roster.broken_pairings() == [b]
  expect desk.reject(a, 0, any_seat) fails NotOnOffer {}
  expect desk.retry(a, any_seat) fails Refusal.not_broken
}

test "a rejected repair gives way to the next, and never comes back" {
  var (desk, a, b) = open_desk(2)
  desk.reject(a, 0, any_seat)
  expect desk.shown(a) == "*home +60, *late +120"
  desk.reject(a, 1, any_seat)
  desk.retry(a, any_seat)
  expect desk.shown(a) == "*home +60"
  desk.reject(a, 0, any_seat)
  expect desk.shown(a) == "" and desk.roster.broken_pairings() == [a, b]
}

test "a desk that offers every repair there is can reject one" {
  var (desk, a, _) = open_desk(Size.largest())
  desk.reject(a, 0, any_seat)
  expect desk.shown(a) == "*home +60, *late +120"
}

test "of two crews that were offered the last seat, the second has to retry" {
  var (desk, a, b) = open_desk(1)
  desk.accept(a, 0, any_seat)
  expect desk.accept(b, 0, any_seat) fails Stale.no_seat("early")
  desk.retry(b, any_seat)
  expect desk.shown(b) == "*home +60"
  desk.accept(b, 0, any_seat)
}

test "cancelling an accepted deadhead breaks the pairing again" {
  var (desk, a, b) = open_desk(1)
  desk.accept(a, 0, any_seat)
  desk.cancel(leg_named(desk.roster, "early"))
  expect desk.roster.broken_pairings() == [a, b] and desk.shown(b) == ""
  desk.retry(a, any_seat)
  expect desk.shown(a) == "*home +60"
}

test "accept_best lets a crew ride on a leg that another has taken over" {
  var roster = day("""
    leg a1 MSP DEN 06:00 08:00
    leg a2 DEN MSP 09:00 11:00
    leg b1 ORD DEN 06:00 08:00
    leg b2 DEN SFO 08:30 09:00
    leg b3 SFO DEN 09:30 10:00
    leg b4 DEN ORD 15:00 15:30
    leg home ORD MSP 01:30+1 03:00+1
    seats b4 1A
    seats home 1A
    pairing A MSP a1 a2
    pairing B ORD b1 b2 b3 b4
    cancel a2 b2
    """)
  accept_best(edit roster, any_seat)
  expect roster.broken_pairings() == []
}

port Reservations {
  is_unsold(seat: Str) readonly -> Bool
}

test "accept_best keeps its earlier repairs if a seat is taken back, and can be called again" {
  var roster = day(two_stranded)

  // Each crew's seat is asked about for the order of turns, for its search, and for its repair.
  for answer in [true, true, true, true, true, false] { Reservations.is_unsold.answer_next(answer) }
  expect accept_best(
    edit roster,
    (_, seat) => Reservations.is_unsold(seat.name),
  ) fails Stale.no_seat("home")
  expect roster.broken_pairings() == [pairing_named(roster, "B")]

  accept_best(edit roster, any_seat)
  expect roster.broken_pairings() == []
}

test "accept_best comes back for a crew whose seat is freed after its turn" {
  var roster = day(two_stranded)

  // Both seats are refused twice for the order of turns, and once more for A's search.
  for _ in 0..6 { Reservations.is_unsold.answer_next(false) }
  for _ in 0..4 { Reservations.is_unsold.answer_next(true) }
  accept_best(edit roster, (_, seat) => Reservations.is_unsold(seat.name))
  expect roster.broken_pairings() == []
}

test "accept_best leaves a stranded leg to the crew that needs it to get home" {
  var roster = day("""
    leg a1 ORD DEN 06:00 08:00
    leg a2 DEN ORD 09:00 11:00
    leg b1 ORD DEN 06:00 08:00
    leg b2 DEN ORD 09:00 11:00
    seats b1 1A
    pairing A ORD a1 a2
    pairing B ORD b1 b2
    cancel a1 b2
    """)
  accept_best(edit roster, any_seat)
  expect roster.broken_pairings() == [pairing_named(roster, "A")]
}

test "accept_best leaves the last seat to the crew that can't wait for the next flight" {
  var roster = day("""
    leg a1 ORD DEN 06:00 08:00
    leg a2 DEN ORD 09:00 11:00
    leg b1 ORD DEN 02:00 04:00
    leg b2 DEN ORD 09:00 11:00
    leg early DEN ORD 09:30 11:30
    leg late DEN ORD 11:00 13:00
    seats early 1A
    seats late 1A
    pairing A ORD a1 a2
    pairing B ORD b1 b2
    cancel a2 b2
    """)
  accept_best(edit roster, any_seat)
  expect roster.broken_pairings() == []
}

test "a repaired pairing breaks again if its ride loses its crew, and stays so until it's repaired" {
  var roster = day("""
    {two_stranded}
    leg c1 ORD DEN 07:00 09:00
    pairing C ORD c1 home
    """)
  [a, b, c] = roster.pairings.by_id.ids() else panic("there are three")
  accept_best(edit roster, any_seat)
  expect roster.broken_pairings() == []

  var desk = Desk.new(roster, 1)
  desk.cancel(leg_named(roster, "c1"))
  expect desk.roster.broken_pairings() == [a, b, c]
  expect desk.roster.seats.values.all(seat => seat.rider is none)

  desk.retry(b, any_seat)
  expect desk.shown(b) == "home +60"
  desk.accept(b, 0, any_seat)
  expect desk.roster.broken_pairings() == [a, c]
  desk.retry(a, any_seat)
  expect desk.shown(a) == "*home +60"
}

fn desk_with_reserves(count: Size) -> (Desk, Id<Pairing>, Id<Pairing>) {
  roster = day(two_reserves)
  (Desk.new(roster, count), pairing_named(roster, "R"), pairing_named(roster, "S"))
}

test "a rejection refills a reserve's list for the leg that it was called for" {
  var (desk, r, _) = desk_with_reserves(1)
  desk.call(r, leg_named(desk.roster, "a4"), any_seat)
  expect desk.shown(r) == "a3 a4 a5 +300"
  desk.reject(r, 0, any_seat)
  expect desk.shown(r) == ""
  desk.call(r, none, any_seat)
  expect desk.shown(r) == "*west a5 +360"
}

test "only a reserve on call can be called, and only for a leg that exists" {
  var (desk, r, s) = desk_with_reserves(1)
  expect desk.call(pairing_named(desk.roster, "A"), none, any_seat) fails Refusal.not_on_call
  expect desk.retry(r, any_seat) fails Refusal.not_broken
  desk.call(r, none, any_seat)
  desk.accept(r, 0, any_seat)
  expect desk.call(r, none, any_seat) fails Refusal.not_on_call

  west = leg_named(desk.roster, "west")
  desk.cancel(west)
  expect desk.call(s, west, any_seat) fails Refusal.no_such_leg
}

test "a trip stays rejected when its reserve comes back on call" {
  var (desk, r, _) = desk_with_reserves(2)
  desk.call(r, none, any_seat)
  desk.reject(r, 0, any_seat)
  desk.accept(r, 0, any_seat)
  desk.cancel(leg_named(desk.roster, "west"))
  desk.call(r, none, any_seat)
  expect desk.shown(r) == ""
}

test "an undo frees the last seat for a crew that still has it on offer" {
  var (desk, a, b) = open_desk(1)
  desk.accept(a, 0, any_seat)
  desk.undo(a)
  expect desk.shown(a) == "" and desk.shown(b) == "*early +30"
  desk.accept(b, 0, any_seat)
}

test "after an undo, what was rejected stays so, and what was undone is offered again" {
  var (desk, a, _) = open_desk(3)
  desk.reject(a, 0, any_seat)
  desk.accept(a, 0, any_seat)
  desk.undo(a)
  desk.retry(a, any_seat)
  expect desk.shown(a) == "*home +60, *late +120"
}

test "what accept_best and call_out_best chose can be undone, until a cancellation" {
  var roster = day("{two_reserves}\nleg home DEN ORD 08:00 09:00\nseats home 1A")
  accept_best(edit roster, any_seat)
  call_out_best(edit roster, any_seat)
  [a, r, s] = roster.pairings.by_id.ids() else panic("there are three")

  var desk = Desk.new(roster, 1)
  desk.undo(each(a, r))
  expect desk.undo(s) fails Refusal.nothing_to_undo
  desk.cancel(leg_named(roster, "west"))
  expect desk.undo(each(a, r)) fails Refusal.nothing_to_undo
}

// P2's only repair rides on A, and flies P1's leg F3.
const merge_day = """
  min_connection 30
  max_duty 720
  min_rest 600
  leg F1 ORD DEN 06:00 08:00
  leg F2 DEN SFO 09:00 11:00
  leg F3 SFO ORD 13:00 17:00
  leg G1 ORD MSP 06:00 08:00
  leg G2 MSP ORD 15:00 17:00
  leg A MSP SFO 09:00 12:00
  leg B DEN SFO 09:30 11:30
  leg C DEN ORD 09:30 11:40
  seats A 1A
  seats B 1A
  seats C 1A
  pairing P1 ORD F1 F2 F3
  pairing P2 ORD G1 G2
  cancel F2 G2

  """

fn Desk.retried(edit self, name: Text) -> Text {
  id = pairing_named(@roster, name)
  @retry(id, any_seat)
  report.offers_text(@roster, id, @offers_for(id))
}

// Has P2 take F3 and lose it again.
fn Desk.merge_and_cancel(edit self) {
  expect @retried("P2").contains("F3 SFO 13:00 -> ORD 17:00, merged from P1")
  @accept(pairing_named(@roster, "P2"), 0, any_seat)
  @cancel(leg_named(@roster, "A"))
}

test "a leg is still its first pairing's own after another has taken and lost it" {
  offers = """
    P1 (ORD): crew stranded at DEN from 08:00
      1. +0 min duty, 1 deadhead
         deadhead B DEN 09:30 -> SFO 11:30
         fly      F3 SFO 13:00 -> ORD 17:00
      2. +0 min duty, 1 deadhead
         deadhead C DEN 09:30 -> ORD 11:40
         drops    F3

    """
  var desk = Desk.new(day_file.load(merge_day), 3)
  expect desk.retried("P1") == offers
  desk.merge_and_cancel()
  expect desk.retried("P1") == offers

  var roster = copy desk.roster
  accept_best(edit roster, any_seat)
  expect report.roster_text(roster) == """
    Roster
      P1 (ORD): repaired
        fly      F1 ORD 06:00 -> DEN 08:00
        deadhead B DEN 09:30 -> SFO 11:30, seat 1A
        fly      F3 SFO 13:00 -> ORD 17:00

    Not saved
      P2 (ORD): crew stranded at MSP from 08:00
        fly      G1 ORD 06:00 -> MSP 08:00

    """
}

test "to every other crew, a leg belongs to the one that lost it last" {
  var desk = Desk.new(
    day_file.load(
      merge_day + """
        leg H1 ORD SFO 06:00 10:00
        leg H2 SFO ORD 13:00 17:00
        leg D MSP ORD 18:00+1 20:00+1
        seats D 1A
        pairing P3 ORD H1 H2
        cancel H2
        """
    ),
    3,
  )
  desk.merge_and_cancel()
  expect desk.retried("P2").ends_with("drops    F3\n")
  expect desk.retried("P3").ends_with("merged from P2\n")
}
