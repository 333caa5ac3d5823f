// Helpers that the tests share.
import idmap { Id }
import ./day_file
import ./repairs { Repair, Step }
import ./roster { Leg, Pairing, Roster, Seat, Segment }

// Loads a day with 30-minute connections, 10-hour duty periods and 10-hour rests.
pub fn day(lines: Str) -> Roster {
  day_file.load("min_connection 30\nmax_duty 600\nmin_rest 600\n{lines}")
}

// Declares a leg that has one deadhead seat.
pub fn seated(name: Str, flight: Str) -> Text { "leg {name} {flight}\nseats {name} 1A\n" }

pub fn any_seat(_leg: Leg, _seat: Seat) -> Bool { true }

pub fn leg_named(roster: Roster, name: Text) -> Id<Leg> {
  roster.legs.find(name) else panic("no leg {name}")
}

pub fn pairing_named(roster: Roster, name: Text) -> Id<Pairing> {
  roster.pairings.find(name) else panic("no pairing {name}")
}

pub fn steps_of(segments: [Segment]) -> List<Step> {
  segments.map(segment => Step { leg: segment.leg, is_deadhead: segment.seat is not none })
}

pub fn expect_same_roster(roster: Roster, expected: Roster) {
  expect roster.pairings.by_id.values == expected.pairings.by_id.values
  expect roster.legs.by_id.values == expected.legs.by_id.values
  expect roster.seats.values == expected.seats.values
  expect roster.accepts == expected.accepts
}

// Describes a repair by its legs, with a * on each deadhead, and its added duty: "*hop back +30".
pub fn summary(roster: Roster, repair: Repair) -> Text {
  var text = ""
  for step in repair.steps {
    if step.is_deadhead { text.add("*") }
    text.add("{roster.legs.at(step.leg).name} ")
  }

  "{text}+{repair.added_duty}"
}

// A and B are both stranded at DEN from 08:00. The flight `home` has two seats.
pub const two_stranded = """
  leg a1 ORD DEN 06:00 08:00
  leg a2 DEN ORD 09:00 11:00
  leg b1 ORD DEN 06:00 08:00
  leg b2 DEN ORD 09:00 11:00
  leg home DEN ORD 10:00 12:00
  seats home 1A 1B
  pairing A ORD a1 a2
  pairing B ORD b1 b2
  cancel a2 b2
  """

// A is stranded at DEN, which leaves three legs to the reserves R and S. `west` has one seat.
pub const two_reserves = """
  leg a1 ORD DEN 06:00 07:00
  leg a2 DEN ORD 07:30 08:30
  leg a3 ORD MSP 09:00 10:00
  leg a4 MSP SFO 10:30 11:30
  leg a5 SFO ORD 12:00 14:00
  leg west ORD SFO 08:00 11:00
  seats west 1A
  pairing A ORD a1 a2 a3 a4 a5
  reserve R ORD 08:00 14:00
  reserve S ORD 07:00 02:00+1
  cancel a2
  """
