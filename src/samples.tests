// Helpers that the tests share.
import idmap { Id }
import ./day_file
import ./repairs { Repair }
import ./roster { Leg, Pairing, Roster, Seat }

// Loads a day with 30-minute connections, 10-hour duty periods and 10-hour rests.
pub fn day(lines: Str) -> Roster {
  day_file.load("min_connection 30\nmax_duty 600\nmin_rest 600\n{lines}")
}

pub fn any_seat(_leg: Leg, _seat: Seat) -> Bool { true }

pub fn leg_named(roster: Roster, name: Text) -> Id<Leg> {
  roster.legs.find(name) else panic("no leg {name}")
}

pub fn pairing_named(roster: Roster, name: Text) -> Id<Pairing> {
  roster.pairings.find(name) else panic("no pairing {name}")
}

// Describes a repair by its legs, with a * on each deadhead, and its added duty: "*hop back +30".
pub fn summary(roster: Roster, repair: Repair) -> Text {
  var text = ""
  for step in repair.steps {
    if step.is_deadhead { text.add("*") }
    text.add("{roster.legs.at(step.leg).name} ")
  }

  "{text}+{repair.added_duty}"
}

// A and B are both stranded at DEN from 08:00. The flight `home` has two seats.
pub const two_stranded = """
  leg a1 ORD DEN 06:00 08:00
  leg a2 DEN ORD 09:00 11:00
  leg b1 ORD DEN 06:00 08:00
  leg b2 DEN ORD 09:00 11:00
  leg home DEN ORD 10:00 12:00
  seats home 1A 1B
  pairing A ORD a1 a2
  pairing B ORD b1 b2
  cancel a2 b2
  """
