// Writes out a roster for a scheduler to read.
import ./clock
import ./roster { Leg, Pairing, Roster, Segment }

// Lists the pairings that can be flown, then those that weren't saved, then the legs with no crew.
pub fn roster_text(roster: Roster) -> Text {
  var flyable = "", unsaved = ""
  for pairing in roster.pairings.by_id.values {
    edit section = if pairing.status == :broken { unsaved } else { flyable }
    section.add("  {heading(pairing)}\n")
    for segment in pairing.segments { section.add("    {segment_line(roster, segment)}\n") }
  }

  uncovered = roster.legs.by_id.values
    .filter(leg => leg.crew is :stranded(_))
    .sorted_by(leg => (leg.flight.departs, leg.name[..]))
    .map(leg => "  {leg_line(leg)}\n")
    .join("")

  var text = "Roster\n{flyable}"
  if not unsaved.is_empty() { text.add("\nNot saved\n{unsaved}") }
  if not uncovered.is_empty() { text.add("\nLegs with no crew\n{uncovered}") }
  text
}

fn heading(pairing: Pairing) -> Text {
  state = match pairing.status {
    :as_planned => "as planned"
    :repaired => "repaired"
    :broken => whereabouts(pairing)
  }

  "{pairing.name} ({pairing.base}): {state}"
}

fn whereabouts(pairing: Pairing) -> Text {
  last = pairing.segments.last() else return "crew still at base"
  since = clock.format(last.flight.arrives)
  if pairing.is_at_base() {
    "crew back at base from {since}"
  } else {
    "crew stranded at {pairing.location()} from {since}"
  }
}

fn segment_line(roster: Roster, segment: Segment) -> Text {
  leg = roster.legs.at(segment.leg)
  seat = segment.seat else return "fly      {leg_line(leg)}"
  warning = if leg.crew is :stranded(_) { ", BUT THIS LEG HAS NO CREW" } else { "" }
  "deadhead {leg_line(leg)}, seat {roster.seats.at(seat).name}{warning}"
}

fn leg_line(leg: Leg) -> Text {
  flight = leg.flight
  departs = clock.format(flight.departs)
  arrives = clock.format(flight.arrives)
  "{leg.name} {flight.from} {departs} -> {flight.to} {arrives}"
}
