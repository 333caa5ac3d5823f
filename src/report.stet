// Writes out a roster and its repairs for a scheduler to read.
import idmap { Id }
import ./clock
import ./repairs { Repair, Step }
import ./roster { Leg, Pairing, Roster, Segment }

// Lists the pairings and then the reserves that can be flown, those that weren't saved, the legs
// with no crew, and the reserves that weren't called.
pub fn roster_text(roster: Roster) -> Text {
  var flyable = "", unsaved = "", uncalled = ""
  for pairing in roster.pairings.by_id.values.sorted_by(crew => crew.is_reserve()) {
    edit section = match pairing.status {
      :as_planned | :repaired | :called_out => flyable
      :broken => unsaved
      :on_call => uncalled
    }

    section.add("  {heading(pairing)}\n")
    for segment in pairing.segments { section.add("    {segment_line(roster, segment)}\n") }
  }

  var text = "Roster\n{flyable}"
  if not unsaved.is_empty() { text.add("\nNot saved\n{unsaved}") }
  if open_legs_text(roster) is some(open_legs) { text.add("\n{open_legs}") }
  if not uncalled.is_empty() { text.add("\nReserves not called\n{uncalled}") }
  text
}

// Lists the legs with no crew, if there are any.
pub fn open_legs_text(roster: Roster) -> Text? {
  lines = roster.legs.by_id.values
    .filter(leg => leg.crew is :stranded(_))
    .sorted_by(leg => (leg.flight.departs, leg.name[..]))
    .map(leg => "  {leg_line(leg)}\n")
  if lines.is_empty() { return none }
  "Legs with no crew\n{lines.join("")}"
}

// Lists a broken pairing's repairs or a reserve's trips, numbered from 1.
pub fn offers_text(roster: Roster, id: Id<Pairing>, offers: [Repair]) -> Text {
  if roster.is_on_call(id) { return trips_text(roster, id, offers) }

  var text = "{heading(roster.pairings.at(id))}\n"
  if offers.is_empty() { text.add("  no repair found\n") }
  for position, repair in offers {
    deadheads = repair.deadheads.with_noun("deadhead", "deadheads")
    text.add("  {position + 1}. +{repair.added_duty} min duty, {deadheads}\n")
    if repair.steps.is_empty() { text.add("     end the trip here\n") }
    for step in repair.steps { text.add("     {step_line(roster, id, step)}\n") }

    dropped = repairs.dropped_legs(roster, repair).map(leg => roster.legs.at(leg).name).join(" ")
    if not dropped.is_empty() { text.add("     drops    {dropped}\n") }
  }

  text
}

fn trips_text(roster: Roster, id: Id<Pairing>, offers: [Repair]) -> Text {
  var text = "{heading(roster.pairings.at(id))}\n"
  if offers.is_empty() { text.add("  no trip found\n") }
  for position, trip in offers {
    legs = trip.steps.count(step => not step.is_deadhead).with_noun("leg", "legs")
    deadheads = trip.deadheads.with_noun("deadhead", "deadheads")
    text.add("  {position + 1}. covers {legs}, {trip.added_duty} min duty, {deadheads}\n")
    for step in trip.steps { text.add("     {step_line(roster, id, step)}\n") }
  }

  text
}

fn step_line(roster: Roster, pairing: Id<Pairing>, step: Step) -> Text {
  leg = roster.legs.at(step.leg)
  if step.is_deadhead { return "deadhead {leg_line(leg)}" }
  if leg.crew is :stranded(last) and not roster.is_own_leg(pairing, step.leg) {
    "fly      {leg_line(leg)}, merged from {roster.pairings.at(last).name}"
  } else {
    "fly      {leg_line(leg)}"
  }
}

pub fn heading(pairing: Pairing) -> Text {
  state = match pairing.status {
    :as_planned => "as planned"
    :repaired => "repaired"
    :broken => whereabouts(pairing)
    :on_call => hours_on_call(pairing)
    :called_out => "reserve called out"
  }

  "{pairing.name} ({pairing.base}): {state}"
}

fn whereabouts(pairing: Pairing) -> Text {
  last = pairing.segments.last() else return "crew still at base"
  since = clock.format(last.flight.arrives)
  if pairing.is_at_base() {
    "crew back at base from {since}"
  } else {
    "crew stranded at {pairing.location()} from {since}"
  }
}

fn hours_on_call(reserve: Pairing) -> Text {
  window = reserve.window else panic("only a reserve is on call")
  "on call from {clock.format(window.from)} to {clock.format(window.until)}"
}

fn segment_line(roster: Roster, segment: Segment) -> Text {
  leg = roster.legs.at(segment.leg)
  seat = segment.seat else return "fly      {leg_line(leg)}"
  "deadhead {leg_line(leg)}, seat {roster.seats.at(seat).name}"
}

fn leg_line(leg: Leg) -> Text {
  flight = leg.flight
  departs = clock.format(flight.departs)
  arrives = clock.format(flight.arrives)
  "{leg.name} {flight.from} {departs} -> {flight.to} {arrives}"
}
