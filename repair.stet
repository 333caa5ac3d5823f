// Repairs crew pairings that cancelled legs have broken. This is all that another project imports,
// and the modules in src/ have the details and the claims.
pub module

import idmap { Id }
import ./src/day_file
import ./src/desk
import ./src/duty
import ./src/repairs
import ./src/report
import ./src/review
import ./src/roster as rosters
import ./src/search
import ./src/trips

pub type Fault = duty.Fault
pub type Flight = duty.Flight
pub type Minutes = duty.Minutes
pub type Period = duty.Period
pub type Rules = duty.Rules
pub type Window = duty.Window

pub type Accept = rosters.Accept
pub type Booking = rosters.Booking
pub type Crew = rosters.Crew
pub type Leg = rosters.Leg
pub type Pairing = rosters.Pairing
pub type Place = rosters.Place
pub type Refusal = rosters.Refusal
pub type Roster = rosters.Roster
pub type Seat = rosters.Seat
pub type Segment = rosters.Segment
pub type Status = rosters.Status

pub type Repair = repairs.Repair
pub type Stale = repairs.Stale
pub type Step = repairs.Step

pub type Desk = desk.Desk
pub type NotOnOffer = desk.NotOnOffer

pub type DayMistake = day_file.Mistake
pub type DecisionMistake = review.Mistake
pub type Review = review.Review

// Returns up to `count` of a broken pairing's repairs that aren't rejected, best first.
pub fn best_repairs(
  roster: Roster,
  pairing: Id<Pairing>,
  count: Size,
  rejected: [Repair],
  is_available: readonly fn(Leg, Seat) -> Bool,
) -> List<Repair> {
  require roster.is_broken(pairing)

  search.best_repairs(roster, pairing, count, rejected, is_available)
}

// Returns up to `count` trips for a reserve on call that aren't rejected, best first. If a leg is
// `wanted`, they all fly it.
pub fn best_trips(
  roster: Roster,
  reserve: Id<Pairing>,
  wanted: Id<Leg>?,
  count: Size,
  rejected: [Repair],
  is_available: readonly fn(Leg, Seat) -> Bool,
) -> List<Repair> {
  require roster.is_on_call(reserve)

  trips.best_trips(roster, reserve, wanted, count, rejected, is_available)
}

// Makes a repair or a trip, or else fails and changes nothing.
pub fn apply(edit roster: Roster, repair: Repair, is_available: readonly fn(Leg, Seat) -> Bool)
    fails Stale | Refusal {
  repairs.apply(edit roster, repair, is_available)
}

// Gives each broken pairing its best repair, until no more can be saved. It fails only if the
// lookup takes back a seat that it has just allowed. The earlier repairs then stand, so call it
// again.
pub fn accept_best(edit roster: Roster, is_available: readonly fn(Leg, Seat) -> Bool)
    fails Stale | Refusal {
  desk.accept_best(edit roster, is_available)
}

// Gives each reserve that's on call its best trip, in the order they were added. It can fail as
// `accept_best` can.
pub fn call_out_best(edit roster: Roster, is_available: readonly fn(Leg, Seat) -> Bool)
    fails Stale | Refusal {
  desk.call_out_best(edit roster, is_available)
}

// Returns the pairing's own legs with no crew that a repair doesn't fly, in order of departure.
pub fn dropped_legs(roster: Roster, repair: Repair) -> List<Id<Leg>> {
  repairs.dropped_legs(roster, repair)
}

// Reads the text of a day's file, and returns the roster as it is after the cancellations.
pub fn load_day(text: Str) -> Roster fails DayMistake { day_file.load(text) }

// Lists a broken pairing's repairs or a reserve's trips, as the command does.
pub fn offers_text(roster: Roster, crew: Id<Pairing>, offers: [Repair]) -> Text {
  report.offers_text(roster, crew, offers)
}

// Lists the legs with no crew, if there are any.
pub fn open_legs_text(roster: Roster) -> Text? { report.open_legs_text(roster) }

// Returns the roster as the command prints it.
pub fn roster_text(roster: Roster) -> Text { report.roster_text(roster) }
