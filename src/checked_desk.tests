// A desk that checks each decision against the model in model.tests.
import idmap { Id }
import ./desk { Desk }
import ./model {
  Plan, Way, all_repairs, all_trips, duty_minutes, expect_best_offers, pairings_after,
}
import ./random_days { is_on_sale }
import ./repairs { Repair }
import ./roster { Leg, Pairing, Roster, Seat, flights_of }
import ./samples { steps_of }

// A desk, and what the model remembers of the decisions made at it.
pub type Session {
  pub readonly desk: Desk,
  pub full: List<Text> = [],  // the legs whose seats have all been sold, for now
  count: Size,
  planned: Map<Id<Pairing>, Plan>,  // A reserve's plan is added when it's called out.
  rejected: List<Repair> = [],
  wanted: Map<Id<Pairing>, Id<Leg>?> = Map(),
}

pub fn Session.new(roster: Roster, count: Size, planned: Map<Id<Pairing>, Plan>) -> Session {
  Session { desk: Desk.new(roster, count), count, planned }
}

pub fn Session.retry(edit self, id: Id<Pairing>) {
  @desk.retry(id, (leg, seat) => is_available(leg, seat, @full))
  @expect_fresh_offers(id)
}

pub fn Session.call(edit self, id: Id<Pairing>, wanted: Id<Leg>?) {
  @wanted[id] = wanted
  @desk.call(id, wanted, (leg, seat) => is_available(leg, seat, @full))
  @expect_fresh_offers(id)
}

pub fn Session.reject(edit self, id: Id<Pairing>, position: Size) {
  @rejected.push(@desk.offers_for(id)[position])
  @desk.reject(id, position, (leg, seat) => is_available(leg, seat, @full))
  @expect_fresh_offers(id)
}

// The offer may be an old one. It has to be accepted just if the model still has it.
pub fn Session.accept(edit self, id: Id<Pairing>, position: Size) {
  before = copy @desk.roster
  steps = copy @desk.offers_for(id)[position].steps
  is_possible = @ways(id).any(way => way.offer.steps == steps)
  @desk.accept(id, position, (leg, seat) => is_available(leg, seat, @full)) catch _ {
    expect not is_possible and @desk.roster.pairings.by_id.values == before.pairings.by_id.values
    return
  }

  crew = @desk.roster.pairings.at(id)
  expect is_possible and @desk.offers_for(id).is_empty()
  expect steps_of(crew.segments) == steps_of(before.pairings.at(id).segments) + steps
  if before.is_on_call(id) {
    minutes = duty_minutes(before.rules, crew.base, flights_of(crew.segments))
      else panic("the trip is legal")
    @planned[id] = Plan { minutes }
  }
}

pub fn Session.cancel(edit self, leg: Id<Leg>) {
  expected = pairings_after(@desk.roster, [leg])
  @desk.cancel(leg)
  expect @desk.roster.pairings.by_id.values == expected
}

fn is_available(leg: Leg, seat: Seat, full: [Text]) -> Bool {
  is_on_sale(leg, seat) and not full.has(leg.name)
}

// Returns the model's repairs of a broken crew, or else its trips for the reserve's last call.
fn Session.ways(self, id: Id<Pairing>) -> List<Way> {
  if @desk.roster.is_broken(id) {
    all_repairs(@desk.roster, id, @planned[id], @full)
  } else {
    all_trips(@desk.roster, id, @wanted[id], @full)
  }
}

fn Session.expect_fresh_offers(self, id: Id<Pairing>) {
  expect_best_offers(@desk.offers_for(id), @count, @rejected, @ways(id))
}
