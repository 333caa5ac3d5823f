// The desk holds a roster and the repairs and trips on offer, and carries out decisions on them.
// `accept_best` and `call_out_best` decide for every crew at once.
import idmap { Id }
import ./repairs { Repair, Stale }
import ./roster { Leg, Pairing, Refusal, Roster, Seat }
import ./search
import ./trips

pub data NotOnOffer {}

pub type Desk {
  pub readonly roster: Roster,
  count: Size,  // how many repairs to offer for a pairing at a time
  offers: Map<Id<Pairing>, List<Repair>> = Map(),
  rejected: Map<Id<Pairing>, List<Repair>> = Map(),
  wanted: Map<Id<Pairing>, Id<Leg>?> = Map(),  // the leg that each crew's offers have to fly
}
  // Only a broken pairing or a reserve on call has offers. They're its own, and none has ever been
  // rejected.
  claim every pairing, offers in @offers {
    every offer in offers {
      offer.pairing == pairing and @roster.is_waiting(pairing) and not @has_rejected(offer)
    }
  }
  claim every method {
    every repair: Repair {
      if (old self).has_rejected(repair) { @has_rejected(repair) }
    }
  }

pub spec fn Desk.has_rejected(self, repair: Repair) -> Bool {
  @rejected.get(repair.pairing) is some(rejected) and rejected.has(repair)
}

// Returns a desk with nothing on offer. `retry` gets a broken pairing's, and `call` a reserve's.
pub fn Desk.new(take roster: Roster, count: Size) -> Desk { Desk { roster, count } }

// Returns what the last search found, best first. Another pairing's repair may have spoiled some.
pub fn Desk.offers_for(self, pairing: Id<Pairing>) -> [Repair] { @offers.get(pairing) else [] }

// Replaces a pairing's offers by searching the roster and the seats as they are now.
pub fn Desk.retry(edit self, pairing: Id<Pairing>, is_available: readonly fn(Leg, Seat) -> Bool)
    fails Refusal {
  claim succeeds == (old @roster).is_broken(pairing)
  claim identical(@roster, old @roster)

  if not @roster.is_broken(pairing) { fail Refusal.not_broken }
  @refill(pairing, none, is_available)
}

// Replaces a reserve's offers with its best trips as things are now. If a leg is `wanted`, they all
// fly it.
pub fn Desk.call(
  edit self,
  reserve: Id<Pairing>,
  wanted: Id<Leg>?,
  is_available: readonly fn(Leg, Seat) -> Bool,
) fails Refusal {
  claim succeeds
    == ((old @roster).is_on_call(reserve)
      and if wanted is some(leg) { (old @roster).legs.has(leg) })
  claim identical(@roster, old @roster)

  if not @roster.is_on_call(reserve) { fail Refusal.not_on_call }
  if wanted is some(leg) and not @roster.legs.has(leg) { fail Refusal.no_such_leg }
  @refill(reserve, wanted, is_available)
}

// Replaces a crew's offers, for a caller that knows that it's waiting. `wanted` is for a reserve.
internal fn Desk.refill(
  edit self,
  id: Id<Pairing>,
  wanted: Id<Leg>?,
  is_available: readonly fn(Leg, Seat) -> Bool,
) {
  proved require @roster.is_waiting(id)
  claim identical(@roster, old @roster)

  @wanted[id] = wanted
  rejected = @rejected.get(id) else []
  @offers[id] = if @roster.is_broken(id) {
    search.best_repairs(@roster, id, @count, rejected, is_available)
  } else {
    trips.best_trips(@roster, id, wanted, @count, rejected, is_available)
  }
}

// Makes the repair or the trip at this position in the offers, or else fails and changes nothing.
pub fn Desk.accept(
  edit self,
  pairing: Id<Pairing>,
  position: Size,
  is_available: readonly fn(Leg, Seat) -> Bool,
) fails NotOnOffer | Stale | Refusal {
  spec offer = (old self).offers_for(pairing).get(position)
  claim if fails { identical(self, old self) }
  claim if succeeds {
    offer is some(chosen)
      and chosen.pairing == pairing
      and repairs.fits(old @roster, chosen)
      and repairs.is_made(old @roster, @roster, chosen)
  }

  claim if fails and offer is some(chosen) {
    not repairs.fits(old @roster, chosen) or repairs.lacked_a_seat(chosen)
  }

  repair = @offers_for(pairing).get(position) else fail NotOnOffer {}
  repairs.apply(edit @roster, repair, is_available)
  prove every other: Id<Pairing> {
    if other != pairing and (old @roster).is_waiting(other) { @roster.is_waiting(other) }
  }

  _ = @offers.swap_remove(pairing)
  prove every other, offers in @offers { other != pairing and (old @offers).get(other) == offers }
  prove every other, offers in @offers {
    every each in offers {
      (old @roster).is_waiting(each.pairing) and each.pairing == other
    }
  }
}

// Takes back a crew's repair or trip, or else fails and changes nothing. The crew has no offers
// until its next `retry` or `call`, and the other crews keep theirs.
pub fn Desk.undo(edit self, pairing: Id<Pairing>) fails Refusal {
  claim succeeds == (old @roster).can_undo(pairing)
  claim if fails { identical(self, old self) } else { @roster.has_undone(old @roster, pairing) }
  claim if succeeds { @offers_for(pairing).is_empty() }
  claim identical(@offers, old @offers)

  @roster.undo(pairing)
}

// Rules out the offer at this position for good, and searches again to fill its place. A reserve's
// trips are still for the leg that its last call named.
pub fn Desk.reject(
  edit self,
  pairing: Id<Pairing>,
  position: Size,
  is_available: readonly fn(Leg, Seat) -> Bool,
) fails NotOnOffer {
  spec offer = (old self).offers_for(pairing).get(position)
  claim if offer is some(chosen) { succeeds and @has_rejected(chosen) } else { fails NotOnOffer }
  claim identical(@roster, old @roster)

  repair = @offers_for(pairing).get(position) else fail NotOnOffer {}
  _ = @offers.swap_remove(pairing)  // A rejected repair mustn't be on offer, even for a moment.
  @rejected.get_or_insert(pairing, []).push(repair)
  @refill(pairing, @wanted.get(pairing) else none, is_available)
}

// Cancels another leg. That withdraws all offers, since any of them may have counted on it, and
// makes every accept so far final.
pub fn Desk.cancel(edit self, leg: Id<Leg>) fails Refusal {
  claim succeeds == (old @roster).legs.has(leg)
  claim if fails { identical(self, old self) } else { @roster.has_cancelled(old @roster, leg) }
  claim if succeeds {
    every pairing: Id<Pairing> { @offers_for(pairing).is_empty() }
  }

  @roster.cancel(leg)
  @offers.clear()
}

// Gives each broken pairing its best repair, until no more can be saved. It fails only if the
// lookup takes back a seat that it has just allowed. The earlier repairs then stand, so call it
// again.
pub fn accept_best(edit roster: Roster, is_available: readonly fn(Leg, Seat) -> Bool) {
  claim only_repaired(old roster, roster)
  claim if succeeds {
    every id: Id<Pairing> {
      if roster.is_broken(id) { found_no_repair(roster, id) }
    }
  }

  // Crews that are away from their base have the first pick of seats and fragments, and first among
  // them are those with only one way home.
  var waiting = roster.broken_pairings()
  choices = Map.of(waiting, id => (id, search.best_repairs(roster, id, 2, [], is_available).size))
  waiting.sort_by(id => (roster.pairings.at(id).is_at_base(), choices[id]))

  // The lookup may come to allow a seat that it refused, so the unsaved pairings get another turn.
  loop {
    invariant only_repaired(old roster, roster)
    invariant every id: Id<Pairing> {
      if roster.is_broken(id) { waiting.has(id) }
    }

    var unsaved = List<Id<Pairing>>()
    for at, id in waiting {
      invariant only_repaired(old roster, roster)
      invariant every each: Id<Pairing> {
        if roster.is_broken(each) { unsaved.has(each) or waiting[at..].has(each) }
      }

      invariant unsaved.size <= at
      invariant if unsaved.size == at {
        every each in unsaved { found_no_repair(roster, each) }
      }

      if search.best_repairs(roster, id, 1, [], is_available).first() is some(repair) {
        repairs.apply(edit roster, repair, is_available)
      } else {
        unsaved.push(id)
      }
    }

    if unsaved.size == waiting.size { return }
    waiting = unsaved
  }
}

// Gives each reserve that's on call its best trip, if it has one, in the order they were added. It
// can fail as `accept_best` can.
pub fn call_out_best(edit roster: Roster, is_available: readonly fn(Leg, Seat) -> Bool) {
  claim only_called_out(old roster, roster)

  reserves = roster.reserves_on_call()
  for id in reserves {
    invariant only_called_out(old roster, roster)

    if trips.best_trips(roster, id, none, 1, [], is_available).first() is some(trip) {
      repairs.apply(edit roster, trip, is_available)
    }
  }
}

// True if each crew is as it was, or else was a reserve on call and has been called out.
pub spec fn only_called_out(before: Roster, after: Roster) -> Bool {
  after.rules == before.rules and after.only_crewed(before) and every id: Id<Pairing> {
    after.pairings.get(id) == before.pairings.get(id) or after.is_called_out_since(before, id)
  }
}

// True if each pairing is as it was, or else was broken and has been repaired.
pub spec fn only_repaired(before: Roster, after: Roster) -> Bool {
  after.rules == before.rules and after.only_crewed(before) and every id: Id<Pairing> {
    after.pairings.get(id) == before.pairings.get(id) or after.is_repaired_since(before, id)
  }
}

// True if this very roster has been searched for the pairing's best repair, and there was none.
spec fn found_no_repair(roster: Roster, id: Id<Pairing>) -> Bool {
  any search.best_repairs(searched, pairing, count, rejected, _) returned found {
    identical(searched, roster)
      and pairing == id
      and count > 0
      and rejected.is_empty()
      and found.is_empty()
  }
}
