// The dialogue with a scheduler, who types one decision on each line.
import idmap { Id }
import ./desk { Desk, NotOnOffer }
import ./repairs { Stale }
import ./report
import ./roster { Leg, Pairing, Refusal, Roster, Seat }

// A line that makes no sense, and so changes nothing.
pub data Mistake { message: Text }

pub type Review {
  pub readonly desk: Desk,
  pub readonly is_done: Bool = false,
  avoided: Map<Id<Pairing>, List<Text>> = Map(),  // the legs after each one's last `without`
}

// Finds up to `count` repairs for each broken pairing.
pub fn Review.new(take roster: Roster, count: Size) -> Review {
  broken = roster.broken_pairings()
  var desk = Desk.new(roster, count)
  for pairing in broken { desk.refill(pairing, none, (_, _) => true) }
  Review { desk }
}

// Returns the broken pairings' offers, and then the reserves' headings.
pub fn Review.all_offers(self) -> Text {
  roster = @desk.roster
  roster.broken_pairings().map(pairing => @offers(pairing)).join("")
    + roster.reserves_on_call().map(id => "{report.heading(roster.pairings.at(id))}\n").join("")
}

// Lists what a scheduler can type.
pub fn Review.usage(self) -> Str {
  has_reserves = @desk.roster.pairings.by_id.values.any(crew => crew.is_reserve())
  if has_reserves { usage_with_reserves } else { usage_without_reserves }
}

// `usage` lends its text, so each form is worked out as the program is built.
const usage_with_reserves = usage_line(true)
const usage_without_reserves = usage_line(false)

fn usage_line(has_reserves: Bool) -> Text {
  crew = if has_reserves { "NAME" } else { "PAIRING" }
  calls = if has_reserves { "open, call RESERVE [for LEG] [without LEG...], " } else { "" }
  "accept {crew} [N], reject {crew} [N], retry PAIRING [without LEG...], {calls}undo NAME or done"
}

fn Review.offers(self, pairing: Id<Pairing>) -> Text {
  report.offers_text(@desk.roster, pairing, @desk.offers_for(pairing))
}

// Carries out a line, and returns the reply.
pub fn Review.decide(edit self, line: Str) -> Text fails Mistake {
  claim if fails { identical(@desk.roster, old @desk.roster) }
  claim identical(@desk.roster, old @desk.roster)
    or line.cut('#').0.words().list() is ["accept" | "undo", ..]

  content = line.cut('#').0
  words = content.words().list()
  match words {
    [] => ""
    ["done"] => {
      @is_done = true
      ""
    }
    ["accept", name] => @accept(name, "1")
    ["accept", name, number] => @accept(name, number)
    ["reject", name] => @reject(name, "1")
    ["reject", name, number] => @reject(name, number)
    ["retry", name] => @retry(name, [])
    ["retry", name, "without", _, ..] => @retry(name, words[3..])
    ["open"] => report.open_legs_text(@desk.roster) else "Every leg has a crew.\n"
    ["call", name] => @call(name, none, [])
    ["call", name, "without", _, ..] => @call(name, none, words[3..])
    ["call", name, "for", leg] => @call(name, leg, [])
    ["call", name, "for", leg, "without", _, ..] => @call(name, leg, words[5..])
    ["undo", name] => @undo(name)
    else => fail Mistake { message: "expected {@usage()}" }
  }
}

fn Review.accept(edit self, name: Str, number: Str) -> Text {
  // If anything changes, it's that the pairing with this name gets the offer with this number.
  claim identical(@desk.roster, old @desk.roster)
    or (succeeds
      and (old @desk).roster.pairings.find(name) is some(pairing)
      and number.to_int() is some(n)
      and n >= 1
      and (old @desk).offers_for(pairing).get(n - 1) is some(offer)
      and offer.pairing == pairing
      and repairs.is_made(old @desk.roster, @desk.roster, offer))

  id = @crew(name, "pairing")
  position = position_of(number) else fail @not_on_offer(id, number)
  is_trip = @desk.roster.is_on_call(id)
  @desk.accept(id, position, (_, _) => true) catch e {
    reason = match e {
      Stale(stale) => "{stale}"
      Refusal(refusal) => "{refusal}"
      NotOnOffer(_) => fail @not_on_offer(id, number)
    }

    if is_trip {
      return "{name} is still on call, as {reason}. Accept another trip, or call {name}.\n"
    }

    return "{name} is still broken, as {reason}. Accept another repair, or retry {name}.\n"
  }

  if is_trip { "{name} is called out.\n" } else { "{name} is repaired.\n" }
}

fn Review.undo(edit self, name: Text) -> Text {
  // The crew with this name has its accept undone if it can be, and otherwise nothing changes.
  claim if (old @desk).roster.pairings.find(name) is some(id) and (old @desk).roster.can_undo(id) {
    succeeds and @desk.roster.has_undone(old @desk.roster, id)
  } else {
    identical(self, old self)
  }

  id = @crew(name, "crew")
  @desk.undo(id) catch refusal {
    :has_rider(_, rider) = refusal else fail Mistake { message: "{name} has no accept to undo" }
    state = if @desk.roster.pairings.at(id).status == :called_out {
      "called out"
    } else {
      "repaired"
    }

    return "{name} is still {state}, as {refusal}. Undo {rider} first.\n"
  }

  if @desk.roster.is_on_call(id) { return "{name} is on call again.\n" }
  "{name} is broken again.\n{@search(id, none, [])}"
}

fn Review.reject(edit self, name: Str, number: Str) -> Text {
  id = @crew(name, "pairing")
  position = position_of(number) else fail @not_on_offer(id, number)
  @desk.reject(id, position, @seat_lookup(id)) catch _ { fail @not_on_offer(id, number) }
  @offers(id)
}

fn Review.retry(edit self, name: Str, without: [Str]) -> Text {
  id = @crew(name, "pairing")
  if @desk.roster.is_on_call(id) { fail Mistake { message: "{name} is a reserve, so call it" } }
  if not @desk.roster.is_broken(id) { fail @not_waiting(id) }
  @search(id, none, @known_legs(without))
}

fn Review.call(edit self, name: Str, wanted: Str?, without: [Str]) -> Text {
  id = @crew(name, "reserve")
  if not @desk.roster.pairings.at(id).is_reserve() {
    fail Mistake { message: "{name} isn't a reserve" }
  }

  if not @desk.roster.is_on_call(id) { fail Mistake { message: "{name} has been called out" } }
  @search(id, wanted.map(leg => @leg(leg)), @known_legs(without))
}

// Replaces a crew's offers with ones that ride on none of these legs, and shows them.
fn Review.search(edit self, id: Id<Pairing>, wanted: Id<Leg>?, take avoided: List<Text>) -> Text {
  proved require @desk.roster.is_waiting(id)

  @avoided[id] = avoided
  @desk.refill(id, wanted, @seat_lookup(id))
  @offers(id)
}

// Returns a lookup that allows any seat, unless its leg was in the crew's last `without`.
fn Review.seat_lookup(self, id: Id<Pairing>) -> fn(Leg, Seat) -> Bool {
  is_not_on(copy (@avoided.get(id) else []), _, _)
}

fn is_not_on(avoided: List<Text>, leg: Leg, _seat: Seat) -> Bool { not avoided.has(leg.name) }

// Finds a crew by its name. If there's none, the mistake calls it this kind of crew.
fn Review.crew(self, name: Text, kind: Str) -> Id<Pairing> {
  @desk.roster.pairings.find(name) else fail Mistake { message: "there's no {kind} {name}" }
}

fn Review.leg(self, name: Text) -> Id<Leg> {
  @desk.roster.legs.find(name) else fail Mistake { message: "there's no leg {name}" }
}

fn Review.known_legs(self, names: [Str]) -> List<Text> {
  for name in names { _ = @leg(name) }
  names.map(name => copy name)
}

// The scheduler numbers the offers from 1.
fn position_of(number: Str) -> Size? {
  if number.to_int() is some(n) and n >= 1 { Size.of(n - 1) } else { none }
}

// Says why a crew has no offer with this number.
fn Review.not_on_offer(self, id: Id<Pairing>, number: Str) -> Mistake {
  if not @desk.roster.is_waiting(id) { return @not_waiting(id) }
  kind = if @desk.roster.is_on_call(id) { "trip" } else { "repair" }
  Mistake { message: "{@desk.roster.pairings.at(id).name} has no {kind} {number}" }
}

fn Review.not_waiting(self, id: Id<Pairing>) -> Mistake {
  crew = @desk.roster.pairings.at(id)
  state = if crew.status == :called_out { "has been called out" } else { "isn't broken" }
  Mistake { message: "{crew.name} {state}" }
}
