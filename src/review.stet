// The dialogue with a scheduler, who types one decision on each line.
import idmap { Id }
import ./desk { Desk, NotOnOffer }
import ./repairs { Stale }
import ./report
import ./roster { Leg, Pairing, Refusal, Roster }

pub const usage =
  "accept PAIRING [N], reject PAIRING [N], retry PAIRING [without LEG...], undo NAME or done"

const usage_with_reserves =
  "accept NAME [N], reject NAME [N], retry PAIRING [without LEG...], open, "
    + "call RESERVE [for LEG] [without LEG...], undo NAME or done"

// A line that makes no sense, and so changes nothing.
pub data Mistake { message: Text }

pub type Review {
  pub readonly desk: Desk,
  pub readonly is_done: Bool = false,
  avoided: Map<Id<Pairing>, List<Text>> = Map(),  // the legs after each one's last `without`
}

// Finds up to `count` repairs for each broken pairing.
pub fn Review.new(take roster: Roster, count: Size) -> Review {
  broken = roster.broken_pairings()
  var desk = Desk.new(roster, count)
  for pairing in broken {
    desk.retry(pairing, (_, _) => true) catch _ { panic("the pairing is broken") }
  }

  Review { desk }
}

// Returns the broken pairings' offers, and then the reserves' headings.
pub fn Review.all_offers(self) -> Text {
  roster = @desk.roster
  roster.broken_pairings().map(pairing => @offers(pairing)).join("")
    + roster.reserves_on_call().map(id => "{report.heading(roster.pairings.at(id))}\n").join("")
}

pub fn Review.usage(self) -> Str {
  has_reserves = @desk.roster.pairings.by_id.values.any(crew => crew.is_reserve())
  if has_reserves { usage_with_reserves } else { usage }
}

fn Review.offers(self, pairing: Id<Pairing>) -> Text {
  report.offers_text(@desk.roster, pairing, @desk.offers_for(pairing))
}

// Carries out a line, and returns the reply.
pub fn Review.decide(edit self, line: Str) -> Text fails Mistake {
  claim if fails { identical(@desk.roster, old @desk.roster) }
  claim identical(@desk.roster, old @desk.roster)
    or line.cut('#').0.words().list() is ["accept" | "undo", ..]

  content = line.cut('#').0
  words = content.words().list()
  match words {
    [] => ""
    ["done"] => {
      @is_done = true
      ""
    }
    ["accept", name] => @accept(name, "1")
    ["accept", name, number] => @accept(name, number)
    ["reject", name] => @reject(name, "1")
    ["reject", name, number] => @reject(name, number)
    ["retry", name] => @retry(name, [])
    ["retry", name, "without", _, ..] => @retry(name, words[3..])
    ["open"] => report.open_legs_text(@desk.roster) else "Every leg has a crew.\n"
    ["call", name] => @call(name, none, [])
    ["call", name, "without", _, ..] => @call(name, none, words[3..])
    ["call", name, "for", leg] => @call(name, leg, [])
    ["call", name, "for", leg, "without", _, ..] => @call(name, leg, words[5..])
    ["undo", name] => @undo(name)
    else => fail Mistake { message: "expected {@usage()}" }
  }
}

fn Review.accept(edit self, name: Str, number: Str) -> Text {
  // If anything changes, it's that the pairing with this name gets the offer with this number.
  claim identical(@desk.roster, old @desk.roster)
    or (succeeds
      and (old @desk).roster.pairings.find(name) is some(pairing)
      and number.to_int() is some(n)
      and n >= 1
      and (old @desk).offers_for(pairing).get(n - 1) is some(offer)
      and offer.pairing == pairing
      and repairs.is_made(old @desk.roster, @desk.roster, offer))

  pairing = @waiting_crew(name)
  position = @offer_position(pairing, number)
  is_trip = @desk.roster.is_on_call(pairing)
  @desk.accept(pairing, position, (_, _) => true) catch e {
    reason = match e {
      Stale(stale) => "{stale}"
      Refusal(refusal) => "{refusal}"
      NotOnOffer(_) => panic("the position was checked")
    }

    if is_trip {
      return "{name} is still on call, as {reason}. Accept another trip, or call {name}.\n"
    }

    return "{name} is still broken, as {reason}. Accept another repair, or retry {name}.\n"
  }

  if is_trip { "{name} is called out.\n" } else { "{name} is repaired.\n" }
}

fn Review.undo(edit self, name: Text) -> Text {
  // The crew with this name has its accept undone if it can be, and otherwise nothing changes.
  claim if (old @desk).roster.pairings.find(name) is some(id) and (old @desk).roster.can_undo(id) {
    succeeds and @desk.roster.has_undone(old @desk.roster, id)
  } else {
    identical(self, old self)
  }

  id = @desk.roster.pairings.find(name) else fail Mistake { message: "there's no crew {name}" }
  @desk.undo(id) catch refusal {
    :has_rider(_, rider) = refusal else fail Mistake { message: "{name} has no accept to undo" }
    state = if @desk.roster.pairings.at(id).status == :called_out {
      "called out"
    } else {
      "repaired"
    }

    return "{name} is still {state}, as {refusal}. Undo {rider} first.\n"
  }

  if @desk.roster.is_on_call(id) { return "{name} is on call again.\n" }
  offers = @retry(name, []) catch _ { panic("the pairing is broken again") }
  "{name} is broken again.\n{offers}"
}

fn Review.reject(edit self, name: Str, number: Str) -> Text {
  pairing = @waiting_crew(name)
  position = @offer_position(pairing, number)
  avoided = @avoided.get(pairing) else []
  @desk.reject(pairing, position, (leg, _) => not avoided.has(leg.name)) catch _ {
    panic("the pairing and the position were checked")
  }

  @offers(pairing)
}

fn Review.retry(edit self, name: Str, leg_names: [Str]) -> Text {
  pairing = @waiting_crew(name)
  if @desk.roster.is_on_call(pairing) {
    fail Mistake { message: "{name} is a reserve, so call it" }
  }

  avoided = @checked_leg_names(leg_names)
  @desk.retry(pairing, (leg, _) => not avoided.has(leg.name)) catch _ {
    panic("the pairing was checked")
  }

  @avoided[pairing] = avoided
  @offers(pairing)
}

fn Review.call(edit self, name: Str, wanted_name: Str?, leg_names: [Str]) -> Text {
  reserve = @reserve_on_call(name)
  wanted = wanted_name.map(leg => @leg(leg))
  avoided = @checked_leg_names(leg_names)
  @desk.call(reserve, wanted, (leg, _) => not avoided.has(leg.name)) catch _ {
    panic("the reserve and the leg were checked")
  }

  @avoided[reserve] = avoided
  @offers(reserve)
}

fn Review.waiting_crew(self, name: Text) -> Id<Pairing> {
  id = @desk.roster.pairings.find(name) else fail Mistake { message: "there's no pairing {name}" }
  match @desk.roster.pairings.at(id).status {
    :broken | :on_call => id
    :as_planned | :repaired => fail Mistake { message: "{name} isn't broken" }
    :called_out => fail Mistake { message: "{name} has been called out" }
  }
}

fn Review.reserve_on_call(self, name: Text) -> Id<Pairing> {
  id = @desk.roster.pairings.find(name) else fail Mistake { message: "there's no reserve {name}" }
  if not @desk.roster.pairings.at(id).is_reserve() {
    fail Mistake { message: "{name} isn't a reserve" }
  }

  if not @desk.roster.is_on_call(id) { fail Mistake { message: "{name} has been called out" } }
  id
}

fn Review.leg(self, name: Text) -> Id<Leg> {
  @desk.roster.legs.find(name) else fail Mistake { message: "there's no leg {name}" }
}

fn Review.checked_leg_names(self, names: [Str]) -> List<Text> {
  for name in names { _ = @leg(name) }
  names.map(name => copy name)
}

fn Review.offer_position(self, pairing: Id<Pairing>, number: Str) -> Size {
  if number.to_int() is some(n) and 1 <= n <= @desk.offers_for(pairing).size { return n - 1 }
  kind = if @desk.roster.is_on_call(pairing) { "trip" } else { "repair" }
  fail Mistake { message: "{@desk.roster.pairings.at(pairing).name} has no {kind} {number}" }
}
