// The dialogue with a scheduler, who types one decision on each line.
import idmap { Id }
import ./desk { Desk, NotOnOffer }
import ./repairs { Stale }
import ./report
import ./roster { Pairing, Refusal, Roster }

pub const usage = "accept PAIRING [N], reject PAIRING [N], retry PAIRING [without LEG...] or done"

// A line that makes no sense, and so changes nothing.
pub data Mistake { message: Text }

pub type Review {
  pub readonly desk: Desk,
  pub readonly is_done: Bool = false,
  avoided: Map<Id<Pairing>, List<Text>> = Map(),  // the legs that each one's last retry named
}

// Finds up to `count` repairs for each broken pairing.
pub fn Review.new(take roster: Roster, count: Size) -> Review {
  broken = roster.broken_pairings()
  var desk = Desk.new(roster, count)
  for pairing in broken {
    desk.retry(pairing, (_, _) => true) catch _ { panic("the pairing is broken") }
  }

  Review { desk }
}

pub fn Review.all_offers(self) -> Text {
  @desk.roster.broken_pairings().map(pairing => @offers(pairing)).join("")
}

fn Review.offers(self, pairing: Id<Pairing>) -> Text {
  report.offers_text(@desk.roster, pairing, @desk.offers_for(pairing))
}

// Carries out a line, and returns the reply.
pub fn Review.decide(edit self, line: Str) -> Text {
  claim if fails { identical(@desk.roster, old @desk.roster) }
  claim identical(@desk.roster, old @desk.roster)
    or line.cut('#').0.words().list() is ["accept", ..]

  content = line.cut('#').0
  words = content.words().list()
  match words {
    [] => ""
    ["done"] => {
      @is_done = true
      ""
    }
    ["accept", name] => @accept(name, "1")
    ["accept", name, number] => @accept(name, number)
    ["reject", name] => @reject(name, "1")
    ["reject", name, number] => @reject(name, number)
    ["retry", name] => @retry(name, [])
    ["retry", name, "without", _, ..] => @retry(name, words[3..])
    else => fail Mistake { message: "expected {usage}" }
  }
}

fn Review.accept(edit self, name: Str, number: Str) -> Text {
  // If anything changes, it's that the pairing with this name gets the offer with this number.
  claim identical(@desk.roster, old @desk.roster)
    or (succeeds
      and (old @desk).roster.pairings.find(name) is some(pairing)
      and number.to_int() is some(n)
      and n >= 1
      and (old @desk).offers_for(pairing).get(n - 1) is some(offer)
      and offer.pairing == pairing
      and repairs.is_made(old @desk.roster, @desk.roster, offer))

  pairing = @broken_pairing(name)
  position = @offer_position(pairing, number)
  @desk.accept(pairing, position, (_, _) => true) catch e {
    reason = match e {
      Stale(stale) => "{stale}"
      Refusal(refusal) => "{refusal}"
      NotOnOffer(_) => panic("the position was checked")
    }

    return "{name} is still broken, as {reason}. Accept another repair, or retry {name}.\n"
  }

  "{name} is repaired.\n"
}

fn Review.reject(edit self, name: Str, number: Str) -> Text {
  pairing = @broken_pairing(name)
  position = @offer_position(pairing, number)
  avoided = @avoided.get(pairing) else []
  @desk.reject(pairing, position, (leg, _) => not avoided.has(leg.name)) catch _ {
    panic("the pairing and the position were checked")
  }

  @offers(pairing)
}

fn Review.retry(edit self, name: Str, leg_names: [Str]) -> Text {
  pairing = @broken_pairing(name)
  avoided: List<Text> = leg_names.map(leg => copy leg)
  for leg in avoided {
    if @desk.roster.legs.find(leg) is none { fail Mistake { message: "there's no leg {leg}" } }
  }

  @desk.retry(pairing, (leg, _) => not avoided.has(leg.name)) catch _ {
    panic("the pairing was checked")
  }

  @avoided[pairing] = avoided
  @offers(pairing)
}

fn Review.broken_pairing(self, name: Text) -> Id<Pairing> {
  pairing = @desk.roster.pairings.find(name)
    else fail Mistake { message: "there's no pairing {name}" }
  if not @desk.roster.is_broken(pairing) { fail Mistake { message: "{name} isn't broken" } }
  pairing
}

fn Review.offer_position(self, pairing: Id<Pairing>, number: Str) -> Size {
  if number.to_int() is some(n) and 1 <= n <= @desk.offers_for(pairing).size { return n - 1 }
  fail Mistake { message: "{@desk.roster.pairings.at(pairing).name} has no repair {number}" }
}
