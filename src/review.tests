import ./samples { day, expect_same_roster, pairing_named, summary, two_reserves, two_stranded }

// A can merge with the rest of B, or ride on `home` or `late`. The crew of B is still at its base.
fn start(count: Size = 1) -> Review {
  roster = day("""
    leg a1 ORD DEN 06:00 08:00
    leg a2 DEN SFO 09:00 10:00
    leg a3 SFO ORD 10:30 12:00
    leg b1 ORD DEN 07:00 09:00
    leg b2 DEN ORD 09:30 11:30
    leg home DEN ORD 10:00 12:00
    leg late DEN ORD 11:00 13:00
    seats home 1A
    seats late 1A
    pairing A ORD a1 a2 a3
    pairing B ORD b1 b2
    cancel a2 b1
    """)
  Review.new(roster, count)
}

test "the offers say what's merged and what's dropped" {
  expect start().all_offers() == """
    A (ORD): crew stranded at DEN from 08:00
      1. +0 min duty, 0 deadheads
         fly      b2 DEN 09:30 -> ORD 11:30, merged from B
         drops    a3
    B (ORD): crew still at base
      no repair found

    """
}

test "a retry avoids the legs that it names, until the next retry" {
  var review = start()
  expect review.decide("retry A without home").contains("b2")
  expect review.decide("reject A 1  # not that crew").contains("deadhead late")
  expect review.decide("retry A").contains("deadhead home")
  expect review.decide("accept A 1") == "A is repaired.\n"
}

fn Review.shown(self) -> List<Text> {
  @desk.offers_for(pairing_named(@desk.roster, "A")).map(repair => summary(@desk.roster, repair))
}

test "accept makes the repair with that number" {
  var review = start(3)
  (number, leg) = each((1, "b2"), (2, "home"), (3, "late"))
  _ = review.decide("accept A {number}")
  roster = review.desk.roster
  expect roster.pairings.at(pairing_named(roster, "A")).segments
      .map(segment => roster.legs.at(segment.leg).name)
      .join(" ")
    == "a1 {leg}"
}

test "reject rules out the repair with that number" {
  var review = start(3)
  var offers: List<Text> = ["b2 +0", "*home +0", "*late +60"]
  expect review.shown() == offers

  position = each(0..3)
  _ = review.decide("reject A {position + 1}")
  _ = offers.remove(position)
  expect review.shown() == offers
}

test "a retry avoids every leg that it names, and a plain one forgets them" {
  var review = start(3)
  _ = review.decide("retry A without home late")
  expect review.shown() == ["b2 +0"]
  _ = review.decide("retry A")
  _ = review.decide("reject A")
  expect review.shown() == ["*home +0", "*late +60"]
}

test "a repair that another has spoiled is refused with the reason" {
  var review = Review.new(day(two_stranded.replace("1A 1B", "1A")), 1)
  _ = review.decide("accept B")
  expect review.decide("accept A")
    == "A is still broken, as home has no seat left. Accept another repair, or retry A.\n"
  expect review.decide("retry A").ends_with("no repair found\n")
}

test "a line that makes no sense is a mistake" {
  var review = start()
  expect review.decide(each("accept", "yes A", "retry A without", "accept A 1 2")) fails Mistake {
    message: "expected {usage_without_reserves}",
  }

  number = each("0", "2", "-1", "x")
  expect review.decide("reject A {number}") fails Mistake { message: "A has no repair {number}" }
  expect review.decide("retry A without x") fails Mistake { message: "there's no leg x" }
  _ = review.decide("accept A")
  expect review.decide("retry A") fails Mistake { message: "A isn't broken" }
}

test "a crew that's back at its base can end the trip, or ride out to rejoin it" {
  roster = day("""
    leg a1 ORD DEN 06:00 07:00
    leg a2 DEN ORD 07:30 08:30
    leg a3 ORD MSP 09:00 10:00
    leg a4 MSP DEN 11:00 12:00
    leg a5 DEN ORD 13:00 14:00
    leg north ORD MSP 09:30 10:30
    seats north 1A
    pairing A ORD a1 a2 a3 a4 a5
    cancel a3
    """)
  var review = Review.new(roster, 3)
  expect review.all_offers() == """
    A (ORD): crew back at base from 08:30
      1. +0 min duty, 0 deadheads
         end the trip here
         drops    a4 a5
      2. +0 min duty, 1 deadhead
         deadhead north ORD 09:30 -> MSP 10:30
         fly      a4 MSP 11:00 -> DEN 12:00
         fly      a5 DEN 13:00 -> ORD 14:00

    """
  expect review.decide("") == "" and review.decide("accept A") == "A is repaired.\n"
}

test "a crew whose merge is rejected is offered the long way home" {
  var lines = """
    leg a1 ORD DEN 06:00 07:00
    leg a2 DEN ORD 14:00 15:00
    leg b1 ORD DEN 06:00 07:00
    leg b2 DEN ASE 07:30 08:30
    leg b3 ASE ORD 09:00 10:00
    leg north DEN MSP 09:10 10:10
    leg west MSP SFO 11:00 12:00
    leg east SFO ASE 12:30 13:30
    leg home ASE ORD 14:00 15:00
    seats north 1A
    seats west 1A
    seats east 1A
    seats home 1A
    pairing A ORD a1 a2
    pairing B ORD b1 b2 b3
    cancel a2 b1 b3
    """

  // These get the crew onto `west` just as cheaply, but it couldn't then ride back to ASE.
  for n in 1..=4 {
    lines.add("\nleg hop{n} ASE MSP 09:0{n} 10:0{n}\nseats hop{n} 1A")
  }

  var review = Review.new(day(lines), 3)
  expect review.shown()[0] == "b2 *home +0"
  _ = review.decide("reject A")
  expect review.shown() == ["*north *west *east *home +0"]
}

test "the reserves' headings follow the offers, and a call shows the trips" {
  var review = Review.new(day(two_reserves), 3)
  expect review.all_offers() == """
    A (ORD): crew stranded at DEN from 07:00
      no repair found
    R (ORD): on call from 08:00 to 14:00
    S (ORD): on call from 07:00 to 02:00+1

    """
  expect review.decide("call R") == """
    R (ORD): on call from 08:00 to 14:00
      1. covers 3 legs, 300 min duty, 0 deadheads
         fly      a3 ORD 09:00 -> MSP 10:00, merged from A
         fly      a4 MSP 10:30 -> SFO 11:30, merged from A
         fly      a5 SFO 12:00 -> ORD 14:00, merged from A
      2. covers 1 leg, 360 min duty, 1 deadhead
         deadhead west ORD 08:00 -> SFO 11:00
         fly      a5 SFO 12:00 -> ORD 14:00, merged from A

    """
}

test "open lists the legs that have no crew now" {
  var review = Review.new(day(two_reserves), 3)
  _ = review.decide("call R")
  var other = copy review
  expect review.decide("accept R 2") == "R is called out.\n"
  expect review.decide("open") == """
    Legs with no crew
      a3 ORD 09:00 -> MSP 10:00
      a4 MSP 10:30 -> SFO 11:30

    """
  _ = other.decide("accept R")
  expect other.decide("open") == "Every leg has a crew.\n"
}

test "a rejection keeps the last call's terms, and the next call forgets them" {
  var review = Review.new(day(two_reserves), 1)
  terms = each("for a4", "without west", "for a5 without a3 west")
  expect review.decide("call R {terms}").contains("covers 3 legs")
  expect review.decide("reject R") == "R (ORD): on call from 08:00 to 14:00\n  no trip found\n"
  expect review.decide("call R").contains("1. covers 1 leg,")
  expect review.decide("call S").contains("1. covers 3 legs")
}

test "a trip that another crew has spoiled is refused with the reason" {
  var review = Review.new(day(two_reserves), 3)
  for line in ["call R", "call S", "accept R 2"] { _ = review.decide(line) }
  advice = "Accept another trip, or call S.\n"
  expect review.decide("accept S") == "S is still on call, as a5 already has a crew. {advice}"
  expect review.decide("accept S 2") == "S is still on call, as west has no seat left. {advice}"
}

test "a line about a reserve that makes no sense is a mistake" {
  var review = Review.new(day(two_reserves), 3)
  for line in ["call S", "accept S"] { _ = review.decide(line) }
  (line, message) = each(
    ("call A", "A isn't a reserve"),
    ("call X", "there's no reserve X"),
    ("retry R", "R is a reserve, so call it"),
    ("call R for a2", "there's no leg a2"),
    ("call R without west x", "there's no leg x"),
    ("accept R", "R has no trip 1"),
    ("{each("call", "accept", "reject", "retry")} S", "S has been called out"),
    (
      each("call", "call R for", "call R for a3 a4", "call R without"),
      "expected {usage_with_reserves}",
    ),
  )
  expect review.decide(line) fails Mistake { message }
}

test "an undo shows the offers as a plain retry would, and forgets the last `without`" {
  var review = start(3)
  offers = review.decide("retry A")
  for line in ["retry A without home late", "accept A"] { _ = review.decide(line) }
  expect review.decide("undo A") == "A is broken again.\n{offers}"
  expect offers.contains("merged from B") and offers.contains("drops    a3")

  _ = review.decide("reject A")
  expect review.shown() == ["*home +0", "*late +60"]
}

test "a reserve that's undone has no trips until its next call" {
  var review = Review.new(day(two_reserves), 3)
  trips = review.decide("call R")
  _ = review.decide("accept R")
  expect review.decide("undo R") == "R is on call again.\n"
  expect review.decide("accept R") fails Mistake { message: "R has no trip 1" }
  expect review.decide("call R") == trips
}

// A, B and R can each get to SFO, where `b2` is the only way home and has no crew.
const one_way_home = """
  leg a1 ORD SFO 06:00 10:00
  leg a2 SFO ORD 10:30 14:30
  leg b1 ORD SFO 06:00 10:00
  leg b2 SFO ORD 11:00 15:00
  leg west ORD SFO 06:15 10:15
  seats b2 1A
  seats west 1A 1B
  pairing A ORD a1 a2
  pairing B ORD b1 b2
  reserve R ORD 06:00 18:00
  cancel a2 b1
  """

test "an undo that would strand a rider is refused with the reason, until the rider is undone" {
  var review = Review.new(day(one_way_home), 1)
  (search, name, state) = each(("retry", "B", "repaired"), ("call", "R", "called out"))
  for line in ["{search} {name}", "accept {name}", "retry A", "accept A"] {
    _ = review.decide(line)
  }

  before = copy review.desk.roster
  expect review.decide("undo {name}")
    == "{name} is still {state}, as A rides on b2, which would have no crew. Undo A first.\n"
  expect_same_roster(review.desk.roster, before)

  for line in ["undo A", "undo {name}"] { _ = review.decide(line) }
  expect_same_roster(review.desk.roster, day(one_way_home))
}

test "an offer to ride with a crew that's been undone stays on the list, and is refused" {
  var review = Review.new(day(one_way_home), 1)
  for line in ["accept B", "retry A", "undo B"] { _ = review.decide(line) }
  expect review.shown() == ["*b2 +30"]
  expect review.decide("accept A").starts_with("A is still broken, as b2 has no crew to fly it.")
}

test "an undo with nothing to take back is a mistake" {
  var review = Review.new(day(one_way_home.replace("cancel a2", "cancel")), 1)
  name = each("A", "B", "R")
  (line, message) = each(
    ("undo {name}", "{name} has no accept to undo"),
    ("undo X", "there's no crew X"),
    (each("undo", "undo B 1"), "expected {usage_with_reserves}"),
  )
  expect review.decide(line) fails Mistake { message }
  expect review.usage().contains("undo NAME")
}

test "the usage line mentions calls on a day with reserves" {
  expect Review.new(day(two_reserves), 1).usage()
    == "accept NAME [N], reject NAME [N], retry PAIRING [without LEG...], open, "
      + "call RESERVE [for LEG] [without LEG...], undo NAME or done"
}

test "a line that's wrong about both its crew and a leg is refused for the crew" {
  var review = Review.new(day(one_way_home), 1)
  _ = review.decide("accept B")
  (line, message) = each(
    ("retry B without x", "B isn't broken"),
    ("retry R without x", "R is a reserve, so call it"),
    ("call A for x", "A isn't a reserve"),
    ("{each("accept", "reject")} B x", "B isn't broken"),
  )
  expect review.decide(line) fails Mistake { message }
}
