import ./duty { Window }
import ./samples { day, leg_named }

test "a crew that was to ride on a leg that has lost its own crew is listed as not saved" {
  roster = day("""
    leg a1 ORD DEN 06:00 08:00
    leg a2 DEN ORD 23:00 01:00+1
    leg b1 ORD DEN 07:00 09:00
    leg c1 ORD MSP 06:00 07:00
    leg c2 MSP ORD 08:00 09:00
    leg c3 ORD MSP 10:00 11:00
    leg c4 MSP ORD 12:00 13:00
    seats a2 1A
    pairing A ORD a1 a2
    pairing B ORD b1 a2/1A
    pairing C ORD c1 c2 c3 c4
    cancel a1 c3
    """)
  expect roster_text(roster) == """
    Roster

    Not saved
      A (ORD): crew still at base
      B (ORD): crew stranded at DEN from 09:00
        fly      b1 ORD 07:00 -> DEN 09:00
      C (ORD): crew back at base from 09:00
        fly      c1 ORD 06:00 -> MSP 07:00
        fly      c2 MSP 08:00 -> ORD 09:00

    Legs with no crew
      c4 MSP 12:00 -> ORD 13:00
      a2 DEN 23:00 -> ORD 01:00+1

    """
}

test "the reserves that weren't called come last, in the order of their lines" {
  roster = day("""
    reserve R2 DEN 13:00 22:00+1
    leg a1 ORD DEN 06:00 08:00
    leg a2 DEN ORD 09:00 11:00
    pairing A ORD a1 a2
    reserve R1 ORD 00:00 00:01
    cancel a1
    """)
  expect roster_text(roster) == """
    Roster

    Not saved
      A (ORD): crew still at base

    Legs with no crew
      a2 DEN 09:00 -> ORD 11:00

    Reserves not called
      R2 (DEN): on call from 13:00 to 22:00+1
      R1 (ORD): on call from 00:00 to 00:01

    """
}

test "a called-out reserve follows the pairings, even one that was added after it" {
  var roster = day("""
    leg a1 ORD DEN 06:00 08:00
    leg a2 DEN ORD 09:00 11:00
    leg b1 ORD DEN 06:00 08:00
    leg b2 DEN ORD 09:00 11:00
    leg b3 ORD DEN 12:00 13:00
    leg b4 DEN ORD 14:00 15:00
    pairing B ORD b1 b2 b3 b4
    cancel b1 b2
    """)
  reserve = roster.add_reserve("R", "ORD", Window { from: 0, until: 900 })
  roster.complete(reserve, [:fly(leg_named(roster, "b3")), :fly(leg_named(roster, "b4"))])
  _ = roster.add_pairing("A", "ORD", [:fly(leg_named(roster, "a1")), :fly(leg_named(roster, "a2"))])
  expect roster_text(roster) == """
    Roster
      A (ORD): as planned
        fly      a1 ORD 06:00 -> DEN 08:00
        fly      a2 DEN 09:00 -> ORD 11:00
      R (ORD): reserve called out
        fly      b3 ORD 12:00 -> DEN 13:00
        fly      b4 DEN 14:00 -> ORD 15:00

    Not saved
      B (ORD): crew still at base

    """
}
