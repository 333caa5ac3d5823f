// Runs the real main on undos.
import server/scenarios
import ./main { contested_leg, lost_last_leg, lost_middle_leg, run_day }

// P1 can rejoin its trip by F7, or ride home on F8 or F9.
const three_ways_home = """
  {lost_middle_leg}
  leg F7 DEN SFO 09:30 12:00
  leg F8 DEN ORD 15:00 17:30
  leg F9 DEN ORD 15:30 18:00
  seats F7 7A
  seats F8 8A
  seats F9 9A

  """

const reserve_for_f3 = "leg F4 ORD SFO 08:00 12:15\nseats F4 4A\nreserve R1 ORD 08:00 22:00\n"

test "an undo leaves a pairing broken again" with scenarios {
  roster = """
    Roster

    Not saved
      P1 (ORD): crew stranded at DEN from 08:30
        fly      F1 ORD 06:00 -> DEN 08:30

    Legs with no crew
      F3 SFO 12:45 -> ORD 17:00

    """
  result = run_day(three_ways_home, input: "accept P1\nundo P1\n")
  expect result.exit_code == 1 and result.stdout == roster
  expect result.stderr.contains("P1 is broken again.\nP1 (ORD): crew stranded at DEN")
}

test "an undo keeps the rejections, and what was undone can be accepted again" with scenarios {
  roster = """
    Roster
      P1 (ORD): repaired
        fly      F1 ORD 06:00 -> DEN 08:30
        deadhead F8 DEN 15:00 -> ORD 17:30, seat 8A

    Legs with no crew
      F3 SFO 12:45 -> ORD 17:00

    """
  result = run_day(
    three_ways_home,
    input: "reject P1\nretry P1 without F8\naccept P1\nundo P1\naccept P1 2\nundo P1\naccept P1\n",
  )
  expect result.exit_code == 0 and result.stdout == roster
}

test "an undo with no accept to take back stops a script" with scenarios {
  twice = run_day(three_ways_home, input: "accept P1\nundo P1\nundo P1\n")
  expect twice.exit_code == 2 and twice.stdout == ""
  expect twice.stderr.ends_with("repair: decision 3: P1 has no accept to undo\n")

  uncalled = run_day(three_ways_home + reserve_for_f3, input: "call R1\nundo R1\n")
  expect uncalled.exit_code == 2 and uncalled.stdout == ""
  expect uncalled.stderr.ends_with("repair: decision 2: R1 has no accept to undo\n")
}

test "a reserve that's undone gives back the leg that a pairing wanted" with scenarios {
  roster = """
    Roster
      P1 (ORD): repaired
        fly      F1 ORD 06:00 -> DEN 08:30
        deadhead F7 DEN 09:30 -> SFO 12:00, seat 7A
        fly      F3 SFO 12:45 -> ORD 17:00

    Reserves not called
      R1 (ORD): on call from 08:00 to 22:00

    """
  result = run_day(
    three_ways_home + reserve_for_f3,
    input: "call R1\naccept R1\naccept P1\nundo R1\naccept P1\n",
  )
  expect result.exit_code == 0 and result.stdout == roster
  expect result.stderr.contains("R1 is on call again.\n")
}

test "a script goes on after an undo that's refused" with scenarios {
  accepts = "call R1\naccept R1\nretry P1\naccept P1\n"
  result = run_day(contested_leg, input: accepts + "undo R1\nopen\n")
  expect result.exit_code == 0 and result.stdout == run_day(contested_leg, input: accepts).stdout
  expect result.stderr.ends_with("Undo P1 first.\nEvery leg has a crew.\n")
}

// P1 can wait for F9, but P2 needs the seat on F8.
const contested_seat = """
  {lost_last_leg}
  leg F3 ORD DEN 04:00 06:30
  leg F4 DEN ORD 07:30 10:00
  leg F8 DEN ORD 13:00 15:30
  leg F9 DEN ORD 15:00 17:30
  seats F8 8A
  seats F9 9A
  pairing P2 ORD F3 F4
  cancel F4

  """

test "an undo frees the seat that another crew needed" with scenarios {
  roster = """
    Roster
      P1 (ORD): repaired
        fly      F1 ORD 06:00 -> DEN 08:30
        deadhead F9 DEN 15:00 -> ORD 17:30, seat 9A
      P2 (ORD): repaired
        fly      F3 ORD 04:00 -> DEN 06:30
        deadhead F8 DEN 13:00 -> ORD 15:30, seat 8A

    """
  result = run_day(
    contested_seat,
    input: "accept P1\naccept P2\nundo P1\naccept P2\nretry P1\naccept P1\n",
  )
  expect result.exit_code == 0 and result.stdout == roster
}

test "accepts can be undone in any order, and other crews keep their seats" with scenarios {
  day = contested_seat.replace("8A", "8A 8B") + """
    leg F5 ORD MSP 06:00 07:30
    leg F6 MSP ORD 08:00 09:30
    leg F7 ORD ATL 10:00 12:00
    leg F10 ATL ORD 13:00 15:00
    pairing P3 ORD F5 F6 F7 F10
    cancel F7
    """
  roster = """
    Roster
      P1 (ORD): repaired
        fly      F1 ORD 06:00 -> DEN 08:30
        deadhead F9 DEN 15:00 -> ORD 17:30, seat 9A
      P2 (ORD): repaired
        fly      F3 ORD 04:00 -> DEN 06:30
        deadhead F8 DEN 13:00 -> ORD 15:30, seat 8B

    Not saved
      P3 (ORD): crew back at base from 09:30
        fly      F5 ORD 06:00 -> MSP 07:30
        fly      F6 MSP 08:00 -> ORD 09:30

    Legs with no crew
      F10 ATL 13:00 -> ORD 15:00

    """
  result = run_day(day, input: "accept P1\naccept P3\naccept P2\nundo P1\nundo P3\naccept P1 2\n")
  expect result.exit_code == 1 and result.stdout == roster
}

test "an undone merge gives the leg back to its own pairing, which wins it a tie" with scenarios {
  day = """
    leg F1 ORD DEN 06:00 08:00
    leg F2 DEN ASE 08:30 09:30
    leg F3 ASE DEN 10:00 11:00
    leg F4 DEN ORD 12:00 14:00
    leg F5 ORD DEN 06:15 08:15
    leg F6 DEN COS 08:45 09:30
    leg F7 COS DEN 10:00 10:45
    leg F8 DEN ORD 11:30 13:30
    pairing P1 ORD F1 F2 F3 F4
    pairing P2 ORD F5 F6 F7 F8
    cancel F2 F3 F6 F7
    """
  roster = """
    Roster
      P1 (ORD): repaired
        fly      F1 ORD 06:00 -> DEN 08:00
        fly      F4 DEN 12:00 -> ORD 14:00

    Not saved
      P2 (ORD): crew stranded at DEN from 08:15
        fly      F5 ORD 06:15 -> DEN 08:15

    Legs with no crew
      F8 DEN 11:30 -> ORD 13:30

    """
  result = run_day(day, input: "accept P2 2\nundo P2\nretry P1\naccept P1\n")
  expect result.exit_code == 1 and result.stdout == roster
}

test "a repair can be undone once the crew that rode with it has been" with scenarios {
  day = """
    {lost_middle_leg}
    leg F4 ORD SFO 07:00 11:30
    leg F5 SFO ORD 12:15 16:30
    leg F9 DEN SFO 09:30 12:00
    seats F3 1A
    seats F9 9A
    pairing P2 ORD F4 F5
    cancel F5
    """
  roster = """
    Roster
      P1 (ORD): repaired
        fly      F1 ORD 06:00 -> DEN 08:30
        deadhead F9 DEN 09:30 -> SFO 12:00, seat 9A
        fly      F3 SFO 12:45 -> ORD 17:00

    Not saved
      P2 (ORD): crew stranded at SFO from 11:30
        fly      F4 ORD 07:00 -> SFO 11:30

    """
  result = run_day(
    day,
    input: "accept P2\nretry P1\naccept P1\nundo P2\nundo P1\nundo P2\nretry P1\naccept P1\n",
  )
  expect result.exit_code == 1 and result.stdout == roster
  expect result.stderr.contains(
    "P2 is still repaired, as P1 rides on F3, which would have no crew. Undo P1 first."
  )
}
