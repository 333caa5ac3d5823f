// Runs the real main on the limits that a repair keeps, and on the choice among repairs.
import server/scenarios { CommandResult }
import ./main { lost_last_leg, run_day }

// The only way home to ROR is by F8, X1 and X2, whose times are left to each test.
const long_way_home = """
  leg F1 ROR ORD 00:00 10:00
  leg F2 ORD ROR 21:00 07:00+1
  leg X1 DEN GUM 08:00+4 17:00+4
  seats X1 1A
  seats X2 1A
  pairing P1 ROR F1 F2
  cancel F2
  leg F8 ORD DEN 08:00+1 10:00+1
  seats F8 1A
  leg X2 GUM ROR
  """

test "a way home that's a minute over the duty limit is no repair" with scenarios {
  roster = """
    Roster

    Not saved
      P1 (ROR): crew stranded at ORD from 10:00
        fly      F1 ROR 00:00 -> ORD 10:00

    """
  expect run_day("{long_way_home} 18:00+4 20:01+4", "--accept-best")
    == CommandResult { exit_code: 1, stdout: roster }
}

test "a way home may reach the duty limit, or avoid it by the shortest rest" with scenarios {
  (departs, arrives) = each(("18:00+4", "20:00+4"), ("03:00+5", "06:00+5"))
  roster = """
    Roster
      P1 (ROR): repaired
        fly      F1 ROR 00:00 -> ORD 10:00
        deadhead F8 ORD 08:00+1 -> DEN 10:00+1, seat 1A
        deadhead X1 DEN 08:00+4 -> GUM 17:00+4, seat 1A
        deadhead X2 GUM {departs} -> ROR {arrives}, seat 1A

    """
  expect run_day("{long_way_home} {departs} {arrives}", "--accept-best")
    == CommandResult { stdout: roster }
}

// P1 can wait on duty for F8, or rest until F9.
const late_ways_home = """
  {lost_last_leg}
  leg F8 DEN ORD 13:30 16:00
  leg F9 DEN ORD 09:00+3 11:30+3
  seats F8 8A
  seats F9 9A

  """

test "a crew gets the best repair that max_late allows, or isn't saved" with scenarios {
  outbound = "    fly      F1 ORD 06:00 -> DEN 08:30\n"
  repaired = "Roster\n  P1 (ORD): repaired\n{outbound}    deadhead"
  expect run_day(late_ways_home, "--accept-best")
    == CommandResult { stdout: "{repaired} F9 DEN 09:00+3 -> ORD 11:30+3, seat 9A\n" }
  expect run_day(late_ways_home + "max_late 240", "--accept-best")
    == CommandResult { stdout: "{repaired} F8 DEN 13:30 -> ORD 16:00, seat 8A\n" }
  expect run_day(late_ways_home + "max_late 239", "--accept-best") == CommandResult {
    exit_code: 1,
    stdout: "Roster\n\nNot saved\n  P1 (ORD): crew stranded at DEN from 08:30\n{outbound}",
  }
}

test "a second max_late exits with 2" with scenarios {
  expect run_day("max_late 240\nmax_late 300\n{late_ways_home}")
    == CommandResult { exit_code: 2, stderr: "repair: line 5: max_late is set twice\n" }
}

test "a crew is held to its own plan, and not to that of a leg that it could fly" with scenarios {
  day = """
    max_late 60
    leg F1 ORD DEN 06:00 08:00
    leg F2 DEN SFO 08:30 10:30
    leg F3 SFO ORD 11:00 15:00
    leg F4 ORD MSP 06:00 07:30
    leg F5 MSP DEN 08:00 10:00
    leg F6 DEN ORD 06:00+1 06:50+1
    leg F7 MSP DEN 11:00 13:00
    leg F9 DEN ORD 13:30 16:00
    seats F7 7A
    seats F9 9A
    pairing P1 ORD F1 F2 F3
    pairing P2 ORD F4 F5 F6
    cancel F2 F5
    """
  roster = """
    Roster
      P1 (ORD): repaired
        fly      F1 ORD 06:00 -> DEN 08:00
        deadhead F9 DEN 13:30 -> ORD 16:00, seat 9A
      P2 (ORD): repaired
        fly      F4 ORD 06:00 -> MSP 07:30
        deadhead F7 MSP 11:00 -> DEN 13:00, seat 7A
        fly      F6 DEN 06:00+1 -> ORD 06:50+1

    Legs with no crew
      F3 SFO 11:00 -> ORD 15:00

    """
  result = run_day(day, input: "accept P1\naccept P2\n")
  expect result.exit_code == 0 and result.stdout == roster
}

test "a ride home isn't offered again with a round trip of deadheads after it" with scenarios {
  day = """
    leg F1 ORD ASE 06:00 07:00
    leg F2 ASE ORD 08:00 09:00
    leg F9 ASE ORD 10:00 11:00
    leg T1 ORD DEN 12:00 13:00
    leg T2 DEN ORD 14:00 15:00
    seats F9 1A
    seats T1 1A
    seats T2 1A
    pairing P1 ORD F1 F2
    cancel F2
    """
  result = run_day(day, "--offers 30", input: "accept P1 2\n")
  expect result.exit_code == 2 and result.stdout == ""
  expect result.stderr.contains("P1 has no repair 2")
}

test "a crew may ride home and out again, if it then flies a leg" with scenarios {
  day = """
    leg F1 ORD ASE 06:00 07:00
    leg F2 ASE ORD 08:00 09:00
    leg F3 ORD MSP 12:00 13:00
    leg F4 MSP DEN 13:30 14:30
    leg F5 DEN ORD 15:00 16:00
    leg F6 ORD MSP 11:30 12:30
    leg F7 DEN ORD 15:30 17:00
    leg F9 ASE ORD 10:00 11:00
    seats F6 1A
    seats F7 1A
    seats F9 1A
    pairing P1 ORD F1 F2 F3 F4 F5
    cancel F2 F3 F5
    """
  roster = """
    Roster
      P1 (ORD): repaired
        fly      F1 ORD 06:00 -> ASE 07:00
        deadhead F9 ASE 10:00 -> ORD 11:00, seat 1A
        deadhead F6 ORD 11:30 -> MSP 12:30, seat 1A
        fly      F4 MSP 13:30 -> DEN 14:30
        deadhead F7 DEN 15:30 -> ORD 17:00, seat 1A

    """
  result = run_day(day, input: "accept P1 2\n")
  expect result.exit_code == 0 and result.stdout == roster
}

// P1 has two equal ways home. The one through MSP takes the seat on B1, which P2 needs.
const two_equal_repairs = """
  leg F1 ORD DEN 06:00 08:00
  leg F2 DEN ORD 09:00 13:00
  leg F3 ORD SFO 06:00 08:00
  leg F4 SFO ORD 09:00 13:00
  leg A1 SFO MSP 08:30 10:00
  leg A2 SFO MSP 09:00 10:30
  leg B1 MSP ORD 11:00 13:00
  leg C1 STL ORD 11:00 13:00
  leg B0 DEN MSP 09:00 10:30
  leg C0 DEN STL 09:00 10:30
  seats A1 1A
  seats A2 1A
  seats B0 1A
  seats B1 1A
  seats C0 1A
  seats C1 1A
  pairing P1 ORD F1 F2
  pairing P2 ORD F3 F4

  """

test "the order of the cancellations doesn't decide between equal repairs" with scenarios {
  options = each("", "--accept-best")
  expect run_day("{two_equal_repairs}cancel F2 F4", options)
    == run_day("{two_equal_repairs}cancel F4 F2", options)
}

test "a scheduler can save both crews, wherever the cancellations are" with scenarios {
  roster = """
    Roster
      P1 (ORD): repaired
        fly      F1 ORD 06:00 -> DEN 08:00
        deadhead C0 DEN 09:00 -> STL 10:30, seat 1A
        deadhead C1 STL 11:00 -> ORD 13:00, seat 1A
      P2 (ORD): repaired
        fly      F3 ORD 06:00 -> SFO 08:00
        deadhead A1 SFO 08:30 -> MSP 10:00, seat 1A
        deadhead B1 MSP 11:00 -> ORD 13:00, seat 1A

    """
  day = each("{two_equal_repairs}cancel F2 F4", "cancel F4\n{two_equal_repairs}cancel F2")
  decisions = "retry P1 without B0\nretry P2 without A2\naccept P1\naccept P2\n"
  result = run_day(day, input: decisions)
  expect result.exit_code == 0 and result.stdout == roster
}

test "--accept-best takes crews away from base first, and first those with one repair"
    with scenarios {
  day = """
    leg F1 ORD DEN 06:00 08:00
    leg F2 DEN ORD 12:00 14:00
    leg F3 ORD DEN 06:00 08:00
    leg F4 DEN ORD 09:00 11:00
    leg F5 ORD DEN 02:00 04:00
    leg F6 DEN ORD 09:00 11:00
    leg F7 ORD DEN 07:00 09:00
    leg F9 DEN ORD 13:00 15:00
    seats F7 7A
    seats F9 9A
    pairing P1 ORD F1 F2
    pairing P2 ORD F3 F4
    pairing P3 ORD F5 F6
    cancel F1 F4 F6
    """
  roster = """
    Roster
      P2 (ORD): repaired
        fly      F3 ORD 06:00 -> DEN 08:00
        deadhead F9 DEN 13:00 -> ORD 15:00, seat 9A
      P3 (ORD): repaired
        fly      F5 ORD 02:00 -> DEN 04:00
        fly      F2 DEN 12:00 -> ORD 14:00

    Not saved
      P1 (ORD): crew still at base

    """
  expect run_day(day, "--accept-best") == CommandResult { exit_code: 1, stdout: roster }
}

test "a crew at its base ends its trip there, or sets out no earlier than planned" with scenarios {
  day = """
    leg F1 ORD MSP 06:00 07:30
    leg F2 MSP ORD 08:00 09:30
    leg F3 ORD ATL 10:00 12:00
    leg F4 ATL ORD 13:00 15:00
    leg F5 DEN SFO 08:00 10:30
    leg F6 SFO DEN 12:00 14:30
    leg F7 DFW AUS 08:00 09:00
    leg F8 AUS DFW 12:00 13:00
    leg F90 DEN SFO 07:59 10:30
    leg F91 DFW AUS 08:00 09:30
    seats F90 1A
    seats F91 1A
    pairing P1 ORD F1 F2 F3 F4
    pairing P2 DEN F5 F6
    pairing P3 DFW F7 F8
    cancel F3 F5 F7
    """
  roster = """
    Roster
      P1 (ORD): repaired
        fly      F1 ORD 06:00 -> MSP 07:30
        fly      F2 MSP 08:00 -> ORD 09:30
      P3 (DFW): repaired
        deadhead F91 DFW 08:00 -> AUS 09:30, seat 1A
        fly      F8 AUS 12:00 -> DFW 13:00

    Not saved
      P2 (DEN): crew still at base

    Legs with no crew
      F6 SFO 12:00 -> DEN 14:30
      F4 ATL 13:00 -> ORD 15:00

    """
  expect run_day(day, "--accept-best") == CommandResult { exit_code: 1, stdout: roster }
}
