// Runs the real main on days with reserves.
import server/scenarios { CommandResult }
import ./main { contested_leg, lost_middle_leg, run_day }

// P1 can ride home on F90, which leaves F3 with no crew.
const one_open_leg = """
  {lost_middle_leg}
  leg F90 DEN ORD 10:00 12:30
  leg F91 ORD SFO 08:00 12:15
  seats F90 12A
  seats F91 3C 3D

  """

test "the first reserve whose window fits is called out" with scenarios {
  day = one_open_leg + """
    reserve R1 ORD 08:01 23:00
    reserve R2 ORD 06:00 16:59
    reserve R3 ORD 08:00 17:00
    reserve R4 ORD 06:00 23:00
    reserve R5 BOS 00:00 23:00+2
    """
  roster = """
    Roster
      P1 (ORD): repaired
        fly      F1 ORD 06:00 -> DEN 08:30
        deadhead F90 DEN 10:00 -> ORD 12:30, seat 12A
      R3 (ORD): reserve called out
        deadhead F91 ORD 08:00 -> SFO 12:15, seat 3C
        fly      F3 SFO 12:45 -> ORD 17:00

    Reserves not called
      R1 (ORD): on call from 08:01 to 23:00
      R2 (ORD): on call from 06:00 to 16:59
      R4 (ORD): on call from 06:00 to 23:00
      R5 (BOS): on call from 00:00 to 23:00+2

    """
  expect run_day(day, "--accept-best") == CommandResult { stdout: roster }
}

test "a reserve whose window ends before it begins exits with 2" with scenarios {
  expect run_day(
    one_open_leg + "reserve R1 ORD 06:00 23:00\nreserve R2 ORD 22:00 06:00\n",
    "--accept-best",
  )
    == CommandResult {
      exit_code: 2,
      stderr: "repair: line 14: reserve R2: UNTIL has to be after FROM\n",
    }
}

test "the pairings have the first pick, and max_late doesn't hold a reserve" with scenarios {
  day = """
    max_late 0
    {lost_middle_leg}
    leg F10 DEN ASE 06:00 07:00
    leg F11 ASE SFO 08:00 10:00
    leg F12 SFO DEN 13:00 15:30
    pairing P2 DEN F10 F11 F12
    leg F90 DEN SFO 09:30 12:00
    leg F91 DEN SFO 19:00 21:30
    seats F90 12A
    seats F91 12A
    reserve R1 DEN 09:00 23:00
    reserve R2 SFO 09:00 23:00
    cancel F11
    """
  roster = """
    Roster
      P1 (ORD): repaired
        fly      F1 ORD 06:00 -> DEN 08:30
        deadhead F90 DEN 09:30 -> SFO 12:00, seat 12A
        fly      F3 SFO 12:45 -> ORD 17:00
      R2 (SFO): reserve called out
        fly      F12 SFO 13:00 -> DEN 15:30
        deadhead F91 DEN 19:00 -> SFO 21:30, seat 12A

    Not saved
      P2 (DEN): crew stranded at ASE from 07:00
        fly      F10 DEN 06:00 -> ASE 07:00

    Reserves not called
      R1 (DEN): on call from 09:00 to 23:00

    """
  expect run_day(day, "--accept-best") == CommandResult { exit_code: 1, stdout: roster }
}

test "a reserve keeps the duty limit, and may rest away from its base" with scenarios {
  day = """
    leg F1 ORD ASE 09:00 11:00
    leg F2 ASE ORD 11:30 13:30
    leg F3 ORD DEN 14:00 16:30
    leg F4 DEN SFO 17:00 19:30
    leg F5 SFO ORD 06:00+1 10:00+1
    pairing P1 ORD F1 F2 F3 F4 F5
    leg F90 SFO ORD 22:00 02:01+1
    leg F91 DEN ORD 18:00 20:30
    leg F92 DEN ORD 17:00 19:30
    leg F93 ORD SFO 15:00 19:00
    seats F90 12A
    seats F91 12A
    seats F92 12A
    seats F93 12A
    cancel F2
    reserve R1 ORD 12:00 06:00+1
    reserve R2 ORD 12:00 12:00+1
    """
  roster = """
    Roster
      R1 (ORD): reserve called out
        fly      F3 ORD 14:00 -> DEN 16:30
        deadhead F92 DEN 17:00 -> ORD 19:30, seat 12A
      R2 (ORD): reserve called out
        deadhead F93 ORD 15:00 -> SFO 19:00, seat 12A
        fly      F5 SFO 06:00+1 -> ORD 10:00+1

    Not saved
      P1 (ORD): crew stranded at ASE from 11:00
        fly      F1 ORD 09:00 -> ASE 11:00

    Legs with no crew
      F4 DEN 17:00 -> SFO 19:30

    """
  expect run_day(day, "--accept-best") == CommandResult { exit_code: 1, stdout: roster }
}

// Neither crew can be saved, and six legs have no crew.
const six_open_legs = """
  leg F1 ORD DEN 05:00 07:30
  leg F2 DEN ORD 08:00 10:30
  leg F3 ORD MSP 11:00 12:30
  leg F4 MSP ORD 13:00 14:30
  leg F5 ORD ATL 15:00 16:00
  leg F6 ATL ORD 16:30 17:00
  pairing P1 ORD F1 F2 F3 F4 F5 F6
  leg F10 ORD DFW 06:00 08:00
  leg F11 DFW MSP 09:00 11:30
  leg F12 MSP STL 13:30 14:30
  leg F13 STL ORD 15:00 16:00
  pairing P2 ORD F10 F11 F12 F13
  seats F3 1A 1B
  cancel F2 F11

  """

test "reserves go in the order of their lines, and can ride with each other" with scenarios {
  day = six_open_legs + "reserve R2 ORD 10:00 20:00\nreserve R1 ORD 10:00 20:00\n"
  roster = """
    Roster
      R2 (ORD): reserve called out
        fly      F3 ORD 11:00 -> MSP 12:30
        fly      F4 MSP 13:00 -> ORD 14:30
        fly      F5 ORD 15:00 -> ATL 16:00
        fly      F6 ATL 16:30 -> ORD 17:00
      R1 (ORD): reserve called out
        deadhead F3 ORD 11:00 -> MSP 12:30, seat 1A
        fly      F12 MSP 13:30 -> STL 14:30
        fly      F13 STL 15:00 -> ORD 16:00

    Not saved
      P1 (ORD): crew stranded at DEN from 07:30
        fly      F1 ORD 05:00 -> DEN 07:30
      P2 (ORD): crew stranded at DFW from 08:00
        fly      F10 ORD 06:00 -> DFW 08:00

    """
  expect run_day(day, "--accept-best") == CommandResult { exit_code: 1, stdout: roster }
}

test "a scheduler calls reserves that compete for legs" with scenarios {
  roster = """
    Roster
      R1 (ORD): reserve called out
        fly      F3 ORD 11:00 -> MSP 12:30
        fly      F12 MSP 13:30 -> STL 14:30
        fly      F13 STL 15:00 -> ORD 16:00
      R2 (ORD): reserve called out
        fly      F5 ORD 15:00 -> ATL 16:00
        fly      F6 ATL 16:30 -> ORD 17:00

    Not saved
      P1 (ORD): crew stranded at DEN from 07:30
        fly      F1 ORD 05:00 -> DEN 07:30
      P2 (ORD): crew stranded at DFW from 08:00
        fly      F10 ORD 06:00 -> DFW 08:00

    Legs with no crew
      F4 MSP 13:00 -> ORD 14:30

    """
  result = run_day(
    six_open_legs + "reserve R1 ORD 10:00 20:00\nreserve R2 ORD 10:00 20:00\n",
    input: "open\ncall R1 for F12\ncall R2\naccept R1\naccept R2\ncall R2\nreject R2\naccept R2\ndone\n",
  )
  expect result.exit_code == 1 and result.stdout == roster and result.stderr.contains("covers")
}

test "a reserve may be given the leg that a pairing wanted, which then rides on it" with scenarios {
  roster = """
    Roster
      P1 (ORD): repaired
        fly      F1 ORD 06:00 -> DEN 08:30
        deadhead F90 DEN 09:30 -> SFO 12:00, seat 12A
        deadhead F3 SFO 12:45 -> ORD 17:00, seat 1A
      R1 (ORD): reserve called out
        deadhead F92 ORD 07:00 -> SFO 11:15, seat 7D
        fly      F3 SFO 12:45 -> ORD 17:00

    """
  result = run_day(
    contested_leg,
    input: "call R1 for F3 without F91\naccept R1\naccept P1\nretry P1\naccept P1\n",
  )
  expect result.exit_code == 0 and result.stdout == roster
}

test "calling a reserve that's been called out stops a script" with scenarios {
  result = run_day(contested_leg, input: "call R1\naccept R1\ncall R1\n")
  expect result.exit_code == 2 and result.stdout == ""
  expect result.stderr.ends_with("repair: decision 3: R1 has been called out\n")
}

test "a day with a reserve has a dialogue even if nothing is broken" with scenarios {
  heading = "R1 (ORD): on call from 13:00 to 22:00+1\n"
  result = run_day("reserve R1 ORD 13:00 22:00+1", input: "call R1\n")
  expect result.exit_code == 0 and result.stdout == "Roster\n\nReserves not called\n  {heading}"
  expect result.stderr.starts_with("{heading}Type ") and result.stderr.contains("call RESERVE")
  expect result.stderr.ends_with("{heading}  no trip found\n")
}

// R1 can get to F3 only by riding on F9.
const one_trip = """
  {lost_middle_leg}
  leg F9 ORD SFO 08:00 12:15
  seats F3 1A
  seats F9 9A
  reserve R1 ORD 08:00 22:00
  """

test "a call for a leg with a crew finds nothing, and `without` only rules out a ride"
    with scenarios {
  roster = """
    Roster
      R1 (ORD): reserve called out
        deadhead F9 ORD 08:00 -> SFO 12:15, seat 9A
        fly      F3 SFO 12:45 -> ORD 17:00

    Not saved
      P1 (ORD): crew stranded at DEN from 08:30
        fly      F1 ORD 06:00 -> DEN 08:30

    """
  result = run_day(one_trip, input: "call R1 for F9\ncall R1 without F3\naccept R1\n")
  expect result.exit_code == 1 and result.stdout == roster
  expect result.stderr.contains("no trip found")
}

test "a retry of a reserve stops a script, whose blank lines and comments count" with scenarios {
  result = run_day(one_trip, input: "# the morning's calls\n\nretry R1\n")
  expect result.exit_code == 2 and result.stdout == ""
  expect result.stderr.ends_with("repair: decision 3: R1 is a reserve, so call it\n")
}
