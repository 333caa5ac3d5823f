// Runs the real main on days when a crew was to ride on a leg that has lost its own crew.
import server/scenarios { CommandResult }
import ./main { lost_middle_leg, run_day }

// P2 is to ride home on F3, which P1 won't be there to fly.
const lost_ride = """
  {lost_middle_leg}
  leg F4 ORD SFO 07:00 11:30
  leg F9 DEN ORD 10:00 12:30
  seats F3 1A 1B
  seats F9 9A
  pairing P2 ORD F4 F3/1A

  """

test "a crew whose ride home has lost its crew is broken, and can fly that leg" with scenarios {
  roster = """
    Roster
      P1 (ORD): repaired
        fly      F1 ORD 06:00 -> DEN 08:30
        deadhead F9 DEN 10:00 -> ORD 12:30, seat 9A
      P2 (ORD): repaired
        fly      F4 ORD 07:00 -> SFO 11:30
        fly      F3 SFO 12:45 -> ORD 17:00

    """
  expect run_day(lost_ride, "--accept-best") == CommandResult { stdout: roster }
}

test "once a repair flies a leg that had no crew, a retry offers a seat on it" with scenarios {
  day = lost_ride + "leg F5 ORD SFO 07:30 12:00\npairing P3 ORD F5 F3/1B"
  roster = """
    Roster
      P2 (ORD): repaired
        fly      F4 ORD 07:00 -> SFO 11:30
        fly      F3 SFO 12:45 -> ORD 17:00
      P3 (ORD): repaired
        fly      F5 ORD 07:30 -> SFO 12:00
        deadhead F3 SFO 12:45 -> ORD 17:00, seat 1A

    Not saved
      P1 (ORD): crew stranded at DEN from 08:30
        fly      F1 ORD 06:00 -> DEN 08:30

    """
  result = run_day(day, input: "accept P2\naccept P3\nretry P3\naccept P3\n")
  expect result.exit_code == 1 and result.stdout == roster
}

test "a lost ride breaks further pairings, and cuts a broken one further back" with scenarios {
  day = """
    leg F1 ORD DEN 06:00 08:00
    leg F2 DEN SFO 08:30 10:30
    leg F3 SFO MSP 11:00 13:00
    leg F10 MSP ORD 13:30 14:30
    leg F4 ORD SFO 06:00 10:00
    leg F5 MSP ATL 13:30 15:00
    leg F6 ATL ORD 15:30 17:00
    leg F7 DFW MSP 10:00 12:30
    leg F8 ATL DFW 16:00 18:00
    leg F11 DFW AUS 07:00 08:00
    leg F12 AUS DFW 09:00 10:00
    seats F3 1A
    seats F5 2A
    pairing P3 DFW F7 F5/2A F8
    pairing P2 ORD F4 F3/1A F5 F6
    pairing P1 ORD F1 F2 F3 F10
    pairing P4 DFW F11 F12

    """
  roster = """
    Roster
      P4 (DFW): as planned
        fly      F11 DFW 07:00 -> AUS 08:00
        fly      F12 AUS 09:00 -> DFW 10:00

    Not saved
      P3 (DFW): crew stranded at MSP from 12:30
        fly      F7 DFW 10:00 -> MSP 12:30
      P2 (ORD): crew stranded at SFO from 10:00
        fly      F4 ORD 06:00 -> SFO 10:00
      P1 (ORD): crew stranded at DEN from 08:00
        fly      F1 ORD 06:00 -> DEN 08:00

    Legs with no crew
      F3 SFO 11:00 -> MSP 13:00
      F10 MSP 13:30 -> ORD 14:30
      F5 MSP 13:30 -> ATL 15:00
      F6 ATL 15:30 -> ORD 17:00

    """
  for cancellations in ["cancel F8 F2", "cancel F2 F8"] {
    result = run_day(day + cancellations)
    expect result.exit_code == 1 and result.stdout == roster
  }
}
