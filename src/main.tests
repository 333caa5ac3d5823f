// These tests run the real main on a simulated machine.
import server/scenarios { CommandResult, becomes_true, run_command, start_command, write_file }

const storm: [u8] = embed "../examples/storm.txt"

const one_stranded = """
  min_connection 30
  max_duty 600
  min_rest 600
  leg out ORD DEN 06:00 08:00
  leg back DEN ORD 09:00 11:00
  leg home DEN ORD 10:00 12:00
  seats home 1A
  pairing A ORD out back
  cancel back
  """

fn with_tool(scene: fn()) {
  scenarios.run(
    main,
    autostart: false,
    files: [("storm", storm.utf8_lossy()), ("day", one_stranded), ("bad", "\nfly away")],
    scene,
  )
}

const sent_home = """
  Roster
    A (ORD): repaired
      fly      out ORD 06:00 -> DEN 08:00
      deadhead home DEN 10:00 -> ORD 12:00, seat 1A

  """

test "the exit code is 0 if every pairing is saved" with scenarios {
  with_tool(() => {
    expect run_command("day --accept-best") == CommandResult { stdout: sent_home }
  })
}

test "the example storm has a rejoin, a merge, a deadhead home and a loss" with scenarios {
  roster = """
    Roster
      P1 (ORD): repaired
        fly      F10 ORD 06:00 -> DEN 08:30
        deadhead F91 DEN 09:30 -> SFO 12:00, seat 3C
        fly      F12 SFO 12:45 -> ORD 17:00
      P2 (ORD): repaired
        fly      F20 ORD 07:00 -> MSP 08:30
        fly      F32 MSP 13:00 -> ORD 14:30
      P3 (ORD): repaired
        fly      F30 ORD 06:30 -> DFW 09:00
        deadhead F92 DFW 13:00 -> ORD 15:30, seat 7D

    Not saved
      P4 (DEN): crew stranded at ASE from 09:00
        fly      F40 DEN 08:00 -> ASE 09:00

    Legs with no crew
      F22 ATL 13:00 -> ORD 15:00

    """
  with_tool(() => {
    expect run_command("storm --accept-best") == CommandResult { exit_code: 1, stdout: roster }
  })
}

test "a day that can't be loaded exits with 2" with scenarios {
  with_tool(() => {
    expect run_command("x")
      == CommandResult { exit_code: 2, stderr: "repair: x: no such file or folder\n" }
    expect run_command("bad")
      == CommandResult { exit_code: 2, stderr: "repair: line 2: unknown kind of line: fly\n" }
  })
}

test "output that's lost exits with 3" with scenarios {
  with_tool(() => {
    process = start_command("day --accept-best")
    process.close_output()
    expect process.wait_for_exit(1m) == 3
  })
}

const first_offers = """
  A (ORD): crew stranded at DEN from 08:00
    1. +60 min duty, 1 deadhead
       deadhead home DEN 10:00 -> ORD 12:00
  Type accept PAIRING [N], reject PAIRING [N], retry PAIRING [without LEG...], undo NAME or done.

  """

test "a pairing is repaired only if the scheduler accepts" with scenarios {
  with_tool(() => {
    expect run_command("day", input: "accept A\n")
      == CommandResult { stdout: sent_home, stderr: first_offers + "A is repaired.\n" }

    for input in ["", "reject A\n", "done\naccept A\n"] {
      result = run_command("day", input: input)
      expect result.exit_code == 1 and result.stdout.contains("Not saved\n  A (ORD)")
    }
  })
}

test "a mistake stops a script, and a person can try again" with scenarios {
  with_tool(() => {
    expect run_command("day", input: "reject B\naccept A\n") == CommandResult {
      exit_code: 2,
      stderr: first_offers + "repair: decision 1: there's no pairing B\n",
    }

    process = start_command("day", has_terminal: true)
    process.type_text("accept B\n")
    expect becomes_true(1s, () => process.terminal_output().contains("there's no pairing B"))
    process.type_text("accept A\ndone\n")
    expect process.wait_for_exit(1m) == 0
  })
}

test "three repairs are offered, or as many as --offers says" with scenarios {
  with_tool(() => {
    var day = copy one_stranded
    for minute in 1..=4 {
      day.add("\nleg later{minute} DEN ORD 10:00 12:0{minute}\nseats later{minute} 1A")
    }

    write_file("many", day)
    for (command, count) in [("many", 3), ("many --offers 1", 1), ("many --offers 4", 4)] {
      expect run_command(command).stderr.count("min duty") == count
    }
  })
}

// Runs the command on a day with 30-minute connections, 12-hour duty periods and 10-hour rests.
pub fn run_day(lines: Str, options: Str = "", input: Str = "") -> CommandResult {
  var result = CommandResult {}
  with_tool(() => {
    write_file("day.txt", "min_connection 30\nmax_duty 720\nmin_rest 600\n{lines}")
    result = run_command("day.txt {options}", input: input)
  })

  result
}

// Most days begin as one of these two. In both, P1 is stranded at DEN from 08:30.
// Here it was to go on by SFO, so F3 has no crew.
pub const lost_middle_leg = """
  leg F1 ORD DEN 06:00 08:30
  leg F2 DEN SFO 09:15 11:45
  leg F3 SFO ORD 12:45 17:00
  pairing P1 ORD F1 F2 F3
  cancel F2
  """

// Here it was to fly straight home, and be there at 12:00.
pub const lost_last_leg = """
  leg F1 ORD DEN 06:00 08:30
  leg F2 DEN ORD 09:30 12:00
  pairing P1 ORD F1 F2
  cancel F2
  """

// P2 is to ride home on F3, which P1 won't be there to fly.
const lost_ride = """
  {lost_middle_leg}
  leg F4 ORD SFO 07:00 11:30
  leg F9 DEN ORD 10:00 12:30
  seats F3 1A 1B
  seats F9 9A
  pairing P2 ORD F4 F3/1A

  """

test "a crew whose ride home has lost its crew is broken, and can fly that leg" with scenarios {
  roster = """
    Roster
      P1 (ORD): repaired
        fly      F1 ORD 06:00 -> DEN 08:30
        deadhead F9 DEN 10:00 -> ORD 12:30, seat 9A
      P2 (ORD): repaired
        fly      F4 ORD 07:00 -> SFO 11:30
        fly      F3 SFO 12:45 -> ORD 17:00

    """
  expect run_day(lost_ride, "--accept-best") == CommandResult { stdout: roster }
}

test "a lost ride breaks further pairings, and cuts a broken one further back" with scenarios {
  day = """
    leg F1 ORD DEN 06:00 08:00
    leg F2 DEN SFO 08:30 10:30
    leg F3 SFO MSP 11:00 13:00
    leg F10 MSP ORD 13:30 14:30
    leg F4 ORD SFO 06:00 10:00
    leg F5 MSP ATL 13:30 15:00
    leg F6 ATL ORD 15:30 17:00
    leg F7 DFW MSP 10:00 12:30
    leg F8 ATL DFW 16:00 18:00
    leg F11 DFW AUS 07:00 08:00
    leg F12 AUS DFW 09:00 10:00
    seats F3 1A
    seats F5 2A
    pairing P3 DFW F7 F5/2A F8
    pairing P2 ORD F4 F3/1A F5 F6
    pairing P1 ORD F1 F2 F3 F10
    pairing P4 DFW F11 F12

    """
  roster = """
    Roster
      P4 (DFW): as planned
        fly      F11 DFW 07:00 -> AUS 08:00
        fly      F12 AUS 09:00 -> DFW 10:00

    Not saved
      P3 (DFW): crew stranded at MSP from 12:30
        fly      F7 DFW 10:00 -> MSP 12:30
      P2 (ORD): crew stranded at SFO from 10:00
        fly      F4 ORD 06:00 -> SFO 10:00
      P1 (ORD): crew stranded at DEN from 08:00
        fly      F1 ORD 06:00 -> DEN 08:00

    Legs with no crew
      F3 SFO 11:00 -> MSP 13:00
      F10 MSP 13:30 -> ORD 14:30
      F5 MSP 13:30 -> ATL 15:00
      F6 ATL 15:30 -> ORD 17:00

    """
  for cancellations in ["cancel F8 F2", "cancel F2 F8"] {
    result = run_day(day + cancellations)
    expect result.exit_code == 1 and result.stdout == roster
  }
}

test "once a repair flies a leg that had no crew, a retry offers a seat on it" with scenarios {
  day = lost_ride + "leg F5 ORD SFO 07:30 12:00\npairing P3 ORD F5 F3/1B"
  roster = """
    Roster
      P2 (ORD): repaired
        fly      F4 ORD 07:00 -> SFO 11:30
        fly      F3 SFO 12:45 -> ORD 17:00
      P3 (ORD): repaired
        fly      F5 ORD 07:30 -> SFO 12:00
        deadhead F3 SFO 12:45 -> ORD 17:00, seat 1A

    Not saved
      P1 (ORD): crew stranded at DEN from 08:30
        fly      F1 ORD 06:00 -> DEN 08:30

    """
  result = run_day(day, input: "accept P2\naccept P3\nretry P3\naccept P3\n")
  expect result.exit_code == 1 and result.stdout == roster
}

// P1 can wait on duty for F8, or rest until F9.
const late_ways_home = """
  {lost_last_leg}
  leg F8 DEN ORD 13:30 16:00
  leg F9 DEN ORD 09:00+3 11:30+3
  seats F8 8A
  seats F9 9A

  """

test "a crew gets the best repair that max_late allows, or isn't saved" with scenarios {
  outbound = "    fly      F1 ORD 06:00 -> DEN 08:30\n"
  repaired = "Roster\n  P1 (ORD): repaired\n{outbound}    deadhead"
  expect run_day(late_ways_home, "--accept-best")
    == CommandResult { stdout: "{repaired} F9 DEN 09:00+3 -> ORD 11:30+3, seat 9A\n" }
  expect run_day(late_ways_home + "max_late 240", "--accept-best")
    == CommandResult { stdout: "{repaired} F8 DEN 13:30 -> ORD 16:00, seat 8A\n" }
  expect run_day(late_ways_home + "max_late 239", "--accept-best") == CommandResult {
    exit_code: 1,
    stdout: "Roster\n\nNot saved\n  P1 (ORD): crew stranded at DEN from 08:30\n{outbound}",
  }
}

test "a second max_late exits with 2" with scenarios {
  expect run_day("max_late 240\nmax_late 300\n{late_ways_home}")
    == CommandResult { exit_code: 2, stderr: "repair: line 5: max_late is set twice\n" }
}

test "a crew is held to its own plan, and not to that of a leg that it could fly" with scenarios {
  day = """
    max_late 60
    leg F1 ORD DEN 06:00 08:00
    leg F2 DEN SFO 08:30 10:30
    leg F3 SFO ORD 11:00 15:00
    leg F4 ORD MSP 06:00 07:30
    leg F5 MSP DEN 08:00 10:00
    leg F6 DEN ORD 06:00+1 06:50+1
    leg F7 MSP DEN 11:00 13:00
    leg F9 DEN ORD 13:30 16:00
    seats F7 7A
    seats F9 9A
    pairing P1 ORD F1 F2 F3
    pairing P2 ORD F4 F5 F6
    cancel F2 F5
    """
  roster = """
    Roster
      P1 (ORD): repaired
        fly      F1 ORD 06:00 -> DEN 08:00
        deadhead F9 DEN 13:30 -> ORD 16:00, seat 9A
      P2 (ORD): repaired
        fly      F4 ORD 06:00 -> MSP 07:30
        deadhead F7 MSP 11:00 -> DEN 13:00, seat 7A
        fly      F6 DEN 06:00+1 -> ORD 06:50+1

    Legs with no crew
      F3 SFO 11:00 -> ORD 15:00

    """
  result = run_day(day, input: "accept P1\naccept P2\n")
  expect result.exit_code == 0 and result.stdout == roster
}

// P1 and R1 can both get to F3.
pub const contested_leg = """
  {lost_middle_leg}
  leg F90 DEN SFO 09:30 12:00
  leg F91 ORD SFO 08:00 12:15
  leg F92 ORD SFO 07:00 11:15
  seats F3 1A
  seats F90 12A
  seats F91 3C
  seats F92 7D
  reserve R1 ORD 06:00 18:00
  """

// P1 has two equal ways home. The one through MSP takes the seat on B1, which P2 needs.
const two_equal_repairs = """
  leg F1 ORD DEN 06:00 08:00
  leg F2 DEN ORD 09:00 13:00
  leg F3 ORD SFO 06:00 08:00
  leg F4 SFO ORD 09:00 13:00
  leg A1 SFO MSP 08:30 10:00
  leg A2 SFO MSP 09:00 10:30
  leg B1 MSP ORD 11:00 13:00
  leg C1 STL ORD 11:00 13:00
  leg B0 DEN MSP 09:00 10:30
  leg C0 DEN STL 09:00 10:30
  seats A1 1A
  seats A2 1A
  seats B0 1A
  seats B1 1A
  seats C0 1A
  seats C1 1A
  pairing P1 ORD F1 F2
  pairing P2 ORD F3 F4

  """

test "the order of the cancellations doesn't decide between equal repairs" with scenarios {
  options = each("", "--accept-best")
  expect run_day("{two_equal_repairs}cancel F2 F4", options)
    == run_day("{two_equal_repairs}cancel F4 F2", options)
}

test "a scheduler can save both crews, wherever the cancellations are" with scenarios {
  roster = """
    Roster
      P1 (ORD): repaired
        fly      F1 ORD 06:00 -> DEN 08:00
        deadhead C0 DEN 09:00 -> STL 10:30, seat 1A
        deadhead C1 STL 11:00 -> ORD 13:00, seat 1A
      P2 (ORD): repaired
        fly      F3 ORD 06:00 -> SFO 08:00
        deadhead A1 SFO 08:30 -> MSP 10:00, seat 1A
        deadhead B1 MSP 11:00 -> ORD 13:00, seat 1A

    """
  day = each("{two_equal_repairs}cancel F2 F4", "cancel F4\n{two_equal_repairs}cancel F2")
  decisions = "retry P1 without B0\nretry P2 without A2\naccept P1\naccept P2\n"
  result = run_day(day, input: decisions)
  expect result.exit_code == 0 and result.stdout == roster
}

// The only way home to ROR is by F8, X1 and X2, whose times are left to each test.
const long_way_home = """
  leg F1 ROR ORD 00:00 10:00
  leg F2 ORD ROR 21:00 07:00+1
  leg X1 DEN GUM 08:00+4 17:00+4
  seats X1 1A
  seats X2 1A
  pairing P1 ROR F1 F2
  cancel F2
  leg F8 ORD DEN 08:00+1 10:00+1
  seats F8 1A
  leg X2 GUM ROR
  """

test "a way home that's a minute over the duty limit is no repair" with scenarios {
  roster = """
    Roster

    Not saved
      P1 (ROR): crew stranded at ORD from 10:00
        fly      F1 ROR 00:00 -> ORD 10:00

    """
  expect run_day("{long_way_home} 18:00+4 20:01+4", "--accept-best")
    == CommandResult { exit_code: 1, stdout: roster }
}

test "a way home may reach the duty limit, or avoid it by the shortest rest" with scenarios {
  (departs, arrives) = each(("18:00+4", "20:00+4"), ("03:00+5", "06:00+5"))
  roster = """
    Roster
      P1 (ROR): repaired
        fly      F1 ROR 00:00 -> ORD 10:00
        deadhead F8 ORD 08:00+1 -> DEN 10:00+1, seat 1A
        deadhead X1 DEN 08:00+4 -> GUM 17:00+4, seat 1A
        deadhead X2 GUM {departs} -> ROR {arrives}, seat 1A

    """
  expect run_day("{long_way_home} {departs} {arrives}", "--accept-best")
    == CommandResult { stdout: roster }
}

test "a ride home isn't offered again with a round trip of deadheads after it" with scenarios {
  day = """
    leg F1 ORD ASE 06:00 07:00
    leg F2 ASE ORD 08:00 09:00
    leg F9 ASE ORD 10:00 11:00
    leg T1 ORD DEN 12:00 13:00
    leg T2 DEN ORD 14:00 15:00
    seats F9 1A
    seats T1 1A
    seats T2 1A
    pairing P1 ORD F1 F2
    cancel F2
    """
  result = run_day(day, "--offers 30", input: "accept P1 2\n")
  expect result.exit_code == 2 and result.stdout == ""
  expect result.stderr.contains("P1 has no repair 2")
}

test "a crew may ride home and out again, if it then flies a leg" with scenarios {
  day = """
    leg F1 ORD ASE 06:00 07:00
    leg F2 ASE ORD 08:00 09:00
    leg F3 ORD MSP 12:00 13:00
    leg F4 MSP DEN 13:30 14:30
    leg F5 DEN ORD 15:00 16:00
    leg F6 ORD MSP 11:30 12:30
    leg F7 DEN ORD 15:30 17:00
    leg F9 ASE ORD 10:00 11:00
    seats F6 1A
    seats F7 1A
    seats F9 1A
    pairing P1 ORD F1 F2 F3 F4 F5
    cancel F2 F3 F5
    """
  roster = """
    Roster
      P1 (ORD): repaired
        fly      F1 ORD 06:00 -> ASE 07:00
        deadhead F9 ASE 10:00 -> ORD 11:00, seat 1A
        deadhead F6 ORD 11:30 -> MSP 12:30, seat 1A
        fly      F4 MSP 13:30 -> DEN 14:30
        deadhead F7 DEN 15:30 -> ORD 17:00, seat 1A

    """
  result = run_day(day, input: "accept P1 2\n")
  expect result.exit_code == 0 and result.stdout == roster
}
