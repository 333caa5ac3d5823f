// These tests run the real main on a simulated machine. This file has its options, exit codes and
// dialogue, and what the command_*.tests files share.
import server/scenarios { CommandResult, becomes_true, run_command, start_command, write_file }

const storm: [u8] = embed "../examples/storm.txt"

const one_stranded = """
  min_connection 30
  max_duty 600
  min_rest 600
  leg out ORD DEN 06:00 08:00
  leg back DEN ORD 09:00 11:00
  leg home DEN ORD 10:00 12:00
  seats home 1A
  pairing A ORD out back
  cancel back
  """

fn with_tool(scene: fn()) {
  scenarios.run(
    main,
    autostart: false,
    files: [("storm", storm.utf8_lossy()), ("day", one_stranded), ("bad", "\nfly away")],
    scene,
  )
}

// Runs the command on a day with 30-minute connections, 12-hour duty periods and 10-hour rests.
pub fn run_day(lines: Str, options: Str = "", input: Str = "") -> CommandResult {
  var result = CommandResult {}
  with_tool(() => {
    write_file("day.txt", "min_connection 30\nmax_duty 720\nmin_rest 600\n{lines}")
    result = run_command("day.txt {options}", input: input)
  })

  result
}

// Most days begin as one of these two. In both, P1 is stranded at DEN from 08:30.
// Here it was to go on by SFO, so F3 has no crew.
pub const lost_middle_leg = """
  leg F1 ORD DEN 06:00 08:30
  leg F2 DEN SFO 09:15 11:45
  leg F3 SFO ORD 12:45 17:00
  pairing P1 ORD F1 F2 F3
  cancel F2
  """

// Here it was to fly straight home, and be there at 12:00.
pub const lost_last_leg = """
  leg F1 ORD DEN 06:00 08:30
  leg F2 DEN ORD 09:30 12:00
  pairing P1 ORD F1 F2
  cancel F2
  """

// P1 and R1 can both get to F3.
pub const contested_leg = """
  {lost_middle_leg}
  leg F90 DEN SFO 09:30 12:00
  leg F91 ORD SFO 08:00 12:15
  leg F92 ORD SFO 07:00 11:15
  seats F3 1A
  seats F90 12A
  seats F91 3C
  seats F92 7D
  reserve R1 ORD 06:00 18:00
  """

const sent_home = """
  Roster
    A (ORD): repaired
      fly      out ORD 06:00 -> DEN 08:00
      deadhead home DEN 10:00 -> ORD 12:00, seat 1A

  """

test "the exit code is 0 if every pairing is saved" with scenarios {
  with_tool(() => {
    expect run_command("day --accept-best") == CommandResult { stdout: sent_home }
  })
}

test "the example storm has a rejoin, a merge, a deadhead home and a loss" with scenarios {
  roster = """
    Roster
      P1 (ORD): repaired
        fly      F10 ORD 06:00 -> DEN 08:30
        deadhead F91 DEN 09:30 -> SFO 12:00, seat 3C
        fly      F12 SFO 12:45 -> ORD 17:00
      P2 (ORD): repaired
        fly      F20 ORD 07:00 -> MSP 08:30
        fly      F32 MSP 13:00 -> ORD 14:30
      P3 (ORD): repaired
        fly      F30 ORD 06:30 -> DFW 09:00
        deadhead F92 DFW 13:00 -> ORD 15:30, seat 7D

    Not saved
      P4 (DEN): crew stranded at ASE from 09:00
        fly      F40 DEN 08:00 -> ASE 09:00

    Legs with no crew
      F22 ATL 13:00 -> ORD 15:00

    """
  with_tool(() => {
    expect run_command("storm --accept-best") == CommandResult { exit_code: 1, stdout: roster }
  })
}

test "a day that can't be loaded exits with 2" with scenarios {
  with_tool(() => {
    expect run_command("x")
      == CommandResult { exit_code: 2, stderr: "repair: x: no such file or folder\n" }
    expect run_command("bad")
      == CommandResult { exit_code: 2, stderr: "repair: line 2: unknown kind of line: fly\n" }
  })
}

test "output that's lost exits with 3" with scenarios {
  with_tool(() => {
    process = start_command("day --accept-best")
    process.close_output()
    expect process.wait_for_exit(1m) == 3
  })
}

const first_offers = """
  A (ORD): crew stranded at DEN from 08:00
    1. +60 min duty, 1 deadhead
       deadhead home DEN 10:00 -> ORD 12:00
  Type accept PAIRING [N], reject PAIRING [N], retry PAIRING [without LEG...], undo NAME or done.

  """

test "a pairing is repaired only if the scheduler accepts" with scenarios {
  with_tool(() => {
    expect run_command("day", input: "accept A\n")
      == CommandResult { stdout: sent_home, stderr: first_offers + "A is repaired.\n" }

    for input in ["", "reject A\n", "done\naccept A\n"] {
      result = run_command("day", input: input)
      expect result.exit_code == 1 and result.stdout.contains("Not saved\n  A (ORD)")
    }
  })
}

test "a mistake stops a script, and a person can try again" with scenarios {
  with_tool(() => {
    expect run_command("day", input: "reject B\naccept A\n") == CommandResult {
      exit_code: 2,
      stderr: first_offers + "repair: decision 1: there's no pairing B\n",
    }

    process = start_command("day", has_terminal: true)
    process.type_text("accept B\n")
    expect becomes_true(1s, () => process.terminal_output().contains("there's no pairing B"))
    process.type_text("accept A\ndone\n")
    expect process.wait_for_exit(1m) == 0
  })
}

test "three repairs are offered, or as many as --offers says" with scenarios {
  with_tool(() => {
    var day = copy one_stranded
    for minute in 1..=4 {
      day.add("\nleg later{minute} DEN ORD 10:00 12:0{minute}\nseats later{minute} 1A")
    }

    write_file("many", day)
    for (command, count) in [("many", 3), ("many --offers 1", 1), ("many --offers 4", 4)] {
      expect run_command(command).stderr.count("min duty") == count
    }
  })
}

test "a rejection keeps the last `without`, and nothing is read after `done`" with scenarios {
  day = """
    {lost_last_leg}
    leg F3 ORD DEN 06:00 08:30
    leg F4 DEN ORD 09:30 12:00
    leg F5 ORD DEN 06:00 08:30
    leg F6 DEN ORD 09:30 12:00
    leg F7 DEN ORD 10:00 12:30
    leg F8 DEN ORD 11:00 13:30
    leg F9 DEN ORD 12:00 14:30
    seats F7 7A 7B
    seats F8 8A
    seats F9 9A
    pairing P2 ORD F3 F4
    pairing P3 ORD F5 F6
    cancel F4 F6
    """
  roster = """
    Roster
      P1 (ORD): repaired
        fly      F1 ORD 06:00 -> DEN 08:30
        deadhead F9 DEN 12:00 -> ORD 14:30, seat 9A
      P2 (ORD): repaired
        fly      F3 ORD 06:00 -> DEN 08:30
        deadhead F8 DEN 11:00 -> ORD 13:30, seat 8A

    Not saved
      P3 (ORD): crew stranded at DEN from 08:30
        fly      F5 ORD 06:00 -> DEN 08:30

    """
  result = run_day(
    day,
    "--offers 1",
    input: "retry P1 without F8\nreject P1\naccept P1\nreject P2\naccept P2\ndone\naccept P3\n",
  )
  expect result.exit_code == 1 and result.stdout == roster
}

test "a day with nothing broken has no dialogue, whatever the order of its lines" with scenarios {
  day = """
    # A quiet day.
    cancel F7 F7
    pairing P1 ORD F1 F2/12B  # P1 rides home.
    seats F2 12A 12B

    leg F2 DEN ORD 23:00 01:15+1
    leg F7 DEN ORD 10:00 12:30
    leg F1 ORD DEN 06:00 08:30
    min_connection 30
    max_duty 720
    min_rest 600
    """
  roster = """
    Roster
      P1 (ORD): as planned
        fly      F1 ORD 06:00 -> DEN 08:30
        deadhead F2 DEN 23:00 -> ORD 01:15+1, seat 12B

    """
  with_tool(() => {
    write_file("quiet", day)
    expect run_command("quiet", input: "accept P1\n") == CommandResult { stdout: roster }
  })
}

test "a day with a pairing that's illegal as planned is refused whole" with scenarios {
  day = """
    leg F1 ORD DEN 06:00 08:30
    leg F2 DEN ORD 08:59 11:30
    pairing P1 ORD F1 F2
    """
  stderr = "repair: line 6: pairing P1: the connection is too short at F2\n"
  expect run_day(day) == CommandResult { exit_code: 2, stderr }
}
