// The command: it loads a day, repairs its pairings and prints the roster.
import cli
import io
import system
import ./day_file
import ./desk
import ./report
import ./roster { Roster }

// Repairs the pairings that a day's cancellations have broken, and prints the roster.
data Options { day: cli.File }

Options is cli.Cli { day as "DAY" }

// Holds the message for the user.
data BadInput { message: Text }

fn load_day(file: cli.File) -> Roster {
  text = io.read_text(file.path()) catch e { fail BadInput { message: e.unquoted() } }
  day_file.load(text) catch e {
    place = if e.line_number is some(number) { "line {number}: " } else { "" }
    fail BadInput { message: "{place}{e.message}" }
  }
}

fn repair(options: Options) -> Roster {
  var roster = load_day(options.day)
  desk.accept_best(edit roster, (_, _) => true) catch _ {
    panic("the seats don't change, so a repair that was just found applies")
  }

  roster
}

fn main() -> u8 {
  options = cli.read<Options>("repair") catch e { return cli.report(e) }
  roster = repair(options) catch e {
    return io.report(2, "repair: {system.unquoted_line(e.message)}")
  }

  io.write_stdout(report.roster_text(roster)) catch e {
    return io.report(3, "repair: the output is incomplete: {e}")
  }

  if roster.broken_pairings().is_empty() { 0 } else { 1 }
}
