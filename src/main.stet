// The command: it loads a day, repairs its pairings and prints the roster.
import cli
import io
import system
import ./day_file
import ./desk
import ./report
import ./review { Review }
import ./roster { Roster }

// Offers repairs for the pairings that a day's cancellations have broken and trips for its
// reserves, reads your decisions from standard input, and prints the roster.
data Options {
  day: cli.File,
  accept_best: Bool,       // accept each pairing's best repair, then each reserve's best trip
  offers: OfferCount = 3,  // how many repairs or trips to offer for a crew at a time
}

type OfferCount = Int where 1 <= it <= 0xffff_ffff

Options is cli.Cli { day as "DAY" }

// Holds the message for the user.
data BadInput { message: Text }

fn load_day(file: cli.File) -> Roster {
  text = io.read_text(file.path()) catch e { fail BadInput { message: e.unquoted() } }
  day_file.load(text) catch e {
    place = if e.line_number is some(number) { "line {number}: " } else { "" }
    fail BadInput { message: "{place}{e.message}" }
  }
}

fn repair(options: Options) -> Roster {
  var roster = load_day(options.day)
  if not options.accept_best { return ask_scheduler(roster, options.offers) }

  desk.accept_best(edit roster, (_, _) => true) catch _ {
    panic("the seats don't change, so a repair that was just found applies")
  }

  desk.call_out_best(edit roster, (_, _) => true) catch _ {
    panic("the seats don't change, so a trip that was just found applies")
  }

  roster
}

// The dialogue goes to standard error, so that standard output has only the roster.
fn ask_scheduler(take roster: Roster, count: OfferCount) -> Roster {
  if roster.broken_pairings().is_empty() and roster.reserves_on_call().is_empty() { return roster }

  var session = Review.new(roster, count)
  say("{session.all_offers()}Type {session.usage()}.\n")

  var input = io.stdin(), line_number = 0
  while not session.is_done {
    next = input.read_line() catch e { fail BadInput { message: e.unquoted() } }
    line = next else break
    line_number += 1
    reply = session.decide(line.utf8_lossy()) catch e {
      // A person can type the line again. A script would go on to accept what it meant to reject.
      if not Terminal.is_terminal(:input) {
        fail BadInput { message: "decision {line_number}: {e.message}" }
      }

      "{e.message}\n"
    }

    say(reply)
  }

  session.desk.roster
}

fn say(lines: Str) {
  if not lines.is_empty() { io.print_error(lines.trim_suffix("\n")) }
}

fn main() -> u8 {
  options = cli.read<Options>("repair") catch e { return cli.report(e) }
  roster = repair(options) catch e {
    return io.report(2, "repair: {system.unquoted_line(e.message)}")
  }

  io.write_stdout(report.roster_text(roster)) catch e {
    return io.report(3, "repair: the output is incomplete: {e}")
  }

  if roster.broken_pairings().is_empty() { 0 } else { 1 }
}
