// Reads a day's rules, legs, seats, crews and cancellations. README.md describes the format.
import idmap { Id }
import ./clock
import ./duty { Fault, Flight, Minutes, Rules, Window }
import ./roster { Booking, Leg, Refusal, Roster }

pub data Mistake { line_number: Int?, message: Text }

// A line can name what another declares, wherever that is in the file, so the kinds of line are
// read in this order.
table Kind       | fields: Str {
  min_connection | "MINUTES"
  max_duty       | "MINUTES"
  min_rest       | "MINUTES"
  max_late       | "MINUTES"
  leg            | "NAME FROM TO DEPARTS ARRIVES"
  seats          | "LEG SEAT..."
  pairing        | "NAME BASE LEG..."
  reserve        | "NAME BASE FROM UNTIL"
  cancel         | "LEG..."
}

data Line { number: Int, kind: Kind, fields: List<Text> }

// Returns the roster as it is after the cancellations.
pub fn load(text: Str) -> Roster {
  lines = split_lines(text).sorted_by(line => Int(line.kind))
  var roster = Roster.new(Rules {
    min_connection: read_rule(lines, :min_connection),
    max_duty: read_rule(lines, :max_duty),
    min_rest: read_rule(lines, :min_rest),
    max_late: read_optional_rule(lines, :max_late),
  })

  var cancelled = Set<Id<Leg>>()
  for line in lines {
    match line.kind {
      :min_connection | :max_duty | :min_rest | :max_late => {}
      :leg => add_leg(edit roster, line)
      :seats => add_seats(edit roster, line)
      :pairing => add_pairing(edit roster, line)
      :reserve => add_reserve(edit roster, line)
      :cancel => {
        if line.fields.is_empty() { fail line.wrong_fields() }
        for name in line.fields { cancelled.add(find_leg(roster, line, name)) }
      }
    }
  }

  for leg in cancelled {
    roster.cancel(leg) catch _ { panic("each leg is cancelled once") }
  }

  roster
}

fn split_lines(text: Str) -> List<Line> {
  var lines = List<Line>()
  for index, line in text.trim_prefix("\u{feff}").lines() {
    number = index + 1
    content = line.cut('#').0
    words = content.words().list()
    first = words.first() else continue

    // Names are printed, so they mustn't be able to control the terminal.
    if words.any(word => word.char_list().any(c => c.is_unsafe_to_print())) {
      fail Mistake { line_number: number, message: "the line has a control character" }
    }

    kind = Kind.from_name(first)
      else fail Mistake { line_number: number, message: "unknown kind of line: {first}" }
    lines.push(Line { number, kind, fields: words[1..].map(word => copy word) })
  }

  lines
}

fn Line.mistake(self, message: Str) -> Mistake { Mistake { line_number: @number, message } }

fn Line.wrong_fields(self) -> Mistake { @mistake("expected {@kind.name} {@kind.fields}") }

fn read_rule(lines: [Line], kind: Kind) -> Minutes {
  read_optional_rule(lines, kind)
    else fail Mistake { line_number: none, message: "{kind.name} isn't set" }
}

fn read_optional_rule(lines: [Line], kind: Kind) -> Minutes? {
  given = lines.filter(line => line.kind == kind)
  line = try given.first()
  if given.get(1) is some(again) { fail again.mistake("{kind.name} is set twice") }

  [digits] = line.fields else fail line.wrong_fields()
  number = digits.parse_digits(10) else fail line.wrong_fields()
  Minutes.of(number) else fail line.mistake("{digits} minutes is too long")
}

fn add_leg(edit roster: Roster, line: Line) {
  [name, from, to, start, end] = line.fields else fail line.wrong_fields()
  if name.has('/') { fail line.mistake("a leg's name can't have a /") }

  departs = read_time(line, start)
  arrives = read_time(line, end)
  if arrives <= departs { fail line.mistake("{name} has to arrive after it departs") }

  _ = roster.add_leg(name, Flight { from, to, departs, arrives }) catch refusal {
    fail line.mistake("leg {name}: {refusal}")
  }
}

fn read_time(line: Line, text: Str) -> Minutes {
  clock.parse(text) else fail line.mistake("{text} isn't a time, such as 09:30 or 01:15+1")
}

fn add_seats(edit roster: Roster, line: Line) {
  [leg_name, _, ..] = line.fields else fail line.wrong_fields()
  leg = find_leg(roster, line, leg_name)
  for name in line.fields[1..] {
    _ = roster.add_seat(leg, name) catch refusal {
      fail line.mistake("seat {leg_name}/{name}: {refusal}")
    }
  }
}

fn add_pairing(edit roster: Roster, line: Line) {
  [name, base, _, ..] = line.fields else fail line.wrong_fields()
  words = line.fields[2..]
  bookings = words.map(word => read_booking(roster, line, word))
  _ = roster.add_pairing(name, base, bookings) catch refusal {
    place = if refusal is :illegal(fault) and fault.position() is some(at) {
      " at {words[at]}"
    } else {
      ""
    }

    fail line.mistake("pairing {name}: {refusal}{place}")
  }
}

fn add_reserve(edit roster: Roster, line: Line) {
  [name, base, start, end] = line.fields else fail line.wrong_fields()
  from = read_time(line, start)
  until = read_time(line, end)
  if until <= from {
    fail line.mistake("reserve {name}: UNTIL has to be after FROM")
  }

  _ = roster.add_reserve(name, base, Window { from, until }) catch refusal {
    fail line.mistake("reserve {name}: {refusal}")
  }
}

// Reads LEG, which the crew flies, or LEG/SEAT, which is a planned deadhead.
fn read_booking(roster: Roster, line: Line, word: Str) -> Booking {
  (leg_name, seat_name) = word.cut('/')
  leg = find_leg(roster, line, leg_name)
  name = seat_name else return :fly(leg)
  :ride(roster.find_seat(leg, name) else fail line.mistake("there's no seat {word}"))
}

fn find_leg(roster: Roster, line: Line, name: Text) -> Id<Leg> {
  roster.legs.find(name) else fail line.mistake("there's no leg {name}")
}
