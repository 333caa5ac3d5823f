const day = """
  min_connection 30
  max_duty 600
  min_rest 600
  leg out ORD DEN 06:00 08:00
  leg back DEN ORD 09:00 11:00
  seats back 1A
  """

// Returns what's wrong with the day once these lines are added, the first of which is line 7.
fn mistake_with(lines: Str) -> Text {
  _ = load("{day}\n{lines}") catch e { return "{e.line_number else 0}: {e.message}" }
  "none"
}

test "lines can come in any order, among comments, and a leg can be cancelled twice" {
  roster = load("\u{feff}cancel back back\r\n\n# today\npairing A ORD out back/1A # planned\n{day}")
  [pairing] = roster.pairings.by_id.values else panic("there's one pairing")
  expect pairing.status == :broken and pairing.segments.size == 1
  expect roster.rules == Rules { min_connection: 30, max_duty: 600, min_rest: 600 }
}

test "each rule has to be set once" {
  expect load("") fails Mistake { line_number: none, message: "min_connection isn't set" }
  expect mistake_with("max_duty 60") == "7: max_duty is set twice"
  expect load("min_connection -5") fails Mistake { message: "expected min_connection MINUTES", .. }
  expect load("min_connection 5000000000") fails Mistake {
    message: "5000000000 minutes is too long",
    ..,
  }
}

test "max_late may be set once, and is read as the other rules are" {
  expect load(day).rules.max_late is none
  expect load("{day}\nmax_late 0").rules.max_late == 0
  expect mistake_with("max_late 60\nmax_late 60") == "8: max_late is set twice"
  expect mistake_with(each("max_late", "max_late -5", "max_late 1:30", "max_late 1 2"))
    == "7: expected max_late MINUTES"
  expect mistake_with("max_late 5000000000") == "7: 5000000000 minutes is too long"
}

test "a malformed line is reported with its number" {
  expect mistake_with("\nflight x") == "8: unknown kind of line: flight"
  expect mistake_with("leg x ORD DEN 06:00") == "7: expected leg NAME FROM TO DEPARTS ARRIVES"
  expect mistake_with("leg x ORD DEN 6 7") == "7: 6 isn't a time, such as 09:30 or 01:15+1"
  expect mistake_with("leg x ORD DEN 06:00 06:00") == "7: x has to arrive after it departs"
  expect mistake_with("leg x/y ORD DEN 06:00 07:00") == "7: a leg's name can't have a /"
  expect mistake_with("seats out \u{1b}[2J") == "7: the line has a control character"
  expect mistake_with("seats out") == "7: expected seats LEG SEAT..."
  expect mistake_with("pairing A ORD") == "7: expected pairing NAME BASE LEG..."
  expect mistake_with("cancel") == "7: expected cancel LEG..."
}

test "a name has to be declared, and just once" {
  expect mistake_with(each("cancel x", "seats x 1A", "pairing A ORD x")) == "7: there's no leg x"
  expect mistake_with("pairing A ORD out back/9Z") == "7: there's no seat back/9Z"
  expect mistake_with("leg out A B 06:00 07:00") == "7: leg out: that name is already in use"
  expect mistake_with("seats back 1A") == "7: seat back/1A: that name is already in use"
}

test "a pairing that breaks a rule as it was planned is refused" {
  expect mistake_with("pairing A ORD out") == "7: pairing A: it doesn't end at its base"
  expect mistake_with("pairing A ORD out back\npairing B ORD out back/1A")
    == "8: pairing B: out already has a crew"
  expect mistake_with("pairing A ORD out soon\nleg soon DEN ORD 08:29 10:00")
    == "7: pairing A: the connection is too short at soon"
}

test "a reserve needs a window, and a name that no other crew has" {
  [reserve] = load("reserve R ORD 13:00 22:00+1\n{day}").pairings.by_id.values
    else panic("there's one reserve")
  expect reserve.status == :on_call and reserve.window == Window { from: 780, until: 2760 }

  expect mistake_with(each("reserve R ORD 13:00", "reserve R ORD 13:00 14:00 15:00"))
    == "7: expected reserve NAME BASE FROM UNTIL"
  expect mistake_with("reserve R ORD 13:00 24:00")
    == "7: 24:00 isn't a time, such as 09:30 or 01:15+1"
  expect mistake_with("reserve R ORD 13:00 {each("13:00", "06:00")}")
    == "7: reserve R: UNTIL has to be after FROM"
  expect mistake_with("reserve R ORD 13:00 14:00\nreserve R DEN 15:00 16:00")
    == "8: reserve R: that name is already in use"
  expect mistake_with("reserve A ORD 13:00 14:00\npairing A ORD out back")
    == "7: reserve A: that name is already in use"
}

test "a damaged file is loaded or refused, and never panics" (position: u16, new_byte: u8?) {
  var input = copy "{day}\npairing A ORD out back/1A\nreserve R ORD 05:00 12:00\ncancel out".bytes
  index = Int(position) % input.size
  if new_byte is some(byte) { input[index] = byte } else { input.truncate(index) }
  _ = load(input.utf8_lossy()) catch Mistake(_) { return }
}
