const rules = Rules { min_connection: 30, max_duty: 300, min_rest: 600 }

// A trip from ORD to DEN, which lands at minute 100, and then this flight.
fn fault_of_return(from: Str, to: Str, departs: Minutes, arrives: Minutes) -> Fault? {
  out = Flight { from: "ORD", to: "DEN", departs: 0, arrives: 100 }
  rules.find_fault("ORD", [out, Flight { from, to, departs, arrives }])
}

test "a trip starts and ends at its base" {
  expect fault_of_return("DEN", "ORD", 150, 250) is none
  expect fault_of_return("DEN", "SFO", 150, 250) == :ends_away
  expect rules.find_fault("ORD", []) == :no_flights
  expect rules.find_fault("ORD", [Flight { from: "DEN", to: "ORD", departs: 0, arrives: 9 }])
    == :starts_away
}

test "a connection needs the same airport and the minimum time" {
  expect fault_of_return("SFO", "ORD", 150, 250) == :wrong_airport(1)
  expect fault_of_return("DEN", "ORD", 130, 250) is none
  expect fault_of_return("DEN", "ORD", each(129, 100, 0), 250) == :short_connection(1)
}

test "a duty period may reach its limit, and only a full rest starts another" {
  expect fault_of_return("DEN", "ORD", 200, 300) is none
  expect fault_of_return("DEN", "ORD", 200, 301) == :duty_too_long(1)
  expect fault_of_return("DEN", "ORD", 699, 800) == :duty_too_long(1)
  expect fault_of_return("DEN", "ORD", 700, 1000) is none
  expect fault_of_return("DEN", "ORD", 700, 1001) == :duty_too_long(1)
}

test "duty periods are split at rests" {
  flights = [(0, 100), (699, 750), (1350, 1400)].map(((departs, arrives)) => Flight {
    from: "ORD",
    to: "ORD",
    departs,
    arrives,
  })

  expect rules.duty_periods(flights)
    == [Period { start: 0, end: 750 }, Period { start: 1350, end: 1400 }]
}
