// Draws small random days, on which the library is compared with the model.
import random { Rng }
import ./day_file
import ./duty { Flight, Rules, Window }
import ./roster { Booking, Leg, Roster, Seat }

// The seat lookup for these days.
pub fn is_on_sale(_leg: Leg, seat: Seat) -> Bool { seat.name != "sold" }

const all_airports: List<Text> = ["ORD", "DEN", "SFO", "MSP", "ASE"]

type Lateness = Int where 0 <= it <= 30

// The kind of day to draw. The fewer its airports, the more ways there are between two of them.
pub data Shape {
  min_connection: Int where 0 <= it <= 3,
  max_duty: Int where 4 <= it <= 40,
  min_rest: Int where 0 <= it <= 40,
  max_late: Lateness? = none,
  airports: Int where 2 <= it <= 5,
  round_trips: Int where 0 <= it <= 4,  // how many legs land where they took off
}

// Returns a day of a few pairings, each of which is a random walk that came back to its base.
pub fn random_day(edit rng: Rng, shape: Shape) -> Roster {
  Shape { min_connection, max_duty, min_rest, max_late, .. } = shape
  var roster = Roster.new(Rules { min_connection, max_duty, min_rest, max_late })
  airports = all_airports[..shape.airports]

  for number in 0..36 {
    route = rng.sample(airports, 2)
    departs = rng.below(30)
    to = if number < shape.round_trips { route[0] } else { route[1] }
    flight = Flight { from: route[0], to, departs, arrives: departs + rng.between(1, 3) }
    leg = roster.add_leg("F{number}", flight)
    for seat in ["sold", "1A", "1B"][..rng.below(4)] { _ = roster.add_seat(leg, seat) }
  }

  for number in 0..20 {
    base = airports[rng.below(2)]
    var bookings = List<Booking>(), airport = base, time = 0
    for _ in 0..rng.between(2, 5) {
      next = roster.legs.by_id.ids().filter(leg => {
        flight = roster.legs.at(leg).flight
        flight.from == airport and time <= flight.departs <= time + 12
      })

      leg = rng.choice(next) else break
      seat = if rng.chance(0.25) { rng.choice(roster.cabins.members_of(leg)) } else { none }
      bookings.push(if seat is some(id) { :ride(id) } else { :fly(leg) })
      airport = roster.legs.at(leg).flight.to
      time = roster.legs.at(leg).flight.arrives + roster.rules.min_connection
    }

    _ = roster.add_pairing("P{number}", base, bookings) catch _ { continue }
  }

  roster
}

// Returns a day with three reserves, on which many pairings have lost their first leg.
pub fn stormy_day(edit rng: Rng, shape: Shape) -> Roster {
  var roster = random_day(edit rng, shape)
  for id in roster.pairings.by_id.ids() {
    if rng.chance(0.6) and roster.pairings.at(id).segments.first() is some(first) {
      roster.cancel(first.leg)
    }
  }

  for number in 0..3 {
    from = rng.below(8)
    window = Window { from, until: from + rng.between(12, 32) }
    _ = roster.add_reserve("R{number}", if rng.chance(0.5) { "ORD" } else { "DEN" }, window)
  }

  roster
}

// Returns a day on which A is stranded at DEN, and can get home by way of every other airport. The
// other flights are random. Some have many twins, which compete with that route in the search.
pub fn crowded_day(edit rng: Rng) -> Roster {
  stop = all_airports[rng.between(2, 4)]
  var roster = day_file.load("""
    min_connection 0
    max_duty 30
    min_rest {rng.between(2, 30)}
    leg a1 ORD DEN 00:00 00:01
    leg a2 DEN ORD 00:01 00:02
    leg b1 ORD DEN 00:00 00:01
    leg b2 DEN {stop} 00:01 00:02
    leg b3 {stop} ORD 00:02 00:03
    pairing A ORD a1 a2
    pairing B ORD b1 b2 b3
    cancel a2 b1 b3
    """)

  stops = all_airports[1..2] + rng.sample(all_airports[2..], 3) + all_airports[..1]
  var seated = List<Flight>()
  for at in 0..4 {
    seated.push(Flight {
      from: stops[at],
      to: stops[at + 1],
      departs: 4 + 2 * at,
      arrives: 5 + 2 * at,
    })
  }

  for _ in 0..4 {
    ends = rng.sample(all_airports[1..], 2)
    departs = rng.between(1, 8)
    flight = Flight { from: ends[0], to: ends[1], departs, arrives: departs + 1 }
    seated.grow_by(if rng.chance(0.4) { 6 } else { 1 }, flight)
  }

  for number, flight in seated {
    _ = roster.add_seat(roster.add_leg("F{number}", flight), "1A")
  }

  roster
}
