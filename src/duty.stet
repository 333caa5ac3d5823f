// What makes a trip legal: its base, its connections and its duty periods.

// A length of time, or a time counted from midnight at the start of the day, in one time zone.
pub type Minutes = Int where 0 <= it <= 0xffff_ffff

pub data Rules {
  min_connection: Minutes,
  max_duty: Minutes,
  min_rest: Minutes,          // A gap this long ends a duty period.
  max_late: Minutes? = none,  // how much later than planned a repair may bring its crew home
}

pub data Flight { from: Text, to: Text, departs: Minutes, arrives: Minutes } where departs < arrives

// The time for which a reserve is on call.
pub data Window { from: Minutes, until: Minutes } where from < until

// Why a trip isn't legal. A number is the position of the flight at fault.
pub type Fault =
  | no_flights
  | starts_away
  | wrong_airport(Size)
  | short_connection(Size)
  | duty_too_long(Size)
  | ends_away

pub Fault is Shown {
  fn text(self) -> Text {
    match self {
      :no_flights => "it has no flights"
      :starts_away => "it doesn't start at its base"
      :wrong_airport(_) => "the crew is at another airport"
      :short_connection(_) => "the connection is too short"
      :duty_too_long(_) => "the duty period exceeds its limit"
      :ends_away => "it doesn't end at its base"
    }
  }
}

pub fn Fault.position(self) -> Size? {
  match self {
    :wrong_airport(at) | :short_connection(at) | :duty_too_long(at) => at
    :no_flights | :starts_away | :ends_away => none
  }
}

pub spec fn is_legal(rules: Rules, base: Text, flights: [Flight]) -> Bool {
  flights.size > 0 and flights[flights.size - 1].to == base and is_flyable(rules, base, flights)
}

// True if a crew can set out from its base and take these flights in turn, wherever they leave it.
pub spec fn is_flyable(rules: Rules, base: Text, flights: [Flight]) -> Bool {
  (flights.size == 0 or flights[0].from == base)
    and is_connected(rules, flights)
    and is_within_duty(rules, flights)
}

// True if there's no limit on lateness, or the last flight arrives within it.
pub spec fn is_home_in_time(rules: Rules, planned_arrival: Minutes, flights: [Flight]) -> Bool {
  if rules.max_late is some(limit) and flights.last() is some(last) {
    last.arrives <= planned_arrival + limit
  }
}

pub spec fn is_within_window(window: Window, flights: [Flight]) -> Bool {
  every flight in flights {
    window.from <= flight.departs and flight.arrives <= window.until
  }
}

pub proof fn start_is_flyable(rules: Rules, base: Text, flights: [Flight], start: [Flight]) {
  require is_flyable(rules, base, flights) and start.is_prefix_of(flights)
  claim is_flyable(rules, base, start)
}

internal proof fn departs_in_order(rules: Rules, flights: [Flight]) {
  require is_connected(rules, flights)
  claim every later in 0..flights.size {
    every earlier in 0..later { flights[earlier].departs < flights[later].departs }
  }

  if flights.size > 1 { departs_in_order(rules, flights[..flights.size - 1]) }
}

pub spec fn is_connected(rules: Rules, flights: [Flight]) -> Bool {
  every at in 1..flights.size {
    flights[at].from == flights[at - 1].to
      and flights[at].departs >= flights[at - 1].arrives + rules.min_connection
  }
}

// True if no run of flights without a rest takes longer than the limit.
pub spec fn is_within_duty(rules: Rules, flights: [Flight]) -> Bool {
  every last in 0..flights.size { is_within_duty_at(rules, flights, last) }
}

spec fn is_within_duty_at(rules: Rules, flights: [Flight], last: Int) -> Bool {
  every first in 0..flights.size {
    if first <= last < flights.size and has_no_rest(rules, flights, first, last) {
      flights[last].arrives - flights[first].departs <= rules.max_duty
    }
  }
}

spec fn has_no_rest(rules: Rules, flights: [Flight], first: Int, last: Int) -> Bool {
  every at in 1..flights.size {
    if first < at <= last {
      flights[at].departs - flights[at - 1].arrives < rules.min_rest
    }
  }
}

pub fn Rules.can_connect(self, arrives: Minutes, departs: Minutes) -> Bool {
  departs - arrives >= @min_connection
}

pub fn Rules.is_rest(self, arrives: Minutes, departs: Minutes) -> Bool {
  departs - arrives >= @min_rest
}

pub fn Rules.is_too_late(self, planned_arrival: Minutes, arrives: Minutes) -> Bool {
  @max_late is some(limit) and arrives - planned_arrival > limit
}

pub fn Window.covers(self, flight: Flight) -> Bool {
  @from <= flight.departs and flight.arrives <= @until
}

// Returns the first thing that's wrong with a trip, or none if it's legal.
pub fn Rules.find_fault(self, base: Text, flights: [Flight]) -> Fault? {
  claim (result is none) == is_legal(self, base, flights)

  if flights.is_empty() { return :no_flights }
  if flights[0].from != base { return :starts_away }

  var duty_first = 0
  for at, flight in flights {
    invariant 0 <= duty_first <= max(at - 1, 0)
    invariant duty_first == 0
      or @is_rest(flights[duty_first - 1].arrives, flights[duty_first].departs)
    invariant has_no_rest(self, flights, duty_first, at - 1)
    invariant every earlier in duty_first..at {
      flights[duty_first].departs <= flights[earlier].departs
    }

    invariant every last in 0..at { is_within_duty_at(self, flights, last) }

    if at > 0 {
      before = flights[at - 1]
      if flight.from != before.to { return :wrong_airport(at) }
      if not @can_connect(before.arrives, flight.departs) { return :short_connection(at) }
      if @is_rest(before.arrives, flight.departs) { duty_first = at }
    }

    if flight.arrives - flights[duty_first].departs > @max_duty { return :duty_too_long(at) }
  }

  if flights[flights.size - 1].to != base { return :ends_away }
  none
}

pub data Period { start: Minutes, end: Minutes }

// Returns the duty periods of flights that are in order of time.
pub fn Rules.duty_periods(self, flights: [Flight]) -> List<Period> {
  var periods = List<Period>()
  for flight in flights {
    if edit periods.last() is some(period) and not @is_rest(period.end, flight.departs) {
      period.end = flight.arrives
    } else {
      periods.push(Period { start: flight.departs, end: flight.arrives })
    }
  }

  periods
}
