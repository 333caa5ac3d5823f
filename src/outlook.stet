// The best ways home for a broken pairing's crew, from each leg that it can use.
//
// One pass through the legs, latest first, works them out. A way that ranks well may need more of
// the duty period than the crew has left, so each leg keeps all that no other is as good as.
//
// A crew can wait instead of riding round a circle, and that ranks higher. So a best way has no
// circle in it, but it may close one that the crew has begun. For that, a further pass makes a view
// that avoids the airport.
import idmap { Id }
import ./duty { Minutes, Rules }
import ./repairs { Step }
import ./roster { Leg, Pairing, Roster, Seat }
import ./routes { shortest_rest, usable_steps }

// What some steps cost. Lower is better, field by field.
pub data Cost {
  added_duty: Int = 0,
  deadheads: Int = 0,
  own_legs_credit: Int = 0,  // -1 for each of the pairing's own stranded legs that's flown
}

pub Cost is Ordered

pub fn Cost.plus(self, other: Cost) -> Cost {
  Cost {
    added_duty: @added_duty + other.added_duty,
    deadheads: @deadheads + other.deadheads,
    own_legs_credit: @own_legs_credit + other.own_legs_credit,
  }
}

// Returns the cost of being on duty for this time. What the pairing had planned is free.
pub fn duty_cost(pairing: Pairing, start: Minutes, end: Minutes) -> Cost {
  planned =
    pairing.planned_duty.sum(period => max(min(end, period.end) - max(start, period.start), 0))
  Cost { added_duty: end - start - planned }
}

// What a way home is ranked by. Lower is better, field by field.
pub data Rank { cost: Cost, home_at: Minutes }

pub Rank is Ordered

pub fn Rank.plus(self, cost: Cost) -> Rank { Rank { cost: @cost.plus(cost), home_at: @home_at } }

fn Rank.minus_duty(self, minutes: Int) -> Rank { @plus(Cost { added_duty: -minutes }) }

// A leg that the crew can use. Airports are known by number here.
pub data UsableLeg {
  step: Step,
  from: Size,
  to: Size,
  departs: Minutes,
  arrives: Minutes,
  cost: Cost,       // of the flight alone
  full_wait: Cost,  // of being on duty from minute 0 until it departs
}

// A way home that begins with some leg, and keeps the duty limit if the crew is rested before it.
pub data Way {
  leg: Size,
  next: Size?,        // the way that the crew then takes, unless it's home
  onward: Rank,       // of all that follows the leg
  duty_end: Minutes,  // when the duty period that has the leg ends
}

// A leg's part of `Outlook.ways`. Each way in it ends its duty period later than the one before,
// and ranks better.
data Span { start: Size = 0, end: Size = 0 }

// Each leg's ways for a crew that mustn't ride to some airports, until it has flown a leg.
data View { avoided: List<Size>, spans: List<Span> }

// The view that avoids no airport.
pub const full_view = 0

pub type Outlook {
  rules: Rules,
  pub readonly base: Size,
  pub readonly start: Size,            // the airport where the crew is at the break
  pub readonly legs: List<UsableLeg>,  // in order of departure
  departures: List<List<Size>>,        // the positions of each airport's legs, in the same order
  by_arrival: List<Size>,
  ways: List<Way> = [],
  views: List<View> = [],
}

pub fn Outlook.new(
  roster: Roster,
  id: Id<Pairing>,
  earliest: Int,
  is_available: readonly fn(Leg, Seat) -> Bool,
) -> Outlook {
  pairing = roster.pairings.at(id)
  var airports = Map<Text, Size>()
  base = airports.get_or_insert(pairing.base, airports.size)
  start = airports.get_or_insert(pairing.location(), airports.size)
  legs = usable_steps(roster, pairing, earliest, is_available).map(step => {
    flight = roster.legs.at(step.leg).flight
    UsableLeg {
      step,
      from: airports.get_or_insert(flight.from, airports.size),
      to: airports.get_or_insert(flight.to, airports.size),
      departs: flight.departs,
      arrives: flight.arrives,
      cost: Cost {
        ..duty_cost(pairing, flight.departs, flight.arrives),
        deadheads: Int(step.is_deadhead),
        own_legs_credit: -Int(roster.is_own_leg(id, step.leg)),
      },
      full_wait: duty_cost(pairing, 0, flight.departs),
    }
  })

  var departures = List.filled(airports.size, List<Size>())
  for at, leg in legs { departures[leg.from].push(at) }
  var by_arrival: List<Size> = List.filled_by(legs.size, at => at)
  by_arrival.sort_by_int(at => legs[at].arrives)

  var outlook = Outlook { rules: roster.rules, base, start, legs, departures, by_arrival }
  outlook.add_view([])
  outlook
}

// Returns the positions of the legs that leave an airport, in order of departure.
pub fn Outlook.departures_from(self, airport: Size) -> [Size] { @departures[airport] }

// Returns a leg's best way home for a crew whose duty period began at this time, if it has one.
pub fn Outlook.best_way(self, view: Size, leg: Size, duty_start: Minutes) -> Way? {
  Span { start, end } = @views[view].spans[leg]
  @ways[start..end].last_where(way => way.duty_end - duty_start <= @rules.max_duty)
}

// Returns the first of these airports that a way rides to before it flies a leg.
pub fn Outlook.first_ride_to(self, airports: [Size], way: Way) -> Size? {
  var rest = way
  while @legs[rest.leg].step.is_deadhead {
    if airports.has(@legs[rest.leg].to) { return @legs[rest.leg].to }
    rest = @ways[try rest.next]
  }

  none
}

// Returns the view that avoids one more airport than this one does.
pub fn Outlook.avoiding(edit self, view: Size, airport: Size) -> Size {
  avoided = (@views[view].avoided + [airport]).sorted()
  if @views.find_where(other => other.avoided == avoided) is some(known) { return known }
  @add_view(avoided)
  @views.size - 1
}

// Works out every leg's ways for a crew that mustn't ride to these airports.
fn Outlook.add_view(edit self, take avoided: List<Size>) {
  var spans = List.filled(@legs.size, Span {})
  var airports = List.filled(@departures.size, Airport {})
  rest = shortest_rest(@rules)
  is_full_view = avoided.is_empty()

  // These are the first legs that a crew could take after the leg in hand, and after a rest too.
  var connecting = @legs.size, rested = @legs.size
  for position in reverse 0..@legs.size {
    at = @by_arrival[position]
    leg = @legs[at]
    while connecting > 0 and @legs[connecting - 1].departs >= leg.arrives + @rules.min_connection {
      connecting -= 1
      later = @legs[connecting]
      for way in spans[connecting].start..spans[connecting].end {
        airports[later.from].add_on_duty(@choice(way, later.full_wait))
      }
    }

    while rested > 0 and @legs[rested - 1].departs >= leg.arrives + rest {
      rested -= 1
      Span { start, end } = spans[rested]
      if start < end {
        airports[@legs[rested].from].add_rested(@choice(end - 1, Cost {}))
      }
    }

    if not is_full_view {
      // A crew that has flown a leg may ride anywhere again, so the full view has its ways already.
      if not leg.step.is_deadhead {
        spans[at] = @views[full_view].spans[at]
        continue
      }

      // A ride to an avoided airport would close a circle, so its span stays empty.
      if avoided.has(leg.to) { continue }
    }

    spans[at] = @add_ways(at, airports[leg.to])
  }

  @views.push(View { avoided, spans })
}

fn Outlook.choice(self, way: Size, wait: Cost) -> Choice {
  Way { leg, onward, duty_end, .. } = @ways[way]
  Choice { way, rank: onward.plus(@legs[leg].cost).plus(wait), duty_end }
}

// Works out a leg's ways home, from the choices that a crew has where it lands.
fn Outlook.add_ways(edit self, at: Size, there: Airport) -> Span {
  leg = @legs[at]
  start = @ways.size

  // The duty period may end with this leg, as the crew rests or is home.
  var best = there.if_rested?.rank, next = there.if_rested?.way
  home = Rank { cost: Cost {}, home_at: leg.arrives }
  if leg.to == @base and home <= (best else home) {
    best = home
    next = none
  }

  if best is some(onward) {
    @ways.push(Way { leg: at, next, onward, duty_end: leg.arrives })
  }

  // Or the crew stays on duty. A choice is charged for a wait from minute 0, but this crew only
  // waits from when it lands, so the time until then is taken off.
  until_landing = leg.full_wait.added_duty + leg.cost.added_duty
  for choice in there.if_on_duty {
    if choice.duty_end - leg.departs > @rules.max_duty { break }
    onward = choice.rank.minus_duty(until_landing)
    if best is some(rank) and rank <= onward { continue }
    @ways.push(Way { leg: at, next: choice.way, onward, duty_end: choice.duty_end })
  }

  Span { start, end: @ways.size }
}

// A way that a crew at some airport could take. Its rank includes its first leg.
data Choice { way: Size, rank: Rank, duty_end: Minutes }

fn Choice.is_as_good_as(self, other: Choice) -> Bool {
  @duty_end <= other.duty_end and @rank <= other.rank
}

// The best choices among the legs so far, which are the later ones. Those for a crew on duty are
// ordered as a Span's ways are. Their ranks include a wait from minute 0, so that the order doesn't
// depend on when the crew lands.
type Airport { if_rested: Choice? = none, if_on_duty: List<Choice> = [] }

fn Airport.add_rested(edit self, choice: Choice) {
  if @if_rested is some(other) and other.rank <= choice.rank { return }
  @if_rested = choice
}

fn Airport.add_on_duty(edit self, choice: Choice) {
  if @if_on_duty.any(other => other.is_as_good_as(choice)) { return }
  @if_on_duty.retain(other => not choice.is_as_good_as(other))
  @if_on_duty.insert(@if_on_duty.partition_point(other => other.duty_end < choice.duty_end), choice)
}
