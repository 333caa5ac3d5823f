# Notes

## Open questions about the spec
- **What is a duty period, and its limit?** Here it runs from a departure to the last arrival before a
  rest, which is a gap of at least `min_rest` minutes. Deadheads and waits count, and there's no time
  for briefing. One limit, `max_duty`, holds for the whole day.
- **What is "added duty time"?** Here it's the minutes on duty outside the pairing's planned duty
  periods, so going home early earns no credit. Comparing totals would always favor dropping flights.
- **Which comes first in the ranking?** Added duty, and then deadheads. Flights left with no crew only
  break a tie, since the spec doesn't rank by them.
- **Must a repair be just one deadhead, or just two whole fragments?** Here it may chain deadheads and
  fly any part of any stranded fragment, since that saves more crews.
- **What does "retry" do?** Here it searches again, with the roster and the seats as they are now.

## Rules that must always hold
1. Every pairing that isn't reported as broken starts and ends at its crew's base.
2. Each leg departs from where the last one arrived, no sooner than the minimum connection time.
3. No duty period exceeds its limit.
4. No leg is flown by two pairings, and no deadhead seat is held by two.
5. No pairing refers to a cancelled leg, whether to fly it or to ride on it.
6. Only a repair that the scheduler accepts changes the roster, and it changes no other pairing.
7. Repairs are offered best first, and no crew is given up on while there's a way to bring it home.
