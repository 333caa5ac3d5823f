# Notes

## Rules that must always hold
A reserve that has been called out counts as a pairing.

1. Every pairing that isn't reported as broken starts and ends at its crew's base.
2. Each leg departs from where the last one arrived, no sooner than the minimum connection time.
3. No duty period exceeds its limit.
4. No leg is flown by two pairings, and no deadhead seat is held by two.
5. No pairing, broken or not, refers to a cancelled leg or rides on a leg that has no crew.
6. No repair gets its crew home later than `max_late` allows. A reserve is held to its window instead: it
   never leaves before FROM or gets home after UNTIL, even when it's repaired.
7. A cancellation cuts a pairing only at its first flight that's cancelled or is a ride with no crew, and
   leaves every other pairing as it was.
8. The order of the cancellations never changes what's offered or printed, so long as no decision comes
   between them.
9. A crew's offers are exactly its best repairs or trips, best first, of those that keep these rules, use
   free legs and seats, fit the retry or the call, and haven't been rejected. None is lost or ranked lower
   for the sake of speed.
10. Of the scheduler's decisions, only an accept or an undo changes the roster, and neither changes any
    other crew.
11. An accept that's undone at once leaves the roster exactly as it was before the accept.
12. With `--accept-best`, the pairings come out exactly as they would with no reserves.

## Other rules
These are the ones that neither SPEC.md nor README.md gives.

### Duty and lateness
- A duty period runs from a departure to the last arrival before a rest. Deadheads and waits count, and
  there's no time for briefing. One limit, `max_duty`, holds for the whole day.
- Added duty time is the minutes on duty outside the pairing's planned duty periods, so going home early
  earns no credit. A rest isn't duty, so without `max_late`, a flight three days later can rank above one
  that needs a short wait today.
- `max_late` counts from the pairing's own original plan, also when it flies another's legs.

### Breaks
- The spec gives no time of day for the storm. A crew flies its pairing up to the break, and loses
  everything after it at once. Any repair may take those legs and seats.
- Losing those legs can break the pairings that ride on them in turn, even repaired ones, or cut a broken
  one further back. Each stays broken until its own repair is accepted, even if its ride gets a crew again.
- A leg that has lost its crew isn't cancelled. Once a repair or a trip flies it, a retry may offer a seat
  on it.
- A leg that's in no pairing is taken to have a crew of its own, so it can be ridden but not flown.
- A leg with no crew is the own leg of both the pairing that was first planned to fly it and the crew that
  lost it last. That's what `drops` and ties go by. Other crews see it as `merged from` the last.

### Repairs
- A repair may chain deadheads, and fly any part of any stranded fragment. Deadheads in a row never return
  to an airport, in a trip either.
- A pairing whose crew is at its base is still broken. If it has flown, one repair is to end the trip
  there. If it hasn't, it's saved only by flying some leg, and doesn't leave before its planned first
  departure.
- Repairs that tie are ranked by how many of the pairing's own legs they keep, and then by arrival. The
  order of the legs' lines can settle a tie that's left, for a trip too.
- Seats are chosen when an offer is accepted. If another crew has taken what it needs, it's refused.
- With `--accept-best`, crews away from base go before the others, and in each group those with only one
  repair go first.

### Reserves
- A trip may deadhead, rest and pass through its base.
- A reserve may be given a leg that a broken pairing wanted.
- `call R1 for F7` finds no trip if F7 has a crew.
- A rejected trip stays rejected even if its reserve is called out and comes back on call. To ride on a leg
  that the rejected trip flew is another trip, and a repair isn't a trip.
- A broken reserve's plan is the trip that it last accepted, and its repair needn't fly anything. Its own
  legs include any that it was the last to lose on an earlier trip.

### Undo
- After an undo in the dialogue, a pairing has the offers of a plain retry, and a reserve has none until
  its next call. What was undone may be offered again.
- Other crews' offers stay as they were last shown, even one that rides on a leg that now has no crew.
  That one is refused if it's accepted.
- A refused undo names one crew that's in its way, and the dialogue goes on.
- In the library, any repair or trip can be undone, also one from `accept_best` or `call_out_best`, or
  one that a caller made up. A cancellation that's refused makes none of them final.

### The dialogue
- A day with reserves has a dialogue even if no pairing is broken. `open` works in any dialogue.
- `for` and `without` last until that crew's next retry, call or undo.
- It's a mistake to name an unknown crew, to accept or reject an offer that isn't there, even if the crew
  has none, or to undo a crew with no accept to take back.
- A mistyped decision can be typed again at a terminal. From a file or a pipe, it ends the run with 2.
- A pairing that's left undecided is listed as not saved.

### Loading a day
- A file with a pairing that's illegal as planned is refused whole.
- If a reserve and a pairing have one name, it's the reserve's line that's refused.
- The library refuses a new pairing that would ride on a leg with no crew.
