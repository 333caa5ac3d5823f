# Notes

## Open questions about the spec
- Should a leg with no crew be the own leg of its first pairing alone? The ticket that gave it back to that
  pairing says "for every other crew, it's as today". So if P2 takes P1's leg F3 and loses it, P2's offers
  still say `drops F3`, and P3's say `merged from P2`.

## Rules that must always hold
1. Every pairing that isn't reported as broken starts and ends at its crew's base.
2. Each leg departs from where the last one arrived, no sooner than the minimum connection time.
3. No duty period exceeds its limit.
4. No leg is flown by two pairings, and no deadhead seat is held by two.
5. No pairing refers to a cancelled leg, whether to fly it or to ride on it.
6. Of the scheduler's decisions, only accepting a repair or a reserve's trip, or undoing that, changes
   the roster. Neither changes any other crew.
7. Repairs are offered best first, and a pairing that can be repaired with the seats and legs that are
   free is offered its best repair that hasn't been rejected.
8. No pairing, broken or not, ever rides on a leg that has no crew.
9. A cancellation cuts a pairing only at its first flight that's cancelled or is such a ride, and
   leaves every other pairing as it was.
10. With `max_late` set, no repair gets its crew home later than it allows, and a pairing that can be
    repaired within it is offered its best such repair. A reserve's limit is its UNTIL instead.
11. A reserve never leaves before FROM or gets home after UNTIL, even when it's repaired. Once it's
    called out, the rules above hold for it as they do for a pairing.
12. With `--accept-best`, the pairings come out exactly as they would with no reserves.
13. A reserve that has a trip is offered its best one that fits the call and hasn't been rejected.
14. An accept that's undone at once leaves the roster exactly as it was before the accept.
15. The order of the cancellations never changes what's offered or printed, so long as no decision comes
    between them.
16. No repair or trip is lost or ranked lower for the sake of speed. The offers are exactly the best.

## Other rules
- A duty period runs from a departure to the last arrival before a rest, which is a gap of at least
  `min_rest` minutes. Deadheads and waits count, and there's no time for briefing. One limit,
  `max_duty`, holds for the whole day.
- Added duty time is the minutes on duty outside the pairing's planned duty periods, so going home early
  earns no credit.
- A repair may chain deadheads, and fly any part of any stranded fragment.
- With `max_late`, a repair's last flight arrives at most that many minutes after the pairing's last
  flight was planned to. That's the pairing's own original plan, also when it flies another's legs or is
  repaired again. The library refuses a repair over the limit, even one that a caller makes up.
- Without `max_late` there's no limit, and a rest isn't duty. So a flight three days later can rank above
  one that needs a short wait today.
- The spec gives no time of day for the storm. A crew flies its pairing up to the break, and one that
  hasn't left its base isn't sent out before its planned first departure.
- A pairing loses everything after the break at once. Its later legs and seats are open to any repair.
- A pairing whose crew is at its base is still broken. If it has flown, one repair is to end the trip
  there. If it hasn't, it's saved only by flying some leg.
- Repairs are ranked by added duty, and then by deadheads. Those that tie are ranked by how many of the
  pairing's own legs they keep, and then by arrival. The order of the legs' lines can settle a tie that's
  left, for a trip too.
- For `merged from`, `drops` and ties, a leg with no crew is always the own leg of the pairing that was
  first planned to fly it. It's also the own leg of the crew that lost it last, and that's the crew that
  any other sees it as `merged from`.
- Deadheads in a row never return to an airport.
- A `Repair` that a caller makes up isn't held to three rules that only the search keeps: it may call a
  crew in early, send it out just to ride back, or deadhead in a circle.
- A leg that's in no pairing is taken to have a crew of its own, so it can be ridden but not flown.
- A pairing that's broken by a ride with no crew strands its own later legs. That can break further
  pairings in turn, even repaired ones, or cut a broken one further back. The order of the lines makes
  no difference to where they're cut.
- A leg that has lost its crew isn't cancelled. Any repair may fly it, and a retry may then offer a seat
  on it. A pairing that it broke stays broken until its own repair is accepted.
- The library refuses a new pairing that would ride on a leg with no crew.
- A repair's seats are chosen when it's accepted. If another crew has taken what it needs, it's refused.
- A retry searches again, with the roster and the seats as they are now.
- A rejected repair is never offered again. A repair from a different break is another repair, so if a
  cancellation moves the break, an earlier rejection doesn't cover the same way home.
- `without` lasts until that pairing's next retry or undo.
- `--accept-best` gives each crew its own best repair in turn, even if that leaves another with none.
  Crews away from base go before the others, and in each group those with only one repair go first.
- Accepting or rejecting an offer that isn't there is a mistake, even if the crew has none.
- A pairing that's left undecided is listed as not saved.
- A file with a pairing that's illegal as planned is refused whole.
- A mistyped decision can be typed again at a terminal. From a file or a pipe, it ends the run with 2.

### Reserves
- A reserve is called out for one trip from its base and back, which flies at least one leg that has no
  crew. It may deadhead, rest and pass through its base, and its deadheads never go in a circle.
- Trips are ranked by most legs flown, then fewest deadheads, then fewest minutes on duty, and then
  earliest arrival.
- A trip that a caller makes up is refused if it's outside the window or flies nothing. Like a made-up
  repair, it may deadhead in a circle.
- A reserve may be given a leg that a broken pairing wanted. Others may then ride on it, but
  `--accept-best` doesn't go back to a pairing that such a ride would save.
- `call R1 for F7` finds no trip if F7 has a crew. `for` and `without` last until R1's next call.
- A rejected trip is never offered to that reserve again, even if it's called out and comes back on
  call. To ride on a leg that the rejected trip flew is another trip, and a repair isn't a trip.
- A cancellation cuts a called-out reserve as it would a pairing. With no flight left, it's on call
  again. Otherwise it's a broken pairing whose plan is the trip that it last accepted, and its repair
  needn't fly anything.
- A broken reserve's own legs, for `drops` and for ties, include any that it lost on an earlier trip.
- A day with reserves has a dialogue even if no pairing is broken. `open` works in any dialogue.
- If a reserve and a pairing have one name, it's the reserve's line that's refused.

### Undo
- An undo takes back one crew's accepted repair or trip, whatever has been decided since. The crew is
  broken or on call again, with just the flights and the plan that it had before.
- The seats that it took are free. The legs that it took have no crew, and belong to the same pairings
  as before for `merged from`, `drops` and ties.
- An undo is refused while another crew rides on a leg that it would leave with no crew, by rules 6 and
  8. The answer names one such crew, and the dialogue goes on. A ride on a leg from before the break
  doesn't stop it.
- It's a mistake to undo an unknown name, or a crew with no accept to take back.
- After an undo, a pairing has the offers of a plain retry, and a reserve has none until its next call.
  What was rejected stays rejected, and what was undone may be offered again.
- Other crews' offers stay as they were last shown, even one that rides on a leg that now has no crew.
  That one is refused if it's accepted.
- In the library, any repair or trip can be undone, also one from `accept_best` or `call_out_best`, or
  one that a caller made up. A cancellation makes all earlier ones final, even for crews that it
  doesn't touch. A cancellation that's refused doesn't.
