# Reviews

## 2027-01-07, at a1dc2bd
Two bugs, and both are about time. No wrong answer, panic or lost data was found.

### What was tried
- About 300,000 random decisions on some 9,000 small days, against a brute-force model that was written
  for this review. They mixed accept, reject, retry, call and undo, with ties, riders, `max_late`, and
  connections and rests of 0. Every offer's cost, `drops` and `merged from`, every refusal and every
  final roster agreed.
- Day files with CRLF, tabs, a byte order mark, reversed lines, or names such as `done` and `Zürich`. Also
  one that was empty, doubled, cut short, linked or the program's own output. Odd decisions, and a full disk.
- A rejection and then a further cancellation, through the library.
- Up to 35,000 legs over 4 to 30 days, with closed hubs, few ways home and long reserve windows.

### Bugs
Run this in test/ with the argument 1 or 2. It writes the file `day` for that bug.

    import random, sys
    from long_trips import *
    random.seed(1)
    if sys.argv[1] == "1":
        legs, pairings = plan_trips(7, 35000)
        legs["X1"] = ("H1", "GUM", 9080, 9780)
        legs["X2"] = ("GUM", "ROR", 9840, 10020)
        for n in range(10):
            legs[f"O{n}"], legs[f"B{n}"] = ("ROR", "H0", 0, 600), ("H0", "ROR", 1300, 1900)
            pairings[f"Q{n}"] = ("ROR", [f"O{n}", f"B{n}"])
        cancelled = {f"B{n}" for n in range(10)} | closing(legs, {"H3"}, 600, 900)
    else:
        legs, pairings = plan_trips(4, 20000)
        for n in range(60):
            hub, spoke = HUBS[n % 8], f"X{n}"
            legs[f"O{n}"], legs[f"B{n}"] = (hub, spoke, 360, 420), (spoke, hub, 480, 540)
            legs[f"L{n}"] = (spoke, hub, 600, 660)
            pairings[f"Q{n}"] = (hub, [f"O{n}", f"B{n}"])
        cancelled = {f"B{n}" for n in range(60)}
    write_day(legs, pairings, cancelled)

**1. Ten crews whose only way home is over the duty limit hold up the whole day for two minutes.**
- Input: day 1 is a week of 35,000 legs with 168 broken pairings. Ten are based at ROR, and the only way
  there is X1 and then X2 on the last day. That's 940 minutes of duty, and the limit is 840.
- Right answer: `no repair found` for those ten, in seconds. README.md says that the time grows with the
  legs times the broken pairings, and gives ten seconds for four times this product. With X2's two lines
  deleted, the output is the same byte for byte, and takes 4 s, or 7 s with `--accept-best`.
- What it did: `tmp/main day` took 123 s to show any offer, and `--accept-best` took 126 s. Each such crew
  adds about 12 s, or 1.5 s on four days of 20,000 legs. With `max_late 240`, the day takes 3 s.

**2. Sixty crews that each have one simple ride home take a minute and a half.**
- Input: day 2 is four days of 20,000 legs. Sixty crews lose their last leg, each at an outstation with one
  other flight, which goes straight to its base. Nothing else is cancelled.
- Right answer: one offer for each, in about a second. README.md gives ten seconds for as many legs and
  twenty times as many broken pairings. With `--offers 1`, the offers are the same, and take 0.7 s.
- What it did: `tmp/main day` took 96 s to show any offer, and `--accept-best` took 50 s. It's quick with
  `max_late 240`, or if a hub closes too.

### For the owner to decide
These may be deliberate, and each could hurt a user.
- **Should `max_late` have a default?** Without it, `--accept-best` left a crew at DEN for three days and
  exited with 0, though a seat that morning would have had it home 90 minutes late.
- **Should `--accept-best` save as many crews as it can?** Two crews each had two repairs. The first took
  the one seat that both of the second's needed, and so left it stranded. By hand, both were saved.
- **Should a script's `accept` end the run if the pairing has no repair?** On examples/storm.txt,
  `accept P1` and then `accept P4` exits with 2 and prints no roster. An accept whose seat has gone is only
  refused, and the run goes on.
- **Should a rejection outlast a cancellation that moves the break?** In the library, P flies
  ORD-DEN-ASE-DEN-ORD and loses its last leg. Reject its ride home from DEN, cancel DEN-ASE and retry: the
  same ride is offered again, at the same cost. NOTES.md says that a rejected repair never is.
- **Is it all right that each rejection of a long trip is slower than the last?** For a reserve that's on
  call for the whole schedule after a hub closes for a day, ten rejections took 11 s on four days of
  20,000 legs, and 60 s on a week of 35,000.
