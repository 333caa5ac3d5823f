# Reviews

## 2027-01-07, at a1dc2bd
Two bugs, and both are about time. No wrong answer, panic or lost data was found.

### What was tried
- About 300,000 random decisions on some 9,000 small days, against a brute-force model that was written
  for this review. They mixed accept, reject, retry, call and undo, with ties, riders, `max_late`, and
  connections and rests of 0. Every offer's cost, `drops` and `merged from`, every refusal and every
  final roster agreed.
- Day files with CRLF, tabs, a byte order mark, reversed lines, or names such as `done` and `Zürich`. Also
  one that was empty, doubled, cut short, linked or the program's own output. Odd decisions, and a full disk.
- A rejection and then a further cancellation, through the library.
- Up to 35,000 legs over 4 to 30 days, with closed hubs, few ways home and long reserve windows.

### Bugs
Run this in test/ with the argument 1 or 2. It writes the file `day` for that bug.

    import random, sys
    from long_trips import *
    random.seed(1)
    if sys.argv[1] == "1":
        legs, pairings = plan_trips(7, 35000)
        legs["X1"] = ("H1", "GUM", 9080, 9780)
        legs["X2"] = ("GUM", "ROR", 9840, 10020)
        for n in range(10):
            legs[f"O{n}"], legs[f"B{n}"] = ("ROR", "H0", 0, 600), ("H0", "ROR", 1300, 1900)
            pairings[f"Q{n}"] = ("ROR", [f"O{n}", f"B{n}"])
        cancelled = {f"B{n}" for n in range(10)} | closing(legs, {"H3"}, 600, 900)
    else:
        legs, pairings = plan_trips(4, 20000)
        for n in range(60):
            hub, spoke = HUBS[n % 8], f"X{n}"
            legs[f"O{n}"], legs[f"B{n}"] = (hub, spoke, 360, 420), (spoke, hub, 480, 540)
            legs[f"L{n}"] = (spoke, hub, 600, 660)
            pairings[f"Q{n}"] = (hub, [f"O{n}", f"B{n}"])
        cancelled = {f"B{n}" for n in range(60)}
    write_day(legs, pairings, cancelled)

**1. Ten crews whose only way home is over the duty limit hold up the whole day for two minutes.**
- Input: day 1 is a week of 35,000 legs with 168 broken pairings. Ten are based at ROR, and the only way
  there is X1 and then X2 on the last day. That's 940 minutes of duty, and the limit is 840.
- Right answer: `no repair found` for those ten, in seconds. README.md says that the time grows with the
  legs times the broken pairings, and gives ten seconds for four times this product. With X2's two lines
  deleted, the output is the same byte for byte, and takes 4 s, or 7 s with `--accept-best`.
- What it did: `tmp/main day` took 123 s to show any offer, and `--accept-best` took 126 s. Each such crew
  adds about 12 s, or 1.5 s on four days of 20,000 legs. With `max_late 240`, the day takes 3 s.

**2. Sixty crews that each have one simple ride home take a minute and a half.**
- Input: day 2 is four days of 20,000 legs. Sixty crews lose their last leg, each at an outstation with one
  other flight, which goes straight to its base. Nothing else is cancelled.
- Right answer: one offer for each, in about a second. README.md gives ten seconds for as many legs and
  twenty times as many broken pairings. With `--offers 1`, the offers are the same, and take 0.7 s.
- What it did: `tmp/main day` took 96 s to show any offer, and `--accept-best` took 50 s. It's quick with
  `max_late 240`, or if a hub closes too.

### For the owner to decide
These may be deliberate, and each could hurt a user.
- **Should `max_late` have a default?** Without it, `--accept-best` left a crew at DEN for three days and
  exited with 0, though a seat that morning would have had it home 90 minutes late.
- **Should `--accept-best` save as many crews as it can?** Two crews each had two repairs. The first took
  the one seat that both of the second's needed, and so left it stranded. By hand, both were saved.
- **Should a script's `accept` end the run if the pairing has no repair?** On examples/storm.txt,
  `accept P1` and then `accept P4` exits with 2 and prints no roster. An accept whose seat has gone is only
  refused, and the run goes on.
- **Should a rejection outlast a cancellation that moves the break?** In the library, P flies
  ORD-DEN-ASE-DEN-ORD and loses its last leg. Reject its ride home from DEN, cancel DEN-ASE and retry: the
  same ride is offered again, at the same cost. NOTES.md says that a rejected repair never is.
- **Is it all right that each rejection of a long trip is slower than the last?** For a reserve that's on
  call for the whole schedule after a hub closes for a day, ten rejections took 11 s on four days of
  20,000 legs, and 60 s on a week of 35,000.

## 2027-01-07, a second look, at 654152a
Two new bugs, and a worse case of bug 2 above. No illegal roster, panic or lost data was found. The code
is as it was for the first review, so its bugs and questions still stand.

### What was tried
- 600 repeating timetables of up to 968 legs, with tight duty limits and few seats, against a model that
  was written for this review. All 13,839 first offers, for pairings and reserves, had the best rank.
- Rejecting a crew's first offer until none was left, on 5,629 small days and up to 128 times in a row.
  Each first offer was the best that was left in a full list, and no repair or trip was missed.
- The same cancellations in other orders. Of 1,500 small days, 11 gave another roster.
- The library from another project, how often it asks the seat lookup, and a cancellation after a merge.
- The dialogue at a terminal, with typing mistakes, escape codes, bad UTF-8 and Ctrl-D. Also with
  standard input or standard error closed, and with the day's file on a pipe.
- Time, on some 300 repeating timetables, the larger ones of over 17,000 legs. Also 180 seats a leg,
  `--offers 100` in a storm, and rules of 0 or 100,000 minutes. None of those took over 5 s.

### Bugs
**3. The order of the cancellations decides whether a crew gets home.**
- Input: `tmp/main day --accept-best` on this file, and then with `cancel F4 F2` as its last line.

      min_connection 30
      max_duty 720
      min_rest 600
      leg F1 ORD DEN 06:00 08:00
      leg F2 DEN ORD 09:00 13:00
      leg F3 ORD SFO 06:00 08:00
      leg F4 SFO ORD 09:00 13:00
      leg A1 SFO MSP 08:30 10:00
      leg A2 SFO MSP 09:00 10:30
      leg B1 MSP ORD 11:00 13:00
      leg C1 STL ORD 11:00 13:00
      leg B0 DEN MSP 09:00 10:30
      leg C0 DEN STL 09:00 10:30
      seats A1 1A
      seats A2 1A
      seats B0 1A
      seats B1 1A
      seats C0 1A
      seats C1 1A
      pairing P1 ORD F1 F2
      pairing P2 ORD F3 F4
      cancel F2 F4

- Right answer: the same roster both times, whichever way P1's two equal repairs are ranked. README.md
  says that "the order of the cancellations makes no difference to the pairings". NOTES.md promises that
  only of where they're cut.
- What it did: with `F2 F4`, P1 rides home through STL, both crews are saved, and it exits with 0. With
  `F4 F2`, P1 rides through MSP, P2 is left at SFO, and it exits with 1. In the dialogue, P1's two offers
  change places, so a saved script's `accept P1` takes the other one.

**4. No other project can import the library.**
- Input: beside a checkout named `repair`, run `stet new app tool`. Then, in app/, run
  `stet add ../repair crew/repair`, which is how `stet doc LIBRARY.Shipping` says to use a library.
- Right answer: it's added, and a program such as examples/library.stet can import it. SPEC.md asks for
  "a library, with a small command that drives it", and README.md gives no other way to get it.
- What it did: ``Nothing was written. The source has no `repair.stet`.`` Adding ../repair/src as crew/desk
  or crew/roster gives ``None of the source's modules is marked `pub module`, so nothing in it could be
  imported.`` An import by path is refused as `outside-package`. The example runs only inside this
  project, or with the library's source files copied by hand.

**More on bug 2: one crew is enough, and `max_late` doesn't always help.**
- Input: day 2 with `range(1)` for both `range(60)`, so that one leg is cancelled.
- Right answer: its one offer, in about a second, whatever `--offers` says.
- What it did: it took 12 s with `--offers 10`, about a minute with 20 and 115 s with 30. With
  `max_late 240`, and the cancelled leg moved to 19:00+3, it took 19 s with `--offers 10`.

### For the owner to decide
- **Should a leg go back to its first pairing when a cancellation ends a merge?** In the library, P2 is
  repaired with P1's leg F3, and then P2's ride to F3 is cancelled. P1, still broken, is now offered its
  own F3 as `merged from P2`, and a ride home no longer says `drops F3`. That ride also wins the tie that
  it lost before, so `accept_best` left F3 with no crew, though P1 could fly it at the same cost.
- **Is the seat lookup meant to be asked so often?** On test/large_day.py's 6,000 legs, `accept_best` asked
  it 2.8 million times about some 5,300 seats. The example's lookup stands for a reservation system. At a
  millisecond a question, that would be 47 minutes, where README.md says about a second.
- **Should likely slips in the day's file get a warning?** On examples/storm.txt, `dfw` for `DFW` in F92's
  line leaves P3 stranded, and nothing says why. `seats F90 4` is taken as one seat that's named 4.
