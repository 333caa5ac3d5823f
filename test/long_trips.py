#!/usr/bin/env python3
"""Checks that repairs stay quick when pairings last for days, whatever the storm does.

The limit is a multiple of the time that the same file takes with no cancellations, so it's the same
test on a slow machine. Each broken pairing adds half of that time.
"""
import random
import sys

sys.dont_write_bytecode = True
from support.days import HUBS, SPOKES, check_roster, closing, count_broken, plan_trips, write_day
from support.program import run, usual_seconds

DAYS, LEGS = 4, 12_000


def check_storm(title, legs, pairings, cancelled, max_late=None):
    write_day(legs, pairings, set())
    calm = usual_seconds()

    write_day(legs, pairings, cancelled, max_late)
    broken = count_broken(pairings, cancelled)
    seconds, limit = run().seconds, calm * (30 + broken / 2)
    print(f"{title}: {broken} broken pairings took {seconds:.1f} s, of {limit:.1f} s allowed")
    assert seconds < limit
    check_roster(run("--accept-best").roster, legs, pairings, cancelled, max_late)


random.seed(1)
legs, pairings = plan_trips(DAYS, LEGS)
check_storm("H0 closes for good", legs, pairings, closing(legs, {"H0"}, 720, float("inf")))

# Any storm: the ways home may be late, few or none, while there are plenty of ways to nowhere.
for hours in [6, 48]:
    hub, start = random.choice(HUBS), random.randrange(300, 1440)
    closed = closing(legs, {hub, *random.sample(SPOKES, 5)}, start, start + hours * 60)
    check_storm(f"{hub} and five spokes close for {hours} hours", legs, pairings, closed)
check_storm("the same, with max_late 120", legs, pairings, closed, max_late=120)

whole_trips = {leg for _, names in random.sample(list(pairings.values()), 100) for leg in names}
check_storm("whole trips are cancelled, so there's nothing to fly", legs, pairings, whole_trips)

hub = random.choice(HUBS)
legs["last"] = (hub, "ASE", DAYS * 1440 - 120, DAYS * 1440 - 60)
for number in range(50):
    legs[f"out{number}"], legs[f"back{number}"] = ("ASE", hub, 360, 420), (hub, "ASE", 480, 540)
    pairings[f"Q{number}"] = ("ASE", [f"out{number}", f"back{number}"])
check_storm("a small base has one flight left", legs, pairings, {f"back{n}" for n in range(50)})
