#!/usr/bin/env python3
"""Repairs a large airline's stormy day with the built program, and checks the printed roster.

The optional argument is the number of pairings.
"""
import random
import sys

sys.dont_write_bytecode = True
from support.days import HUBS, SPOKES, check_roster, count_broken, write_day
from support.program import run


def plan_day(count):
    """Returns the legs, and pairings of four legs each, some with a night's rest."""
    legs, pairings = {}, {}
    for number in range(count):
        base = random.choice(HUBS)
        stops = [base, random.choice(SPOKES), random.choice(HUBS), random.choice(SPOKES), base]
        minute = random.randrange(300, 840)
        names = []
        for origin, destination in zip(stops, stops[1:]):
            arrives = minute + random.randrange(45, 120)
            names.append(f"F{len(legs)}")
            legs[names[-1]] = (origin, destination, minute, arrives)
            minute = arrives + (660 if random.random() < 0.1 else random.randrange(30, 75))
        pairings[f"P{number}"] = (base, names)
    return legs, pairings


def is_cancelled(leg):
    """One hub closes for good at noon, and a few other legs are lost too."""
    origin, destination, departs, _ = leg
    return ("H0" in (origin, destination) and departs >= 720) or random.random() < 0.05


random.seed(1)
legs, pairings = plan_day(int(sys.argv[1]) if len(sys.argv) > 1 else 1500)
cancelled = {name for name, leg in legs.items() if is_cancelled(leg)}
broken = count_broken(pairings, cancelled)
write_day(legs, pairings, cancelled)

offered, accepted = run(), run("--accept-best")
assert offered.exit_code == 1 and accepted.exit_code == 1
assert offered.dialogue.count("): crew ") == broken
repaired = check_roster(accepted.roster, legs, pairings, cancelled)
print(f"{len(legs)} legs, {broken} broken pairings, {repaired} repaired")
print(f"the offers took {offered.seconds:.1f} s, and --accept-best took {accepted.seconds:.1f} s")
assert repaired > broken / 2
