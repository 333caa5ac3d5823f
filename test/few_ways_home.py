#!/usr/bin/env python3
"""Checks that crews with few ways home, or none, don't hold up a large day.

Each time limit is a multiple of what a like run takes, so it's the same test on a slow machine.
"""
import random
import sys

sys.dont_write_bytecode = True
from support.days import HUBS, closing, plan_trips, write_day
from support.program import run


def check_way_over_the_limit():
    """The only way to ROR is X1 and then X2, which is 940 minutes of duty."""
    random.seed(1)
    legs, pairings = plan_trips(7, 35000)
    legs["X1"] = ("H1", "GUM", 9080, 9780)
    for n in range(10):
        legs[f"O{n}"], legs[f"B{n}"] = ("ROR", "H0", 0, 600), ("H0", "ROR", 1300, 1900)
        pairings[f"Q{n}"] = ("ROR", [f"O{n}", f"B{n}"])
    cancelled = {f"B{n}" for n in range(10)} | closing(legs, {"H3"}, 600, 900)

    for options in [[], ["--accept-best"]]:
        write_day(legs, pairings, cancelled)
        without = run(*options)
        write_day(legs | {"X2": ("GUM", "ROR", 9840, 10020)}, pairings, cancelled)
        result = run(*options, limit=4 * without.seconds)
        times = f"took {result.seconds:.1f} s, and {without.seconds:.1f} s without"
        print("a way over the limit", *options, times)
        assert result.roster == without.roster and result.dialogue == without.dialogue
        assert result.roster.count("(ROR): crew stranded") == 10


def check_one_ride_home(crews, *options, due=540, max_late=None):
    """Each crew loses its last leg, at an outstation with one other flight, which goes home."""
    random.seed(1)
    legs, pairings = plan_trips(4, 20000)
    for n in range(crews):
        hub, spoke = HUBS[n % 8], f"X{n}"
        legs[f"O{n}"], legs[f"B{n}"] = (hub, spoke, 360, 420), (spoke, hub, due - 60, due)
        legs[f"L{n}"] = (spoke, hub, 600, 660)
        pairings[f"Q{n}"] = (hub, [f"O{n}", f"B{n}"])
    write_day(legs, pairings, {f"B{n}" for n in range(crews)}, max_late)

    one = run("--offers", "1")
    result = run(*options, limit=8 * one.seconds)
    times = f"took {result.seconds:.1f} s, and {one.seconds:.1f} s for one offer"
    print(f"{crews} with one ride home", *options, times)
    assert one.dialogue.count("deadhead L") == crews
    if "--accept-best" in options:
        assert result.roster.count("deadhead L") == crews and "Not saved" not in result.roster
    else:
        assert result.dialogue == one.dialogue


check_one_ride_home(60)
check_one_ride_home(60, "--accept-best")
check_one_ride_home(1, "--offers", "30")
check_one_ride_home(1, "--offers", "30", due=3 * 1440 + 1200, max_late=240)
check_way_over_the_limit()
