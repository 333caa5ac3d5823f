#!/usr/bin/env python3
"""Checks that crews with few ways home, or none, don't hold up a large day.

Each time limit is a multiple of what a like run takes, so it's the same test on a slow machine.
"""
import math
import os
import random
import resource
import subprocess
import sys

sys.dont_write_bytecode = True
from large_day import HUBS, write_day
from long_trips import closing, plan_trips


def run(*options, limit=600):
    """Returns the roster and the dialogue, and the seconds of processor time that they took."""
    before = resource.getrusage(resource.RUSAGE_CHILDREN)
    result = subprocess.run(
        [os.environ["PROGRAM"], "day", *options],
        stdin=subprocess.DEVNULL,
        capture_output=True,
        text=True,
        preexec_fn=lambda: resource.setrlimit(resource.RLIMIT_CPU, (math.ceil(limit),) * 2),
    )
    after = resource.getrusage(resource.RUSAGE_CHILDREN)
    seconds = after.ru_utime + after.ru_stime - before.ru_utime - before.ru_stime
    assert result.returncode in (0, 1), f"{options} stopped after {seconds:.1f} s: {result.stderr}"
    return (result.stdout, result.stderr), seconds


def check_way_over_the_limit():
    """The only way to ROR is X1 and then X2, which is 940 minutes of duty."""
    random.seed(1)
    legs, pairings = plan_trips(7, 35000)
    legs["X1"] = ("H1", "GUM", 9080, 9780)
    for n in range(10):
        legs[f"O{n}"], legs[f"B{n}"] = ("ROR", "H0", 0, 600), ("H0", "ROR", 1300, 1900)
        pairings[f"Q{n}"] = ("ROR", [f"O{n}", f"B{n}"])
    cancelled = {f"B{n}" for n in range(10)} | closing(legs, {"H3"}, 600, 900)

    for options in [[], ["--accept-best"]]:
        write_day(legs, pairings, cancelled)
        expected, without = run(*options)
        write_day(legs | {"X2": ("GUM", "ROR", 9840, 10020)}, pairings, cancelled)
        output, seconds = run(*options, limit=4 * without)
        print("a way over the limit", *options, f"took {seconds:.1f} s, and {without:.1f} s without")
        assert output == expected and output[0].count("(ROR): crew stranded") == 10


def check_one_ride_home(crews, *options, due=540, max_late=None):
    """Each crew loses its last leg, at an outstation with one other flight, which goes home."""
    random.seed(1)
    legs, pairings = plan_trips(4, 20000)
    for n in range(crews):
        hub, spoke = HUBS[n % 8], f"X{n}"
        legs[f"O{n}"], legs[f"B{n}"] = (hub, spoke, 360, 420), (spoke, hub, due - 60, due)
        legs[f"L{n}"] = (spoke, hub, 600, 660)
        pairings[f"Q{n}"] = (hub, [f"O{n}", f"B{n}"])
    write_day(legs, pairings, {f"B{n}" for n in range(crews)}, max_late)

    (_, offers), one = run("--offers", "1")
    (roster, dialogue), seconds = run(*options, limit=8 * one)
    print(f"{crews} with one ride home", *options, f"took {seconds:.1f} s, and {one:.1f} s for one offer")
    assert offers.count("deadhead L") == crews
    if "--accept-best" in options:
        assert roster.count("deadhead L") == crews and "Not saved" not in roster
    else:
        assert dialogue == offers


check_one_ride_home(60)
check_one_ride_home(60, "--accept-best")
check_one_ride_home(1, "--offers", "30")
check_one_ride_home(1, "--offers", "30", due=3 * 1440 + 1200, max_late=240)
check_way_over_the_limit()
