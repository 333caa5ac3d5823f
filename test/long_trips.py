#!/usr/bin/env python3
"""Checks that repairs stay quick when pairings last for days, whatever the storm does.

The limit is a multiple of the time that the same file takes with no cancellations, so it's the same
test on a slow machine. Each broken pairing adds half of that time.
"""
import os
import random
import resource
import subprocess
import sys

sys.dont_write_bytecode = True
from large_day import HUBS, MIN_REST, SPOKES, check_roster, count_broken, write_day

DAYS, LEGS = 4, 12_000


def plan_trips(days=DAYS, count=LEGS):
    """Returns the legs, and pairings of one day or more with four legs a day."""
    legs, pairings = {}, {}
    while len(legs) < count:
        first, last = sorted([random.randrange(days), random.randrange(days)])
        base = airport = random.choice(HUBS)
        names, minute = [], 0
        for day in range(first, last + 1):
            minute = max(day * 1440 + random.randrange(330, 780), minute + MIN_REST)
            overnight = base if day == last else random.choice(HUBS)
            for stop in [random.choice(SPOKES), random.choice(HUBS), random.choice(SPOKES), overnight]:
                arrives = minute + random.randrange(45, 120)
                names.append(f"F{len(legs)}")
                legs[names[-1]] = (airport, stop, minute, arrives)
                airport, minute = stop, arrives + random.randrange(30, 75)
        pairings[f"P{len(pairings)}"] = (base, names)
    return legs, pairings


def run(*options):
    """Returns the roster, and the seconds of processor time that it took."""
    before = resource.getrusage(resource.RUSAGE_CHILDREN)
    command = [os.environ["PROGRAM"], "day", *options]
    result = subprocess.run(command, stdin=subprocess.DEVNULL, capture_output=True, text=True)
    after = resource.getrusage(resource.RUSAGE_CHILDREN)
    assert result.returncode == ("\nNot saved\n" in result.stdout), result.stderr
    return result.stdout, after.ru_utime + after.ru_stime - before.ru_utime - before.ru_stime


def check_storm(title, legs, pairings, cancelled, max_late=None):
    write_day(legs, pairings, set())
    calm = sum(run()[1] for _ in range(5)) / 5

    write_day(legs, pairings, cancelled, max_late)
    broken = count_broken(pairings, cancelled)
    seconds, limit = run()[1], calm * (30 + broken / 2)
    print(f"{title}: {broken} broken pairings took {seconds:.1f} s, of {limit:.1f} s allowed")
    assert seconds < limit
    check_roster(run("--accept-best")[0], legs, pairings, cancelled, max_late)


def closing(legs, airports, start, end):
    return {
        name
        for name, (origin, destination, departs, _) in legs.items()
        if (origin in airports or destination in airports) and start <= departs < end
    }


def main():
    random.seed(1)
    legs, pairings = plan_trips()
    check_storm("H0 closes for good", legs, pairings, closing(legs, {"H0"}, 720, float("inf")))

    # Any storm: the ways home may be late, few or none, while there are plenty of ways to nowhere.
    for hours in [6, 48]:
        hub, start = random.choice(HUBS), random.randrange(300, 1440)
        closed = closing(legs, {hub, *random.sample(SPOKES, 5)}, start, start + hours * 60)
        check_storm(f"{hub} and five spokes close for {hours} hours", legs, pairings, closed)
    check_storm("the same, with max_late 120", legs, pairings, closed, max_late=120)

    whole_trips = {leg for _, names in random.sample(list(pairings.values()), 100) for leg in names}
    check_storm("whole trips are cancelled, so there's nothing to fly", legs, pairings, whole_trips)

    hub = random.choice(HUBS)
    legs["last"] = (hub, "ASE", DAYS * 1440 - 120, DAYS * 1440 - 60)
    for number in range(50):
        legs[f"out{number}"], legs[f"back{number}"] = ("ASE", hub, 360, 420), (hub, "ASE", 480, 540)
        pairings[f"Q{number}"] = ("ASE", [f"out{number}", f"back{number}"])
    check_storm("a small base has one flight left", legs, pairings, {f"back{n}" for n in range(50)})


if __name__ == "__main__":
    main()
