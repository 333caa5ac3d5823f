#!/usr/bin/env python3
"""Repairs a large airline's stormy day with the built program, and checks the printed roster.

The optional argument is the number of pairings.
"""
import os
import random
import subprocess
import sys
import time

MIN_CONNECTION, MAX_DUTY, MIN_REST = 30, 840, 600
HUBS = [f"H{n}" for n in range(8)]
SPOKES = [f"S{n}" for n in range(150)]


def clock(minute):
    days, rest = divmod(minute, 1440)
    return f"{rest // 60:02}:{rest % 60:02}" + (f"+{days}" if days else "")


def plan_day(count):
    """Returns the legs, and pairings of four legs each, some with a night's rest."""
    legs, pairings = {}, {}
    for number in range(count):
        base = random.choice(HUBS)
        stops = [base, random.choice(SPOKES), random.choice(HUBS), random.choice(SPOKES), base]
        minute = random.randrange(300, 840)
        names = []
        for origin, destination in zip(stops, stops[1:]):
            arrives = minute + random.randrange(45, 120)
            names.append(f"F{len(legs)}")
            legs[names[-1]] = (origin, destination, minute, arrives)
            minute = arrives + (660 if random.random() < 0.1 else random.randrange(30, 75))
        pairings[f"P{number}"] = (base, names)
    return legs, pairings


def is_cancelled(leg):
    """One hub closes for good at noon, and a few other legs are lost too."""
    origin, destination, departs, _ = leg
    return ("H0" in (origin, destination) and departs >= 720) or random.random() < 0.05


def count_broken(pairings, cancelled):
    return sum(not cancelled.isdisjoint(names) for _, names in pairings.values())


def write_day(legs, pairings, cancelled, max_late=None):
    with open("day", "w") as day:
        print(f"min_connection {MIN_CONNECTION}\nmax_duty {MAX_DUTY}\nmin_rest {MIN_REST}", file=day)
        if max_late is not None:
            print("max_late", max_late, file=day)
        for name, (origin, destination, departs, arrives) in legs.items():
            print("leg", name, origin, destination, clock(departs), clock(arrives), file=day)
            print("seats", name, "1A 1B", file=day)
        for name, (base, names) in pairings.items():
            print("pairing", name, base, *names, file=day)
        if cancelled:
            print("cancel", *sorted(cancelled), file=day)


def check_roster(text, legs, pairings, cancelled, max_late=None):
    """Checks the rules against the input, and returns how many pairings were repaired."""
    trips, used = [], set()
    for line in text.split("\nLegs with no crew\n")[0].splitlines():
        words = line.split()
        if line.startswith("    "):
            booking = (words[1], words[-1] if words[0] == "deadhead" else None)
            assert booking not in used and words[1] not in cancelled, line
            used.add(booking)
            trips[-1][2].append(legs[words[1]])
        elif line.startswith("  "):
            trips.append((words[0], words[2], []))

    assert sorted(name for name, _, _ in trips) == sorted(pairings)
    for name, state, flights in trips:
        base = airport = pairings[name][0]
        landed = -MIN_REST
        for origin, destination, departs, arrives in flights:
            assert origin == airport and departs - landed >= MIN_CONNECTION, name
            if departs - landed >= MIN_REST:
                duty_start = departs
            assert arrives - duty_start <= MAX_DUTY, name
            airport, landed = destination, arrives
        assert state == "crew" or (flights and airport == base), name
        if state == "repaired" and max_late is not None:
            assert landed <= legs[pairings[name][1][-1]][3] + max_late, name
    return sum(state == "repaired" for _, state, _ in trips)


def run(*options):
    start = time.monotonic()
    command = [os.environ["PROGRAM"], "day", *options]
    result = subprocess.run(command, stdin=subprocess.DEVNULL, capture_output=True, text=True)
    assert result.returncode == 1, result.stderr
    print(*command[1:], f"took {time.monotonic() - start:.1f} s")
    return result


def main():
    random.seed(1)
    legs, pairings = plan_day(int(sys.argv[1]) if len(sys.argv) > 1 else 1500)
    cancelled = {name for name, leg in legs.items() if is_cancelled(leg)}
    broken = count_broken(pairings, cancelled)
    write_day(legs, pairings, cancelled)

    assert run().stderr.count("): crew ") == broken
    repaired = check_roster(run("--accept-best").stdout, legs, pairings, cancelled)
    print(f"{len(legs)} legs, {broken} broken pairings, {repaired} repaired")
    assert repaired > broken / 2


if __name__ == "__main__":
    main()
