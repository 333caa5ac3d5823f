#!/usr/bin/env python3
"""Calls out 60 three-day reserves on 8,000 legs with the built program, and checks the roster.

The time limit is a multiple of what the same file takes with no cancellations, as in long_trips.py.
"""
import random
import re
import sys

sys.dont_write_bytecode = True
from support.days import HUBS, add_reserves, check_roster, closing, plan_trips, write_day
from support.program import run, usual_seconds


def crews(roster):
    """Returns each crew's lines, by its name."""
    found = {}
    for line in roster.split("\nLegs with no crew\n")[0].splitlines():
        if line.startswith("    "):
            lines.append(line)
        elif line.startswith("  "):
            lines = found[line.split()[0]] = [line]
    return found


def check_storm(title, legs, pairings, reserves, cancelled):
    write_day(legs, pairings, set())
    calm = usual_seconds()

    write_day(legs, pairings, cancelled)
    without = run("--accept-best")
    add_reserves(reserves)
    result = run("--accept-best")
    roster, seconds = result.roster, result.seconds
    limit = 2 * without.seconds + calm * 4 * len(reserves)

    before, after = crews(without.roster), crews(roster)
    assert all(after[name] == before[name] for name in pairings)
    flown = 0
    called = [name for name in reserves if "called out" in after.get(name, [""])[0]]
    for name in called:
        _, start, end = reserves[name]
        trip = [line.split() for line in after[name][1:]]
        assert start <= legs[trip[0][1]][2] and legs[trip[-1][1]][3] <= end, name
        assert any(words[0] == "fly" for words in trip), name
        flown += sum(words[0] == "fly" for words in trip)

    everyone = pairings | {name: (reserves[name][0], []) for name in called}
    check_roster(roster.split("\nReserves not called\n")[0], legs, everyone, cancelled)
    print(f"{title}: {len(called)} reserves fly {flown} legs in {seconds:.1f} s, of {limit:.1f} s")
    assert called and seconds < limit


def check_call(name):
    """Rejects a reserve's best trip three times, and expects the list to move up each time."""
    dialogue = run(decisions=[f"call {name}"] + [f"reject {name}"] * 3).dialogue
    lists = [re.split(r"  \d\. ", reply)[1:] for reply in dialogue.split(f"{name} (")[2:]]
    assert [len(trips) for trips in lists] == [3] * 4, dialogue[-1000:]
    assert all(before[1:] == after[:2] for before, after in zip(lists, lists[1:]))


random.seed(1)
legs, pairings = plan_trips(days=3, count=8000)
reserves = {f"R{n}": (random.choice(HUBS), 300 + 5 * n, 3 * 1440 + 5 * n) for n in range(60)}
check_storm("H0 closes for five hours", legs, pairings, reserves, closing(legs, {"H0"}, 600, 900))
check_call("R1")

first_legs = {names[0] for _, names in random.sample(list(pairings.values()), 300)}
check_storm("many crews can't set out", legs, pairings, reserves, first_legs)
