#!/usr/bin/env python3
"""Checks that one cancellation breaks a long chain of crews, each riding on the last one's leg.

The optional argument is the number of pairings.
"""
import sys

sys.dont_write_bytecode = True
from support.days import write_day
from support.program import run

count = int(sys.argv[1]) if len(sys.argv) > 1 else 5000
airports = ["ORD", "DEN"]
legs = {
    f"F{n}": (airports[n % 2], airports[1 - n % 2], n * 90, n * 90 + 60) for n in range(count + 1)
}
pairings = {f"P{n}": (airports[n % 2], [f"F{n}/1A", f"F{n + 1}"]) for n in range(count)}
write_day(legs, pairings, {"F0"})

result = run("--offers", "1")
assert result.exit_code == 1
assert result.roster.count("crew still at base") == count
assert result.roster.split("\nLegs with no crew\n")[1].count("\n") == count
