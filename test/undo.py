#!/usr/bin/env python3
"""Accepts the offers on a large day, undoes them in any order, and expects the day as it began.

The optional argument is the number of legs.
"""
import os
import random
import re
import subprocess
import sys
import time

sys.dont_write_bytecode = True
from large_day import write_day
from long_trips import closing, plan_trips


def decide(lines):
    start = time.monotonic()
    decisions = "".join(f"{line}\n" for line in lines)
    result = subprocess.run([os.environ["PROGRAM"], "day"], input=decisions, capture_output=True, text=True)
    assert result.returncode in (0, 1), result.stderr[-1000:]
    print(f"{len(lines)} decisions took {time.monotonic() - start:.1f} s")
    return result


def offers(dialogue):
    """Returns the last list of repairs that was shown for each pairing that has one."""
    return dict(re.findall(r"^(P\d+) \(.*\n(  1\. .*\n(?:  .*\n)*)", dialogue, re.MULTILINE))


random.seed(1)
legs, pairings = plan_trips(days=3, count=int(sys.argv[1]) if len(sys.argv) > 1 else 8000)
write_day(legs, pairings, closing(legs, {"H0"}, 600, 2000))
with open("day", "a") as day:
    print("reserve R1 H1 05:00 05:00+3", file=day)

# All the offers are from before any accept, so no crew rides on a leg that another has taken.
untouched = decide([])
first_offers = offers(untouched.stderr)
accepts = ["call R1", "accept R1"] + [f"accept {name}" for name in first_offers]
accepted = re.findall(r"^(\w+) is (?:repaired|called out)\.$", decide(accepts).stderr, re.MULTILINE)
assert "R1" in accepted and len(accepted) > 100

random.shuffle(accepted)
undos = [f"undo {name}" for name in accepted]
undone = decide(accepts + undos + [f"retry {name}" for name in first_offers])
assert undone.stderr.count(" again.\n") == len(accepted)
assert undone.stdout == untouched.stdout

# The offers show whose each stranded leg is.
assert offers(undone.stderr.rsplit(" again.\n", 1)[1]) == first_offers
print(f"{len(legs)} legs, {len(accepted)} accepts undone")
