#!/usr/bin/env python3
"""Accepts the offers on a large day, undoes them in any order, and expects the day as it began.

The optional argument is the number of legs.
"""
import random
import re
import sys

sys.dont_write_bytecode = True
from support.days import add_reserves, closing, plan_trips, write_day
from support.program import run


def offers(dialogue):
    """Returns the last list of repairs that was shown for each pairing that has one."""
    return dict(re.findall(r"^(P\d+) \(.*\n(  1\. .*\n(?:  .*\n)*)", dialogue, re.MULTILINE))


random.seed(1)
legs, pairings = plan_trips(days=3, count=int(sys.argv[1]) if len(sys.argv) > 1 else 8000)
write_day(legs, pairings, closing(legs, {"H0"}, 600, 2000))
add_reserves({"R1": ("H1", 300, 3 * 1440 + 300)})

# All the offers are from before any accept, so no crew rides on a leg that another has taken.
untouched = run()
first_offers = offers(untouched.dialogue)
accepts = ["call R1", "accept R1"] + [f"accept {name}" for name in first_offers]
replies = run(decisions=accepts).dialogue
accepted = re.findall(r"^(\w+) is (?:repaired|called out)\.$", replies, re.MULTILINE)
assert "R1" in accepted and len(accepted) > 100

random.shuffle(accepted)
undos = [f"undo {name}" for name in accepted]
undone = run(decisions=accepts + undos + [f"retry {name}" for name in first_offers])
assert undone.dialogue.count(" again.\n") == len(accepted)
assert undone.roster == untouched.roster

# The offers show whose each stranded leg is.
assert offers(undone.dialogue.rsplit(" again.\n", 1)[1]) == first_offers
print(f"{len(legs)} legs, {len(accepted)} accepts undone in {undone.seconds:.1f} s")
