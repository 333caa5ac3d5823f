"""Plans large days, writes them to the file `day`, and checks the rosters that come of them.

`legs` maps each name to (origin, destination, departs, arrives), and `pairings` maps each name to
(base, the names of its legs).
"""
import random

MIN_CONNECTION, MAX_DUTY, MIN_REST = 30, 840, 600
HUBS = [f"H{n}" for n in range(8)]
SPOKES = [f"S{n}" for n in range(150)]


def plan_trips(days, count):
    """Returns the legs, and pairings of one day or more with four legs a day."""
    legs, pairings = {}, {}
    while len(legs) < count:
        first, last = sorted([random.randrange(days), random.randrange(days)])
        base = airport = random.choice(HUBS)
        names, minute = [], 0
        for day in range(first, last + 1):
            minute = max(day * 1440 + random.randrange(330, 780), minute + MIN_REST)
            overnight = base if day == last else random.choice(HUBS)
            for stop in [random.choice(SPOKES), random.choice(HUBS), random.choice(SPOKES), overnight]:
                arrives = minute + random.randrange(45, 120)
                names.append(f"F{len(legs)}")
                legs[names[-1]] = (airport, stop, minute, arrives)
                airport, minute = stop, arrives + random.randrange(30, 75)
        pairings[f"P{len(pairings)}"] = (base, names)
    return legs, pairings


def closing(legs, airports, start, end):
    """Returns the legs that are lost if these airports close for this time."""
    return {
        name
        for name, (origin, destination, departs, _) in legs.items()
        if (origin in airports or destination in airports) and start <= departs < end
    }


def count_broken(pairings, cancelled):
    return sum(not cancelled.isdisjoint(names) for _, names in pairings.values())


def clock(minute):
    days, rest = divmod(minute, 1440)
    return f"{rest // 60:02}:{rest % 60:02}" + (f"+{days}" if days else "")


def write_day(legs, pairings, cancelled, max_late=None):
    with open("day", "w") as day:
        print(f"min_connection {MIN_CONNECTION}\nmax_duty {MAX_DUTY}\nmin_rest {MIN_REST}", file=day)
        if max_late is not None:
            print("max_late", max_late, file=day)
        for name, (origin, destination, departs, arrives) in legs.items():
            print("leg", name, origin, destination, clock(departs), clock(arrives), file=day)
            print("seats", name, "1A 1B", file=day)
        for name, (base, names) in pairings.items():
            print("pairing", name, base, *names, file=day)
        if cancelled:
            print("cancel", *sorted(cancelled), file=day)


def add_reserves(reserves):
    """Adds reserves to the file. Each name maps to (base, from, until)."""
    with open("day", "a") as day:
        for name, (base, start, end) in reserves.items():
            print("reserve", name, base, clock(start), clock(end), file=day)


def check_roster(text, legs, pairings, cancelled, max_late=None):
    """Checks the rules against the input, and returns how many pairings were repaired."""
    trips, used = [], set()
    for line in text.split("\nLegs with no crew\n")[0].splitlines():
        words = line.split()
        if line.startswith("    "):
            booking = (words[1], words[-1] if words[0] == "deadhead" else None)
            assert booking not in used and words[1] not in cancelled, line
            used.add(booking)
            trips[-1][2].append(legs[words[1]])
        elif line.startswith("  "):
            trips.append((words[0], words[2], []))

    assert sorted(name for name, _, _ in trips) == sorted(pairings)
    for name, state, flights in trips:
        base = airport = pairings[name][0]
        landed = -MIN_REST
        for origin, destination, departs, arrives in flights:
            assert origin == airport and departs - landed >= MIN_CONNECTION, name
            if departs - landed >= MIN_REST:
                duty_start = departs
            assert arrives - duty_start <= MAX_DUTY, name
            airport, landed = destination, arrives
        assert state == "crew" or (flights and airport == base), name
        if state == "repaired" and max_late is not None:
            assert landed <= legs[pairings[name][1][-1]][3] + max_late, name
    return sum(state == "repaired" for _, state, _ in trips)
