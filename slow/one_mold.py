#!/usr/bin/env python3
"""Times seasons that have one mold in each size and few presses, and replays their plans.

It takes several minutes. Run it as `PROGRAM=tmp/main slow/one_mold.py`.
"""
import random
import sys
from pathlib import Path

sys.dont_write_bytecode = True
sys.path.insert(0, str(Path(__file__).parent.parent / "test"))
from season import DAYS, SIZES, checked_plan, day

SECONDS_ALLOWED = 90


def make_problem(seed, count, most_cartons, presses, priorities):
    rng, orders = random.Random(seed), []
    for number in range(count):
        smallest = rng.randrange(4)
        orders.append({
            "id": f"PO-{number}",
            "customer": f"c{number % 7}",
            "factory": rng.choices("ABC")[0],
            "priority": rng.randint(1, priorities),
            "ship_date": day(rng.randint(10, DAYS)),
            "cartons": rng.randint(50, most_cartons),
            "assortment": {size: rng.randint(1, 3) for size in SIZES[smallest:smallest + 9]},
        })
    sundays = [day(number) for number in range(6, DAYS, 7)]
    return {
        "start": day(0),
        "factories": [{"name": name, "presses": presses, "closed": sundays} for name in "ABC"],
        "transfer_times": [{"between": list(pair), "days": days}
                           for pair, days in [("AB", 1), ("AC", 4), ("BC", 4)]],
        "pairs_per_day": {size: 240 - 5 * at for at, size in enumerate(SIZES)},
        "molds": [{"id": f"{size}-a", "size": size, "factory": rng.choice("ABC")}
                  for size in SIZES],
        "orders": orders,
    }


def check(*season):
    """Returns the season's full cartons."""
    print(season, end=": ", flush=True)
    plan = checked_plan(make_problem(*season), SECONDS_ALLOWED)
    return sum(outcome["full_cartons"] for outcome in plan["orders"])


# The cartons are those that the search finds if it's given all the time that it wants.
for season, unhurried in [
    ((3034, 30, 1116, 2, 1), 8119),
    ((1, 200, 150, 3, 1), 6377),
    ((1, 30, 1116, 2, 1), 7992),
    ((2, 30, 1116, 2, 1), 7559),
    ((3, 30, 1116, 2, 1), 8537),
    ((4, 30, 1116, 2, 1), 8976),
    ((5, 30, 1116, 2, 1), 6680),
]:
    assert check(*season) >= 0.95 * unhurried

# Any other such season has to be as quick, whatever its orders, presses and priorities.
rng = random.Random(0)
for count in [200, 100, 40]:
    for presses in [1, 2, 3, 5]:
        most_cartons = rng.choice([30_000, 60_000]) // count
        assert check(rng.randrange(10_000), count, most_cartons, presses, rng.choice([1, 1, 3, 9]))
