#!/usr/bin/env python3
"""Times seasons that have one mold in each size and few presses, and replays their plans.

It takes several minutes. Run it as `PROGRAM=tmp/main slow/one_mold.py`.
"""
import random
import sys
from pathlib import Path

sys.dont_write_bytecode = True
sys.path.insert(0, str(Path(__file__).parent.parent / "test"))
from drawn_seasons import one_mold_season
from replay import checked_plan

SECONDS_ALLOWED = 90


def check(*season):
    """Returns the season's full cartons."""
    print(season, end=": ", flush=True)
    plan = checked_plan(one_mold_season(*season), SECONDS_ALLOWED)
    return sum(outcome["full_cartons"] for outcome in plan["orders"])


# The cartons are those that the search finds if it's given all the time that it wants.
for season, unhurried in [
    ((3034, 30, 1116, 2, 1), 8119),
    ((1, 200, 150, 3, 1), 6377),
    ((1, 30, 1116, 2, 1), 7992),
    ((2, 30, 1116, 2, 1), 7559),
    ((3, 30, 1116, 2, 1), 8537),
    ((4, 30, 1116, 2, 1), 8976),
    ((5, 30, 1116, 2, 1), 6680),
]:
    assert check(*season) >= 0.95 * unhurried

# Any other such season has to be as quick, whatever its orders, presses and priorities.
rng = random.Random(0)
for count in [200, 100, 40]:
    for presses in [1, 2, 3, 5]:
        most_cartons = rng.choice([30_000, 60_000]) // count
        assert check(rng.randrange(10_000), count, most_cartons, presses, rng.choice([1, 1, 3, 9]))
