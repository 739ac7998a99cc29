"""Runs the built program, $PROGRAM, and checks its plans by replaying them a day at a time."""
import json
import os
import subprocess
from collections import Counter
from itertools import combinations

from drawn_seasons import day, day_number


def first_day(problem, mold):
    """Returns the number of the first day on which the mold can be used."""
    return day_number(mold.get("ready", problem["start"]))


def days_in(problem, plan):
    """Returns the numbers of the days up to the last on which anything ships, works or leaves."""
    last = max([order["ship_date"] for order in problem["orders"]]
               + [run["last_day"] for run in plan["production"]]
               + [transfer["leaves"] for transfer in plan["transfers"]])
    return range(day_number(last) + 1)


def replay(problem, plan):
    """Returns the pairs that are made of each (order, size)."""
    orders = {order["id"]: order for order in problem["orders"]}
    sizes = {mold["id"]: mold["size"] for mold in problem["molds"]}
    places = {mold["id"]: (mold["factory"], day(first_day(problem, mold)))
              for mold in problem["molds"]}
    transit = {frozenset(time["between"]): time["days"] for time in problem["transfer_times"]}
    to_make = [run["pairs"] for run in plan["production"]]
    made = Counter({(order["id"], size): pairs for order in problem["orders"]
                    for size, pairs in order.get("made", {}).items()})

    # A mold that moves has to leave on the day after its last run there, or else as soon as it can.
    free_from = {mold["id"]: first_day(problem, mold) for mold in problem["molds"]}

    for number in days_in(problem, plan):
        today = day(number)
        for transfer in plan["transfers"]:
            if transfer["leaves"] == today:
                factory, arrived = places[transfer["mold"]]
                assert factory == transfer["from"] and arrived <= today, transfer
                assert number == free_from[transfer["mold"]], ("stood idle", transfer)
                arrives = number + transit[frozenset([factory, transfer["to"]])]
                places[transfer["mold"]] = (transfer["to"], day(arrives))
                free_from[transfer["mold"]] = arrives

        busy = {}
        for at, run in enumerate(plan["production"]):
            if run["first_day"] <= today <= run["last_day"]:
                factory, arrived = places[run["mold"]]
                order, size = orders[run["order"]], sizes[run["mold"]]
                assert factory == order["factory"] and arrived <= today < order["ship_date"], run
                assert run["mold"] not in busy, run
                busy[run["mold"]] = factory
                free_from[run["mold"]] = number + 1
                pairs = min(to_make[at], problem["pairs_per_day"][size])
                to_make[at] -= pairs
                made[order["id"], size] += pairs

        for factory in problem["factories"]:
            presses = 0 if today in factory["closed"] else factory["presses"]
            assert list(busy.values()).count(factory["name"]) <= presses, (factory["name"], today)

    return made


def spare_days(problem, plan, factory):
    """Yields each open day, with the free presses and the spare molds of each size."""
    here = factory["name"]
    transit = {name: time["days"] for time in problem["transfer_times"]
               if here in time["between"] for name in time["between"]}
    transit[here] = 0

    for number in days_in(problem, plan):
        today = day(number)
        if today in factory["closed"]:
            continue

        # No detour beats a direct transfer here, so any run that's too near in time holds its mold.
        near = {name: (day(number - days), day(number + days)) for name, days in transit.items()}
        runs = [run for run in plan["production"]
                if near[run["factory"]][0] <= run["last_day"]
                and run["first_day"] <= near[run["factory"]][1]]
        held = {run["mold"] for run in runs}
        molds = Counter(mold["size"] for mold in problem["molds"]
                        if mold["id"] not in held
                        and first_day(problem, mold) + transit[mold["factory"]] <= number)
        yield today, factory["presses"] - sum(run["factory"] == here for run in runs), molds


def could_have_another_carton(problem, order, cartons, days):
    """It could unless some set of its sizes lacks more days than their spare molds can work."""
    def mold_days(count, size):
        pairs = max(count * order["assortment"][size] - order.get("made", {}).get(size, 0), 0)
        return -(-pairs // problem["pairs_per_day"][size])

    return all(
        sum(mold_days(cartons + 1, size) - mold_days(cartons, size) for size in sizes)
        <= sum(min(presses, sum(molds[size] for size in sizes))
               for today, presses, molds in days if today < order["ship_date"])
        for count in range(1, len(order["assortment"]) + 1)
        for sizes in combinations(order["assortment"], count)
    )


def run_program(problem, *options, seconds=None):
    output = subprocess.run(
        [os.environ["PROGRAM"], *options],
        input=json.dumps(problem).encode(), stdout=subprocess.PIPE, check=True, timeout=seconds,
    ).stdout
    return json.loads(output)


def checked_plan(problem, seconds=None):
    plan = run_program(problem, "--json", seconds=seconds)
    made = replay(problem, plan)
    spare = {each["name"]: list(spare_days(problem, plan, each)) for each in problem["factories"]}

    expected = Counter()
    for order, outcome in zip(problem["orders"], plan["orders"]):
        assortment = order["assortment"]
        cartons = min(made[order["id"], size] // pairs for size, pairs in assortment.items())
        if "reject_allowance" in order:
            cartons = min(cartons, order["cartons"])
        assert outcome["full_cartons"] == cartons, outcome
        if cartons < order["cartons"]:
            days = spare[order["factory"]]
            assert not could_have_another_carton(problem, order, cartons, days), outcome
        expected[order["customer"]] += cartons
    assert {total["customer"]: total["full_cartons"] for total in plan["customers"]} == expected

    print(f"{sum(expected.values())} cartons, with {len(plan['transfers'])} transfers")
    return plan
