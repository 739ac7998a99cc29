#!/usr/bin/env python3
"""Plans a busy half year with the built program, and replays the plan a day at a time.

Its options give a season of another size, or one in which molds wait for presses. With --replan,
it's advanced by three weeks, and the new plan is replayed too. With --allowances, so is a plan in
which every order has a reject allowance.
"""
import argparse
import json
import os
import random
import subprocess
import tempfile
from collections import Counter
from datetime import date, timedelta
from itertools import combinations

parser = argparse.ArgumentParser()
parser.add_argument("--days", type=int, default=180)
parser.add_argument("--orders", type=int, default=200)
parser.add_argument("--scarce-presses", action="store_true")
parser.add_argument("--replan", action="store_true")
parser.add_argument("--allowances", action="store_true")
OPTIONS = parser.parse_args()

START, DAYS, ORDERS = date(2027, 3, 1), OPTIONS.days, OPTIONS.orders
FACTORIES = ["Bình Dương", "Đồng Nai", "Hải Phòng"]
SIZES = [str(size) for size in range(35, 47)]


def day(number):
    return str(START + timedelta(number))


def first_day(problem, mold):
    """Returns the number of the first day on which the mold can be used."""
    return (date.fromisoformat(mold.get("ready", problem["start"])) - START).days


def make_problem(press_counts):
    rng = random.Random(1)
    orders = []
    for number in range(ORDERS):
        smallest = rng.randrange(7)
        orders.append({
            "id": f"PO-{number}",
            "customer": f"Customer {number % 7}",
            "factory": rng.choice(FACTORIES),
            "priority": rng.randint(1, 9),
            "ship_date": day(rng.randint(10, DAYS)),
            "cartons": rng.randint(100, 700),
            "assortment": {size: rng.randint(1, 3) for size in SIZES[smallest:smallest + 6]},
        })
    sundays = [day(number) for number in range(6, DAYS, 7)]
    return {
        "start": day(0),
        "factories": [
            {"name": name, "presses": presses, "closed": sundays}
            for name, presses in zip(FACTORIES, press_counts)
        ],
        "transfer_times": [
            {"between": [FACTORIES[a], FACTORIES[b]], "days": days}
            for a, b, days in [(0, 1, 1), (0, 2, 4), (1, 2, 4)]
        ],
        "pairs_per_day": {size: 240 - 5 * at for at, size in enumerate(SIZES)},
        "molds": [
            {"id": f"{size}-{letter}", "size": size, "factory": rng.choice(FACTORIES)}
            for size in SIZES
            for letter in ("abcd" if "38" <= size <= "43" else "ab")
        ],
        "orders": orders,
    }


def replay(problem, plan):
    """Returns the pairs that are made of each (order, size)."""
    orders = {order["id"]: order for order in problem["orders"]}
    sizes = {mold["id"]: mold["size"] for mold in problem["molds"]}
    places = {mold["id"]: (mold["factory"], day(first_day(problem, mold)))
              for mold in problem["molds"]}
    transit = {frozenset(time["between"]): time["days"] for time in problem["transfer_times"]}
    to_make = [run["pairs"] for run in plan["production"]]
    made = Counter({(order["id"], size): pairs for order in problem["orders"]
                    for size, pairs in order.get("made", {}).items()})
    leaves_by = {mold["id"]: first_day(problem, mold) for mold in problem["molds"]}

    for number in range(DAYS):
        today = day(number)
        for transfer in plan["transfers"]:
            if transfer["leaves"] == today:
                factory, arrived = places[transfer["mold"]]
                assert factory == transfer["from"] and arrived <= today, transfer
                assert number <= leaves_by[transfer["mold"]], ("stood idle", transfer)
                arrives = number + transit[frozenset([factory, transfer["to"]])]
                places[transfer["mold"]] = (transfer["to"], day(arrives))
                leaves_by[transfer["mold"]] = arrives + 1

        busy = {}
        for at, run in enumerate(plan["production"]):
            if run["first_day"] <= today <= run["last_day"]:
                factory, arrived = places[run["mold"]]
                order, size = orders[run["order"]], sizes[run["mold"]]
                assert factory == order["factory"] and arrived <= today < order["ship_date"], run
                assert run["mold"] not in busy, run
                busy[run["mold"]] = factory
                leaves_by[run["mold"]] = number + 1
                pairs = min(to_make[at], problem["pairs_per_day"][size])
                to_make[at] -= pairs
                made[order["id"], size] += pairs

        for factory in problem["factories"]:
            presses = 0 if today in factory["closed"] else factory["presses"]
            assert list(busy.values()).count(factory["name"]) <= presses, (factory["name"], today)

    return made


def spare_days(problem, plan, factory):
    """Yields each open day, with the free presses and the spare molds of each size."""
    here = factory["name"]
    transit = {name: time["days"] for time in problem["transfer_times"]
               if here in time["between"] for name in time["between"]}
    transit[here] = 0

    for number in range(DAYS):
        today = day(number)
        if today in factory["closed"]:
            continue

        # No detour beats a direct transfer here, so any run that's too near in time holds its mold.
        near = {name: (day(number - days), day(number + days)) for name, days in transit.items()}
        runs = [run for run in plan["production"]
                if near[run["factory"]][0] <= run["last_day"]
                and run["first_day"] <= near[run["factory"]][1]]
        held = {run["mold"] for run in runs}
        molds = Counter(mold["size"] for mold in problem["molds"]
                        if mold["id"] not in held
                        and first_day(problem, mold) + transit[mold["factory"]] <= number)
        yield today, factory["presses"] - sum(run["factory"] == here for run in runs), molds


def could_have_another_carton(problem, order, cartons, days):
    """It could unless some set of its sizes lacks more days than their spare molds can work."""
    def mold_days(count, size):
        pairs = max(count * order["assortment"][size] - order.get("made", {}).get(size, 0), 0)
        return -(-pairs // problem["pairs_per_day"][size])

    return all(
        sum(mold_days(cartons + 1, size) - mold_days(cartons, size) for size in sizes)
        <= sum(min(presses, sum(molds[size] for size in sizes))
               for today, presses, molds in days if today < order["ship_date"])
        for count in range(1, len(order["assortment"]) + 1)
        for sizes in combinations(order["assortment"], count)
    )


def run_program(problem, *options, seconds=None):
    output = subprocess.run(
        [os.environ["PROGRAM"], *options],
        input=json.dumps(problem).encode(), stdout=subprocess.PIPE, check=True, timeout=seconds,
    ).stdout
    return json.loads(output)


def checked_plan(problem, seconds=None):
    plan = run_program(problem, "--json", seconds=seconds)
    made = replay(problem, plan)
    spare = {each["name"]: list(spare_days(problem, plan, each)) for each in problem["factories"]}

    expected = Counter()
    for order, outcome in zip(problem["orders"], plan["orders"]):
        assortment = order["assortment"]
        cartons = min(made[order["id"], size] // pairs for size, pairs in assortment.items())
        if "reject_allowance" in order:
            cartons = min(cartons, order["cartons"])
        assert outcome["full_cartons"] == cartons, outcome
        if cartons < order["cartons"]:
            days = spare[order["factory"]]
            assert not could_have_another_carton(problem, order, cartons, days), outcome
        expected[order["customer"]] += cartons
    assert {total["customer"]: total["full_cartons"] for total in plan["customers"]} == expected

    print(f"{sum(expected.values())} cartons, with {len(plan['transfers'])} transfers")
    return plan


def good_plan(problem):
    plan = checked_plan(problem)

    # A plan that made nothing would pass the replay.
    full = sum(outcome["full_cartons"] == outcome["ordered"] for outcome in plan["orders"])
    print(f"{full} of {ORDERS} orders are full")
    assert full >= ORDERS // 2

    if OPTIONS.scarce_presses:
        causes = Counter(each["limit"]["cause"] for each in plan["orders"] if "limit" in each)
        print(f"{causes['presses']} are limited by presses")
        assert causes["presses"] >= ORDERS // 10

    return plan


def check_replan(problem, plan):
    with tempfile.NamedTemporaryFile("w") as plan_file:
        json.dump(plan, plan_file)
        plan_file.flush()
        later = run_program(problem, "--advance", day(21), "--plan", plan_file.name)
    assert later["planned_transfers"]

    new_plan = good_plan(later)
    orders = problem["orders"]
    queue = sorted(range(ORDERS), key=lambda at: (orders[at]["priority"], orders[at]["ship_date"]))
    assert ([new_plan["orders"][at]["full_cartons"] for at in queue]
            >= [plan["orders"][at]["full_cartons"] for at in queue])


def check_allowances(problem, plan):
    orders = [{**order, "reject_allowance": [2, 5, 100][at % 3]}
              for at, order in enumerate(problem["orders"])]
    new_plan = good_plan({**problem, "orders": orders})

    # With its extra pairs taken out, the plan is as it was.
    reported = {(outcome["order"], size): pairs for outcome in new_plan["orders"]
                for size, pairs in outcome.pop("extra_pairs").items() if pairs}
    assert reported
    has_run = {(run["order"], run["size"]) for run in plan["production"]}
    for order, outcome in zip(orders, new_plan["orders"]):
        short = {size: -(-outcome["full_cartons"] * pairs * order["reject_allowance"] // 100)
                 - reported.get((order["id"], size), 0)
                 for size, pairs in order["assortment"].items() if (order["id"], size) in has_run}
        assert outcome.pop("extras_short", {}) == {size: n for size, n in short.items() if n}, order
    for before, run in zip(plan["production"], new_plan["production"]):
        if run != before:
            run["pairs"] -= reported.pop((run["order"], run["size"]))
    assert new_plan == plan and not reported


if __name__ == "__main__":
    season = make_problem([10, 8, 6] if OPTIONS.scarce_presses else [14, 12, 8])
    first_plan = good_plan(season)
    if OPTIONS.replan:
        check_replan(season, first_plan)
    if OPTIONS.allowances:
        check_allowances(season, first_plan)
