#!/usr/bin/env python3
"""Plans a busy half year with the built program, and replays the plan a day at a time.

Its options give a season of another size, or one in which molds wait for presses. With --replan,
it's advanced by three weeks, and the new plan is replayed too. With --allowances, so is a plan in
which every order has a reject allowance.
"""
import argparse
import json
import sys
import tempfile
from collections import Counter

sys.dont_write_bytecode = True
from drawn_seasons import busy_season, day
from replay import checked_plan, run_program


def good_plan(problem, scarce_presses):
    plan = checked_plan(problem)

    # A plan that made nothing would pass the replay.
    order_count = len(problem["orders"])
    full = sum(outcome["full_cartons"] == outcome["ordered"] for outcome in plan["orders"])
    print(f"{full} of {order_count} orders are full")
    assert full >= order_count // 2

    if scarce_presses:
        causes = Counter(each["limit"]["cause"] for each in plan["orders"] if "limit" in each)
        print(f"{causes['presses']} are limited by presses")
        assert causes["presses"] >= order_count // 10

    return plan


def check_replan(problem, plan, scarce_presses):
    with tempfile.NamedTemporaryFile("w") as plan_file:
        json.dump(plan, plan_file)
        plan_file.flush()
        later = run_program(problem, "--advance", day(21), "--plan", plan_file.name)
    assert later["planned_transfers"]

    new_plan = good_plan(later, scarce_presses)
    orders = problem["orders"]
    queue = sorted(range(len(orders)),
                   key=lambda at: (orders[at]["priority"], orders[at]["ship_date"]))
    assert ([new_plan["orders"][at]["full_cartons"] for at in queue]
            >= [plan["orders"][at]["full_cartons"] for at in queue])


def check_allowances(problem, plan, scarce_presses):
    orders = [{**order, "reject_allowance": [2, 5, 100][at % 3]}
              for at, order in enumerate(problem["orders"])]
    new_plan = good_plan({**problem, "orders": orders}, scarce_presses)

    # With its extra pairs taken out, the plan is as it was.
    reported = {(outcome["order"], size): pairs for outcome in new_plan["orders"]
                for size, pairs in outcome.pop("extra_pairs").items() if pairs}
    assert reported
    has_run = {(run["order"], run["size"]) for run in plan["production"]}
    for order, outcome in zip(orders, new_plan["orders"]):
        short = {size: -(-outcome["full_cartons"] * pairs * order["reject_allowance"] // 100)
                 - reported.get((order["id"], size), 0)
                 for size, pairs in order["assortment"].items() if (order["id"], size) in has_run}
        assert outcome.pop("extras_short", {}) == {size: n for size, n in short.items() if n}, order
    for before, run in zip(plan["production"], new_plan["production"]):
        if run != before:
            run["pairs"] -= reported.pop((run["order"], run["size"]))
    assert new_plan == plan and not reported


def main():
    parser = argparse.ArgumentParser(description=__doc__)
    parser.add_argument("--days", type=int, default=180)
    parser.add_argument("--orders", type=int, default=200)
    parser.add_argument("--scarce-presses", action="store_true")
    parser.add_argument("--replan", action="store_true")
    parser.add_argument("--allowances", action="store_true")
    options = parser.parse_args()

    presses = [10, 8, 6] if options.scarce_presses else [14, 12, 8]
    problem = busy_season(options.days, options.orders, presses)
    plan = good_plan(problem, options.scarce_presses)
    if options.replan:
        check_replan(problem, plan, options.scarce_presses)
    if options.allowances:
        check_allowances(problem, plan, options.scarce_presses)


if __name__ == "__main__":
    main()
