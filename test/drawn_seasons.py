"""Draws whole seasons from a seed.

Scripts expect certain cartons of certain seeds, so what these draw mustn't change.
"""
import random
from datetime import date, timedelta

START = date(2027, 3, 1)
SIZES = [str(size) for size in range(35, 47)]


def day(number):
    return str(START + timedelta(number))


def day_number(written):
    return (date.fromisoformat(written) - START).days


def busy_season(days, order_count, presses):
    """Has two or four molds in each size, and six sizes in a carton."""
    return draw_season(
        seed=1, days=days, presses=dict(zip(["Bình Dương", "Đồng Nai", "Hải Phòng"], presses)),
        molds={size: "abcd" if "38" <= size <= "43" else "ab" for size in SIZES},
        order_count=order_count, priorities=9, cartons=(100, 700), sizes_per_carton=6,
        customer_prefix="Customer ", draw_factory=random.Random.choice,
    )


def one_mold_season(seed, order_count, most_cartons, presses, priorities):
    """Has one mold in each size, and nine sizes in a carton."""
    return draw_season(
        seed=seed, days=180, presses=dict.fromkeys("ABC", presses),
        molds=dict.fromkeys(SIZES, "a"),
        order_count=order_count, priorities=priorities, cartons=(50, most_cartons),
        sizes_per_carton=9, customer_prefix="c",
        # This is as fair as `choice`, but gives other factories for the same seed.
        draw_factory=lambda rng, factories: rng.choices(factories)[0],
    )


def draw_season(*, seed, days, presses, molds, order_count, priorities, cartons, sizes_per_carton,
                customer_prefix, draw_factory):
    """`presses` is by factory, and `molds` has a letter for each mold of each size."""
    rng, factories, orders = random.Random(seed), list(presses), []
    for number in range(order_count):
        smallest = rng.randrange(len(SIZES) - sizes_per_carton + 1)
        sizes = SIZES[smallest:smallest + sizes_per_carton]
        orders.append({
            "id": f"PO-{number}",
            "customer": f"{customer_prefix}{number % 7}",
            "factory": draw_factory(rng, factories),
            "priority": rng.randint(1, priorities),
            "ship_date": day(rng.randint(10, days)),
            "cartons": rng.randint(*cartons),
            "assortment": {size: rng.randint(1, 3) for size in sizes},
        })
    sundays = [day(number) for number in range(6, days, 7)]
    return {
        "start": day(0),
        "factories": [
            {"name": name, "presses": count, "closed": sundays} for name, count in presses.items()
        ],
        "transfer_times": [
            {"between": [factories[a], factories[b]], "days": transit}
            for a, b, transit in [(0, 1, 1), (0, 2, 4), (1, 2, 4)]
        ],
        "pairs_per_day": {size: 240 - 5 * at for at, size in enumerate(SIZES)},
        "molds": [
            {"id": f"{size}-{letter}", "size": size, "factory": rng.choice(factories)}
            for size, letters in molds.items()
            for letter in letters
        ],
        "orders": orders,
    }
