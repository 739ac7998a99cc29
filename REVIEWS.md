# Reviews

## 2027-01-08, of a42481c
One bug, of speed. No panic was seen, and no plan that breaks a rule.

### Bug: a season with one mold in each size and few presses takes 5 to 19 minutes
**Input.** Three factories, 12 molds, 180 days, and cartons of nine sizes. Save the script below as
mk.py, and run `python3 mk.py 3034 30 1116 2 1 | tmp/main`. Its arguments are the seed, the orders,
the most cartons in an order, the presses at each factory, and the number of priorities.

**Right answer.** A plan within a minute and a half, which NOTES.md allows for "the hardest season of
200 orders", and in seconds for 30 orders. README.md gives 10 to 40 seconds for 200 orders, with
three times as many molds.

**What it did.** It printed a plan, after these times:

| Arguments | Season | Time |
|-|-|-|
| `1 200 150 3 1` | 200 orders of equal priority, 3 presses each | 19 minutes |
| `3034 30 1116 2 1` | 30 orders of equal priority, 2 presses each | 5 minutes, twice |
| The same, with seeds 1 to 5 | | 68 s, over 100 s, over 100 s, 20 s and 84 s |
| `1 200 150 3 9` | 200 orders of nine priorities, 3 presses each | 87 s |

For scale, `test/season.py --scarce-presses` took 72 s on the same machine. Seed 3034 was the slowest
of 256 seasons of 20 to 40 orders, whose median was 1.2 s. Seven of those took over 30 s, all with
one mold in each size, and two of them with unequal priorities.

```python
import json, random, sys
from datetime import date, timedelta
seed, count, most, presses, priorities = map(int, sys.argv[1:])
rng, sizes, orders = random.Random(seed), [str(size) for size in range(35, 47)], []
day = lambda number: str(date(2027, 3, 1) + timedelta(number))
for number in range(count):
    first = rng.randrange(4)
    orders.append(dict(
        id=f"PO-{number}", customer=f"c{number % 7}", factory=rng.choices("ABC")[0],
        priority=rng.randint(1, priorities), ship_date=day(rng.randint(10, 180)),
        cartons=rng.randint(50, most),
        assortment={size: rng.randint(1, 3) for size in sizes[first:first + 9]}))
sundays = [day(number) for number in range(6, 180, 7)]
print(json.dumps(dict(
    start=day(0), orders=orders,
    factories=[dict(name=name, presses=presses, closed=sundays) for name in "ABC"],
    transfer_times=[dict(between=list(pair), days=days)
                    for pair, days in [("AB", 1), ("AC", 4), ("BC", 4)]],
    pairs_per_day={size: 240 - 5 * at for at, size in enumerate(sizes)},
    molds=[dict(id=f"{size}-a", size=size, factory=rng.choice("ABC")) for size in sizes])))
```

### Known gaps that could hurt, for the owner to decide
README.md or NOTES.md allows each of these. The cases start on 2027-03-01, with no closed days. A–B
takes 1 day, and A–C and B–C take 4. A mold makes 120 pairs a day, and a carton holds 12 pairs of
each of its sizes. Orders are listed by priority.

1. **An allowance can give no extra pairs.** 30 cartons of size 42 at A, where the mold is, ship on
   March 10 with an allowance of 10. They get 0 extra pairs, where the ticket's percentage gives 36,
   since 360 pairs take exactly three days. With two molds and presses, 95 cartons at 2% get 0 of 23,
   though the second mold's only run makes 60 pairs and has room for them all. The table doesn't say
   that an allowance fell short, and its total can hide a size that got none.
2. **Another mold can cost cartons, even with three orders.** Each factory has one press, and a size
   42 mold is at B. 20 cartons at A ship on March 19, 20 at B on March 26, and 90 at A on March 10.
   They get 20, 20 and 80. Add a second mold at C, and the third gets 60, limited by "presses",
   though the same presses made 80.
3. **So can another press.** Each factory has one press, and molds of sizes 41 and 42 are at C. 60
   cartons of both sizes at A ship on March 17, and 140 at B on March 13. They get 60 and 30. With
   two presses at A, they get 60 and 20.
4. **A replan with nothing edited can take away a whole promise.** Presses are 1, 2 and 1, and molds
   of sizes 41 and 42 are at A. 20 cartons of both sizes at B ship on March 19, 160 of both at C on
   March 21, and 90 of size 41 at C on March 17. They get 20, 60 and 40. Advanced to March 2, they
   get 20, 80 and 0.
5. **A new lowest order can cost a higher one its cartons.** Presses are 2, 1 and 1, and molds of
   sizes 41 and 42 are at B. 180 cartons of both sizes at A ship on March 25, 190 of both at B on
   March 20, and 90 of size 42 at B on March 9. They get 180, 20 and 10. Add 140 of both at A, on
   March 25, and they get 180, 30, 0 and 0.
6. **One customer can be listed twice.** "Bình" with its accent as a separate character looks the
   same as with a composed one, and Vietnamese keyboards type both. The Customers table then has two
   rows that look alike, each with part of the cartons.

Gaps 2 to 5 are rare in small problems: each showed in fewer than 1 in 1,000 of those drawn.

### What was tried, and held
- 27,000 drawn problems of up to ten orders, with ties, closed days, overnight transfers, quicker
  detours, made pairs, late molds and planned transfers. A separate day-by-day checker tried rules 5,
  8 and 9 of NOTES.md, needless stays, and wrongly blamed molds or presses. Each was also planned
  without its advice, without its lowest order and with allowances, and was then replanned twice.
  The extra pairs were always just those that README.md describes.
- 12,000 problems of up to three years, and 400 seasons of up to 40 orders, each replanned once.
- JSON that's cut short, doubled, or has a repeated key or a byte order mark. Odd allowances, control
  characters in names, the years 0 and 9999, the largest counts, no presses, and a size with no mold.
- Hand-changed plans with huge, backward or stretched runs, or misspelled fields. A full disk.
- All of it went through the command, which calls the library's `make_plan` and `advance`.
