# Reviews

## 2027-01-08, of a42481c
One bug, of speed. No panic was seen, and no plan that breaks a rule.

### Bug: a season with one mold in each size and few presses takes 5 to 19 minutes
**Input.** Three factories, 12 molds, 180 days, and cartons of nine sizes. Save the script below as
mk.py, and run `python3 mk.py 3034 30 1116 2 1 | tmp/main`. Its arguments are the seed, the orders,
the most cartons in an order, the presses at each factory, and the number of priorities.

**Right answer.** A plan within a minute and a half, which NOTES.md allows for "the hardest season of
200 orders", and in seconds for 30 orders. README.md gives 10 to 40 seconds for 200 orders, with
three times as many molds.

**What it did.** It printed a plan, after these times:

| Arguments | Season | Time |
|-|-|-|
| `1 200 150 3 1` | 200 orders of equal priority, 3 presses each | 19 minutes |
| `3034 30 1116 2 1` | 30 orders of equal priority, 2 presses each | 5 minutes, twice |
| The same, with seeds 1 to 5 | | 68 s, over 100 s, over 100 s, 20 s and 84 s |
| `1 200 150 3 9` | 200 orders of nine priorities, 3 presses each | 87 s |

For scale, `test/season.py --scarce-presses` took 72 s on the same machine. Seed 3034 was the slowest
of 256 seasons of 20 to 40 orders, whose median was 1.2 s. Seven of those took over 30 s, all with
one mold in each size, and two of them with unequal priorities.

```python
import json, random, sys
from datetime import date, timedelta
seed, count, most, presses, priorities = map(int, sys.argv[1:])
rng, sizes, orders = random.Random(seed), [str(size) for size in range(35, 47)], []
day = lambda number: str(date(2027, 3, 1) + timedelta(number))
for number in range(count):
    first = rng.randrange(4)
    orders.append(dict(
        id=f"PO-{number}", customer=f"c{number % 7}", factory=rng.choices("ABC")[0],
        priority=rng.randint(1, priorities), ship_date=day(rng.randint(10, 180)),
        cartons=rng.randint(50, most),
        assortment={size: rng.randint(1, 3) for size in sizes[first:first + 9]}))
sundays = [day(number) for number in range(6, 180, 7)]
print(json.dumps(dict(
    start=day(0), orders=orders,
    factories=[dict(name=name, presses=presses, closed=sundays) for name in "ABC"],
    transfer_times=[dict(between=list(pair), days=days)
                    for pair, days in [("AB", 1), ("AC", 4), ("BC", 4)]],
    pairs_per_day={size: 240 - 5 * at for at, size in enumerate(sizes)},
    molds=[dict(id=f"{size}-a", size=size, factory=rng.choice("ABC")) for size in sizes])))
```

### Known gaps that could hurt, for the owner to decide
README.md or NOTES.md allows each of these. The cases start on 2027-03-01, with no closed days. A–B
takes 1 day, and A–C and B–C take 4. A mold makes 120 pairs a day, and a carton holds 12 pairs of
each of its sizes. Orders are listed by priority.

1. **An allowance can give no extra pairs.** 30 cartons of size 42 at A, where the mold is, ship on
   March 10 with an allowance of 10. They get 0 extra pairs, where the ticket's percentage gives 36,
   since 360 pairs take exactly three days. With two molds and presses, 95 cartons at 2% get 0 of 23,
   though the second mold's only run makes 60 pairs and has room for them all. The table doesn't say
   that an allowance fell short, and its total can hide a size that got none.
2. **Another mold can cost cartons, even with three orders.** Each factory has one press, and a size
   42 mold is at B. 20 cartons at A ship on March 19, 20 at B on March 26, and 90 at A on March 10.
   They get 20, 20 and 80. Add a second mold at C, and the third gets 60, limited by "presses",
   though the same presses made 80.
3. **So can another press.** Each factory has one press, and molds of sizes 41 and 42 are at C. 60
   cartons of both sizes at A ship on March 17, and 140 at B on March 13. They get 60 and 30. With
   two presses at A, they get 60 and 20.
4. **A replan with nothing edited can take away a whole promise.** Presses are 1, 2 and 1, and molds
   of sizes 41 and 42 are at A. 20 cartons of both sizes at B ship on March 19, 160 of both at C on
   March 21, and 90 of size 41 at C on March 17. They get 20, 60 and 40. Advanced to March 2, they
   get 20, 80 and 0.
5. **A new lowest order can cost a higher one its cartons.** Presses are 2, 1 and 1, and molds of
   sizes 41 and 42 are at B. 180 cartons of both sizes at A ship on March 25, 190 of both at B on
   March 20, and 90 of size 42 at B on March 9. They get 180, 20 and 10. Add 140 of both at A, on
   March 25, and they get 180, 30, 0 and 0.
6. **One customer can be listed twice.** "Bình" with its accent as a separate character looks the
   same as with a composed one, and Vietnamese keyboards type both. The Customers table then has two
   rows that look alike, each with part of the cartons.

Gaps 2 to 5 are rare in small problems: each showed in fewer than 1 in 1,000 of those drawn.

### What was tried, and held
- 27,000 drawn problems of up to ten orders, with ties, closed days, overnight transfers, quicker
  detours, made pairs, late molds and planned transfers. A separate day-by-day checker tried rules 5,
  8 and 9 of NOTES.md, needless stays, and wrongly blamed molds or presses. Each was also planned
  without its advice, without its lowest order and with allowances, and was then replanned twice.
  The extra pairs were always just those that README.md describes.
- 12,000 problems of up to three years, and 400 seasons of up to 40 orders, each replanned once.
- JSON that's cut short, doubled, or has a repeated key or a byte order mark. Odd allowances, control
  characters in names, the years 0 and 9999, the largest counts, no presses, and a size with no mold.
- Hand-changed plans with huge, backward or stretched runs, or misspelled fields. A full disk.
- All of it went through the command, which calls the library's `make_plan` and `advance`.

## 2027-01-08, of 1d2fe31
A second look at the same code, where the first didn't look. Two bugs, both small. No panic was seen,
and no plan that can't be carried out. The bug of speed above is still open.

### Bug 1: the order of the keys in `pairs_per_day` changes what customers are promised
**Input.** Plan this, and then plan it with `"pairs_per_day": {"42": 120, "41": 120}`.

```json
{"start": "2027-03-01",
 "pairs_per_day": {"41": 120, "42": 120},
 "factories": [{"name": "A", "presses": 1}, {"name": "B", "presses": 1}],
 "transfer_times": [{"between": ["A", "B"], "days": 4}],
 "molds": [{"id": "41-a", "size": "41", "factory": "A"},
           {"id": "42-a", "size": "42", "factory": "A"}],
 "orders": [
  {"id": "PO-1", "customer": "X", "factory": "B", "priority": 1, "ship_date": "2027-03-19",
   "cartons": 10, "assortment": {"41": 12, "42": 12}},
  {"id": "PO-2", "customer": "Y", "factory": "A", "priority": 2, "ship_date": "2027-03-20",
   "cartons": 60, "assortment": {"41": 12, "42": 12}},
  {"id": "PO-3", "customer": "Z", "factory": "A", "priority": 3, "ship_date": "2027-03-20",
   "cartons": 100, "assortment": {"42": 12}}]}
```

**Right answer.** The same cartons both times. molds.stet says of `make_plan` that "the same problem
always gives the same plan", and these are the same problem: in a caller of the library, they're
`==`. A JSON object's keys have no order, and tools that export or tidy JSON often sort them.
README.md allows a search to miss a better plan, but doesn't say that this order matters.

**What it did.** PO-3 got 30 cartons the first time and 50 the second, from the command and from the
library. Reversing the keys changed some order's cartons in 52 of 710 drawn seasons of 12 to 40
orders with 3 to 8 presses at each factory, and in none of 259 with a press for every mold.

### Bug 2: a mold makes a stay that it could skip
It was seen only with four or more factories, overnight transfers and quicker detours, in 2 of about
25,000 such drawn problems. SPEC.md has three factories, and README.md says to list the quickest
times, so this may never touch the owner. The program does accept it.

**Input.** It starts on 2027-03-01, with factories A to D, one press each and no closed days. A–B,
A–C and B–D take 0 days, A–D takes 2, and B–C and C–D take 4. One size 42 mold is at A. It makes 120
pairs a day, and a carton holds 12. By priority, 10 cartons at A ship on March 2, 40 at B on March 6,
10 at D on March 10, and 70 at C on March 16.

**Right answer.** Four transfers: A, B, D, A, C. The mold leaves D on March 7, and reaches A and then
C on March 9. Rule 6 of NOTES.md says that a mold "makes no stay that it could skip, by leaving on any
day, at no cost in cartons". Given those four as `planned_transfers`, the program keeps them, with
the same runs and every order full.

**What it did.** Five transfers: A, B, D, B, A, C, with no run in the second stay at B.

### More known gaps that could hurt, for the owner to decide
README.md allows these, as a search that can miss a better plan, but it warns only of adding a mold,
a press or lower orders. The cases are set up as the first review's are. In 7 to 9, the earlier plan
is still possible, and the limit that's printed blames molds or presses that were enough for it.

7. **Ordering more can get an order nothing.** Presses are 1, 2 and 2. Molds of sizes 39, 40 and 41
   are at A, and one of 42 is at B. 10 cartons of size 42 at C ship on March 19, 30 of sizes 39 to 41
   at C on March 14, and 20 of all four at A on March 11. All are full. Raise the last to 30 cartons,
   and it gets 0, limited by presses.
8. **A later ship date can cost an order its cartons, even with two orders and presses to spare.**
   Each factory has two presses, and size 42 molds are at B and C. 40 cartons at B ship on March 7,
   and 20 at A on March 5. Both are full. Let the second ship on March 6, and it gets 10, limited by
   molds.
9. **So can a quicker road.** Presses are 4, 1 and 1. A size 41 mold is at A, and two of 42 are at C.
   40 cartons of both sizes at B ship on March 12, and 50 at A on March 9. They get 40 and 40. With
   A–C at 3 days, they get 40 and 20.
10. **Tight seasons are often short when they needn't be.** Orders were made up from a known
    schedule, so that all could be full. With 20 orders that ship on the day after that schedule
    finishes them, some order went short in 95 of 200 problems. With three days to spare, it was 17
    of 200. The worst lost 11% of all cartons, and some orders lost all of theirs. Given the
    schedule's transfers as `planned_transfers`, every order was always full.

Of 27,000 problems of up to ten orders, gap 7 showed in 12, gap 8 in 138 and gap 9 in 33. Listing the
factories backward changed the cartons in 26, and the molds in 14.

### What else was tried, and held
- 50,000 drawn problems of up to 18 orders, half of them with four to six factories, and with up to
  six molds in a size and long closures. Each was replanned twice. A separate checker tried rules 5, 9
  and 12 of NOTES.md, wrongly blamed presses, stays that could be skipped, and molds that cross on
  the road. The highest order never got less than sending it every mold at the start would give.
- 969 seasons of up to 40 orders, with allowances, each replanned four times. Most replans had edits:
  rejects, a late mold, a closed day, a new top priority and a halved order. The checker also tried
  rules 8 and 11 there, and molds that wait beside a free press.
- 7,200 problems built from a known answer, as in gap 10. With up to three orders, 10 of 4,800 fell
  short.
- Speed with five factories, 120 molds, 24 sizes, a whole year, ship dates in 9999, 700,000 cartons,
  and 1,000 orders that all fit. None took over 7 s.
- A separate caller of the library: a problem built in code, an empty one, an inconsistent one, and
  another problem's plan.
- A plan piped into `--advance`, an old plan used on the advanced problem, the two files swapped, a
  link, a loop of links, a folder, and closed input and output. UTF-16, Windows-1258, CRLF, nulls,
  numbers such as `3e2`, wrongly written dates, and a million open brackets.
