# Sole molds for shoe orders

This program helps the planner of a group of shoe factories that share a few costly sole molds. A
carton of shoes holds several sizes, so a shortage of molds in one size holds up the whole carton.

You give it the factories, the molds and the orders. It gives mold days to the orders by priority,
and moves molds between factories when that completes more of an order's cartons. It tells you what
each mold makes on which days, how many full cartons each customer can expect, and what limits each
order that goes short. It's a Stet library, with a small command that drives it.

Every plan is checked before you get it, by a check that's proved to pass only plans that can be
carried out. That a plan is a good one is only tested, and the search can miss a better plan. The
last sections say more about both.

## A first plan
A problem is a JSON file. In [examples/small.json](examples/small.json), two orders at two factories
both need the only mold of size 42:

```json
{
  "start": "2027-03-01",
  "factories": [
    {"name": "Bình Dương", "presses": 2},
    {"name": "Đồng Nai", "presses": 2, "closed": ["2027-03-07"]}
  ],
  "transfer_times": [{"between": ["Bình Dương", "Đồng Nai"], "days": 1}],
  "pairs_per_day": {"41": 120, "42": 120},
  "molds": [
    {"id": "41-a", "size": "41", "factory": "Bình Dương"},
    {"id": "41-b", "size": "41", "factory": "Đồng Nai"},
    {"id": "42-a", "size": "42", "factory": "Bình Dương"}
  ],
  "orders": [
    {"id": "PO-1", "customer": "Northtrail", "factory": "Bình Dương", "priority": 1,
     "ship_date": "2027-03-05", "cartons": 60, "assortment": {"41": 6, "42": 6}},
    {"id": "PO-2", "customer": "Kestrel", "factory": "Đồng Nai", "priority": 2,
     "ship_date": "2027-03-09", "cartons": 100, "assortment": {"41": 6, "42": 6}}
  ]
}
```

In this folder, build the command and give it that file:

```sh
stet build
tmp/main examples/small.json
```

It prints the plan:

```text
Customers
Customer    Ordered  Full cartons
Northtrail       60            60
Kestrel         100            60

Orders
Order  Customer    Ordered  Full cartons  Limited by
PO-1   Northtrail       60            60  -
PO-2   Kestrel         100            60  molds in size 42

Transfers
Mold  Size  From        To        Leaves      Arrives
42-a  42    Bình Dương  Đồng Nai  2027-03-04  2027-03-05

Production
Factory     Mold  Size  Order  First day   Last day    Pairs
Bình Dương  41-a  41    PO-1   2027-03-01  2027-03-03    360
Bình Dương  42-a  42    PO-1   2027-03-01  2027-03-03    360
Đồng Nai    41-b  41    PO-2   2027-03-01  2027-03-03    360
Đồng Nai    42-a  42    PO-2   2027-03-05  2027-03-06    240
Đồng Nai    42-a  42    PO-2   2027-03-08  2027-03-08    120
```

PO-1 has the higher priority, so mold 42-a makes its pairs first, and then goes to Đồng Nai. Three
working days are left there before PO-2 ships, which is enough for 60 of its 100 cartons. An order
may ship in part like this, and the plan makes only the pairs for its full cartons.

With `--json`, the command prints the same plan as JSON. With no file, it reads the problem from
standard input. It exits with 1 for a mistake in the problem or in a plan that it's given, with 2
for a wrong option or a file that can't be read, and with 3 if output was lost.

## Writing a problem
A problem has these fields, and the sections on replanning and on extra pairs add some optional
ones. Counts go up to a million, except for made pairs.

| Field | What it holds |
|-|-|
| `start` | The first day that can be planned |
| `factories` | Each one's `name`, its `presses` (each runs one mold a day), and any `closed` dates |
| `transfer_times` | The `days` that a mold takes `between` each two factories. With one factory, it may be left out |
| `pairs_per_day` | What one mold makes in a day, for each size |
| `molds` | Each one's `id`, `size`, and `factory` at the start |
| `orders` | Each one's `id`, `customer`, `factory`, `priority`, `ship_date`, `cartons`, and `assortment`, which is the pairs of each size in a carton |

An order is made only at its own factory, and before its ship date. Its priority is any whole
number, and the lowest is served first. It has one assortment, so enter a purchase order that has
several as several orders.

In `transfer_times`, list the quickest time from door to door, even if that road passes the third
factory. The search doesn't look for such a route by itself.

Customers whose names are the same in Unicode's NFC, such as "Bình" with its accent composed or as a
separate character, are one customer. The total is spelled as in the first of their orders, and each
order keeps its own spelling. Case, spaces and different accents tell customers apart.

The order of a JSON object's keys changes nothing in the plan, and the order of `factories`, `molds`
and `transfer_times` changes only the order of its rows. The order of `orders` breaks ties, and that
of `planned_transfers` is the order in which they're made.

## Why an order goes short
An order that goes short has a limit, which says what keeps it from its next carton:
- `molds`: the sizes named have no more mold days to give, even if presses were free. Sizes that run
  out together are all named.
- `presses`: the sizes named need another mold day and have the molds, but the presses are full, at
  this factory or at one that would have to lend a mold.
- `working_days`: the factory isn't open on any day before the ship date. Every size that the next
  carton lacks is named.

Where a limit or the extra pairs list sizes that are numbers, the smallest comes first.

## Replanning
This section and the next use a larger problem, [examples/march.json](examples/march.json). Its plan
fills three orders, and gives PO-103 240 of its 400 cartons. Save the plan that you follow. On the
morning of March 9, advance the problem to that date:

    tmp/main --json examples/march.json > plan.json
    tmp/main --advance 2027-03-09 --plan plan.json examples/march.json > march-9.json

march-9.json is the problem as it stands if all went as planned. It says so in four fields, which
are optional in any problem:

| Field | What it holds | On March 9 |
|-|-|-|
| An order's `made` | Its pairs already made, by size. They count toward its cartons alone, even once it has shipped | PO-103 has `{"41": 1400}` |
| An order's `promised` | The cartons that the customer was last told. It changes no plan | PO-103 has 240 |
| A mold's `ready` | The first date on which it can work at its `factory`, or leave it | 42-a is on the road to Hải Phòng until March 11 |
| `planned_transfers` | Each one's `mold`, `to` and `leaves` | None, since both molds have left |

Now correct what went differently. The truck is late, so change 42-a's `ready` to 2027-03-15, and
plan again with `tmp/main march-9.json`:

    Orders
    Order   Customer    Ordered  Full cartons  Promised  Change  Limited by
    PO-101  Northtrail      300           300       300       0  -
    PO-102  Kestrel         320           320       320       0  -
    PO-103  Kestrel         400           150       240     -90  molds in size 42
    PO-104  Marlow          250           250       250       0  -

**With nothing edited, the new plan is never worse by priority.** It can be better, and then a lower
order may lose some or all of its cartons to a higher one, which the Change column shows.

**Planned transfers are advice.** Taken in the order listed, each goes from wherever the mold then
is, on its date or as soon afterwards as it can. One to where the mold already is counts for
nothing. The plan may drop or change them. By priority, it's no worse than the best that exactly
those transfers allow, nor than the plan without them.

The plan that you give to `--plan` may have been changed by hand, and is checked as `find_breach`
checks it. A run is taken to make the full daily output each day until its pairs are done. The
command exits with 1 if the date is before the start, or if made pairs would pass 2^63 - 1 in a
size.

## Extra pairs against rejects
A few rejected soles can mean fetching back a mold that has moved on. To run a little over while it's
still in the press, give an order a `reject_allowance`, which is a whole percentage from 0 to 100.
Any other number exits with 1. With `"reject_allowance": 2` on march.json's first two orders:

    Orders
    Order   Customer    Ordered  Full cartons  Extra pairs  Extras short   Limited by
    PO-101  Northtrail      300           300           48  24 in size 40  -
    PO-102  Kestrel         320           320           79  -              -
    PO-103  Kestrel         400           240            -  -              molds in size 42
    PO-104  Marlow          250           250            -  -              -

In each size, the extra pairs are that percentage of all the pairs that the order's full cartons
hold, made ones too, rounded up. They're added to the order's last run in that size, and to no
other. Of runs that end on the same day, that's the one that makes the fewest pairs on that day, and
then the one listed last. An allowance changes no order's full cartons or limit, no transfer, and no
run's days.

**A size can get fewer extra pairs than that, or none.** The run makes only as many as its last day
has room for, and a size with no run gets none. In the JSON, the order's `extra_pairs` says what the
plan makes in each size. PO-101 has `{"38": 18, "39": 30, "40": 0}`, since its 1,200 pairs of size 40
take exactly six days. Its `extras_short` is `{"40": 24}`. That lists each size that has a run and
got fewer than its allowance, with how many fewer. It's left out if there's no such size, and so is
the column if no order has one.

Advancing keeps the allowance, and counts extra pairs into `made` like any others. Take the rejects
off `made` before you plan again.

## The library
To use it in your own project, run `stet add DIR group/molds` there, where DIR is this folder.
molds.stet lists all that you can then use. `make_plan` takes a `Problem` (src/problem.stet), and
returns a `Plan` (src/plan.stet) or fails with a `Mistake`. `advance(problem, plan, date)` does what
`--advance` does, or fails with a `Refusal`. An `Order` with a `reject_allowance` gets an `Outcome`
with `extra_pairs`, and with `extras_short` if they fall short. The library uses no files, clock or
randomness.

```stet
import json
import group/molds { Problem, make_plan }

fn print_promises(problem_json: Str) {
  plan = make_plan(json.decode_strict<Problem>(problem_json))
  for total in plan.customers() {
    Console.print("{total.customer} can expect {total.full_cartons} full cartons")
  }
}
```

`find_breach` checks a plan, such as one that was changed by hand. Holding a mold back isn't a
breach, and nor is a `promised`, `change`, `extra_pairs` or `extras_short` that's out of date. It
doesn't check the problem, so if that has changed too, call `problem.validate()` first.

## How good a plan is
Priority is strict: one more carton for an order outweighs any number for the orders below it. So a
transfer for a high order can lower the group's total. A plan is worse "by priority" if the highest
order whose cartons differ gets fewer, and in a plan that's no worse, a lower order can still lose
all its cartons. Given where the molds are, a maximum flow finds the most that each order can have.

**No short order could get another full carton from spare mold days,** in one size or in several at
once, with every planned run left as it is. Nor could it if the lower orders' runs were taken away.
A mold is spare for an order on a day when:
- it has no run that day;
- the order's factory is open and has a free press, and the day is before the ship date; and
- it has time to get there directly from its run before (or from where it starts, once it's ready),
  and on directly to its next run, if any.

**A mold is sent on as soon as it's free,** which is the day after its last run at that factory. With
no run there, it leaves on the start date or once it's ready, or on the day that it arrives. Its
runs at the next factory move up, and so do the transfers after them. No mold waits for a run where
it is while the factory is open and has a free press. But work isn't always split between two molds
of one size, so one may stand idle while the other does it all.

**No mold makes a stay that it could simply skip,** even by passing straight through its other
stops. Nor does one come to a factory and another of its size leave, where a single transfer or none
would do.

## What the search can miss
The transfers come from a search that doesn't try every plan. Here is what you can do about that:
- **When you change a problem, keep the earlier plan.** If it's still possible, give its transfers
  as `planned_transfers`, each with its `mold`, `to` and `leaves`. The new plan is then no worse by
  priority.
- **If you can see better transfers, give those as `planned_transfers`.** By priority, the plan is
  never worse than without them. That's also how to send a mold by way of the third factory.
- **Take a limit as a hint, before you buy a mold or a press.** It's only as exact as the search,
  and can name molds or presses that a better plan would have found enough.

These are the known gaps:
- A larger order, a later ship date or a quicker road can give a worse plan, just as another mold or
  press can, since the search then takes another path. That happens even with two or three orders.
- A tight season can go short though every order could be full. Some orders may then get nothing.
- Adding lower orders can change what higher ones get. A new transfer may let one of them have more,
  at the cost of those below it.
- The search can miss cartons that need both new transfers and a change to the runs of that order or
  a higher one, such as a run on other days or on another mold.
- It doesn't look for a route by way of the third factory, even where that's quicker.
- There may be a plan with fewer transfers, in which other molds change their routes or days.

**In the hardest seasons the search hurries, which can cost cartons.** That happens after 10 to 15
seconds' work on a shortage of presses, as with one mold in each size and two or three presses. The
work is counted and not timed, so the plan is the same on any machine. From then on, the search
stops going back to find new transfers for the orders that it has served, apart from loans of spare
days. Every rule above still holds, but a limit may name presses where a new transfer would do, and
a single order can gain or lose all its cartons.

### Measurements
These come from generated problems, on a slow machine, and some from earlier versions of the search.
How close it comes to the best plan in a real season isn't known.

| What was tried | What came of it |
|-|-|
| 200 orders over 180 days, with 36 molds | They usually take 10 to 25 seconds, and up to twice as long with planned transfers |
| Seasons with one mold in each size and few presses | The slowest took about 50 seconds, and about 80 to replan |
| 526 tiny problems in which no detour beats a direct transfer | All but one got the best possible plan |
| A larger order, a later ship date or a quicker road, in 27,000 problems of up to ten orders | The plan was worse in 12, 138 and 33 of them |
| One more mold or press, in seasons of 40 orders | The plan was worse in at most 2 of 100 |
| Adding the last 10 orders of such seasons | A higher order lost cartons in 3 or 4 of 100 |
| 200 seasons of 20 orders that could all be full, with no day to spare | Some order went short in 95, and with three days to spare in 17. The worst lost 11% of its cartons |
| 19 hard seasons of 30 to 200 orders, also planned with no hurry, which took up to half an hour | Hurrying cost 0.1% of all their cartons. The worst lost 5.5%, and the best gained 4.2%. By priority, 11 were worse, 4 better and 4 the same |
| 127 seasons with two to four molds in each size | Hurrying changed no order's cartons |

## What's proved, and what's tested
What's proved holds for every problem, and `stet prove` checks it. What's tested held for the
problems that were tried, and `stet test --scripts` tries them again.

**Proved.** These are about calls that return. That a call doesn't panic, and ends, is only tested.
- `make_plan` refuses a problem just when it's inconsistent (src/consistency.stet): a name is listed
  twice, a factory, mold or size isn't listed, an order has made a size outside its assortment, the
  transfer times aren't one for each two factories, or there are more than 4 billion mold days.
  Which mistake it reports is only tested.
- A plan repeats each order's `promised`, and its `change` is the full cartons less those promised.
- An order has `extra_pairs` just when it has an allowance. They list just its sizes, and none is
  above the percentage, rounded up (src/allowances.stet). That any are made, as many as fit and in
  the right run, is only tested.
- In each size that has a run, an order's `extra_pairs` and `extras_short` add up to that
  percentage. `extras_short` lists no other size, and none that lacks nothing, and is never empty.
- Extra pairs are added to a finished plan. Adding them changes no cartons, limit, transfer or run's
  days, and changes nothing if no order has an allowance. `extra_pairs` is exactly what the order's
  runs gained in each size. That an allowance doesn't affect the plan before then is only tested.
- `advance` refuses just when the problem is inconsistent, the date is before the start, the plan
  breaks a rule under "Checked on every call", or made pairs would pass 2^63 - 1 (src/progress.stet).
- An advanced problem is consistent, and starts on the date. In each of its sizes, an order keeps
  its made pairs and gains exactly what its own runs made before the date. It's promised its cartons
  in the plan, and nothing else about it changes. The rest is only tested: where the molds are and
  when they're ready, which transfers are still planned, and that the molds, presses, closed days,
  transfer times and daily outputs are kept.
- `Plan.customers` lists each customer once, taking names that are the same in NFC as one, and
  spelled as in their first order. It has the cartons ordered and the full cartons of just that
  customer's orders, so none is lost or counted twice. The list's order is only tested.
- `find_breach` passes a plan only if it keeps the rules under "Checked on every call"
  (src/rules.stet). If the problem is consistent, it passes every plan that does.

**Checked on every call.** Nothing is proved of the search's plans. `make_plan` gives each to
`find_breach`, and panics rather than return one that breaks these rules:
- No run or transfer begins before the start, or before its mold is ready.
- A mold works only where it is, and never in transit. Each transfer leaves from where the mold is,
  and takes the listed time.
- No mold has two runs on one day, and each run is for exactly one listed order, so no pair is
  promised twice.
- A run makes at least one pair, in its mold's size, and no more than the daily output allows. No
  factory runs more molds on any day than it has presses, or any on a closed day.
- An order is worked only at its own factory, and before its ship date.
- Each order is reported with its own customer and the cartons that it ordered. It's promised
  exactly the cartons that its own made and planned pairs fill in every size, up to that number.
- An order has a limit just when it's short, and the limit names one or more of its own sizes. It
  names none whose made pairs cover the next carton. Whether it names the right cause, or the sizes
  that are really scarce, isn't checked.

**Only tested.** A plan that made nothing could keep those rules, so all that makes a plan good is
only tested. The tests generate problems, with unequal outputs and tied priorities. They check tiny
ones against a model that tries every plan, and ones of up to ten orders by counting day by day.
- With the plan's transfers, no order could have more except by taking from a higher one.
- Taken by priority, orders are never worse off for lower orders being added, or (in tiny problems)
  for transfers.
- If any one mold skipped some of its stays in a row, whichever day it then left, some order would
  lose cartons. Where detours are quicker, it couldn't make the same runs even if its other
  transfers moved to other days.
- So would one if a transfer were dropped, or if one into a factory and one out of it were made a
  single transfer, whichever molds of that size made the rest.
- Every mold leaves as soon as it's free, and no run could start sooner on a free press. Taken by
  priority, orders are never worse off than if molds were left to wait, unless the search hurries.
- Spare mold days can't fill another carton, with or without the lower orders' runs.
- A limit has the right cause and sizes. Molds aren't named if their idle days would be enough, were
  presses free, and presses aren't if every factory has one for every mold. That no scarce size is
  left out is tested only in tiny problems.
- The plan makes only the pairs that its full cartons still lack, and any extra pairs.
- By priority, a plan is no worse than exactly its planned transfers allow, or than without them.
  Nor is it worse after advancing and planning again, three times over, with allowances or without.
- Shuffling keys changes nothing, and shuffling factories, molds or transfer times changes only the
  order of rows. That sizes are listed from the smallest is tested on an example.
- A search that has to hurry keeps to priority, spare days and planned transfers, sends molds on
  when they're free, and makes no needless transfer.
- The search's plans pass `find_breach`, even with the largest counts and the furthest dates.

Reading the JSON and printing the plan are tested on examples. test/package.sh uses the library from
another project. test/season.py replays a plan of 200 orders, and checks its cartons, its spare days
and when its molds leave. test/scarce_presses.sh does that for 100 orders with too few presses, and
again after a replan, and with allowances. slow/scarce_presses.sh has 200 such orders, and
slow/one_mold.py times and replays 19 seasons with one mold in each size. Those two have to be run
by hand.

NOTES.md lists the rules that must always hold, and the finer ones that this page doesn't give.
