# Notes

## Open questions about the spec
None.

## Rules that must always hold
1. A mold is in one place at a time, and makes nothing in transit.
2. A carton counts only when every size in its assortment is there in whole pairs. Those are the
   order's `made` pairs, and those planned at its factory before the ship date.
3. Every pair, made or planned, counts once, for one order.
4. No mold makes more than its daily output, and no factory runs more molds than it has presses, or
   any on a day when it's closed.
5. An order never goes short because mold days went to an order of lower priority.
6. A mold is moved only when that completes more cartons for an order, and takes none from a higher
   one. So it makes no stay that it could skip, by leaving on any day, at no cost in cartons. Nor
   do two molds of one size trade places, or make two transfers where one would do.
7. An order that goes short is told what limits it. That's never presses if every factory has one
   for every mold, and never a size whose made pairs cover the next carton.
8. No short order could get another full carton from spare mold days alone, with every planned run
   left as it is. README.md says when a mold is spare.
9. A mold that's to be transferred leaves on the day after its last run of that stay. With no run,
   it leaves its first stay on the start date or once it's ready, and a later one on the day that
   it arrives. That holds even if either factory is closed, or the mold then has to wait for a press.
10. No mold works or leaves before it's ready.
11. By priority, a plan is no worse than the best that exactly its planned transfers allow, nor than
    the plan without them. Its transfers still keep all the rules above.
12. Advancing to any date and planning again, with nothing edited, never gives a worse plan by
    priority.
13. What advancing prints is always accepted as a problem.
14. Adding a reject allowance changes no order's full cartons or limit, no transfer, and no run's
    days.
15. The order of a JSON object's keys changes nothing in a plan. Reordering factories, molds or
    transfer times changes no order's cartons or limit, no run and no transfer.
16. In each size that has a run, an order's extra pairs and its `extras_short` add up to its
    allowance.
17. Each customer is listed once, with all the cartons of just that customer's orders.

## Other rules
- Priority outranks the group's total, so a transfer for a high order can lower that total.
- An order is made at the one factory that the planner names. Soles don't travel.
- A mold day goes to one order. What's left of an order's last mold day in a size goes unused,
  except by its own extra pairs.
- An order isn't worked on its ship date.
- Between orders of equal priority, the earlier ship date goes first, and then the one listed first.
- An order may ship in part. The plan makes only the pairs that its full cartons still lack, and
  the extra pairs of its reject allowance.
- The allowance is a percentage of all the pairs in the full cartons, made ones too, rounded up in
  each size. A size with no run gets none, even if its made pairs have no surplus.
- The last run makes as many extra pairs as its last day has room for, and earlier runs make none.
- An order whose ship date is on or before the start gets just the cartons that its made pairs fill.
  It isn't an error.
- A transfer takes calendar days, including days when a factory is closed. It goes directly, and
  takes as long in each direction. A transfer of 0 days happens overnight.
- No route by way of the third factory is looked for. The planner lists the quickest time, or plans
  both transfers.
- A mold isn't free while it has work to do where it is, even for a lower order. Nobody gives up a
  carton just so that another order finishes sooner.
- Sending molds on early can change the promises, but only for the better: taking orders by
  priority, the first whose cartons differ gets more. A search that has to hurry doesn't make sure
  of that.
- A mold stays where it last worked. It isn't sent home at the end.
- Changing the mold in a press, or the order on a mold, takes no time.
- Work is put as early as the transfers allow, so when a mold arrives sooner, its runs and its later
  transfers move up. A mold may change presses from one day to the next.
- The hardest season of 200 orders may take a minute and a half. To stay within that, a long search
  hurries, at a small cost in cartons and with every rule kept. Otherwise better plans outrank
  speed.
- Where planned transfers give the same cartons as the plan without them, the plan that's made from
  them is chosen, unless it has more transfers.
- A hand-changed plan's `customers`, `promised`, `change`, `extra_pairs` and `extras_short` needn't
  be kept up to date, since advancing uses none of them. Its limits mustn't name a size that made
  pairs cover.
- A run that's added by hand, in a size outside its order's assortment, passes the check. Advancing
  leaves its pairs out of `made`, which can't list that size.
- Made pairs go up to 2^63 - 1 in each size. Advancing past that is refused, and exits with 1.
- Advancing prints `made`, `closed` and `planned_transfers` even if they're empty, and prints JSON
  with or without `--json`.
- A field that isn't known is refused, since it may be a misspelling.
- A problem is refused if its molds times its days come to more than 4 billion.
- A limit, `extra_pairs` and the like list sizes that are numbers from the smallest, and then any
  others by their spelling. "8.5" is a number, and "8,5" and "8½" aren't.
- Ties in the search go by the names of factories and molds, so renaming one can change a plan.
- Apart from customers, names and sizes are compared exactly as they're written, so "8" and "8.0"
  are two sizes.
