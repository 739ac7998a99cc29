# Notes

## Rules that must always hold
1. A mold is in one place at a time, and makes nothing in transit. It neither works nor leaves
   before it's ready.
2. A carton counts only when every size in its assortment is there in whole pairs. Those are the
   order's `made` pairs, and those planned at its factory before the ship date.
3. Every pair, made or planned, counts once, for one order.
4. No mold makes more than its daily output, and no factory runs more molds than it has presses, or
   any on a day when it's closed.
5. An order never goes short because mold days went to an order of lower priority.
6. A mold is moved only when that completes more cartons for an order, and takes none from a higher
   one. So it isn't sent home at the end, and makes no stay that it could skip, by leaving on any
   day, at no cost in cartons. Nor do two molds of one size trade places, or make two transfers
   where one would do.
7. An order that goes short is told what limits it. That's never presses if every factory has one
   for every mold, and never a size whose made pairs cover the next carton.
8. No short order could get another full carton from spare mold days alone, with every planned run
   left as it is. README.md says when a mold is spare.
9. A mold that's to be transferred leaves on the day after its last run of that stay, even if that
   run is for a lower order. With no run, it leaves its first stay on the start date or once it's
   ready, and a later one on the day that it arrives. That holds even if either factory is closed,
   or the mold then has to wait for a press.
10. By priority, a plan is no worse than the best that exactly its planned transfers allow, nor than
    the plan without them. Its transfers still keep all the rules above.
11. What advancing prints is always accepted as a problem. Whatever the date, planning it with
    nothing edited never gives a worse plan by priority.
12. Adding a reject allowance changes no order's full cartons or limit, no transfer, and no run's
    days. In each size that has a run, an order's extra pairs and its `extras_short` add up to its
    allowance.
13. The order of a JSON object's keys changes nothing in a plan. Reordering factories, molds or
    transfer times changes no order's cartons or limit, no run and no transfer.
14. Each customer is listed once, with all the cartons of just that customer's orders.

## Other rules
Planning:
- Between orders of equal priority, the earlier ship date goes first, and then the one listed first.
- Ties in the search go by the names of factories and molds, so renaming one can change a plan.
- Nobody gives up a carton just so that another order finishes sooner.
- An order whose ship date is on or before the start gets just the cartons that its made pairs fill.
  It isn't an error.
- A mold day goes to one order. What's left of an order's last mold day in a size goes unused,
  except by its own extra pairs.
- Changing the mold in a press, or the order on a mold, takes no time. A mold may change presses
  from one day to the next.
- A transfer takes calendar days, including days when a factory is closed. It goes directly, and
  takes as long in each direction. A transfer of 0 days happens overnight.
- Where planned transfers give the same cartons as the plan without them, the plan that's made from
  them is chosen, unless it has more transfers.
- The hardest season of 200 orders may take a minute and a half, and the search hurries only to stay
  within that. Otherwise better plans outrank speed.

Reading and printing:
- A field that isn't known is refused, since it may be a misspelling.
- Apart from customers, names and sizes are compared exactly as they're written, so "8" and "8.0"
  are two sizes.
- Sizes that aren't numbers are listed after those that are, by their spelling. "8.5" is a number,
  and "8,5" and "8½" aren't.
- Production is listed by factory, in the problem's order, and then by first day.
- A `change` that's a gain has no plus sign.

Advancing:
- It prints `made`, `closed` and `planned_transfers` even if they're empty, and prints JSON with or
  without `--json`.
- It makes no use of the plan's `customers`, which may be out of date or left out.
- A run that's added by hand, in a size outside its order's assortment, passes the check. Advancing
  leaves its pairs out of `made`, which can't list that size.
