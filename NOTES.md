# Notes

## Open questions about the spec
1. **Should an idle mold be sent as soon as it's free?** Today it may wait, and arrive just in time.
   If PO-103 in examples/march.json ships on June 30, mold 42-a stands idle from March 7 to June 11,
   and finishes on June 29, so a day's delay would cost cartons. Sending it early would leave room
   for delays, and take some from the factory that it leaves.
2. **May a mold go by way of the third factory where that's quicker?** Today it isn't sent that way.
   If A–B and B–C take a day and A–C takes nine, an order at C that ships in eight days gets nothing
   from a mold at A, and molds are blamed. Listing A–C as two days gets it six days' work.
3. **Is a minute and a half too long for 200 orders?** The slowest season tried takes that on a slow
   machine. Rechecking each short order for just one more carton nearly halves the usual time, but
   by priority it made 7 of 100 plans worse and 2 better, so it isn't done.

## Rules that must always hold
1. A mold is in one place at a time, and makes nothing in transit.
2. A carton counts only when every size in its assortment is there in whole pairs, made at the
   order's factory before the ship date.
3. No pair is promised to two orders.
4. No mold makes more than its daily output, and no factory runs more molds than it has presses, or
   any on a day when it's closed.
5. An order never goes short because mold days went to an order of lower priority.
6. A mold is moved only when that completes more cartons for an order, and takes none from a higher
   one. So it makes no stay that it could skip, by leaving on any day, at no cost in cartons. Nor
   do two molds of one size trade places, or make two transfers where one would do.
7. An order that goes short is told what limits it. That's never presses if every factory has one
   for every mold.
8. No short order could get another full carton from spare mold days alone, with every planned run
   left as it is. README.md says when a mold is spare.

## Other rules
- Priority outranks the group's total, so a transfer for a high order can lower that total.
- An order is made at the one factory that the planner names. Soles don't travel.
- A mold day goes to one order. What's left of an order's last mold day in a size goes unused.
- An order isn't worked on its ship date.
- Between orders of equal priority, the earlier ship date goes first, and then the one listed first.
- An order may ship in part. It gets only the pairs that go into its full cartons.
- An order whose ship date is on or before the start gets no cartons. It isn't an error.
- A transfer takes calendar days, including days when a factory is closed. It goes directly, and
  takes as long in each direction. A transfer of 0 days happens overnight.
- A mold stays where it last worked. It isn't sent home at the end.
- Changing the mold in a press, or the order on a mold, takes no time.
- Work is put as early as the transfers allow. A mold may change presses from one day to the next.
- A field that isn't known is refused, since it may be a misspelling.
- A problem is refused if its molds times its days come to more than 4 billion.
- Names and sizes are compared exactly as they're written, so "8" and "8.0" are two sizes.
