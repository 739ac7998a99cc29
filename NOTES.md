# Notes

## Open questions about the spec
1. **Whose cartons does a transfer have to increase?** The spec gives mold days by priority, and
   also moves molds "when that completes more cartons". The two conflict when a move helps an
   important order and costs lesser orders more cartons than it gains. Priority wins here, since
   otherwise the most important order could get nothing for being at the wrong factory. So a
   transfer can lower the group's total.
2. **Is an order made at one factory?** Here it is, and the planner names it. Soles don't travel.
3. **Can two orders share a mold day?** Not here: the spec gives "mold days to orders", and orders
   differ in color and compound. What's left of an order's last mold day in a size goes unused.
4. **Is the ship date a working day for its order?** Not here, which is the safer promise. Pairs
   have to be made by the day before.

## Rules that must always hold
1. A mold is in one place at a time, and makes nothing in transit.
2. A carton counts only when every size in its assortment is there in whole pairs, made at the
   order's factory before the ship date.
3. No pair is promised to two orders.
4. No mold makes more than its daily output, and no factory runs more molds than it has presses, or
   any on a day when it's closed.
5. An order never goes short because mold days went to an order of lower priority.
6. A mold is moved only when that completes more cartons for an order, and takes none from a higher
   one.
7. An order that goes short is told what limits it.

## Other rules
- Between orders of equal priority, the earlier ship date goes first, and then the one listed first.
- An order may ship in part. It gets only the pairs that go into its full cartons.
- An order whose ship date is on or before the start gets no cartons. It isn't an error.
- A transfer takes calendar days, including days when a factory is closed. It goes directly, and
  takes as long in each direction. A transfer of 0 days happens overnight.
- A mold stays where it last worked. It isn't sent home at the end.
- Changing the mold in a press, or the order on a mold, takes no time.
- Work is put early rather than just in time. A mold may change presses from one day to the next.
- A field that isn't known is refused, since it may be a misspelling.
- A problem is refused if its molds times its days come to more than 4 billion.
- Names and sizes are compared exactly as they're written, so "8" and "8.0" are two sizes.
