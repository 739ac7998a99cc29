import time { Date, days_between }
import ./cases { cartons_in, cartons_of }
import ./drawn {
  busy_problem, crowded_problem, hurried, large_problems, odd_problem, plain_tiny_problem,
  problems_under_way, tiny_problem, under_way,
}
import ./model { best_cartons, possible_cartons }
import ./plan { Run }
import ./problem { PositiveCount }
import ./samples { day, order, sample, set_presses, set_transfer_days }

test "an order gets just the pairs for its cartons, as early as can be" {
  plan = make_plan(sample([("38", "A")], [order(1, "A", 30, 7, [("38", 4)])]))
  expect plan.orders[0].full_cartons == 7
  expect plan.production == [
    Run {
      factory: "A",
      mold: "m0",
      size: "38",
      order: "o1",
      first_day: day(0),
      last_day: day(2),
      pairs: 28,
    },
  ]
}

test "a shortage in one size holds up every carton that contains it" {
  problem = sample(
    [("38", "A"), ("38", "A"), ("39", "A")],
    [order(1, "A", 2, 10, [("38", 1), ("39", 3)]), order(2, "A", 2, 10, [("38", 1), ("40", 1)])],
  )
  expect cartons_of(problem) == [6, 0]
}

test "scarce mold days go to the order of higher priority" {
  expect cartons_of(sample([("38", "A")], [order(2, "A", 5, 4), order(1, "A", 5, 4)])) == [1, 4]
}

test "at equal priority, the earlier ship date goes first, and then the first listed" {
  var problem = sample([("38", "A")], [order(1, "A", 5, 4), order(2, "A", 4, 4)])
  problem.orders[1].priority = 1
  expect cartons_of(problem) == [1, 4]
  problem.orders[1].ship_date = day(5)
  expect cartons_of(problem) == [4, 1]
}

test "an order that ships later makes way for a lesser one, if that costs it nothing" {
  expect cartons_of(sample([("38", "A")], [order(1, "A", 8, 5), order(2, "A", 4, 4)])) == [5, 3]
}

test "an order that can't fill its cartons doesn't hold on to its other sizes" {
  problem =
    sample([("38", "A")], [order(1, "A", 5, 5, [("38", 10), ("39", 1)]), order(2, "A", 5, 5)])
  expect cartons_of(problem) == [0, 5]
}

test "three molds share two presses without losing a press day" {
  var problem = sample(
    [("38", "A"), ("39", "A"), ("40", "A")],
    [order(1, "A", 3, 9, [("38", 10), ("39", 10), ("40", 10)])],
  )
  problem.factories[0].presses = 2
  expect cartons_of(problem) == [2]
}

test "a run stops for a closed day" {
  var problem = sample([("38", "A")], [order(1, "A", 5, 5)])
  problem.factories[0].closed = [day(2)]
  runs = make_plan(problem).production
  expect runs.map(run => (run.first_day, run.last_day)) == [(day(0), day(1)), (day(3), day(4))]
}

test "a problem with no molds, no orders or no days left has a plan" {
  expect cartons_of(sample([], [])).is_empty()
  expect cartons_of(sample([], [order(1, "A", 5, 5)])) == [0]
  expect cartons_of(sample([("38", "A")], [order(1, "A", each(-9, 0), 5), order(2, "A", 5, 0)]))
    == [0, 0]
}

test "the largest quantities and the furthest dates are planned exactly" {
  var problem = sample([("38", "A")], [order(1, "A", 0, 1_000_000, [("38", 1_000_000)])])
  problem.orders[0].ship_date = Date { year: 9999, month: 12, day: 31 }
  problem.factories[0].presses = 1_000_000
  expect cartons_of(problem) == [29]
  problem.pairs_per_day["38"] = 1_000_000
  expect cartons_of(problem) == [1_000_000]
}

// The claims on make_plan say nothing of a call that panics.
test "the search passes the audit at the edges of what's allowed" (seed: u64) {
  expect make_plan(odd_problem(seed)) succeeds
  expect make_plan(under_way(odd_problem(seed), seed)) succeeds
}

test "an inconsistent problem is refused" {
  expect make_plan(sample([("38", "Z")], [])) fails :unknown_factory("mold m0", "Z")
}

test "with the plan's transfers, no order could have more except from a higher one" (seed: u64) {
  problem = each(tiny_problem(seed), under_way(tiny_problem(seed), seed))
  expect cartons_of(problem) == best_cartons(problem, make_plan(problem).transfers)
}

// Each transfer, as in "m0 A>B 3" for one that leaves on day 3.
fn moves_of(problem: Problem) -> List<Text> {
  make_plan(problem).transfers.map(each => {
    "{each.mold} {each.from}>{each.to} {days_between(day(0), each.leaves)}"
  })
}

test "a mold moves to an order that lacks it, and makes nothing on the way" {
  problem = sample([("38", "A")], [order(1, "B", 6, 9)])
  expect cartons_of(problem) == [4]
  expect moves_of(problem) == ["m0 A>B 0"]
}

test "a mold stays if it can't arrive in time, or isn't needed" {
  expect moves_of(sample([("38", "A")], [order(1, "B", 2, 9)])).is_empty()
  expect moves_of(sample([("38", "A"), ("38", "B")], [order(1, "B", 9, 9)])).is_empty()
}

test "a mold stays if its cartons would still lack another size, or a press" {
  var problem = sample([("38", "A")], [order(1, "B", 9, 1, [("38", 1), ("39", 1)])])
  expect moves_of(problem).is_empty()

  problem = sample([("38", "A"), ("38", "B")], [order(1, "B", 9, 20)])
  problem.factories[1].presses = 1
  expect moves_of(problem).is_empty()
}

test "several sizes move together, though none would complete a carton alone" {
  problem = sample([("38", "A"), ("39", "C")], [order(1, "B", 5, 3, [("38", 10), ("39", 10)])])
  expect cartons_of(problem) == [3]
  expect moves_of(problem) == ["m0 A>B 0", "m1 C>B 0"]
}

test "a mold is lent for an urgent order, and comes back in time for a higher one" {
  problem = sample([("38", "A")], [order(1, "A", 12, 5), order(2, "B", 6, 9)])
  expect cartons_of(problem) == [5, 3]
  expect moves_of(problem) == ["m0 A>B 0", "m0 B>A 5"]
}

test "a higher order gets a transfer even if a lower one loses more" {
  problem = sample([("38", "A")], [order(1, "B", 3, 1), order(2, "A", 5, 5)])
  expect cartons_of(problem) == [1, 0]
}

test "molds that share a press leave one after the other" {
  both: List<(Text, PositiveCount)> = [("38", 10), ("39", 10)]
  var problem =
    sample([("38", "A"), ("39", "A")], [order(1, "A", 8, 2, both), order(2, "B", 8, 9, both)])
  set_presses(edit problem, [1, 1, 1])
  expect cartons_of(problem) == [2, 2]
}

test "transfers never leave the orders worse off, taken by priority" (seed: u64) {
  problem = tiny_problem(seed)
  expect cartons_of(problem) >= best_cartons(problem, [])
}

test "if a mold stopped short of its last transfers, an order would lose cartons" (seed: u64) {
  problem = tiny_problem(seed)
  plan = make_plan(problem)
  promised = cartons_in(plan)
  for at, dropped in plan.transfers {
    kept = plan.transfers[..at] + plan.transfers[at..].filter(each => each.mold != dropped.mold)
    for cartons in possible_cartons(problem, kept) {
      expect any each in 0..cartons.size { cartons[each] < promised[each] }
    }
  }
}

test "a near mold goes to an urgent order, while a far one takes its place" {
  var problem = sample([("38", "A"), ("38", "C")], [order(1, "A", 12, 12), order(2, "B", 6, 4)])
  set_transfer_days(edit problem, [1, 6, 6])
  expect cartons_of(problem) == [12, 4]
}

fn expect_no_harm_from_lower_orders(take problem: Problem, effort: Effort = Effort()) {
  var with_lower = cartons_of(problem, effort)
  while problem.orders.pop() is not none {
    without = cartons_of(problem, effort)
    expect with_lower[..without.size] >= without
    with_lower = without
  }
}

test "adding orders of lower priority never leaves the higher ones worse off" (seed: u64) {
  expect_no_harm_from_lower_orders(each(large_problems(seed)))
}

test "adding lower orders in mid-season never leaves the higher ones worse off" (seed: u64) {
  expect_no_harm_from_lower_orders(each(problems_under_way(seed)))
}

test "adding lower orders never leaves the higher ones worse off when the search has to hurry" (
  seed: u64,
) {
  (problem, effort) = hurried(seed)
  expect_no_harm_from_lower_orders(problem, effort)
}

test "the search never hurries if every factory has a press for every mold" (seed: u64) {
  var problem = each(large_problems(seed))
  for edit factory in problem.factories { factory.presses = problem.molds.size }
  expect make_plan(problem, Effort(0)) == make_plan(problem)
}

test "lower orders don't harm higher ones where sending molds on early gains cartons" {
  expect_no_harm_from_lower_orders(crowded_problem(393_226))
}

test "a lower order's ship date costs a higher order nothing" {
  var problem = sample(
    [("38", "B")],
    [order(1, "A", 72, 13), order(2, "B", 83, 42), order(3, "A", 30, 5), order(4, "C", 19, 9)],
  )
  set_transfer_days(edit problem, [1, 3, 4])
  problem.factories[0].closed = [30, 62, 64].map(day)
  problem.factories[1].closed = [27, 28, 29, 30, 36, 40, 51, 54, 62].map(day)
  problem.factories[2].closed = [8, 14].map(day)
  before = cartons_of(problem)

  problem.orders.push(order(5, "A", 120, each(0, 1)))
  expect cartons_of(problem)[..4] >= before
}

test "a lowest order that can get nothing leaves the rest of the plan as it was" (seed: u64) {
  var problem = each(large_problems(seed))
  before = make_plan(problem)

  problem.pairs_per_day["50"] = 10  // It has no molds.
  problem.orders.push(order(98, "A", 500, 0))
  problem.orders.push(order(99, "B", 7, 5, [("38", 1), ("50", 1)]))
  var after = make_plan(problem)
  after.orders.truncate(before.orders.size)
  expect after == before
}

test "the order in which orders are listed only matters to those that tie" (seed: u64) {
  var problem = busy_problem(seed)
  outcomes = make_plan(problem).orders.sorted_by(outcome => outcome.order)

  // This reverses the list, apart from the orders that share both a priority and a ship date.
  problem.orders.sort_by(each => (-each.priority, days_between(each.ship_date, day(0))))
  expect make_plan(problem).orders.sorted_by(outcome => outcome.order) == outcomes
}

test "no pair is made that doesn't go in a full carton" (seed: u64) {
  problem = each(busy_problem(seed), odd_problem(seed))
  plan = make_plan(problem)
  for at, each in problem.orders {
    made = plan.production.filter(run => run.order == each.id).sum(run => run.pairs)
    expect made == plan.orders[at].full_cartons * each.assortment.values().sum()
  }
}

// The search isn't exact, so this holds of the problems below and not of all. It leaves out those
// where it's quicker to go by way of the third factory, which the model does and the search
// doesn't.
fn expect_the_best_plan(problem: Problem) {
  times = problem.transfer_times.map(listed => Int(listed.days))
  if times.any(days => days > times.sum() - days) { return }
  expect cartons_of(problem) == best_cartons(problem, none)
}

test "a sample of tiny problems get the best plan that any transfers allow" {
  set_time_limit(120s)
  for seed in 0..80 { expect_the_best_plan(plain_tiny_problem(u64(seed))) }
}

test "a sample of tiny problems with unequal outputs and tied priorities get the best plan" {
  set_time_limit(120s)
  for seed in 80..120 { expect_the_best_plan(tiny_problem(u64(seed))) }
}
