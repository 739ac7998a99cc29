import time { Date }
import ./model { best_cartons, tiny_problem }
import ./plan { Run }
import ./samples { day, order, sample }

fn cartons_of(problem: Problem) -> List<Int> {
  make_plan(problem).orders.map(outcome => outcome.full_cartons)
}

test "an order gets just the pairs for its cartons, as early as can be" {
  plan = make_plan(sample([("38", "A")], [order(1, "A", 30, 7, [("38", 4)])]))
  expect plan.orders[0].full_cartons == 7
  expect plan.production == [
    Run {
      factory: "A",
      mold: "m0",
      size: "38",
      order: "o1",
      first_day: day(0),
      last_day: day(2),
      pairs: 28,
    },
  ]
}

test "a shortage in one size holds up every carton that contains it" {
  problem = sample(
    [("38", "A"), ("38", "A"), ("39", "A")],
    [order(1, "A", 2, 10, [("38", 1), ("39", 3)]), order(2, "A", 2, 10, [("38", 1), ("40", 1)])],
  )
  expect cartons_of(problem) == [6, 0]
}

test "scarce mold days go to the order of higher priority" {
  expect cartons_of(sample([("38", "A")], [order(2, "A", 5, 4), order(1, "A", 5, 4)])) == [1, 4]
}

test "an order that ships later makes way for a lesser one, if that costs it nothing" {
  expect cartons_of(sample([("38", "A")], [order(1, "A", 8, 5), order(2, "A", 4, 4)])) == [5, 3]
}

test "an order that can't fill its cartons doesn't hold on to its other sizes" {
  problem =
    sample([("38", "A")], [order(1, "A", 5, 5, [("38", 10), ("39", 1)]), order(2, "A", 5, 5)])
  expect cartons_of(problem) == [0, 5]
}

test "three molds share two presses without losing a press day" {
  var problem = sample(
    [("38", "A"), ("39", "A"), ("40", "A")],
    [order(1, "A", 3, 9, [("38", 10), ("39", 10), ("40", 10)])],
  )
  problem.factories[0].presses = 2
  expect cartons_of(problem) == [2]
}

test "a run stops for a closed day" {
  var problem = sample([("38", "A")], [order(1, "A", 5, 5)])
  problem.factories[0].closed = [day(2)]
  runs = make_plan(problem).production
  expect runs.map(run => (run.first_day, run.last_day)) == [(day(0), day(1)), (day(3), day(4))]
}

test "odd problems have plans too" {
  expect cartons_of(sample([], [])).is_empty()
  expect cartons_of(sample([], [order(1, "A", 5, 5)])) == [0]
  expect cartons_of(sample([("38", "A")], [order(1, "A", each(-9, 0), 5), order(2, "A", 5, 0)]))
    == [0, 0]
}

test "the largest quantities and the furthest dates are planned exactly" {
  var problem = sample([("38", "A")], [order(1, "A", 0, 1_000_000, [("38", 1_000_000)])])
  problem.orders[0].ship_date = Date { year: 9999, month: 12, day: 31 }
  problem.factories[0].presses = 1_000_000
  expect cartons_of(problem) == [29]
  problem.pairs_per_day["38"] = 1_000_000
  expect cartons_of(problem) == [1_000_000]
}

test "an inconsistent problem is refused" {
  expect make_plan(sample([("38", "Z")], [])) fails :unknown_factory("mold m0", "Z")
}

test "with the plan's transfers, no order could have more except from a higher one" (seed: u64) {
  problem = tiny_problem(seed)
  expect cartons_of(problem) == best_cartons(problem, make_plan(problem).transfers)
}
