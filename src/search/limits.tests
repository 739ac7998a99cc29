import time { days_between }
import /src/drawn { problems_in_several_sizes, tiny_problem, under_way }
import /src/model { possible_cartons }
import /src/plan { Plan }
import /src/planner { make_plan }
import /src/problem { Order, Pairs, PositiveCount, Problem }
import /src/samples { day, order, sample, set_transfer_days }
import /src/supply { can_make, mold_days_wanted }

fn limits_in(problem: Problem) -> List<Limit?> { make_plan(problem).orders.map(each => each.limit) }

test "the size that runs out first is the limit" {
  problem = sample([("38", "A"), ("39", "A")], [order(1, "A", 3, 99, [("38", 1), ("39", 3)])])
  expect limits_in(problem) == [Limit { cause: :molds, sizes: ["39"] }]
}

test "sizes that run out together are all named" {
  problem = sample([("38", "A"), ("39", "A")], [order(1, "A", 3, 99, [("38", 2), ("39", 2)])])
  expect limits_in(problem) == [Limit { cause: :molds, sizes: ["38", "39"] }]
}

test "a size that a higher order has used up is the limit, though it's the rarest in the carton" {
  problem = sample(
    [("38", "A"), ("39", "A")],
    [order(1, "A", 5, 4), order(2, "A", 5, 99, [("38", 1), ("39", 4)])],
  )
  expect limits_in(problem) == [none, Limit { cause: :molds, sizes: ["38"] }]
}

test "a size that could have been fetched isn't blamed" {
  problem = sample([("38", "B")], [order(1, "A", 9, 5, [("38", 1), ("40", 1)])])
  expect limits_in(problem) == [Limit { cause: :molds, sizes: ["40"] }]
}

test "presses are the limit when the molds are there" {
  var problem = sample([("38", "A"), ("39", "A")], [order(1, "A", 4, 9, [("38", 10), ("39", 1)])])
  problem.factories[0].presses = 1
  expect limits_in(problem) == [Limit { cause: :presses, sizes: ["38"] }]
}

test "an order with no working day is limited by working days" {
  var problem = sample([("38", "A")], [order(1, "A", each(-3, 0, 1), 5)])
  problem.factories[0].closed = [day(0)]
  expect limits_in(problem) == [Limit { cause: :working_days, sizes: ["38"] }]
}

// One size of an order's next carton, and of all that's promised to the orders before it, with
// presses to spare.
fn next_in_one_size(problem: Problem, plan: Plan, at: Int, size: Str) -> Problem {
  var alone = Problem {
    ..problem,
    molds: problem.molds.filter(mold => mold.size == size),
    orders: [],
  }

  for edit factory in alone.factories { factory.presses = 9 }
  for earlier, each in problem.orders[..at + 1] {
    pairs = each.assortment.get(size) else continue
    cartons = plan.orders[earlier].full_cartons + Int(earlier == at)
    made: Map<Text, Pairs> = Map.of_pairs([(size, each.pairs_made(size))])
    alone.orders.push(Order { ..each, cartons, assortment: Map.of_pairs([(size, pairs)]), made })
  }

  alone
}

fn has_molds_for_next(problem: Problem, plan: Plan, at: Int, size: Str, may_move: Bool) -> Bool {
  alone = next_in_one_size(problem, plan, at, size)
  possible_cartons(alone, if may_move { none } else { plan.transfers })
    .has(alone.orders.map(each => Int(each.cartons)))
}

test "a size that a limit names lacks molds in this plan, and any other could have had them" (
  seed: u64,
) {
  problem = each(tiny_problem(seed), under_way(tiny_problem(seed), seed))
  plan = make_plan(problem)
  for at, outcome in plan.orders {
    limit = outcome.limit else continue
    for size, _ in problem.orders[at].assortment {
      if limit.cause != :presses and limit.sizes.has(size) {
        expect not has_molds_for_next(problem, plan, at, size, false)
      } else {
        expect has_molds_for_next(problem, plan, at, size, true)
      }
    }
  }
}

// The sizes in which the days that an order has wouldn't make its next carton, even at full output.
fn sizes_needing_a_day(problem: Problem, plan: Plan, at: Int) -> List<Text> {
  (short, next) = (problem.orders[at], plan.orders[at].full_cartons + 1)
  short.assortment.keys().sorted().filter(size => {
    mold_days_wanted(problem, short, size, next)
      > plan.production
        .filter(run => run.order == short.id and run.size == size)
        .sum(run => days_between(run.first_day, run.last_day) + 1)
  })
}

fn has_a_working_day(problem: Problem, short: Order) -> Bool {
  factory = problem.factories.first_where(each => each.name == short.factory) else panic("listed")
  any number in 0..days_between(day(0), short.ship_date) { not factory.closed.has(day(number)) }
}

test "each cause names the sizes that it holds up" (seed: u64) {
  fresh = each(problems_in_several_sizes(seed))
  problem = each(fresh, under_way(fresh, seed))
  plan = make_plan(problem)
  for at, short in problem.orders {
    Limit { cause, sizes } = plan.orders[at].limit else continue
    expect (cause == :working_days) == not has_a_working_day(problem, short)
    match cause {
      :working_days => expect sizes == short.assortment.keys().sorted().filter(size => {
        mold_days_wanted(problem, short, size, plan.orders[at].full_cartons + 1) > 0
      })
      :presses => expect sizes == sizes_needing_a_day(problem, plan, at)
      :molds => for size in sizes {
        alone = next_in_one_size(problem, plan, at, size)
        expect not can_make(alone, plan.transfers, alone.orders.map(each => Int(each.cartons)))
      }
    }
  }
}

test "presses are never blamed when every factory has one for every mold" (seed: u64) {
  fresh = each(problems_in_several_sizes(seed))
  var problem = each(fresh, under_way(fresh, seed))
  for edit factory in problem.factories { factory.presses = problem.molds.size }
  expect limits_in(problem).all(limit => limit?.cause != :presses)
}

test "an order gets a carton that takes a loan in one size, and a new route in another" {
  both: List<(Text, PositiveCount)> = [("38", 10), ("39", 10)]
  var problem = sample(
    [("38", "C"), ("39", "C")],
    [order(1, "A", 3, 5), order(2, "B", 12, 6, both), order(3, "C", 10, 6, both)],
  )
  problem.factories[0].closed = [day(4)]
  problem.factories[2].closed = [day(1)]
  set_transfer_days(edit problem, [1, 0, 2])

  last = make_plan(problem).orders[2]
  expect last.full_cartons == 1
  expect last.limit == Limit { cause: :molds, sizes: ["38"] }
}
