// No order goes short while the molds and presses for its next carton stand idle.
import time { Date, days_between }
import ./cases { cartons_in, cartons_of, days_on_the_road, ready_on }
import ./drawn { hurried, plain_crowded_problem, problems_in_several_sizes, problems_under_way }
import ./plan { Limit, Run }
import ./planner { make_plan }
import ./problem { Count, Mold, Order, PositiveCount, Problem }
import ./samples { day, order, sample, set_presses, set_transfer_days }
import ./search/effort { Effort }
import ./supply { mold_days_wanted }

// The problem has just the sizes of its molds, which all make the same pairs a day.
fn equipped(
  take problem: Problem,
  presses: [Count; 3],
  transfer_days: [Count; 3],
  pairs_per_day: PositiveCount,
) -> Problem {
  set_presses(edit problem, presses)
  set_transfer_days(edit problem, transfer_days)
  sizes = problem.molds.map(mold => mold.size).sorted()
  problem.pairs_per_day = Map.of(sizes, size => (size, pairs_per_day))
  problem
}

// A and B are a day apart, C is far from both, and all are closed on Sundays.
fn in_spring(take problem: Problem) -> Problem {
  for edit factory in problem.factories {
    factory.closed = List.filled_by(6, week => day(7 * week + 6))
  }

  equipped(problem, presses: [4, 3, 3], transfer_days: [1, 4, 4], pairs_per_day: 200)
}

test "molds that wait for a press are lent to a factory whose presses are idle" {
  plan = make_plan(
    in_spring(
      sample(
        [("37", "B"), ("37", "A"), ("38", "A"), ("38", "C"), ("39", "C"), ("39", "B")],
        [
          order(1, "A", 17, 1333, [("37", 4), ("38", 4), ("39", 2)]),
          order(2, "A", 35, 947, [("39", 4)]),
          order(3, "B", 21, 840, [("39", 2)]),
        ],
      )
    )
  )
  expect cartons_in(plan) == [1150, 947, 840]
  expect plan.orders[2].limit is none
}

test "an order gets the spare days that two higher ones leave" {
  problem = in_spring(
    sample(
      [("38", "B"), ("38", "C"), ("39", "C"), ("39", "C"), ("40", "B"), ("40", "B"), ("41", "C")],
      [
        order(1, "B", 16, 928, [("40", 3)]),
        order(2, "A", 18, 1016, [("38", 4), ("39", 4), ("40", 2)]),
        order(3, "B", 23, 1340, [("38", 1), ("41", 3)]),
      ],
    )
  )
  expect cartons_of(problem) >= [928, 1016, 1066]
}

test "a mold that tours the factories gives its spare days to the last order" {
  problem = in_spring(
    sample(
      [("42", "A"), ("42", "A")],
      [
        order(1, "C", 30, 1279, [("42", 2)]),
        order(2, "A", 43, 599, [("42", 3)]),
        order(3, "B", 19, 1282, [("42", 3)]),
        order(4, "A", 23, 1068, [("42", 4)]),
        order(5, "A", 39, 772, [("42", 2)]),
      ],
    )
  )
  expect cartons_of(problem) >= [1279, 599, 1282, 450, 400]
}

const both_sizes: List<(Text, PositiveCount)> = [("38", 6), ("39", 6)]

test "a carton is made from spare days in two sizes at once" {
  problem = sample(
    [("39", "A"), ("38", "B")],
    [order(1, "C", 8, 3, both_sizes), order(2, "B", 7, 2, both_sizes)],
  )
  expect cartons_of(equipped(problem, [1, 1, 1], [1, 1, 1], 6)) == [3, 2]
}

test "molds that take turns at one press work elsewhere on their days off" {
  problem = sample(
    [("38", "B"), ("39", "A")],
    [order(1, "A", 2, 1, both_sizes), order(2, "B", 4, 3, both_sizes)],
  )
  expect cartons_of(equipped(problem, [1, 2, 1], [0, 1, 1], 6)) == [1, 3]
}

test "a mold is lent for the day that its factory is closed" {
  var problem =
    sample([("40", "A")], [order(1, "B", 4, 3, [("40", 6)]), order(2, "A", 4, 1, [("40", 6)])])
  problem.factories[1].closed = [day(2)]
  expect cartons_of(equipped(problem, [1, 1, 1], [0, 1, 1], 6)) == [3, 1]
}

test "a lower order doesn't keep the days that a higher one could use" {
  two_sizes: List<(Text, PositiveCount)> = [("38", 6), ("40", 6)]
  var problem = sample(
    [("38", "B"), ("40", "A")],
    [
      order(1, "A", 5, 3, two_sizes),
      order(2, "C", 14, 6, two_sizes),
      order(3, "B", 14, 5, two_sizes),
      order(4, "B", 3, 7, [("38", 6)]),
    ],
  )
  problem.factories[2].closed = [day(3)]
  expect cartons_of(equipped(problem, [2, 2, 1], [2, 0, 0], 6))[..3] == [3, 6, 5]
}

test "molds aren't blamed when one has a spare day, and only lacks a press" {
  var problem = sample(
    [("38", "B"), ("39", "C")],
    [
      order(1, "B", 3, 1, both_sizes),
      order(2, "C", 5, 4, both_sizes),
      order(3, "B", 9, 6, [("39", 6)]),
    ],
  )
  problem.factories[2].closed = [day(0), day(2)]
  last = make_plan(equipped(problem, [1, 1, 2], [3, 3, 0], 6)).orders[2]
  expect last.full_cartons == 4
  expect last.limit == Limit { cause: :presses, sizes: ["39"] }
}

// Until the molds are sent on early, the second order has 5 cartons.
fn with_days_to_free() -> Problem {
  problem = sample(
    [("38", "B"), ("39", "A")],
    [order(1, "B", 11, 3, both_sizes), order(2, "C", 16, 6, both_sizes)],
  )
  equipped(problem, [2, 2, 1], [0, 1, 3], 6)
}

test "the days that are freed by sending molds on early fill another carton" {
  expect cartons_of(with_days_to_free()) == [3, 6]
}

test "a lower order doesn't take the days that would have been freed for a higher one" {
  var problem = with_days_to_free()
  problem.orders.push(order(3, "B", 8, 2, [("39", 6)]))
  expect cartons_of(problem)[..2] == [3, 6]
}

// What follows reads a finished plan a day at a time, and calls nothing of the search's.

// Whether the mold has no run today, and has time to come from its run before and go to its next.
fn could_be_at(problem: Problem, runs: [Run], mold: Mold, factory: Str, today: Date) -> Bool {
  own = runs.filter(run => run.mold == mold.id).sorted_by(run => run.first_day)
  can_come = match own.last_where(run => run.first_day <= today) {
    some(run) => days_between(run.last_day, today) > days_on_the_road(problem, run.factory, factory)
    none => days_between(ready_on(problem, mold.id), today)
      >= days_on_the_road(problem, mold.factory, factory)
  }

  next = own.first_where(run => run.first_day > today) else return can_come
  can_come
    and days_between(today, next.first_day) > days_on_the_road(problem, factory, next.factory)
}

// A day before an order ships on which its factory is open. `molds` has the size of each idle mold
// that could be there.
data OpenDay { free_presses: Int, molds: List<Text> }

fn open_days(problem: Problem, runs: [Run], short: Order) -> List<OpenDay> {
  factory = problem.factories.first_where(each => each.name == short.factory) else panic("listed")
  var days = List<OpenDay>()
  for number in 0..days_between(day(0), short.ship_date) {
    today = day(number)
    if factory.closed.has(today) { continue }
    busy = runs.count(run => run.factory == factory.name and run.first_day <= today <= run.last_day)
    idle = problem.molds.filter(mold => could_be_at(problem, runs, mold, factory.name, today))
    days.push(OpenDay { free_presses: factory.presses - busy, molds: idle.map(mold => mold.size) })
  }

  days
}

// The further mold days that it takes to fill `cartons` in one size. The order may first use what's
// left of the days that it has.
fn days_lacking(problem: Problem, runs: [Run], short: Order, size: Str, cartons: Int) -> Int {
  mold_days_wanted(problem, short, size, cartons)
    - runs
      .filter(run => run.order == short.id and run.size == size)
      .sum(run => days_between(run.first_day, run.last_day) + 1)
}

// The sizes compete for the free presses. By Hall's theorem they can all be served unless some set
// of them lacks more days than its molds could work between them.
fn spare_days_fill(problem: Problem, runs: [Run], short: Order, cartons: Int) -> Bool {
  var size_sets: List<List<Text>> = [[]]
  for size, _ in short.assortment { size_sets += size_sets.map(sizes => sizes + [size]) }

  days = open_days(problem, runs, short)
  size_sets.all(sizes => {
    sizes.sum(size => days_lacking(problem, runs, short, size, cartons))
      <= days.sum(open => min(open.free_presses, open.molds.count(size => sizes.has(size))))
  })
}

// The problem has to list its orders by priority.
fn expect_no_spare_day_overlooked(problem: Problem, effort: Effort = Effort()) {
  plan = make_plan(problem, effort)
  for at, short in problem.orders {
    limit = plan.orders[at].limit else continue
    next = plan.orders[at].full_cartons + 1
    lower = problem.orders[at + 1..].map(each => each.id)
    for runs in [plan.production, plan.production.filter(run => not lower.has(run.order))] {
      expect not spare_days_fill(problem, runs, short, next)

      if limit.cause != :molds { continue }
      days = open_days(problem, runs, short)
      for size in limit.sizes {
        expect days.sum(open => open.molds.count(each => each == size))
          < days_lacking(problem, runs, short, size, next)
      }
    }
  }
}

// That's with every run left as it is, and also with the lower orders' runs taken away.
test "spare days can't fill another carton, or make up a size whose molds are blamed" (seed: u64) {
  for problem in problems_in_several_sizes(seed) { expect_no_spare_day_overlooked(problem) }
}

test "no spare day is overlooked in mid-season" (seed: u64) {
  for problem in problems_under_way(seed) { expect_no_spare_day_overlooked(problem) }
}

// Few problems depend on a lower order's days, or have a spare mold that lacks only a press.
test "no spare day is overlooked in the rarer kinds of problem" {
  expect_no_spare_day_overlooked(plain_crowded_problem(u64(each(0, 107, 110, 199, 228, 296, 349))))
}

test "spare days are sought afresh when an order moves molds, and then loses its cartons" {
  var problem = sample(
    [("38", "A"), ("39", "C")],
    [
      order(1, "A", 2, 4, both_sizes),
      order(2, "A", 17, 5, both_sizes),
      order(3, "A", 7, 6, [("38", 6)]),
      order(4, "B", 11, 2, both_sizes),
      order(5, "C", 7, 3, [("38", 6)]),
    ],
  )
  problem.factories[0].closed = [day(11), day(13)]
  expect_no_spare_day_overlooked(equipped(problem, [1, 1, 1], [1, 1, 1], 6))

  problem = sample([("38", "B"), ("38", "C")], [order(1, "A", 4, 6), order(2, "C", 2, 6)])
  for at, closed in [0, 2, 0] { problem.factories[at].closed = [day(closed)] }
  expect_no_spare_day_overlooked(equipped(problem, [2, 2, 1], [3, 0, 0], 10))
}

test "a day is spare if a lower order's run has brought the mold within reach" {
  var problem = sample([("38", "A")], [order(1, "B", 5, 4), order(2, "C", 6, 6)])
  problem.factories[1].closed = [day(3)]
  problem.factories[2].closed = [day(1), day(3)]
  expect_no_spare_day_overlooked(equipped(problem, [1, 2, 1], [3, 0, 0], 10))
}

test "molds aren't blamed if their days are spare only with, or only without, the lower runs" {
  var problem = sample(
    [("38", "C"), ("39", "A")],
    [order(1, "B", 5, 3, both_sizes), order(2, "C", 9, 5, both_sizes)],
  )
  problem.factories[1].closed = [day(2)]
  problem.factories[2].closed = [day(1), day(7)]
  expect_no_spare_day_overlooked(equipped(problem, [1, 2, 2], [2, 0, 0], 6))

  problem = sample(
    [("38", "C"), ("39", "C")],
    [
      order(1, "B", 4, 5, both_sizes),
      order(2, "C", 10, 2, both_sizes),
      order(3, "A", 9, 4, both_sizes),
      order(4, "B", 10, 3, both_sizes),
    ],
  )
  problem.factories[0].closed = [day(7)]
  problem.factories[1].closed = [day(0), day(1)]
  problem.factories[2].closed = [day(7)]
  expect_no_spare_day_overlooked(equipped(problem, [1, 2, 1], [1, 3, 3], 6))
}

test "no spare day is overlooked in a hurry" (seed: u64) {
  (problem, effort) = hurried(seed)
  expect_no_spare_day_overlooked(problem, effort)
}
