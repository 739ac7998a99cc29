// A mold is moved only when that completes more cartons. This calls nothing of the search's.
import random
import time { Date, days_between }
import ./cases { cartons_in, days_on_the_road, march, ready_on, with_one_mold }
import ./drawn {
  detour_problem, hurried, large_problems, problems_in_several_sizes, problems_under_way,
}
import ./plan { Run, Transfer }
import ./planner { make_plan }
import ./problem { Factory, Mold, Problem, TransferTime }
import ./samples { day, order, sample, set_transfer_days }
import ./search/effort { Effort }
import ./supply { can_make, molds_at }

// Every route that's like this one, which is one mold's, but skips one or more stays in a row.
fn shorter_routes(problem: Problem, route: [Transfer]) -> List<List<Transfer>> {
  var routes = List<List<Transfer>>()
  for first, leaving in route {
    routes.push(route[..first])
    for last in first + 1..route.size {
      (before, after) = (route[..first], route[last + 1..])
      if leaving.from == route[last].to {
        routes.push(before + after)
        continue
      }

      earliest = before.last()?.arrives else ready_on(problem, leaving.mold)
      latest = after.first()?.leaves else last_ship_date(problem)
      for direct in direct_transfers(problem, leaving, route[last].to, earliest, latest) {
        routes.push(before + [direct] + after)
      }
    }
  }

  routes
}

fn last_ship_date(problem: Problem) -> Date {
  problem.orders.map(each => each.ship_date).max() else day(0)
}

// One that goes to `to` in place of `leaving`, for each day that keeps it between the two dates.
fn direct_transfers(
  problem: Problem,
  leaving: Transfer,
  to: Str,
  earliest: Date,
  latest: Date,
) -> List<Transfer> {
  days = days_on_the_road(problem, leaving.from, to)
  var transfers = List<Transfer>()
  for number in days_between(day(0), earliest)..=days_between(day(0), latest) - days {
    transfers.push(Transfer { ..leaving, to, leaves: day(number), arrives: day(number + days) })
  }

  transfers
}

fn expect_no_needless_stay(problem: Problem, effort: Effort = Effort()) {
  plan = make_plan(problem, effort)
  promised = cartons_in(plan)
  for mold in problem.molds {
    others = plan.transfers.filter(each => each.mold != mold.id)
    for route in shorter_routes(problem, plan.transfers.filter(each => each.mold == mold.id)) {
      expect not can_make(problem, others + route, promised)
    }
  }
}

test "if a mold skipped any of its stays, an order would lose cartons" (seed: u64) {
  for problem in problems_in_several_sizes(seed) { expect_no_needless_stay(problem) }
}

test "a mold makes one visit where one is enough" {
  var problem = sample(
    [("38", "A"), ("39", "A")],
    [
      order(1, "B", 5, 4, [("39", 5)]),
      order(2, "A", 6, 2, [("38", 11), ("39", 10)]),
      order(3, "A", 5, 4, [("39", 11)]),
    ],
  )
  problem.pairs_per_day["38"] = 8
  problem.pairs_per_day["39"] = 13
  problem.factories[1].closed = [day(2)]
  set_transfer_days(edit problem, [0, 0, 2])

  expect make_plan(problem).transfers.map(each => each.to) == ["B", "A"]
  expect_no_needless_stay(problem)
}

test "a mold skips a stay if it can pass straight through the next" {
  var problem =
    with_one_mold([("A", 3, 2, 10), ("B", 3, 6, 40), ("D", 3, 10, 10), ("C", 3, 16, 70)])
  problem.factories = ["A", "B", "C", "D"].map(name => Factory { name, presses: 1 })
  problem.transfer_times = [
    ("A", "B", 0),
    ("A", "C", 0),
    ("B", "D", 0),
    ("A", "D", 2),
    ("B", "C", 4),
    ("C", "D", 4),
  ].map(((a, b, days)) => TransferTime { between: (a, b), days })

  plan = make_plan(problem)
  expect cartons_in(plan) == [10, 40, 10, 70]
  expect plan.transfers.map(each => each.to) == ["B", "D", "A", "C"]
  expect plan.transfers[2].leaves == march(7)
}

// Whether a mold could be in time for all its runs by way of these stops, leaving each once it's
// free.
fn can_make_its_runs(problem: Problem, mold: Mold, stops: [Text], runs: [Run]) -> Bool {
  var here = mold.factory, free = days_between(day(0), ready_on(problem, mold.id)), next_stop = 0
  for run in runs.sorted_by(each => each.first_day) {
    while here != run.factory {
      stop = stops.get(next_stop) else return false
      free += days_on_the_road(problem, here, stop)
      here = stop
      next_stop += 1
    }

    if day(free) > run.first_day { return false }
    free = days_between(day(0), run.last_day) + 1
  }

  true
}

fn expect_no_shorter_route_to_the_same_runs(problem: Problem) {
  plan = make_plan(problem)
  for mold in problem.molds {
    runs = plan.production.filter(run => run.mold == mold.id)
    stops = plan.transfers.filter(each => each.mold == mold.id).map(each => each.to)
    expect can_make_its_runs(problem, mold, stops, runs)
    for first in 0..stops.size {
      for next in first + 1..=stops.size {
        expect not can_make_its_runs(problem, mold, stops[..first] + stops[next..], runs)
      }
    }
  }
}

test "no stay could be skipped where detours are quicker, even by passing through others" (
  seed: u64,
) {
  var rng = random.new(seed)
  for _ in 0..10 {
    problem = detour_problem(u64(rng.below(1 << 32)))
    expect_no_needless_stay(problem)
    expect_no_shorter_route_to_the_same_runs(problem)
  }
}

// The transfers without one of them, or without one into a factory and one out of it in the same
// size. A direct transfer, on any day, then takes the place of the two, unless they cancel out.
fn fewer_transfers(problem: Problem, transfers: [Transfer]) -> List<List<Transfer>> {
  var choices = List<List<Transfer>>()
  for at, inbound in transfers {
    others = transfers[..at] + transfers[at + 1..]
    choices.push(others)
    for other, outbound in others {
      if outbound.size != inbound.size or outbound.from != inbound.to { continue }
      rest = others[..other] + others[other + 1..]
      if outbound.to == inbound.from {
        choices.push(rest)
        continue
      }

      latest = last_ship_date(problem)
      for direct in direct_transfers(problem, inbound, outbound.to, day(0), latest) {
        choices.push(rest + [direct])
      }
    }
  }

  choices
}

// Whether each transfer has some mold of its size to take, which may have just arrived.
fn each_has_a_mold(problem: Problem, transfers: [Transfer]) -> Bool {
  transfers.all(each => molds_at(problem, transfers, each.size, each.from, each.leaves) >= 0)
}

fn expect_no_transfer_to_save(problem: Problem, effort: Effort = Effort()) {
  plan = make_plan(problem, effort)
  promised = cartons_in(plan)
  expect each_has_a_mold(problem, plan.transfers) and can_make(problem, plan.transfers, promised)
  for fewer in fewer_transfers(problem, plan.transfers) {
    expect not (each_has_a_mold(problem, fewer) and can_make(problem, fewer, promised))
  }
}

test "no transfer could be saved by having other molds of its size make the rest" (seed: u64) {
  for problem in large_problems(seed) { expect_no_transfer_to_save(problem) }
}

test "no transfer is needless in mid-season" (seed: u64) {
  for problem in problems_under_way(seed) {
    expect_no_needless_stay(problem)
    expect_no_transfer_to_save(problem)
  }
}

fn expect_cartons_and_transfers(problem: Problem, cartons: [Int], transfer_count: Int) {
  plan = make_plan(problem)
  expect cartons_in(plan) == cartons
  expect plan.transfers.size == transfer_count
}

test "two molds of one size don't trade places" {
  problem = sample(
    [("38", "B"), ("38", "C")],
    [order(1, "A", 6, 1), order(2, "B", 7, 5), order(3, "C", 3, 1)],
  )
  expect_cartons_and_transfers(problem, [1, 5, 1], 1)
}

test "a mold isn't sent to replace one that could have stayed" {
  problem = sample(
    [("38", "A"), ("38", "A"), ("38", "B")],
    [order(1, "C", 5, 4), order(2, "A", 1, 1), order(3, "A", 5, 2)],
  )
  expect_cartons_and_transfers(problem, [4, 1, 2], 2)
}

test "no transfer is needless when the search has to hurry" (seed: u64) {
  (problem, effort) = hurried(seed)
  expect_no_needless_stay(problem, effort)
  expect_no_transfer_to_save(problem, effort)
}
