// Planned transfers are advice, which can only help. This calls nothing of the search's.
import time { Date, days_between }
import ./cases { cartons_in, cartons_of, days_on_the_road, diary, march, ready_on, with_one_mold }
import ./drawn { hurried, problems_under_way, under_way }
import ./plan { Transfer }
import ./planner { make_plan }
import ./problem { Mold, PlannedTransfer, Problem }
import ./samples { day, set_transfer_days }
import ./search/effort { Effort }
import ./supply { can_make }

// Plans a transfer of the mold m0 for each (factory, day of March).
fn advised(take problem: Problem, stops: [(Str, Int)]) -> Problem {
  problem.planned_transfers =
    stops.map(((to, leaves)) => PlannedTransfer { mold: "m0", to, leaves: march(leaves) })
  problem
}

// The mold can reach its order only by way of B.
fn with_a_long_road() -> Problem {
  var problem = with_one_mold([("C", 3, 9, 100)])
  set_transfer_days(edit problem, [1, 9, 1])
  problem
}

test "planned transfers can take a mold by way of the third factory" {
  var problem = advised(with_a_long_road(), [("B", 1), ("C", 2)])
  var plan = make_plan(problem)
  expect cartons_in(plan) == [60]
  expect diary(plan, "m0") == "leaves 3/1, arrives 3/2, leaves 3/2, arrives 3/3, works 3/3-3/8"

  problem.molds[0].ready = march(2)
  plan = make_plan(problem)
  expect cartons_in(plan) == [50]
  expect diary(plan, "m0") == "leaves 3/2, arrives 3/3, leaves 3/3, arrives 3/4, works 3/4-3/8"
}

test "planned transfers are taken as listed, and one to where the mold is counts for nothing" {
  problem = advised(with_a_long_road(), [("A", 30), ("B", -3), ("B", 30), ("C", -9)])
  expect cartons_of(problem) == [60]
}

test "a planned transfer that does no good is dropped" {
  plan = make_plan(advised(with_one_mold([("A", 3, 10, 50)]), [("C", 1)]))
  expect cartons_in(plan) == [50] and plan.transfers.is_empty()
  expect make_plan(advised(with_one_mold([]), [("C", 1)])).transfers.is_empty()
}

test "a planned transfer that would arrive after the calendar ends is dropped" {
  var problem = advised(with_a_long_road(), [("B", 1), ("C", 2), ("A", 1)])
  problem.planned_transfers[2].leaves = Date { year: 9999, month: 12, day: 31 }
  expect make_plan(problem).transfers.map(each => each.to) == ["B", "C"]
}

test "a mold doesn't wait for its planned date" {
  plan = make_plan(advised(with_one_mold([("B", 4, 10, 50)]), [("B", 20)]))
  expect diary(plan, "m0") == "leaves 3/1, arrives 3/2, works 3/2-3/6"
}

test "of two molds that would do as well, the planned one goes" {
  var problem = advised(with_one_mold([("B", 4, 10, 50)]), [("B", 1)])
  problem.molds.insert(each(0, 1), Mold { id: "m1", size: "42", factory: "A" })
  expect make_plan(problem).transfers.map(transfer => transfer.mold) == ["m0"]
}

fn exactly_as_planned(problem: Problem) -> List<Transfer> {
  var transfers = List<Transfer>()
  for mold in problem.molds {
    var from = mold.factory, free = ready_on(problem, mold.id)
    for planned in problem.planned_transfers {
      if planned.mold != mold.id or planned.to == from { continue }
      leaves = if planned.leaves > free { planned.leaves } else { free }
      free = day(days_between(day(0), leaves) + days_on_the_road(problem, from, planned.to))
      transfers.push(Transfer {
        mold: mold.id,
        size: mold.size,
        from,
        to: planned.to,
        leaves,
        arrives: free,
      })

      from = planned.to
    }
  }

  transfers
}

fn expect_advice_to_do_no_harm(problem: Problem, effort: Effort = Effort()) {
  cartons = cartons_of(problem, effort)
  expect cartons >= cartons_of(Problem { ..problem, planned_transfers: [] }, effort)

  transfers = exactly_as_planned(problem)
  var best = List<Int>()
  for wanted in problem.orders {
    var most = 0
    while most < wanted.cartons and can_make(problem, transfers, best + [most + 1]) { most += 1 }
    best.push(most)
  }

  expect cartons >= best
}

test "a plan is no worse than exactly its planned transfers allow, or than without them" (
  seed: u64,
) {
  expect_advice_to_do_no_harm(each(problems_under_way(seed)))
}

test "a hurried plan is no worse than its planned transfers allow, or than without them" (
  seed: u64,
) {
  (problem, effort) = hurried(seed)
  expect_advice_to_do_no_harm(under_way(problem, seed), effort)
}
