// A mold is sent on as soon as it's free. This calls nothing of the search's.
import json
import time { Date, days_between }
import ./audit { find_breach }
import ./cases { cartons_in, diary, lacks_size_42, march, march_json, ready_on, with_one_mold }
import ./drawn {
  hurried, large_problems, odd_problem, problems_under_way, relaxed, tiny_problem, under_way,
}
import ./planner { make_plan }
import ./problem { Mold, Problem }
import ./samples { day, order, sample, set_presses, set_transfer_days }
import ./search/effort { Effort }

test "a mold doesn't wait for an order that has months to spare" {
  var problem = json.decode_strict<Problem>(march_json)
  problem.orders[2].ship_date = Date { year: 2027, month: 6, day: 30 }
  plan = make_plan(problem)
  expect cartons_in(plan) == [300, 320, 400, 250]
  expect diary(plan, "38-a").ends_with("leaves 3/6, arrives 3/7, works 3/8-3/13, works 3/15-3/15")
  expect diary(plan, "42-a").ends_with("leaves 3/7, arrives 3/11, works 3/11-3/13, works 3/15-3/25")
}

test "the example keeps its cartons when its molds leave at once" {
  plan = make_plan(json.decode_strict<Problem>(march_json))
  expect cartons_in(plan) == [300, 320, 240, 250] and lacks_size_42(plan, 2)
  expect plan.transfers.map(each => "{each.mold} {each.leaves} {each.arrives}")
    == ["38-a 2027-03-06 2027-03-07", "42-a 2027-03-07 2027-03-11"]
}

test "when a mold's runs move up, so does its next transfer" {
  plan = make_plan(with_one_mold([("A", 3, 10, 30), ("B", 4, 10, 20), ("C", 5, 10, 40)]))
  expect cartons_in(plan) == [30, 20, 40]
  expect diary(plan, "m0")
    == "works 3/1-3/3, leaves 3/4, arrives 3/5, works 3/5-3/6, "
      + "leaves 3/7, arrives 3/11, works 3/11-3/14"
}

test "a mold leaves and arrives on days when the factories are closed" {
  var problem = with_one_mold([("A", 3, 10, 30), ("C", 5, 10, 40)])
  problem.factories[0].closed = [march(4)]
  problem.factories[2].closed = [march(8), march(9)]
  plan = make_plan(problem)
  expect cartons_in(plan) == [30, 40]
  expect diary(plan, "m0") == "works 3/1-3/3, leaves 3/4, arrives 3/8, works 3/10-3/13"
}

test "a mold leaves though it then has to wait for a press" {
  var problem = with_one_mold([("A", 3, 4, 30), ("B", 3, 11, 100), ("B", 4, 30, 20)])
  problem.orders[1].assortment = Map.of_pairs([("41", 12)])
  problem.molds.push(Mold { id: "m1", size: "41", factory: "B" })
  set_presses(edit problem, [1, 1, 1])
  plan = make_plan(problem)
  expect cartons_in(plan) == [30, 100, 20]
  expect diary(plan, "m1") == "works 3/1-3/10"
  expect diary(plan, "m0") == "works 3/1-3/3, leaves 3/4, arrives 3/5, works 3/11-3/12"
}

test "a mold that's due to leave takes the first press that comes free" {
  var problem = sample(
    [("38", "A"), ("39", "A"), ("40", "A")],
    [order(1, "A", 60, 10, [("38", 2), ("39", 20), ("40", 3)]), order(2, "B", 90, 2, [("40", 10)])],
  )
  problem.factories[0].presses = 2
  expect diary(make_plan(problem), "m2") == "works 3/3-3/5, leaves 3/6, arrives 3/8, works 3/8-3/9"
}

test "a mold isn't free while it has work for a lower order" {
  plan = make_plan(with_one_mold([("C", 4, 30, 30), ("A", 3, 11, 150)]))
  expect cartons_in(plan) == [30, 100] and lacks_size_42(plan, 1)
  expect diary(plan, "m0") == "works 3/1-3/10, leaves 3/11, arrives 3/15, works 3/15-3/17"
}

test "a mold goes by way of the third factory only if that time is listed" {
  var problem = with_one_mold([("C", 3, 9, 100)])
  set_transfer_days(edit problem, [1, 9, 1])
  var plan = make_plan(problem)
  expect cartons_in(plan) == [0] and lacks_size_42(plan, 0)
  expect plan.transfers.is_empty()

  problem.transfer_times[1].days = 2
  plan = make_plan(problem)
  expect cartons_in(plan) == [60] and lacks_size_42(plan, 0)
  expect diary(plan, "m0") == "leaves 3/1, arrives 3/3, works 3/3-3/8"
}

test "the audit passes a plan in which a mold is held back by hand" {
  problem = with_one_mold([("A", 3, 10, 30), ("B", 4, 10, 20)])
  var plan = make_plan(problem)
  plan.transfers[0].leaves = march(20)
  plan.transfers[0].arrives = march(21)
  plan.production[1].first_day = march(21)
  plan.production[1].last_day = march(22)
  expect find_breach(problem, plan) is none
}

fn expect_no_mold_waits_to_leave(problem: Problem, effort: Effort = Effort()) {
  plan = make_plan(problem, effort)
  for at, transfer in plan.transfers {
    arrived = plan.transfers[..at].last_where(each => each.mold == transfer.mold)?.arrives
    days_worked = plan.production
      .filter(run => run.mold == transfer.mold)
      .map(run => run.last_day)
      .filter(date => (arrived else problem.start) <= date < transfer.leaves)

    if days_worked.max() is some(last) {
      expect days_between(last, transfer.leaves) == 1
    } else if arrived is some(date) {
      expect transfer.leaves == date
    } else {
      expect transfer.leaves == ready_on(problem, transfer.mold)
    }
  }
}

test "no mold stands idle at a factory that it has finished with" (seed: u64) {
  for problem in [tiny_problem(seed)] + large_problems(seed) {
    expect_no_mold_waits_to_leave(problem)
    expect_no_mold_waits_to_leave(relaxed(problem))
  }

  expect_no_mold_waits_to_leave(odd_problem(seed))
}

fn expect_no_run_could_move_up(problem: Problem, effort: Effort = Effort()) {
  plan = make_plan(problem, effort)
  for run in plan.production {
    factory = problem.factories.first_where(each => each.name == run.factory) else panic("listed")
    came =
      plan.transfers.last_where(each => each.mold == run.mold and each.arrives <= run.first_day)
    arrived = came?.arrives else ready_on(problem, run.mold)
    for number in days_between(day(0), arrived)..days_between(day(0), run.first_day) {
      working = plan.production.filter(each => {
        each.factory == run.factory and each.first_day <= day(number) <= each.last_day
      })

      expect factory.closed.has(day(number))
        or working.size == factory.presses
        or working.any(each => each.mold == run.mold)
    }
  }
}

// Every order is made at A, on two presses.
fn queued_at_one_factory(take problem: Problem) -> Problem {
  problem.factories[0].presses = 2
  for edit each in problem.orders { each.factory = "A" }
  problem
}

test "no mold with work to do stands idle while a press is free" (seed: u64) {
  for problem in large_problems(seed) {
    expect_no_run_could_move_up(problem)
    expect_no_run_could_move_up(relaxed(problem))
    expect_no_run_could_move_up(queued_at_one_factory(relaxed(problem)))
  }
}

test "no mold stands idle in mid-season" (seed: u64) {
  for problem in problems_under_way(seed) {
    expect_no_mold_waits_to_leave(problem)
    expect_no_run_could_move_up(problem)
  }

  expect_no_mold_waits_to_leave(under_way(odd_problem(seed), seed))
}

test "no mold stands idle when the search has to hurry" (seed: u64) {
  (problem, effort) = hurried(seed)
  expect_no_mold_waits_to_leave(problem, effort)
  expect_no_run_could_move_up(problem, effort)
}
