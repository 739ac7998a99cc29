import json
import random
import ./cases { cartons_in, cartons_of, lacks_size_42, march, march_json, with_one_mold }
import ./drawn { large_and_odd_problems, under_way, with_allowances }
import ./planner { make_plan }

fn as_planned(problem: Problem, date: Date) -> Problem {
  advance(problem, make_plan(problem), date)
}

fn example_on(number: Int) -> Problem {
  as_planned(json.decode_strict<Problem>(march_json), march(number))
}

test "the example stands as its plan says on March 9" {
  var expected = json.decode_strict<Problem>(march_json)
  expected.start = march(9)
  expected.orders[0].made = Map.of_pairs([("38", 900), ("39", 1500), ("40", 1200)])
  expected.orders[1].made = Map.of_pairs([("39", 640), ("40", 960), ("41", 1280), ("42", 960)])
  expected.orders[2].made = Map.of_pairs([("41", 1400)])
  expected.orders[3].made = Map.of_pairs([("38", 220), ("39", 880)])
  for at, cartons in [300, 320, 240, 250] { expected.orders[at].promised = Count(cartons) }
  expected.molds[0].factory = "Đồng Nai"
  expected.molds[7] = Mold { id: "42-a", size: "42", factory: "Hải Phòng", ready: march(11) }
  expect example_on(9) == expected
  expect make_plan(expected).orders.all(outcome => outcome.change == 0)
}

test "a transfer that leaves on the date is still planned, and one that arrives then is done" {
  problem = example_on(7)
  for mold in [problem.molds[0], problem.molds[7]] {
    expect mold.factory == "Đồng Nai" and mold.ready is none
  }

  expect problem.planned_transfers
    == [PlannedTransfer { mold: "42-a", to: "Hải Phòng", leaves: march(7) }]
}

test "a late truck costs only the order that waits for it" {
  var problem = example_on(9)
  problem.molds[7].ready = march(15)
  plan = make_plan(problem)
  expect plan.orders.filter_map(outcome => outcome.change) == [0, 0, -90, 0]
  expect plan.orders[2].full_cartons == 150 and lacks_size_42(plan, 2)

  runs = plan.production.filter(run => run.order == "PO-103")
  expect runs.map(run => "{run.pairs} of {run.size}, {run.first_day} to {run.last_day}")
    == ["900 of 42, 2027-03-15 to 2027-03-19"]
}

fn with_pairs_made(pairs: Pairs) -> Problem {
  var problem = with_one_mold([("A", 3, 10, 30)])
  problem.orders[0].made["42"] = pairs
  problem
}

test "a run makes its full output each day until its pairs are done" {
  problem = with_pairs_made(60)
  expect make_plan(problem).production.map(run => (run.pairs, run.first_day, run.last_day))
    == [(300, march(1), march(3))]

  (number, made) = each((1, 60), (3, 300), (4, 360), (32, 360))
  expect as_planned(problem, march(number)).orders[0].pairs_made("42") == made
}

test "an order that has shipped keeps its cartons" {
  plan = make_plan(as_planned(with_pairs_made(60), march(32)))
  expect cartons_in(plan) == [30] and plan.production.is_empty() and plan.orders[0].limit is none
}

test "a mold that hasn't moved keeps its ready date until that comes" {
  var problem = with_pairs_made(60)
  problem.molds[0].ready = march(5)
  expect as_planned(problem, march(4)).molds[0].ready == march(5)
  expect as_planned(problem, march(5)).molds[0].ready is none
}

test "a mistaken problem, an earlier date and another problem's plan are refused" {
  var problem = with_pairs_made(60)
  plan = make_plan(problem)
  expect advance(problem, plan, march(0)) fails :before_the_start(_, _)
  expect advance(with_pairs_made(59), plan, march(3)) fails :breach(:carton_not_full)

  problem.molds[0].ready = march(2)
  expect advance(problem, plan, march(3)) fails :breach(:mold_not_ready)

  problem.orders[0].made["41"] = 1
  expect advance(problem, plan, march(3)) fails :mistake(:made_outside_assortment("o1", "41"))
}

test "a run that was added by hand, in a size outside the assortment, isn't credited" {
  var problem = with_pairs_made(60)
  problem.molds.push(Mold { id: "m1", size: "41", factory: "A" })
  var plan = make_plan(problem)
  plan.production.push(Run { ..plan.production[0], mold: "m1", size: "41" })
  expect advance(problem, plan, march(3)) == as_planned(problem, march(3))
}

test "the largest order's pairs can be read back" {
  var problem = with_one_mold([("A", 3, 10, 1_000_000)])
  last_date = Date { year: 9999, month: 12, day: 31 }
  problem.orders[0].ship_date = last_date
  problem.orders[0].assortment["42"] = 1_000_000
  problem.pairs_per_day["42"] = 1_000_000

  later = json.decode_strict<Problem>(json.encode(as_planned(problem, last_date)))
  expect later.orders[0].pairs_made("42") == 1_000_000_000_000
  expect cartons_of(later) == [1_000_000]
}

test "advancing refuses a surplus that can't be counted" {
  plan = make_plan(with_pairs_made(60))
  problem = with_pairs_made(Int.max_value() - 120)
  expect advance(problem, plan, march(2)).orders[0].pairs_made("42") == Int.max_value()
  expect advance(problem, plan, march(3)) fails :too_many_pairs("o1")
}

// Its plan makes 306 pairs, on March 1 to 3.
fn with_six_extra_pairs() -> Problem {
  var problem = with_one_mold([("A", 3, 10, 25)])
  problem.orders[0].reject_allowance = 2
  problem
}

test "an order keeps its allowance, so a replan still makes the extra pairs" {
  problem = as_planned(with_six_extra_pairs(), march(3))
  expect problem.orders[0].pairs_made("42") == 240
  expect make_plan(problem).production.map(run => (run.pairs, run.first_day, run.last_day))
    == [(66, march(3), march(3))]
}

test "extra pairs count as made, and cover rejects with no further run" {
  var problem = as_planned(with_six_extra_pairs(), march(4))
  expect problem.orders[0].pairs_made("42") == 306

  problem.orders[0].made["42"] = 301
  plan = make_plan(problem)
  expect cartons_in(plan) == [25] and plan.production.is_empty()
  expect plan.orders[0].extra_pairs == Map<Text, Int>.of_pairs([("42", 0)])
}

test "a hand-changed plan's extra pairs needn't be kept up to date" {
  problem = with_six_extra_pairs()
  var plan = make_plan(problem)
  plan.production[0].pairs = 320
  plan.orders[0].extra_pairs =
    each<Map<Text, Int>?>(plan.orders[0].extra_pairs, none, Map.of_pairs([("50", -1)]))
  plan.orders[0].extras_short = each<Map<Text, Int>?>(none, Map.of_pairs([("50", -1)]))
  expect advance(problem, plan, march(4)).orders[0].pairs_made("42") == 320
}

fn expect_no_worse_replan(fresh: Problem, seed: u64) {
  by_priority = List
    .filled_by(fresh.orders.size, at => at)
    .sorted_by(at => (fresh.orders[at].priority, fresh.orders[at].ship_date))
  days = fresh.orders.map(order => max(days_between(fresh.start, order.ship_date), 0)).max() else 0

  var rng = random.stream(seed, 3), problem = each(fresh, under_way(fresh, seed))
  var plan = make_plan(problem)
  for _ in 0..3 {
    date = problem.start.plus_days(rng.between(0, days / 2)) else break
    problem = json.decode_strict<Problem>(json.encode(advance(problem, plan, date)))
    before = replace(edit plan, make_plan(problem))
    expect by_priority.map(at => plan.orders[at].full_cartons)
      >= by_priority.map(at => before.orders[at].full_cartons)
  }
}

test "advancing and planning again, time after time, never gives a worse plan" (seed: u64) {
  fresh = each(large_and_odd_problems(seed))
  expect_no_worse_replan(fresh, seed)
}

test "advancing and planning again with allowances never gives a worse plan" (seed: u64) {
  fresh = each(large_and_odd_problems(seed))
  expect_no_worse_replan(with_allowances(fresh, seed), seed)
}
