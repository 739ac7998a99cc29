import json
import time { Date }
import ./cases { cartons_in, diary, in_two_sizes, march, march_json, with_one_mold }
import ./drawn { large_and_odd_problems, under_way, with_allowances }
import ./plan { Limit }
import ./planner { make_plan }
import ./problem { Count, Mold, PositiveCount }
import ./report { as_tables }

fn with_allowance(cartons: Count, allowance: Percentage) -> Problem {
  var problem = with_one_mold([("A", 3, 10, cartons)])
  problem.orders[0].reject_allowance = allowance
  problem
}

// Each run with its days in March, as in "306 of 42 on 1-3".
fn runs_in(plan: Plan) -> List<Text> {
  plan.production.map(run => "{run.pairs} of {run.size} on {run.first_day.day}-{run.last_day.day}")
}

// The first order's extra pairs, as in "6 of 42".
fn extras_in(plan: Plan) -> List<Text> {
  extra_pairs = plan.orders[0].extra_pairs else panic("the first order has an allowance")
  extra_pairs.map((size, pairs) => "{pairs} of {size}")
}

test "an allowance adds pairs to the run, and no cartons to the order" {
  (allowance, extra) = each<(Percentage, Int)>((2, 6), (10, 30), (0, 0))
  plan = make_plan(with_allowance(25, allowance))
  expect cartons_in(plan) == [25]
  expect runs_in(plan) == ["{300 + extra} of 42 on 1-3"]
  expect extras_in(plan) == ["{extra} of 42"]
}

test "extra pairs are rounded up in each size" {
  plan = make_plan(in_two_sizes(with_allowance(35, 3), 5, 7))
  expect runs_in(plan) == ["253 of 42 on 1-3", "181 of 41 on 1-2"]
  expect extras_in(plan) == ["6 of 41", "8 of 42"]
}

test "made pairs count toward the percentage, but a size with no run gets no extra pairs" {
  var problem = in_two_sizes(with_allowance(50, 2), 6, 6)
  problem.orders[0].made = Map.of_pairs([("41", 300), ("42", 100)])
  plan = make_plan(problem)
  expect runs_in(plan) == ["206 of 42 on 1-2"]
  expect extras_in(plan) == ["0 of 41", "6 of 42"]
}

test "a short order's allowance is of its full cartons" {
  var problem = in_two_sizes(with_allowance(50, 5), 6, 5)
  problem.molds[1].ready = march(10)
  problem.orders[0].made["41"] = 120
  plan = make_plan(problem)
  expect cartons_in(plan) == [20] and plan.orders[0].limit == Limit { cause: :molds, sizes: ["41"] }
  expect runs_in(plan) == ["105 of 42 on 1-1"]
}

fn with_a_lower_order() -> Problem {
  var problem = with_one_mold([("A", 3, 10, 25), ("B", 4, 10, 20)])
  problem.factories[0].closed = [march(3)]
  problem.orders[0].reject_allowance = 4
  problem
}

test "the last run makes the extra pairs, and the mold then leaves as before" {
  plan = make_plan(with_a_lower_order())
  expect runs_in(plan) == ["240 of 42 on 1-2", "72 of 42 on 4-4", "240 of 42 on 6-7"]
  expect diary(plan, "m0") == "works 3/1-3/2, works 3/4-3/4, leaves 3/5, arrives 3/6, works 3/6-3/7"
  expect extras_in(plan) == ["12 of 42"] and plan.orders[1].extra_pairs is none
}

test "the table totals each order's extra pairs, or has a dash if it has no allowance" {
  one_order = """
    Order  Customer  Ordered  Full cartons  Extra pairs  Limited by
    o1     Lotus          35            35           14  -
    """
  expect as_tables(make_plan(in_two_sizes(with_allowance(35, 3), 5, 7))).contains(one_order)

  two_orders = """
    Order  Customer  Ordered  Full cartons  Extra pairs  Limited by
    o1     Lotus          25            25           12  -
    o2     Lotus          20            20            -  -
    """
  expect as_tables(make_plan(with_a_lower_order())).contains(two_orders)
}

test "of two runs that end together, the one with fewer pairs that day runs over" {
  var problem = with_allowance(15, 5)
  problem.molds.push(Mold { id: each("a", "z"), size: "42", factory: "A" })
  problem.orders[0].ship_date = march(2)
  expect runs_in(make_plan(problem)).sorted() == ["120 of 42 on 1-1", "69 of 42 on 1-1"]
}

// The search leaves only one day part used in each size, so these runs are written by hand.
test "a tie for extra pairs goes by the last day's pairs, not the run's, and then to the last run" {
  problem = with_allowance(25, 2)
  var plan = make_plan(problem)
  (long, short, expected) = each((250, 50, [256, 50]), (270, 30, [270, 36]))
  plan.production[0].pairs = long
  plan.production.push(Run { ..plan.production[0], mold: "m1", first_day: march(3), pairs: short })
  add_extra_pairs(problem, edit plan)
  expect plan.production.map(run => run.pairs) == expected
}

test "a run makes only the extra pairs that its last day has room for" {
  (cartons, allowance, extra) =
    each<(Count, Percentage, Int)>((25, 20, 60), (25, 21, 60), (25, 100, 60), (30, 2, 0))
  plan = make_plan(with_allowance(cartons, allowance))
  expect runs_in(plan) == ["360 of 42 on 1-3"]
  expect extras_in(plan) == ["{extra} of 42"]
}

test "the table names a size that's short of extra pairs, however many the others got" {
  (cartons, short) = each<(Count, Text)>((30, "15  36 in size 42"), (29, "27  23 in size 42"))
  expected = """
    Order  Customer  Ordered  Full cartons  Extra pairs  Extras short   Limited by
    o1     Lotus          {cartons}            {cartons}           {short}  -
    """
  expect as_tables(make_plan(in_two_sizes(with_allowance(cartons, 10), 5, 12))).contains(expected)
}

test "the JSON names a size that's short of extra pairs" {
  expect json.encode(make_plan(in_two_sizes(with_allowance(30, 10), 5, 12)))
    .contains(`"extra_pairs":{"41":15,"42":0},"extras_short":{"42":36}`)
}

test "the table names every size that's short of extra pairs" {
  expect as_tables(make_plan(in_two_sizes(with_allowance(20, 5), 6, 12)))
    .contains(" 0  6 in size 41, 12 in size 42  -\n")
}

test "a size with no run isn't short of extra pairs" {
  var problem = in_two_sizes(with_allowance(29, 10), 5, 12)
  problem.orders[0].made["42"] = 348
  plan = make_plan(problem)
  expect not as_tables(plan).contains("Extras short")
  expect not json.encode(plan).contains("extras_short")
}

test "an order for no cartons has no extra pairs, and isn't short of any" {
  plan = make_plan(with_allowance(0, 10))
  expect cartons_in(plan) == [0] and extras_in(plan) == ["0 of 42"]
  expect plan.orders[0].extras_short is none and plan.orders[0].limit is none
  expect plan.production.is_empty()
}

test "in README.md's example, only the first order is short of extra pairs" {
  var problem = json.decode_strict<Problem>(march_json)
  for edit order in problem.orders[..2] { order.reject_allowance = 2 }
  expected = """
    Order   Customer    Ordered  Full cartons  Extra pairs  Extras short   Limited by
    PO-101  Northtrail      300           300           48  24 in size 40  -
    PO-102  Kestrel         320           320           79  -              -
    PO-103  Kestrel         400           240            -  -              molds in size 42
    PO-104  Marlow          250           250            -  -              -
    """
  expect as_tables(make_plan(problem)).contains(expected)
}

test "extra pairs don't fill another carton of a short order" {
  var problem = with_allowance(100, 10)
  problem.pairs_per_day["42"] = 121
  plan = make_plan(problem)
  expect cartons_in(plan) == [90] and extras_in(plan) == ["9 of 42"]
}

test "the largest order can have the largest allowance" {
  var problem = with_allowance(999_999, 100)
  problem.orders[0].ship_date = Date { year: 9999, month: 12, day: 31 }
  problem.orders[0].assortment["42"] = 999_999
  problem.pairs_per_day["42"] = 1_000_000
  expect extras_in(make_plan(problem)) == ["999999 of 42"]
}

// What one size of an order should gain, and be short of, worked out with none of
// extra_pairs.stet's code.
fn model_one_size(problem: Problem, at: Int, size: Str, edit plan: Plan) -> (Int, Int) {
  order = problem.orders[at]
  output = problem.pairs_per_day.get(size) else panic("listed")
  on_last_day = plan.production.map(run => (run.pairs - 1) % output + 1)

  var chosen: Int? = none
  for position, run in plan.production {
    if run.order != order.id or run.size != size { continue }
    if chosen is some(other) {
      ends = plan.production[other].last_day
      if run.last_day < ends { continue }
      if run.last_day == ends and on_last_day[position] > on_last_day[other] { continue }
    }

    chosen = position
  }

  last = chosen else return (0, 0)
  held = plan.orders[at].full_cartons * (order.assortment.get(size) else panic("its own size"))
  wanted = (held * (order.reject_allowance else panic("it has one")) + 99) / 100
  extra = min(wanted, output - on_last_day[last])
  plan.production[last].pairs += extra
  (extra, wanted - extra)
}

test "allowances add just their extra pairs to a plan, and change nothing else" (seed: u64) {
  fresh = each(large_and_odd_problems(seed))
  without = each(fresh, under_way(fresh, seed))
  problem = with_allowances(without, seed)

  var expected = make_plan(without)
  for at, order in problem.orders {
    if order.reject_allowance is none { continue }
    var extra_pairs = Map<Text, Int>(), extras_short = Map<Text, Int>()
    for size, _ in order.assortment {
      (extra, short) = model_one_size(problem, at, size, edit expected)
      extra_pairs[size] = extra
      if short > 0 { extras_short[size] = short }
    }

    expected.orders[at].extra_pairs = extra_pairs
    if not extras_short.is_empty() { expected.orders[at].extras_short = extras_short }
  }

  expect make_plan(problem) == expected
}
