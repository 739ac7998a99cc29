// The order of a problem's keys, factories, molds and transfer times means nothing.
import json
import random
import ./cases { cartons_in, diary, in_two_sizes, with_one_mold }
import ./drawn { large_and_odd_problems, under_way, with_allowances }
import ./plan { Limit, Plan }
import ./planner { make_plan }
import ./problem { Count, Mold, PositiveCount, Problem }
import ./samples { set_presses }

fn reversed_keys(sizes: Map<Text, PositiveCount>) -> Map<Text, PositiveCount> {
  Map.of_pairs(sizes.into_list().reversed())
}

// The plan with its rows sorted. Each mold's transfers keep their order, which is its route.
fn sorted_plan(problem: Problem) -> Plan {
  var plan = make_plan(problem)
  plan.production.sort_by(run => (run.mold, run.first_day))
  plan.transfers.sort_by(transfer => transfer.mold)
  plan
}

// Each factory has one press, which both sizes of the first two orders have to share.
fn sharing_presses(orders: [(Str, Int, Int, Count)]) -> Problem {
  var problem = in_two_sizes(with_one_mold(orders), 12, 12)
  problem.orders[1].assortment = problem.orders[0].assortment
  set_presses(edit problem, [1, 1, 1])
  problem
}

test "the order of the sizes changes nothing" {
  var problem = sharing_presses([("B", 3, 19, 10), ("A", 3, 20, 60), ("A", 3, 20, 100)])
  problem.factories.truncate(2)
  problem.transfer_times.truncate(1)
  problem.transfer_times[0].days = 4
  plan = make_plan(problem)
  expect cartons_in(plan)[..2] == [10, 60] and cartons_in(plan)[2] >= 30

  problem.pairs_per_day = reversed_keys(problem.pairs_per_day)
  expect make_plan(problem) == plan
  for edit order in problem.orders { order.assortment = reversed_keys(order.assortment) }
  expect make_plan(problem) == plan
}

test "the order of the molds changes no promise" {
  var problem = with_one_mold([("B", 3, 12, 100), ("A", 3, 11, 40), ("C", 3, 7, 30)])
  set_presses(edit problem, [1, 2, 1])
  problem.molds = [
    Mold { id: "m1", size: "42", factory: "C" },
    Mold { id: "m2", size: "42", factory: "A" },
  ]
  plan = sorted_plan(problem)
  expect cartons_in(plan) == [100, 40, 30]

  problem.molds.reverse()
  expect sorted_plan(problem) == plan
}

test "the order of the factories changes no promise" {
  var problem = sharing_presses([("B", 3, 20, 70), ("A", 3, 20, 90)])
  problem.molds[0].factory = "C"
  plan = sorted_plan(problem)
  expect cartons_in(plan) == [70, 70]

  problem.factories.reverse()
  expect sorted_plan(problem) == plan
}

test "sizes that are numbers are listed from the smallest, and then any others" {
  sizes: List<Text> = ["8", "8.0", "8.5", "9", "10", "10.5", "L", "XL"]
  var problem = with_one_mold([("A", 3, 10, 1)])
  problem.molds.clear()
  problem.pairs_per_day = Map.of(sizes.reversed(), size => (size, PositiveCount(12)))
  problem.orders[0].assortment = problem.pairs_per_day
  problem.orders[0].reject_allowance = 2

  outcome = make_plan(problem).orders[0]
  expect outcome.limit == Limit { cause: :molds, sizes }
  expect outcome.extra_pairs?.keys() == sizes

  // Each size's only day is full, which leaves no room for extra pairs.
  problem.molds = sizes.reversed().map(size => Mold { id: size, size, factory: "A" })
  expect make_plan(problem).orders[0].extras_short?.keys() == sizes
}

test "a size that's written with a comma or a fraction isn't a number" {
  sizes: List<Text> = ["10", "8½", "8,5", "9", "8.5"]
  var problem = with_one_mold([("A", 3, 10, 1)])
  problem.molds.clear()
  problem.pairs_per_day = Map.of(sizes, size => (size, PositiveCount(120)))
  problem.orders[0].assortment = Map.of(sizes, size => (size, PositiveCount(1)))

  outcome = make_plan(problem).orders[0]
  expect outcome.full_cartons == 0
  expect outcome.limit == Limit { cause: :molds, sizes: ["8.5", "9", "10", "8,5", "8½"] }
}

test "production is listed in the order of the factories" {
  var problem = with_one_mold([("A", 3, 10, 20), ("B", 3, 10, 10)])
  problem.molds = [
    Mold { id: "m1", size: "42", factory: "A" },
    Mold { id: "m2", size: "42", factory: "B" },
  ]
  plan = make_plan(problem)
  expect plan.production.map(run => "{run.mold} {run.pairs}") == ["m1 240", "m2 120"]
  expect diary(plan, "m1") == "works 3/1-3/2" and diary(plan, "m2") == "works 3/1-3/1"

  problem.factories.reverse()
  expect make_plan(problem).production == plan.production.reversed()
}

test "of two molds that would do as well, the first by name goes" {
  (ids, goes) = each((["m1", "m2"], "m1"), (["m2", "m1"], "m1"), (["m3", "m2"], "m2"))
  var problem = with_one_mold([("B", 3, 10, 10)])
  problem.molds = ids.map(id => Mold { id, size: "42", factory: "A" })
  expect make_plan(problem).transfers.map(each => "{each.mold} {each.leaves} {each.arrives}")
    == ["{goes} 2027-03-01 2027-03-02"]
}

fn shuffled_keys<Value: Copy + Owned>(
  edit rng: random.Rng,
  sizes: Map<Text, Value>,
) -> Map<Text, Value> {
  var entries = sizes.into_list()
  rng.shuffle(edit entries)
  Map.of_pairs(entries)
}

fn drawn_problem(seed: u64) -> Problem {
  fresh = each(large_and_odd_problems(seed))
  with_allowances(each(fresh, under_way(fresh, seed)), seed)
}

test "a plan is written the same, whatever the order of the problem's keys" (seed: u64) {
  var problem = drawn_problem(seed), rng = random.stream(seed, 5)
  written = json.encode(make_plan(problem))

  problem.pairs_per_day = shuffled_keys(edit rng, problem.pairs_per_day)
  for edit order in problem.orders {
    order.assortment = shuffled_keys(edit rng, order.assortment)
    order.made = shuffled_keys(edit rng, order.made)
  }

  expect json.encode(make_plan(problem)) == written
}

test "shuffling factories, molds and transfer times changes only the order of rows" (seed: u64) {
  var problem = drawn_problem(seed), rng = random.stream(seed, 5)
  plan = sorted_plan(problem)

  rng.shuffle(edit problem.factories)
  rng.shuffle(edit problem.molds)
  rng.shuffle(edit problem.transfer_times)
  for edit factory in problem.factories { rng.shuffle(edit factory.closed) }
  for edit listed in problem.transfer_times {
    if rng.chance(0.5) { listed.between = (listed.between.1, listed.between.0) }
  }

  expect sorted_plan(problem) == plan
}
