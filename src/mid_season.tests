// Plans that start from where things stand.
import ./cases { cartons_in, cartons_of, diary, in_two_sizes, lacks_size_42, march, with_one_mold }
import ./drawn { odd_problem, problems_under_way, under_way }
import ./plan { Limit }
import ./planner { make_plan }
import ./problem { Count, Mold, Problem }
import ./samples { order }

fn half_made() -> Problem {
  var problem = in_two_sizes(with_one_mold([("A", 3, 2, 50)]), 6, 6)
  problem.orders[0].made = Map.of_pairs([("41", 400), ("42", 100)])
  problem
}

test "made pairs go into cartons along with planned ones" {
  plan = make_plan(half_made())
  expect cartons_in(plan) == [36] and lacks_size_42(plan, 0)
  expect plan.production.map(run => "{run.pairs} of {run.size}") == ["116 of 42"]
}

test "made pairs count when no day is left, and a size that has enough isn't blamed" {
  var problem = half_made()
  problem.orders[0].ship_date = march(each(1, -20))
  plan = make_plan(problem)
  expect cartons_in(plan) == [16]
  expect plan.orders[0].limit == Limit { cause: :working_days, sizes: ["42"] }
}

test "a surplus doesn't go to another order" {
  var problem = half_made()
  problem.orders[0].ship_date = march(1)
  problem.orders[0].made["42"] = each(300, Int.max_value())
  problem.orders.push(order(2, "A", 0, 5, [("41", 12)]))
  expect cartons_of(problem) == [50, 0]
}

test "the plan makes just the pairs that the full cartons still lack" (seed: u64) {
  for problem in problems_under_way(seed) + [under_way(odd_problem(seed), seed)] {
    plan = make_plan(problem)
    for at, each in problem.orders {
      for size, pairs in each.assortment {
        runs = plan.production.filter(run => run.order == each.id and run.size == size)
        expect runs.sum(run => run.pairs)
          == max(plan.orders[at].full_cartons * pairs - (each.made.get(size) else 0), 0)
      }
    }
  }
}

test "a mold works, or leaves, once it's ready" {
  (factory, ready, cartons, expected) = each(
    ("A", 5, 50, "works 3/5-3/9"),
    ("B", 5, 40, "leaves 3/5, arrives 3/6, works 3/6-3/9"),
    ("A", -8, 90, "works 3/1-3/9"),  // February 20
    ("A", 10, 0, ""),
  )
  var problem = with_one_mold([(factory, 3, 10, 100)])
  problem.molds[0].ready = march(ready)
  plan = make_plan(problem)
  expect cartons_in(plan) == [cartons] and lacks_size_42(plan, 0)
  expect diary(plan, "m0") == expected
}

test "what was promised changes no plan" (seed: u64, promised: Count) {
  var problem = each(problems_under_way(seed))
  var expected = make_plan(problem)
  expected.orders[1].promised = promised
  expected.orders[1].change = expected.orders[1].full_cartons - promised

  problem.orders[1].promised = promised
  expect make_plan(problem) == expected
}
