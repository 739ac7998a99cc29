// Says whether some cartons can all be made, once the transfers are fixed. It counts a day at a
// time, so unlike the model it suits busy problems. It calls nothing of the search's.
import time { Date, days_between }
import ./cases { cartons_in }
import ./drawn {
  busy_problem, crowded_problem, hurried, problems_under_way, tiny_problem, under_way,
}
import ./model { possible_cartons }
import ./plan { Transfer }
import ./planner { make_plan }
import ./problem { Factory, Order, Problem }
import ./samples { day }
import ./search/effort { Effort }

pub fn mold_days_wanted(problem: Problem, wanted: Order, size: Str, cartons: Int) -> Int {
  pairs = cartons * (wanted.assortment.get(size) else return 0) - (wanted.made.get(size) else 0)
  max(pairs, 0).ceil_div(problem.pairs_per_day.get(size) else panic("listed"))
}

// `cartons` is for the first orders, and the rest get none.
pub fn can_make(problem: Problem, transfers: [Transfer], cartons: [Int]) -> Bool {
  problem.factories.all(factory => factory_can_make(problem, transfers, cartons, factory))
}

// All the work of one size that's due within some number of days. `molds` has the number of molds
// that could do it on each of those days.
data Backlog { mold_days: Int, molds: List<Int> }

// By Hall's theorem, the work fits unless some backlogs, one for each size, come to more days than
// their molds could work between them.
fn factory_can_make(
  problem: Problem,
  transfers: [Transfer],
  cartons: [Int],
  factory: Factory,
) -> Bool {
  var totals: List<Backlog> = [Backlog { mold_days: 0, molds: [] }]
  for size, _ in problem.pairs_per_day {
    totals += backlogs(problem, transfers, cartons, factory.name, size)
      .flat_map(backlog => totals.map(total => together(total, backlog)))
  }

  totals.all(total => {
    var mold_days = 0
    for number, molds in total.molds {
      if not factory.closed.has(day(number)) { mold_days += min(molds, factory.presses) }
    }

    total.mold_days <= mold_days
  })
}

fn together(a: Backlog, b: Backlog) -> Backlog {
  days = max(a.molds.size, b.molds.size)
  Backlog {
    mold_days: a.mold_days + b.mold_days,
    molds: List.filled_by(days, at => (a.molds.get(at) else 0) + (b.molds.get(at) else 0)),
  }
}

// There's one for each ship date.
fn backlogs(
  problem: Problem,
  transfers: [Transfer],
  cartons: [Int],
  factory: Str,
  size: Str,
) -> List<Backlog> {
  var needs = List<(Date, Int)>()
  for at, count in cartons {
    wanted = problem.orders[at]
    mold_days = mold_days_wanted(problem, wanted, size, count)
    if wanted.factory == factory and mold_days > 0 { needs.push((wanted.ship_date, mold_days)) }
  }

  needs.map(((due, _)) => Backlog {
    mold_days: needs.filter(need => need.0 <= due).sum(need => need.1),
    molds: List.filled_by(max(days_between(day(0), due), 0), number => {
      molds_at(problem, transfers, size, factory, day(number))
    }),
  })
}

// It doesn't matter which mold of the size makes each transfer.
pub fn molds_at(
  problem: Problem,
  transfers: [Transfer],
  size: Str,
  factory: Str,
  today: Date,
) -> Int {
  problem.molds.count(
    mold => mold.size == size and mold.factory == factory and (mold.ready else today) <= today
  )
    + transfers.count(each => each.size == size and each.to == factory and each.arrives <= today)
    - transfers.count(each => each.size == size and each.from == factory and each.leaves <= today)
}

test "counting days agrees with the model that tries every plan" (seed: u64) {
  problem = each(tiny_problem(seed), under_way(tiny_problem(seed), seed))
  transfers = make_plan(problem).transfers
  possible = possible_cartons(problem, transfers)

  var choices: List<List<Int>> = [[]]
  for wanted in problem.orders {
    choices = choices.flat_map(first => List.filled_by(wanted.cartons + 1, last => first + [last]))
  }

  for cartons in choices {
    is_possible = possible.any(made => every at in 0..made.size { made[at] >= cartons[at] })
    expect can_make(problem, transfers, cartons) == is_possible
  }
}

fn expect_no_carton_but_from_a_higher_order(problem: Problem, effort: Effort = Effort()) {
  plan = make_plan(problem, effort)
  promised = cartons_in(plan)
  expect can_make(problem, plan.transfers, promised)
  for at, outcome in plan.orders {
    if outcome.full_cartons == outcome.ordered { continue }
    expect not can_make(problem, plan.transfers, promised[..at] + [promised[at] + 1])
  }
}

test "in a busy plan, no order could have another carton except from a higher one" (seed: u64) {
  for problem in [busy_problem(seed), crowded_problem(seed)] + problems_under_way(seed) {
    expect_no_carton_but_from_a_higher_order(problem)
  }
}

test "in a hurried plan, no order could have another carton except from a higher one" (seed: u64) {
  (problem, effort) = hurried(seed)
  expect_no_carton_but_from_a_higher_order(problem, effort)
}
