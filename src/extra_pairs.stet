// Runs a little over against rejects, while the mold is still in the press. This comes after the
// search, so that an allowance can't move a run or a mold.
import time { days_between }
import ./allowances {
  accounts_for_its_allowance, has_a_run, hides_no_shortage, is_within_its_allowance,
  keeps_to_the_allowances, only_gain_pairs, only_runs_over, pairs_planned, reports_what_was_added,
}
import ./consistency { names_are_unique }
import ./plan { Plan, Run }
import ./problem { Order, Pairs, Percentage, Problem, sorted_by_size }

pub fn add_extra_pairs(problem: Problem, edit plan: Plan) {
  proved require names_are_unique(problem) and plan.orders.size == problem.orders.size
  proved require every outcome in plan.orders {
    outcome.extra_pairs is none and outcome.extras_short is none
  }

  claim only_runs_over(old plan, plan)
  claim keeps_to_the_allowances(problem, plan)
  claim hides_no_shortage(problem, plan)
  claim reports_what_was_added(problem, old plan, plan)
  claim if problem.orders.all(order => order.reject_allowance is none) { identical(plan, old plan) }

  for at, order in problem.orders {
    invariant every done in 0..at {
      is_within_its_allowance(problem.orders[done], plan.orders[done])
        and accounts_for_its_allowance(problem.orders[done], plan.orders[done], plan.production)
    }

    allowance = order.reject_allowance else continue
    cartons = plan.orders[at].full_cartons
    added = run_over(problem, order, cartons, allowance, edit plan.production)
    short = extras_short(order, cartons, allowance, added, plan.production)
    plan.orders[at].extra_pairs = added
    if not short.is_empty() { plan.orders[at].extras_short = short }
  }
}

// Returns the pairs that were added in each of the order's sizes.
fn run_over(
  problem: Problem,
  order: Order,
  cartons: Int,
  allowance: Percentage,
  edit runs: List<Run>,
) -> Map<Text, Int> {
  claim only_gain_pairs(old runs, runs)
  claim every size, _ in result { order.assortment.has(size) }
  claim every size, pairs_per_carton in order.assortment {
    result.get(size) is some(pairs)
      and pairs >= 0
      and (pairs - 1) * 100 < cartons * pairs_per_carton * allowance
  }

  claim every id: Text, size: Text {
    pairs_planned(id, size, runs)
      == pairs_planned(id, size, old runs)
        + if id == order.id { result.get(size) else 0 } else { 0 }
  }

  var added = Map<Text, Int>()
  for size, pairs_per_carton in order.assortment {
    wanted = extras_wanted(cartons * pairs_per_carton, allowance)
    added[size] = add_to_last_run(problem, order, size, wanted, edit runs)
  }

  sorted_by_size(added)
}

// How many fewer than its allowance were added, in each size that has a run and lacks any.
fn extras_short(
  order: Order,
  cartons: Int,
  allowance: Percentage,
  added: Map<Text, Int>,
  runs: [Run],
) -> Map<Text, Int> {
  claim every size, pairs in result {
    pairs > 0 and order.assortment.has(size) and has_a_run(order, size, runs)
  }

  claim every size, pairs_per_carton in order.assortment {
    if has_a_run(order, size, runs)
        and added.get(size) is some(extra)
        and (extra - 1) * 100 < cartons * pairs_per_carton * allowance {
      pairs = extra + (result.get(size) else 0)
      (pairs - 1) * 100 < cartons * pairs_per_carton * allowance <= pairs * 100
    }
  }

  var short = Map<Text, Int>()
  for size, pairs_per_carton in order.assortment {
    pairs = extras_wanted(cartons * pairs_per_carton, allowance) - added[size]
    if pairs > 0 and runs.any(run => run.order == order.id and run.size == size) {
      short[size] = pairs
    }
  }

  sorted_by_size(short)
}

fn extras_wanted(pairs: Int, allowance: Percentage) -> Int { (pairs * allowance).ceil_div(100) }

// Returns how many of the pairs fit. The run can't take another day, or exceed the daily output.
fn add_to_last_run(
  problem: Problem,
  order: Order,
  size: Str,
  wanted: Pairs,
  edit runs: List<Run>,
) -> Int {
  claim 0 <= result <= wanted and only_gain_pairs(old runs, runs)
  claim every id: Text, other: Text {
    pairs_planned(id, other, runs)
      == pairs_planned(id, other, old runs)
        + if id == order.id and other == size { result } else { 0 }
  }

  own = List
    .filled_by(runs.size, at => at)
    .filter(at => runs[at].order == order.id and runs[at].size == size)

  // Of runs that end together, the one with the most room makes the fewest pairs on that day.
  last = own.max_by(at => (runs[at].last_day, room_in(problem, runs[at]), at)) else return 0
  pairs = min(wanted, room_in(problem, runs[last]))
  runs[last].pairs += pairs
  pairs
}

// How many more pairs a run could make on its last day. Its earlier days are full.
fn room_in(problem: Problem, run: Run) -> Pairs {
  output = problem.pairs_per_day.get(run.size) else panic("the search makes only listed sizes")
  output * (days_between(run.first_day, run.last_day) + 1) - run.pairs
}
