// Runs a little over against rejects, while the mold is still in the press. This comes after the
// search, so that an allowance can't move a run or a mold.
import time { days_between }
import ./plan { Plan, Run }
import ./problem { Order, Pairs, Percentage, Problem }

pub fn add_extra_pairs(problem: Problem, edit plan: Plan) {
  for at, order in problem.orders {
    allowance = order.reject_allowance else continue
    cartons = plan.orders[at].full_cartons
    plan.orders[at].extra_pairs = run_over(problem, order, cartons, allowance, edit plan.production)
  }
}

// Returns the pairs that were added in each of the order's sizes.
fn run_over(
  problem: Problem,
  order: Order,
  cartons: Int,
  allowance: Percentage,
  edit runs: List<Run>,
) -> Map<Text, Int> {
  var added = Map<Text, Int>()
  for size, pairs_per_carton in order.assortment {
    wanted = (cartons * pairs_per_carton * allowance).ceil_div(100)
    added[size] = add_to_last_run(problem, order, size, wanted, edit runs)
  }

  added
}

// Returns how many of the pairs fit. The run can't take another day, or exceed the daily output.
fn add_to_last_run(
  problem: Problem,
  order: Order,
  size: Str,
  wanted: Pairs,
  edit runs: List<Run>,
) -> Int {
  own = List
    .filled_by(runs.size, at => at)
    .filter(at => runs[at].order == order.id and runs[at].size == size)

  // Of runs that end together, the one with the most room makes the fewest pairs on that day.
  last = own.max_by(at => (runs[at].last_day, room_in(problem, runs[at]), at)) else return 0
  pairs = min(wanted, room_in(problem, runs[last]))
  runs[last].pairs += pairs
  pairs
}

// How many more pairs a run could make on its last day. Its earlier days are full.
fn room_in(problem: Problem, run: Run) -> Pairs {
  output = problem.pairs_per_day.get(run.size) else panic("the search makes only listed sizes")
  output * (days_between(run.first_day, run.last_day) + 1) - run.pairs
}
