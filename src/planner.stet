// Checks a problem, searches for its plan, and audits the plan.
import ./allowances { hides_no_shortage, keeps_to_the_allowances }
import ./audit { find_breach }
import ./consistency { is_consistent }
import ./extra_pairs { add_extra_pairs }
import ./plan { Outcome, Plan }
import ./problem { Mistake, Problem }
import ./rules { keeps_the_rules, reports_each_change }
import ./search/advice { planned_fleet }
import ./search/effort { Effort }
import ./search/group { Group }
import ./search/limits { limits }
import ./search/production { production, transfers }
import ./search/strategy { allocate }

// Shares the molds among the orders. The same problem always gives the same plan. Tests pass a
// small `effort`, to make the search hurry.
pub fn make_plan(problem: Problem, effort: Effort = Effort()) -> Plan fails Mistake {
  claim succeeds == is_consistent(problem)
  claim if succeeds { keeps_the_rules(problem, result) }
  claim if succeeds { reports_each_change(problem, result) }
  claim if succeeds { keeps_to_the_allowances(problem, result) }
  claim if succeeds { hides_no_shortage(problem, result) }

  problem.validate()
  var plan = search(problem, effort)
  add_extra_pairs(problem, edit plan)

  // The search is only tested, so each of its plans is audited before anyone relies on it.
  if find_breach(problem, plan) is some(breach) { panic("the search is wrong: {breach.message}") }
  plan
}

fn search(problem: Problem, effort: Effort) -> Plan {
  claim reports_each_change(problem, result)
  claim every outcome in result.orders {
    outcome.extra_pairs is none and outcome.extras_short is none
  }

  group = Group(problem)
  allocation = allocate(group, planned_fleet(problem, group), effort)
  order_limits = limits(group, allocation)
  outcomes = List.filled_by(problem.orders.size, at => {
    order = problem.orders[at]
    Outcome {
      order: order.id,
      customer: order.customer,
      ordered: order.cartons,
      full_cartons: allocation.cartons[at],
      promised: order.promised,
      change: order.promised.map(promised => allocation.cartons[at] - promised),
      limit: order_limits[at],
    }
  })

  Plan {
    orders: outcomes,
    production: production(problem, group, allocation),
    transfers: transfers(problem, group, allocation),
  }
}
