// What a reject allowance may do to a plan. Only claims use this.
import ./plan { Outcome, Plan, Run }
import ./problem { Order, Problem }

pub spec fn only_gain_pairs(before: [Run], after: [Run]) -> Bool {
  after.size == before.size and every at, run in before {
    after[at].pairs >= run.pairs and identical(after[at], Run { ..run, pairs: after[at].pairs })
  }
}

// No order's cartons or limit changes, no transfer, and no run's mold or days.
pub spec fn only_runs_over(before: Plan, after: Plan) -> Bool {
  identical(after.transfers, before.transfers)
    and only_gain_pairs(before.production, after.production)
    and after.orders.size == before.orders.size
    and every at, outcome in before.orders {
      identical(after.orders[at], Outcome {
        ..outcome,
        extra_pairs: after.orders[at].extra_pairs,
        extras_short: after.orders[at].extras_short,
      })
    }
}

// An order has extra pairs just when it has an allowance. They list just its sizes, and none is a
// whole pair above the percentage.
pub spec fn is_within_its_allowance(order: Order, outcome: Outcome) -> Bool {
  match order.reject_allowance {
    none => outcome.extra_pairs is none
    some(allowance) => outcome.extra_pairs is some(extra_pairs)
      and every size, _ in extra_pairs { order.assortment.has(size) }
      and every size, pairs_per_carton in order.assortment {
        extra_pairs.get(size) is some(pairs)
          and pairs >= 0
          and (pairs - 1) * 100 < outcome.full_cartons * pairs_per_carton * allowance
      }
  }
}

pub spec fn keeps_to_the_allowances(problem: Problem, plan: Plan) -> Bool {
  plan.orders.size == problem.orders.size
    and every at, order in problem.orders { is_within_its_allowance(order, plan.orders[at]) }
}

pub spec fn pairs_planned(id: Str, size: Str, runs: [Run]) -> Int {
  runs.sum(run => if run.order == id and run.size == size { run.pairs } else { 0 })
}

pub spec fn extra_reported(outcome: Outcome, size: Str) -> Int {
  extra_pairs = outcome.extra_pairs else return 0
  extra_pairs.get(size) else 0
}

// In every size, each order is told of exactly the pairs that its own runs gained.
pub spec fn reports_what_was_added(problem: Problem, before: Plan, after: Plan) -> Bool {
  after.orders.size == problem.orders.size and every at, order in problem.orders {
    every size: Text {
      pairs_planned(order.id, size, after.production)
        == pairs_planned(order.id, size, before.production) + extra_reported(after.orders[at], size)
    }
  }
}

pub spec fn short_reported(outcome: Outcome, size: Str) -> Int {
  extras_short = outcome.extras_short else return 0
  extras_short.get(size) else 0
}

pub spec fn has_a_run(order: Order, size: Str, runs: [Run]) -> Bool {
  any run in runs { run.order == order.id and run.size == size }
}

// In each size that has a run, the extra pairs and those short add up to the percentage, rounded
// up. No other size is listed as short, and nor is one that lacks nothing.
pub spec fn accounts_for_its_allowance(order: Order, outcome: Outcome, runs: [Run]) -> Bool {
  allowance = order.reject_allowance else return outcome.extras_short is none
  lists_only_shortages = if outcome.extras_short is some(extras_short) {
    extras_short.size > 0 and every size, pairs in extras_short {
      pairs > 0 and order.assortment.has(size) and has_a_run(order, size, runs)
    }
  } else {
    true
  }

  lists_only_shortages and every size, pairs_per_carton in order.assortment {
    if has_a_run(order, size, runs) {
      pairs = extra_reported(outcome, size) + short_reported(outcome, size)
      (pairs - 1) * 100 < outcome.full_cartons * pairs_per_carton * allowance <= pairs * 100
    }
  }
}

pub spec fn hides_no_shortage(problem: Problem, plan: Plan) -> Bool {
  plan.orders.size == problem.orders.size and every at, order in problem.orders {
    accounts_for_its_allowance(order, plan.orders[at], plan.production)
  }
}
