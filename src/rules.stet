// The rules that every plan keeps, stated a day at a time. Only claims use them.
import time { Date, days_between }
import ./plan { Outcome, Plan, Run, Transfer }
import ./problem { Factory, Order, Problem }

pub spec fn works_on(run: Run, day: Date) -> Bool { run.first_day <= day <= run.last_day }

pub spec fn travels_on(transfer: Transfer, day: Date) -> Bool {
  transfer.leaves <= day < transfer.arrives
}

pub spec fn nothing_precedes_the_start(problem: Problem, plan: Plan) -> Bool {
  every run in plan.production { problem.start <= run.first_day <= run.last_day }
    and every transfer in plan.transfers { problem.start <= transfer.leaves <= transfer.arrives }
}

pub spec fn no_mold_is_used_before_it_is_ready(problem: Problem, plan: Plan) -> Bool {
  every mold in problem.molds {
    if mold.ready is some(ready) {
      every run in plan.production { not (run.mold == mold.id and run.first_day < ready) }
        and every transfer in plan.transfers {
          not (transfer.mold == mold.id and transfer.leaves < ready)
        }
    }
  }
}

pub spec fn has_mold(problem: Problem, id: Str, size: Str) -> Bool {
  problem.molds.any(mold => mold.id == id and mold.size == size)
}

pub spec fn makes_nothing_in_transit(plan: Plan) -> Bool {
  every run in plan.production {
    every transfer in plan.transfers {
      every day: Date {
        not (transfer.mold == run.mold and works_on(run, day) and travels_on(transfer, day))
      }
    }
  }
}

// This rules out even a round trip that takes no days.
pub spec fn no_mold_leaves_during_a_run(plan: Plan) -> Bool {
  every run in plan.production {
    every transfer in plan.transfers {
      not (transfer.mold == run.mold and run.first_day < transfer.leaves <= run.last_day)
    }
  }
}

// On each day that a mold works, it's where its latest transfer took it, or still at home.
pub spec fn works_where_it_is(problem: Problem, transfers: [Transfer], run: Run) -> Bool {
  every day: Date {
    if works_on(run, day) {
      match transfers.last_where(each => each.mold == run.mold and each.arrives <= day) {
        some(latest) => latest.to == run.factory
        none => problem.molds.any(mold => mold.id == run.mold and mold.factory == run.factory)
      }
    }
  }
}

// A transfer leaves from where the mold is, once it's there, and takes the listed time.
pub spec fn can_be_made(problem: Problem, earlier: [Transfer], transfer: Transfer) -> Bool {
  takes_its_time = problem.transfer_times.any(listed => {
    (a, b) = listed.between
    ((a == transfer.from and b == transfer.to) or (b == transfer.from and a == transfer.to))
      and listed.days == days_between(transfer.leaves, transfer.arrives)
  })

  is_there = match earlier.last_where(each => each.mold == transfer.mold) {
    some(previous) => previous.to == transfer.from and previous.arrives <= transfer.leaves
    none => problem.molds.any(mold => mold.id == transfer.mold and mold.factory == transfer.from)
  }

  has_mold(problem, transfer.mold, transfer.size) and is_there and takes_its_time
}

pub spec fn no_mold_day_is_used_twice(runs: [Run]) -> Bool {
  every i in 0..runs.size {
    every j in 0..i {
      every day: Date {
        not (runs[i].mold == runs[j].mold and works_on(runs[i], day) and works_on(runs[j], day))
      }
    }
  }
}

pub spec fn no_run_counts_for_two(orders: [Order], runs: [Run]) -> Bool {
  every i in 0..orders.size {
    every j in 0..i {
      every run in runs {
        not (run.order == orders[i].id and run.order == orders[j].id)
      }
    }
  }
}

pub spec fn each_run_has_an_order(orders: [Order], runs: [Run]) -> Bool {
  every run in runs { orders.any(order => order.id == run.order) }
}

// An order is worked only at its own factory, and only before its ship date.
pub spec fn no_run_is_misplaced(orders: [Order], runs: [Run]) -> Bool {
  every run in runs {
    every order in orders {
      if run.order == order.id {
        run.factory == order.factory and run.last_day < order.ship_date
      }
    }
  }
}

pub spec fn its_mold_can_make(problem: Problem, run: Run) -> Bool {
  has_mold(problem, run.mold, run.size)
    and problem.pairs_per_day.get(run.size) is some(output)
    and 1 <= run.pairs <= output * (days_between(run.first_day, run.last_day) + 1)
}

pub spec fn molds_at_work(runs: [Run], factory: Str, day: Date) -> Int {
  runs.count(run => works_on(run, day) and run.factory == factory)
}

pub spec fn fits_the_presses(factory: Factory, runs: [Run]) -> Bool {
  every day: Date {
    molds_at_work(runs, factory.name, day)
      <= if factory.closed.has(day) { 0 } else { factory.presses }
  }
}

pub spec fn already_made(order: Order, size: Str) -> Int { order.made.get(size) else 0 }

pub spec fn pairs_ready(order: Order, size: Str, runs: [Run]) -> Int {
  runs.sum(run => {
    if run.order == order.id
        and run.size == size
        and run.factory == order.factory
        and run.last_day < order.ship_date {
      run.pairs
    } else {
      0
    }
  })
}

pub spec fn can_fill(order: Order, cartons: Int, runs: [Run]) -> Bool {
  cartons <= order.cartons and every size, pairs_per_carton in order.assortment {
    cartons * pairs_per_carton <= already_made(order, size) + pairs_ready(order, size, runs)
  }
}

pub spec fn is_outcome_of(order: Order, outcome: Outcome) -> Bool {
  outcome.order == order.id
    and outcome.customer == order.customer
    and outcome.ordered == order.cartons
}

// Each order is promised all the cartons that its pairs fill in every size, and no more.
pub spec fn promises_just_the_full_cartons(problem: Problem, plan: Plan) -> Bool {
  plan.orders.size == problem.orders.size and every at, order in problem.orders {
    is_outcome_of(order, plan.orders[at])
      and plan.orders[at].full_cartons >= 0
      and can_fill(order, plan.orders[at].full_cartons, plan.production)
      and not can_fill(order, plan.orders[at].full_cartons + 1, plan.production)
  }
}

// An order has a limit just when it's short, and the limit names some of the order's own sizes.
// It names none whose made pairs cover the next carton.
pub spec fn is_told_its_limit(order: Order, outcome: Outcome) -> Bool {
  match outcome.limit {
    none => outcome.full_cartons == order.cartons
    some(limit) => outcome.full_cartons < order.cartons
      and limit.sizes.size > 0
      and every size in limit.sizes {
        order.assortment.get(size) is some(pairs_per_carton)
          and already_made(order, size) < (outcome.full_cartons + 1) * pairs_per_carton
      }
  }
}

// This isn't asked of a plan that was changed by hand, since nothing is worked out from it.
pub spec fn reports_each_change(problem: Problem, plan: Plan) -> Bool {
  plan.orders.size == problem.orders.size and every at, outcome in plan.orders {
    match problem.orders[at].promised {
      some(told) => outcome.promised is some(promised)
        and promised == told
        and outcome.change is some(change)
        and told + change == outcome.full_cartons
      none => outcome.promised is none and outcome.change is none
    }
  }
}

pub spec fn keeps_the_rules(problem: Problem, plan: Plan) -> Bool {
  nothing_precedes_the_start(problem, plan)
    and no_mold_is_used_before_it_is_ready(problem, plan)
    and makes_nothing_in_transit(plan)
    and no_mold_leaves_during_a_run(plan)
    and every run in plan.production { works_where_it_is(problem, plan.transfers, run) }
    and every at, transfer in plan.transfers {
      can_be_made(problem, plan.transfers[..at], transfer)
    }
    and no_mold_day_is_used_twice(plan.production)
    and no_run_counts_for_two(problem.orders, plan.production)
    and each_run_has_an_order(problem.orders, plan.production)
    and no_run_is_misplaced(problem.orders, plan.production)
    and every run in plan.production { its_mold_can_make(problem, run) }
    and every factory in problem.factories { fits_the_presses(factory, plan.production) }
    and promises_just_the_full_cartons(problem, plan)
    and every at, order in problem.orders { is_told_its_limit(order, plan.orders[at]) }
}
