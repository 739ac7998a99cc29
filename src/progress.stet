// What advancing a problem has to do. Only claims use this.
import time { Date, days_between }
import ./consistency { is_consistent }
import ./plan { Plan, Run }
import ./problem { Order, Problem }
import ./rules { already_made, keeps_the_rules }

pub spec fn can_advance(problem: Problem, plan: Plan, date: Date) -> Bool {
  is_consistent(problem)
    and problem.start <= date
    and keeps_the_rules(problem, plan)
    and every order in problem.orders { can_be_counted(problem, order, plan.production, date) }
}

pub spec fn can_be_counted(problem: Problem, order: Order, runs: [Run], date: Date) -> Bool {
  every size, _ in order.assortment {
    already_made(order, size) + pairs_done(problem, order, size, runs, date) <= Int.max_value()
  }
}

// The pairs that a run has still to make on the morning of a date.
pub spec fn pairs_left(problem: Problem, run: Run, date: Date) -> Int {
  days_worked = max(days_between(run.first_day, date), 0)
  match problem.pairs_per_day.get(run.size) {
    some(output) => max(run.pairs - output * days_worked, 0)
    none => run.pairs
  }
}

pub spec fn pairs_done(problem: Problem, order: Order, size: Str, runs: [Run], date: Date) -> Int {
  runs.sum(run => {
    if run.order == order.id and run.size == size {
      run.pairs - pairs_left(problem, run, date)
    } else {
      0
    }
  })
}

// Each order keeps its made pairs, and gains just those that its own runs have done in its sizes.
// It's promised its cartons in the plan.
pub spec fn credits_each_order(problem: Problem, plan: Plan, orders: [Order], date: Date) -> Bool {
  orders.size == problem.orders.size
    and orders.size == plan.orders.size
    and every at, before in problem.orders {
      is_credited(problem, before, orders[at], plan.production, date)
        and orders[at].promised is some(promised)
        and promised == plan.orders[at].full_cartons
    }
}

pub spec fn is_credited(
  problem: Problem,
  before: Order,
  after: Order,
  runs: [Run],
  date: Date,
) -> Bool {
  identical(after, Order { ..before, made: after.made, promised: after.promised })
    and every size, _ in after.made { before.made.has(size) or before.assortment.has(size) }
    and every size, _ in before.assortment {
      already_made(after, size)
        == already_made(before, size) + pairs_done(problem, before, size, runs, date)
    }
}
