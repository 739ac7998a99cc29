// Works out where things stand on a later morning, if a plan was followed until then.
import time { Date, days_between }
import ./audit { Breach, find_breach }
import ./consistency { is_consistent }
import ./plan { Plan, Run, Transfer }
import ./problem { Count, Mistake, Mold, Order, Pairs, PlannedTransfer, Problem }
import ./progress { can_advance, can_be_counted, credits_each_order, is_credited, pairs_done }
import ./rules { already_made }

// Why a problem can't be advanced.
pub type Refusal =
  | mistake(Mistake)
  | before_the_start(date: Date, start: Date)
  | breach(Breach)
  | too_many_pairs(order: Text)

pub Refusal is Shown {
  fn text(self) -> Text {
    match self {
      :mistake(mistake) => "{mistake}"
      :before_the_start(date, start) => "{date} is before the start, which is {start}"
      :breach(breach) => "the plan can't be followed: {breach.message}"
      :too_many_pairs(id) => "order {id} would have made more pairs than can be counted"
    }
  }
}

// The problem as it stands on the morning of `date`, if the plan was followed.
pub fn advance(problem: Problem, plan: Plan, date: Date) -> Problem fails Refusal {
  claim succeeds == can_advance(problem, plan, date)
  claim if succeeds { is_consistent(result) and result.start == date }
  claim if succeeds { credits_each_order(problem, plan, result.orders, date) }

  problem.validate() catch mistake { fail :mistake(mistake) }
  if date < problem.start { fail :before_the_start(date, problem.start) }
  if find_breach(problem, plan) is some(breach) { fail :breach(breach) }

  Problem {
    ..problem,
    start: date,
    molds: problem.molds.map(mold => mold_on(mold, plan.transfers, date)),
    orders: orders_on(problem, plan, date),
    planned_transfers: plan.transfers
      .filter(transfer => transfer.leaves >= date)
      .map(each => PlannedTransfer { mold: each.mold, to: each.to, leaves: each.leaves }),
  }
}

fn orders_on(problem: Problem, plan: Plan, date: Date) -> List<Order> fails Refusal {
  proved require every run in plan.production { run.pairs >= 1 }
  proved require plan.orders.size == problem.orders.size
  claim succeeds
    == every order in problem.orders { can_be_counted(problem, order, plan.production, date) }
  claim if succeeds { credits_each_order(problem, plan, result, date) }

  var orders = List<Order>()
  for at, order in problem.orders {
    invariant orders.size == at and every done in 0..at {
      is_credited(problem, problem.orders[done], orders[done], plan.production, date)
        and orders[done].promised is some(promised)
        and promised == plan.orders[done].full_cartons
    }

    made = made_before(problem, order, plan.production, date) else fail :too_many_pairs(order.id)
    orders.push(Order { ..order, made, promised: Count(plan.orders[at].full_cartons) })
  }

  orders
}

// An order's made pairs, with those of its runs before the date. It's none if an Int can't hold
// them.
fn made_before(problem: Problem, order: Order, runs: [Run], date: Date) -> Map<Text, Pairs>? {
  proved require every run in runs { run.pairs >= 1 }
  claim (result is not none) == can_be_counted(problem, order, runs, date)
  claim if result is some(total) {
    every size, _ in order.assortment {
      (total.get(size) else 0)
        == already_made(order, size) + pairs_done(problem, order, size, runs, date)
    }
  }

  claim if result is some(total) {
    every size, _ in total { order.made.has(size) or order.assortment.has(size) }
  }

  var made = copy order.made
  for at, run in runs {
    invariant every size, _ in made { order.made.has(size) or order.assortment.has(size) }
    invariant every size, _ in order.assortment {
      (made.get(size) else 0)
        == already_made(order, size) + pairs_done(problem, order, size, runs[..at], date)
    }

    if run.order != order.id or run.first_day >= date { continue }

    // A run that was added by hand may make a size that no carton holds, which `made` can't list.
    if not order.assortment.has(run.size) { continue }
    output = problem.pairs_per_day.get(run.size) else panic("a sound plan makes only listed sizes")
    pairs = min(run.pairs, output * days_between(run.first_day, date))
    made[run.size] = try pairs.checked_add(made.get(run.size) else 0)
  }

  made
}

fn mold_on(mold: Mold, transfers: [Transfer], date: Date) -> Mold {
  var moved = copy mold
  if transfers.last_where(each => each.mold == mold.id and each.leaves < date) is some(latest) {
    moved.factory = latest.to
    moved.ready = latest.arrives
  }

  if moved.ready is some(ready) and ready <= date { moved.ready = none }
  moved
}
