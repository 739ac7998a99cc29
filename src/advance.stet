// Works out where things stand on a later morning, if a plan was followed until then.
import time { Date, days_between }
import ./audit { Breach, find_breach }
import ./plan { Plan, Run, Transfer }
import ./problem { Count, Mistake, Mold, Order, Pairs, PlannedTransfer, Problem }

// Why a problem can't be advanced.
pub type Refusal =
  | mistake(Mistake)
  | before_the_start(date: Date, start: Date)
  | breach(Breach)
  | too_many_pairs(order: Text)

pub Refusal is Shown {
  fn text(self) -> Text {
    match self {
      :mistake(mistake) => "{mistake}"
      :before_the_start(date, start) => "{date} is before the start, which is {start}"
      :breach(breach) => "the plan can't be followed: {breach.message}"
      :too_many_pairs(id) => "order {id} would have made more pairs than can be counted"
    }
  }
}

// The problem as it stands on the morning of `date`, if the plan was followed.
pub fn advance(problem: Problem, plan: Plan, date: Date) -> Problem fails Refusal {
  problem.validate() catch mistake { fail :mistake(mistake) }
  if date < problem.start { fail :before_the_start(date, problem.start) }
  if find_breach(problem, plan) is some(breach) { fail :breach(breach) }

  var orders = List<Order>()
  for at, order in problem.orders {
    made = made_before(problem, order, plan.production, date) else fail :too_many_pairs(order.id)
    orders.push(Order { ..order, made, promised: Count(plan.orders[at].full_cartons) })
  }

  Problem {
    ..problem,
    start: date,
    molds: problem.molds.map(mold => mold_on(mold, plan.transfers, date)),
    orders,
    planned_transfers: plan.transfers
      .filter(transfer => transfer.leaves >= date)
      .map(each => PlannedTransfer { mold: each.mold, to: each.to, leaves: each.leaves }),
  }
}

// An order's made pairs, with those of its runs before the date. It's none if an Int can't hold
// them.
fn made_before(problem: Problem, order: Order, runs: [Run], date: Date) -> Map<Text, Pairs>? {
  var made = copy order.made
  for run in runs {
    if run.order != order.id or run.first_day >= date { continue }
    output = problem.pairs_per_day.get(run.size) else panic("a sound plan makes only listed sizes")
    pairs = min(run.pairs, output * days_between(run.first_day, date))
    made[run.size] = try pairs.checked_add(made.get(run.size) else 0)
  }

  made
}

fn mold_on(mold: Mold, transfers: [Transfer], date: Date) -> Mold {
  var moved = copy mold
  if transfers.last_where(each => each.mold == mold.id and each.leaves < date) is some(latest) {
    moved.factory = latest.to
    moved.ready = latest.arrives
  }

  if moved.ready is some(ready) and ready <= date { moved.ready = none }
  moved
}
