// Checks a finished plan against its problem. It uses none of the search's code, so it
// also suits a plan that was changed by hand.
import time { Date, days_between }
import ./consistency { is_consistent }
import ./plan { Outcome, Plan, Run, Transfer }
import ./problem { Factory, Mold, Order, Problem }
import ./rules

pub table Breach      | message: Str {
  impossible_transfer | "a transfer doesn't start where its mold is, or takes the wrong time"
  mold_elsewhere      | "a mold works in transit, or at a factory where it isn't"
  mold_not_ready      | "a mold works or leaves before it's ready"
  mold_day_shared     | "a mold has two runs on one day"
  beyond_output       | "a run makes what its mold can't"
  beyond_presses      | "a factory runs more molds than it has presses, or runs one while closed"
  carton_not_full     | "the cartons promised aren't the full cartons that are made in time"
  misplaced_run       | "a run isn't at its order's factory, or doesn't end before the ship date"
  wrong_limit         | "a short order's limit isn't in sizes that it lacks, or a full one has a limit"
}

// Returns none if the plan can be carried out, and delivers what it promises.
pub fn find_breach(problem: Problem, plan: Plan) -> Breach? {
  claim if result is none { rules.keeps_the_rules(problem, plan) }

  // No sound plan is refused. So a check that's added here has to be added to the rules too.
  claim if is_consistent(problem) and rules.keeps_the_rules(problem, plan) { result is none }

  if not transfers_are_possible(problem, plan.transfers) { return :impossible_transfer }
  if not plan.production.all(run => mold_is_there(problem, plan.transfers, run)) {
    return :mold_elsewhere
  }

  if not problem.molds.all(mold => waits_until_ready(mold, plan)) { return :mold_not_ready }
  if not runs_are_apart(plan.production) { return :mold_day_shared }
  if not plan.production.all(run => is_within_output(problem, run)) { return :beyond_output }
  if not problem.factories.all(factory => presses_suffice(factory, plan.production)) {
    return :beyond_presses
  }

  if not promises_are_kept(problem, plan) { return :carton_not_full }
  if not runs_suit_their_orders(problem.orders, plan.production) { return :misplaced_run }
  for at, order in problem.orders {
    if not limit_fits(order, plan.orders[at]) { return :wrong_limit }
  }

  none
}

fn transfers_are_possible(problem: Problem, transfers: [Transfer]) -> Bool {
  claim if result {
    every at, transfer in transfers { rules.can_be_made(problem, transfers[..at], transfer) }
  }

  claim if result {
    every transfer in transfers { problem.start <= transfer.leaves <= transfer.arrives }
  }

  claim if is_consistent(problem)
      and every transfer in transfers { problem.start <= transfer.leaves }
      and every at, transfer in transfers {
        rules.can_be_made(problem, transfers[..at], transfer)
      } {
    result
  }

  for at, transfer in transfers {
    mold = problem.molds.first_where(each => each.id == transfer.mold) else return false
    listed = problem.transfer_times.first_where(each => each.joins(transfer.from, transfer.to))
      else return false
    if transfer.size != mold.size { return false }
    if days_between(transfer.leaves, transfer.arrives) != listed.days { return false }

    can_leave = match transfers[..at].last_where(each => each.mold == mold.id) {
      some(previous) => transfer.from == previous.to and transfer.leaves >= previous.arrives
      none => transfer.from == mold.factory and transfer.leaves >= problem.start
    }

    if not can_leave { return false }
  }

  true
}

fn mold_is_there(problem: Problem, transfers: [Transfer], run: Run) -> Bool {
  proved require every transfer in transfers {
    problem.start <= transfer.leaves <= transfer.arrives
  }

  claim if result { rules.works_where_it_is(problem, transfers, run) }
  claim if result { problem.start <= run.first_day }
  claim if is_consistent(problem)
      and problem.start <= run.first_day <= run.last_day
      and rules.has_mold(problem, run.mold, run.size)
      and rules.works_where_it_is(problem, transfers, run)
      and every transfer in transfers {
        transfer.mold != run.mold
          or not (run.first_day < transfer.leaves <= run.last_day
            or rules.travels_on(transfer, run.first_day))
      } {
    result
  }

  mold = problem.molds.first_where(each => each.id == run.mold) else return false
  is_undisturbed = transfers.all(transfer => {
    transfer.mold != run.mold or transfer.arrives <= run.first_day or run.last_day < transfer.leaves
  })

  is_undisturbed
    and match transfers.last_where(
      each => each.mold == run.mold and each.arrives <= run.first_day
    ) {
      some(latest) => latest.to == run.factory
      none => mold.factory == run.factory and problem.start <= run.first_day
    }
}

fn waits_until_ready(mold: Mold, plan: Plan) -> Bool {
  ready = mold.ready else return true
  plan.production.all(run => run.mold != mold.id or ready <= run.first_day)
    and plan.transfers.all(transfer => transfer.mold != mold.id or ready <= transfer.leaves)
}

fn runs_are_apart(runs: [Run]) -> Bool {
  claim if result { rules.no_mold_day_is_used_twice(runs) }
  claim if rules.no_mold_day_is_used_twice(runs)
      and every run in runs { run.first_day <= run.last_day } {
    result
  }

  for at, run in runs {
    if runs[..at].any(other => share_a_mold_day(run, other)) { return false }
  }

  true
}

fn share_a_mold_day(a: Run, b: Run) -> Bool {
  a.first_day <= b.last_day and b.first_day <= a.last_day and a.mold == b.mold
}

fn is_within_output(problem: Problem, run: Run) -> Bool {
  claim if result {
    rules.its_mold_can_make(problem, run) and run.first_day <= run.last_day
  }

  pairs_per_day = problem.pairs_per_day.get(run.size) else return false
  problem.molds.any(mold => mold.id == run.mold and mold.size == run.size)
    and 1 <= run.pairs <= pairs_per_day * (days_between(run.first_day, run.last_day) + 1)
}

// The number of presses in use only rises when a run starts, so only those days are counted.
fn presses_suffice(factory: Factory, runs: [Run]) -> Bool {
  claim result == rules.fits_the_presses(factory, runs)

  prove every day: Date {
    rules.molds_at_work(runs, factory.name, day) == 0 or any run in runs {
      run.factory == factory.name
        and rules.molds_at_work(runs, factory.name, day)
          <= rules.molds_at_work(runs, factory.name, run.first_day)
    }
  } by {
    some_start_is_as_busy(runs, factory.name, day)
  }

  runs.all(
    run => run.factory != factory.name
      or presses_used(factory, runs, run.first_day) <= factory.presses
  ) and factory.closed.all(day => presses_used(factory, runs, day) == 0)
}

// Every run that's under way on a day was already under way when the latest of them started.
proof fn some_start_is_as_busy(runs: [Run], factory: Str, day: Date) {
  claim rules.molds_at_work(runs, factory, day) == 0 or any run in runs {
    run.factory == factory
      and rules.molds_at_work(runs, factory, day)
        <= rules.molds_at_work(runs, factory, run.first_day)
  }

  under_way = runs.filter(run => rules.works_on(run, day) and run.factory == factory)
  if under_way.max_by(run => run.first_day.day_number()) is some(latest) {
    prove every run in runs {
      if rules.works_on(run, day) and run.factory == factory {
        rules.works_on(run, latest.first_day)
      }
    }
  }
}

fn presses_used(factory: Factory, runs: [Run], day: Date) -> Int {
  runs.count(run => run.first_day <= day <= run.last_day and run.factory == factory.name)
}

fn promises_are_kept(problem: Problem, plan: Plan) -> Bool {
  proved require every run in plan.production { run.pairs >= 1 }
  claim if result { rules.promises_just_the_full_cartons(problem, plan) }
  claim if result { rules.no_run_counts_for_two(problem.orders, plan.production) }
  claim if result { rules.each_run_has_an_order(problem.orders, plan.production) }
  claim if is_consistent(problem)
      and rules.promises_just_the_full_cartons(problem, plan)
      and rules.each_run_has_an_order(problem.orders, plan.production) {
    result
  }

  if plan.orders.size != problem.orders.size { return false }
  for at, order in problem.orders {
    if not promise_is_kept(order, plan.orders[at], plan.production) { return false }

    // Two orders with one id would both count the same runs.
    if problem.orders[..at].any(earlier => earlier.id == order.id) { return false }
  }

  plan.production.all(run => problem.orders.any(order => order.id == run.order))
}

fn promise_is_kept(order: Order, outcome: Outcome, runs: [Run]) -> Bool {
  outcome.order == order.id
    and outcome.customer == order.customer
    and outcome.ordered == order.cartons
    and outcome.full_cartons == full_cartons(order, runs)
}

// The cartons of this order that its made pairs and the runs fill. The scarcest size decides.
fn full_cartons(order: Order, runs: [Run]) -> Int {
  claim rules.can_fill(order, result, runs)
  claim not rules.can_fill(order, result + 1, runs)

  var cartons: Int = order.cartons
  for size, pairs_per_carton in order.assortment {
    // A surplus may be as large as an Int, so the two are added up only if they fall short.
    (made, planned) = (order.pairs_made(size), pairs_in_time(order, size, runs))
    if made < cartons * pairs_per_carton - planned {
      cartons = (made + planned).floor_div(pairs_per_carton)
    }
  }

  cartons
}

fn pairs_in_time(order: Order, size: Str, runs: [Run]) -> Int {
  claim result == rules.pairs_ready(order, size, runs)

  runs.sum(run => {
    is_usable = run.order == order.id and run.size == size and can_ship_with(run, order)
    if is_usable { run.pairs } else { 0 }
  })
}

fn runs_suit_their_orders(orders: [Order], runs: [Run]) -> Bool {
  claim result == rules.no_run_is_misplaced(orders, runs)

  runs.all(run => orders.all(order => run.order != order.id or can_ship_with(run, order)))
}

fn can_ship_with(run: Run, order: Order) -> Bool {
  run.factory == order.factory and run.last_day < order.ship_date
}

// Whether the right size is named takes a search to tell, so that isn't checked here.
fn limit_fits(order: Order, outcome: Outcome) -> Bool {
  claim result == rules.is_told_its_limit(order, outcome)

  limit = outcome.limit else return outcome.full_cartons == order.cartons
  outcome.full_cartons < order.cartons and not limit.sizes.is_empty() and limit.sizes.all(size => {
    order.assortment.get(size) is some(pairs_per_carton)
      and order.pairs_made(size) / pairs_per_carton <= outcome.full_cartons
  })
}
