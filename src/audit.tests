import ./plan { Limit }
import ./problem { Count }
import ./samples { day, order, sample }

// m0 makes size 38 at A on days 0 and 1, travels on days 2 and 3, and works at B on days 4 and 5,
// beside m1 in size 39.
fn breach_after(change: fn(edit Problem, edit Plan)) -> Breach? {
  var problem = sample(
    [("38", "A"), ("39", "B")],
    [order(1, "A", 2, 2), order(2, "B", 6, 4, [("38", 5), ("39", 2)])],
  )
  var plan = Plan {
    orders: [
      Outcome { order: "o1", customer: "Lotus", ordered: 2, full_cartons: 2 },
      Outcome { order: "o2", customer: "Lotus", ordered: 4, full_cartons: 4 },
    ],
    production: [
      run_of("A", "m0", "38", "o1", 0, 1, 20),
      run_of("B", "m0", "38", "o2", 4, 5, 20),
      run_of("B", "m1", "39", "o2", 5, 5, 8),
    ],
    transfers: [transfer_of("A", "B", 2, 4)],
  }

  change(edit problem, edit plan)
  find_breach(problem, plan)
}

fn run_of(factory: Str, mold: Str, size: Str, id: Str, first: Int, last: Int, pairs: Int) -> Run {
  Run { factory, mold, size, order: id, first_day: day(first), last_day: day(last), pairs }
}

fn transfer_of(from: Str, to: Str, leaves: Int, arrives: Int) -> Transfer {
  Transfer { mold: "m0", size: "38", from, to, leaves: day(leaves), arrives: day(arrives) }
}

test "a sound plan passes" {
  expect breach_after((_, _) => {}) is none
  expect breach_after((_, plan) => plan.transfers.push(transfer_of("B", "C", 6, 8))) is none
}

test "a transfer starts where its mold is, and takes the listed time" {
  first = each(
    transfer_of("C", "B", 2, 4),
    transfer_of("A", "B", 2, 3),
    transfer_of("A", "B", -1, 1),
    transfer_of("A", "Z", 2, 4),
    Transfer { ..transfer_of("A", "B", 2, 4), mold: "m9" },
    Transfer { ..transfer_of("A", "B", 2, 4), size: "39" },
  )
  expect breach_after((_, plan) => plan.transfers[0] = first) == :impossible_transfer

  second = each(transfer_of("A", "C", 6, 8), transfer_of("B", "C", 3, 5))
  expect breach_after((_, plan) => plan.transfers.push(second)) == :impossible_transfer
}

test "a mold works only where it is" {
  extra = each(
    run_of("A", "m0", "38", "o1", 2, 2, 1),    // the day that it leaves
    run_of("B", "m0", "38", "o2", 3, 3, 1),    // the day before it arrives
    run_of("A", "m0", "38", "o1", 6, 6, 1),    // after it has gone
    run_of("A", "m1", "39", "o1", 0, 0, 1),    // where it never was
    run_of("B", "m1", "39", "o2", -1, -1, 1),  // before the start
    run_of("B", "m9", "39", "o2", 0, 0, 1),    // a mold that doesn't exist
  )
  expect breach_after((_, plan) => plan.production.push(extra)) == :mold_elsewhere
}

test "a mold doesn't leave during a run, even if it's back by morning" {
  breach = breach_after((problem, plan) => {
    problem.transfer_times[1].days = 0
    plan.transfers.insert(0, transfer_of("A", "C", 1, 1))
    plan.transfers.insert(1, transfer_of("C", "A", 1, 1))
  })

  expect breach == :mold_elsewhere
}

test "a mold day isn't given to two orders" {
  extra = run_of("B", "m0", "38", "o1", 5, 6, 1)
  expect breach_after((_, plan) => plan.production.push(extra)) == :mold_day_shared
}

test "two orders can't count the same run" {
  breach = breach_after((problem, plan) => {
    problem.orders.push(problem.orders[0])
    plan.orders.push(plan.orders[0])
  })

  expect breach == :carton_not_full
}

test "a mold makes only its own size, and no more than its daily output" {
  wrong = each(
    run_of("B", "m1", "39", "o2", 5, 5, 11),
    run_of("B", "m1", "39", "o2", 5, 4, 8),
    run_of("B", "m1", "39", "o2", 5, 5, 0),
    run_of("B", "m1", "38", "o2", 5, 5, 8),
  )
  expect breach_after((_, plan) => plan.production[2] = wrong) == :beyond_output
}

test "each working mold needs a press, on a day when the factory is open" {
  expect breach_after((problem, _) => problem.factories[1].presses = 2) is none
  expect breach_after((problem, _) => problem.factories[1].presses = 1) == :beyond_presses
  expect breach_after((problem, _) => problem.factories[0].closed = [day(2)]) is none
  expect breach_after((problem, _) => problem.factories[0].closed = [day(1)]) == :beyond_presses
}

test "a carton counts only when every size is there in time" {
  expect breach_after((_, plan) => plan.production[2].pairs = 7) == :carton_not_full
  expect breach_after((_, plan) => plan.production.truncate(2)) == :carton_not_full
  expect breach_after((_, plan) => plan.production[2].order = "o1") == :carton_not_full
  expect breach_after((problem, _) => problem.orders[1].ship_date = day(5)) == :carton_not_full
  expect breach_after((problem, _) => problem.orders[1].factory = "C") == :carton_not_full
}

test "an order is worked only at its own factory, and before its ship date" {
  extra = each(
    run_of("B", "m1", "39", "o1", 0, 0, 1),  // at another factory
    run_of("B", "m1", "39", "o2", 6, 6, 1),  // on the ship date
  )
  expect breach_after((_, plan) => plan.production.push(extra)) == :misplaced_run
}

test "a run that goes on past the ship date doesn't excuse promising nothing" {
  breach = breach_after((_, plan) => {
    plan.production[1] = run_of("B", "m0", "38", "o2", 4, 6, 30)
    plan.orders[1].full_cartons = 0
    plan.orders[1].limit = Limit { cause: :molds, sizes: ["38"] }
  })

  expect breach == :misplaced_run
}

test "the outcomes are those of the problem's orders" {
  expect breach_after((_, plan) => plan.orders.truncate(1)) == :carton_not_full
  expect breach_after((_, plan) => plan.orders[0].order = "o2") == :carton_not_full
  expect breach_after((_, plan) => plan.orders[0].customer = "Heron") == :carton_not_full
  expect breach_after((_, plan) => plan.orders[0].ordered = 3) == :carton_not_full
  expect breach_after((_, plan) => plan.orders[0].full_cartons = 1) == :carton_not_full

  stray = run_of("B", "m1", "39", "o9", 0, 0, 1)
  expect breach_after((_, plan) => plan.production.push(stray)) == :carton_not_full
}

fn breach_with_limit(ordered: Count, sizes: List<Text>?) -> Breach? {
  breach_after((problem, plan) => {
    problem.orders[0].cartons = ordered
    plan.orders[0].ordered = ordered
    plan.orders[0].limit = sizes.map(named => Limit { cause: :molds, sizes: named })
  })
}

test "a short order, and no other, names some of its own sizes as its limit" {
  expect breach_with_limit(3, ["38"]) is none
  expect breach_with_limit(3, none) == :wrong_limit
  expect breach_with_limit(3, []) == :wrong_limit
  expect breach_with_limit(3, ["39"]) == :wrong_limit
  expect breach_with_limit(2, ["38"]) == :wrong_limit
}

test "made pairs count, and only for their own order" {
  (owner, made, expected) = each<(Int, Int, Breach?)>(
    (1, 3, none),
    (1, Int.max_value(), none),
    (1, 2, :carton_not_full),
    (0, 3, :carton_not_full),
  )
  breach = breach_after((problem, plan) => {
    plan.production[1].pairs = 17
    problem.orders[owner].made["38"] = made
  })

  expect breach == expected
}

test "a limit doesn't name a size whose made pairs cover the next carton" {
  (made, expected) = each<(Int, Breach?)>((9, none), (10, :wrong_limit))
  breach = breach_after((problem, plan) => {
    problem.orders[1].cartons = 5
    problem.orders[1].made["39"] = made
    plan.orders[1].ordered = 5
    plan.orders[1].limit = Limit { cause: :molds, sizes: ["38", "39"] }
  })

  expect breach == expected
}

test "a mold doesn't work before it's ready" {
  expect breach_after((problem, _) => problem.molds[1].ready = day(each(-3, 5))) is none
  expect breach_after((problem, _) => problem.molds[1].ready = day(6)) == :mold_not_ready
}

test "a mold doesn't leave before it's ready" {
  (ready, expected) = each<(Int, Breach?)>((2, none), (3, :mold_not_ready))
  breach = breach_after((problem, plan) => {
    problem.orders[0].made["38"] = plan.production.remove(0).pairs
    problem.molds[0].ready = day(ready)
  })

  expect breach == expected
}
