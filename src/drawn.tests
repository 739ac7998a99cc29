// Draws problems from a seed, and varies them. Tests name particular seeds, so what each of these
// draws mustn't change.
import random
import time { Date, days_between }
import ./problem { Factory, Mold, Order, PlannedTransfer, PositiveCount, Problem, TransferTime }
import ./samples { day, order, sample }
import ./search/effort { Effort }

// One of each ordinary kind that's too large for the model.
pub fn large_problems(seed: u64) -> List<Problem> {
  [busy_problem(seed), crowded_problem(seed), touring_problem(seed)]
}

// The same, in mid-season.
pub fn problems_under_way(seed: u64) -> List<Problem> {
  large_problems(seed).map(each => under_way(each, seed))
}

pub fn large_and_odd_problems(seed: u64) -> List<Problem> {
  large_problems(seed) + [odd_problem(seed)]
}

// One of each ordinary kind in which a carton can hold several sizes.
pub fn problems_in_several_sizes(seed: u64) -> List<Problem> {
  [tiny_problem(seed), busy_problem(seed), crowded_problem(seed)]
}

// A problem with few presses, and so little effort that the search has to hurry, from
// the start or from some point on the way.
pub fn hurried(seed: u64) -> (Problem, Effort) {
  var rng = random.stream(seed, 7)
  fresh = each(large_problems(seed))
  var problem = if rng.chance(0.3) { under_way(fresh, seed) } else { fresh }
  for edit factory in problem.factories {
    factory.presses = min(factory.presses, rng.between(1, 2))
  }

  (problem, Effort(if rng.chance(0.5) { -1 } else { rng.below(40) }))
}

// A problem with up to three molds in two sizes, three orders and seven days. That's small enough
// for the model.
pub fn tiny_problem(seed: u64) -> Problem { varied(plain_tiny_problem(seed), seed) }

pub fn plain_tiny_problem(seed: u64) -> Problem {
  var rng = random.new(seed)
  names = ["A", "B", "C"]
  factory_count = rng.between(2, 3)

  var molds = List<(Str, Str)>()
  for size in ["38", "39", ["38", "39"][rng.below(2)]][..rng.between(2, 3)] {
    molds.push((size, names[rng.below(factory_count)]))
  }

  var problem = sample(molds, [])
  for priority in 1..=rng.between(1, 3) {
    var assortment: List<(Text, PositiveCount)> = [
      ("38", rng.between(3, 12)),
      ("39", rng.between(3, 12)),
    ]
    if rng.chance(0.5) { _ = assortment.remove(rng.below(2)) }
    factory = names[rng.below(factory_count)]
    problem.orders.push(order(priority, factory, rng.between(1, 7), rng.between(1, 4), assortment))
  }

  for edit listed in problem.transfer_times { listed.days = rng.between(0, 2) }
  for edit factory in problem.factories {
    factory.presses = rng.between(1, 3)
    if rng.chance(0.3) { factory.closed.push(day(rng.below(7))) }
  }

  problem
}

// A problem that's too large for the model. Its molds and presses are scarce enough that most plans
// have several transfers and some short orders.
pub fn busy_problem(seed: u64) -> Problem {
  var rng = random.new(seed)
  (factories, sizes) = (["A", "B", "C"], ["38", "39", "40"])
  var problem =
    sample(List.filled_by(rng.between(3, 7), at => (sizes[at % 3], factories[rng.below(3)])), [])

  for priority in 1..=rng.between(2, 10) {
    var assortment = List<(Text, PositiveCount)>()
    for size in rng.sample(sizes, rng.between(1, 3)) { assortment.push((size, rng.between(1, 6))) }
    problem.orders.push(
      order(priority, factories[rng.below(3)], rng.between(-1, 40), rng.below(40), assortment)
    )
  }

  for edit listed in problem.transfer_times { listed.days = rng.below(6) }
  for edit factory in problem.factories {
    factory.presses = rng.below(5)
    factory.closed = List.filled_by(rng.below(8), _ => day(rng.between(-2, 40)))
  }

  varied(problem, seed)
}

// A problem whose orders each need several sizes, at factories with fewer presses than molds. So
// molds wait for presses, and the search for transfers is at its weakest.
pub fn crowded_problem(seed: u64) -> Problem { varied(plain_crowded_problem(seed), seed) }

pub fn plain_crowded_problem(seed: u64) -> Problem {
  var rng = random.new(seed)
  (factories, sizes) = (["A", "B", "C"], ["38", "39", "40"])
  var problem =
    sample(List.filled_by(rng.between(3, 5), at => (sizes[at % 3], factories[rng.below(3)])), [])

  for priority in 1..=rng.between(3, 6) {
    var assortment = List<(Text, PositiveCount)>()
    for size in rng.sample(sizes, rng.between(2, 3)) { assortment.push((size, rng.between(1, 6))) }
    problem.orders.push(
      order(priority, factories[priority % 3], rng.between(8, 24), rng.between(5, 30), assortment)
    )
  }

  for edit listed in problem.transfer_times { listed.days = rng.below(3) }
  for edit factory in problem.factories {
    factory.presses = rng.between(1, 2)
    factory.closed = List.filled_by(rng.below(5), _ => day(rng.below(24)))
  }

  problem
}

// A problem in which all the factories want the same few molds, of one size, over a longer time. So
// the molds go back and forth, and the search has many transfers to prune.
pub fn touring_problem(seed: u64) -> Problem {
  var rng = random.new(seed)
  factories = ["A", "B", "C"]
  var problem = sample(List.filled_by(rng.between(2, 4), _ => ("38", factories[rng.below(3)])), [])

  for priority in 1..=rng.between(6, 12) {
    cartons = rng.between(1, 6 * problem.molds.size)
    problem.orders.push(order(priority, factories[rng.below(3)], rng.between(1, 40), cartons))
  }

  for edit listed in problem.transfer_times { listed.days = rng.below(3) }
  for edit factory in problem.factories {
    factory.presses = rng.between(1, 4)
    factory.closed = List.filled_by(rng.below(10), _ => day(rng.below(40)))
  }

  problem
}

// Four to six factories stand in a row, a night apart, so the direct roads are the slow ones. The
// mold is wanted at each in turn from the second, and then back at the first, which takes it
// through factories where it has no work. Half the time, that route is planned.
pub fn detour_problem(seed: u64) -> Problem {
  var rng = random.new(seed)
  factories = List.filled_by(rng.between(4, 6), at => "F{at}")
  var problem = sample([("38", "F1")], []), ships = 0
  problem.factories.clear()
  problem.transfer_times.clear()
  for at, name in factories {
    closed = List.filled_by(rng.below(4), _ => day(rng.below(30)))
    problem.factories.push(Factory { name, presses: 1, closed })
    for other in 0..at {
      days = if other + 1 == at { 0 } else { rng.between(1, 3).pow(at - other - 1) + rng.below(2) }
      problem.transfer_times.push(TransferTime { between: (name, factories[other]), days })
    }
  }

  for name in factories[1..] {
    cartons = rng.between(1, 4)
    problem.planned_transfers.push(PlannedTransfer { mold: "m0", to: name, leaves: day(ships) })
    ships += cartons
    problem.orders.push(order(problem.orders.size + 1, name, ships, cartons))
  }

  for to in reverse factories {
    problem.planned_transfers.push(PlannedTransfer { mold: "m0", to, leaves: day(ships) })
  }

  problem.orders[problem.orders.size - 1].ship_date = day(ships + rng.below(5))
  cartons = rng.between(3, 10)
  problem.orders.push(order(factories.size, "F0", ships + cartons + rng.below(7), cartons))
  if rng.chance(0.5) { problem.planned_transfers.clear() }
  problem
}

// Usually a small number, and otherwise one of any magnitude up to `most`, or `most` itself.
fn odd_number(edit rng: random.Rng, least: Int, most: Int) -> Int {
  match rng.below(6) {
    0 => most
    1 | 2 => rng.between(least, min(10.pow(rng.between(1, 6)), most))
    else => rng.between(least, least + 4)
  }
}

// A consistent problem at the edges of what's allowed. It has one to five factories, any counts and
// priorities, and dates up to the end of the calendar.
pub fn odd_problem(seed: u64) -> Problem {
  var rng = random.new(seed)
  var problem = sample([], [])
  days = odd_number(edit rng, 0, 3_000_000)
  problem.start = days_from_the_end(days)
  for size in problem.pairs_per_day.keys() {
    problem.pairs_per_day[size] = odd_number(edit rng, 1, 1_000_000)
  }

  (factories, sizes) = (List.filled_by(rng.between(1, 5), at => "F{at}"), ["38", "39", "40"])
  problem.factories.clear()
  problem.transfer_times.clear()
  for at, name in factories {
    closed = List.filled_by(rng.below(4), _ => days_from_the_end(rng.below(days + 2)))
    problem.factories.push(Factory { name, presses: odd_number(edit rng, 0, 1_000_000), closed })
    for other in factories[..at] {
      transit = odd_number(edit rng, 0, 1_000_000)
      problem.transfer_times.push(TransferTime { between: (name, other), days: transit })
    }
  }

  for at in 0..rng.below(7) {
    factory = factories[rng.below(factories.size)]
    problem.molds.push(Mold { id: "m{at}", size: sizes[rng.below(3)], factory })
  }

  for at in 0..rng.below(6) {
    var assortment = List<(Text, PositiveCount)>()
    for size in rng.sample(sizes, rng.between(1, 3)) {
      assortment.push((size, odd_number(edit rng, 1, 1_000_000)))
    }

    problem.orders.push(Order {
      id: "o{at}",
      customer: ["Lotus", "Heron"][rng.below(2)],
      factory: factories[rng.below(factories.size)],
      priority: [Int.min_value(), -1, 0, 1, Int.max_value()][rng.below(5)],
      ship_date: days_from_the_end(if rng.chance(0.3) { 0 } else { rng.below(days + 2) }),
      cartons: odd_number(edit rng, 0, 1_000_000),
      assortment: Map.of_pairs(assortment),
    })
  }

  problem
}

fn days_from_the_end(days: Int) -> Date {
  Date { year: 9999, month: 12, day: 31 }.plus_days(-days) else panic("that's after the year 1")
}

// Usually gives each size its own output, and has some orders share a priority, or a ship date too.
// The orders are then listed as NOTES.md says that they're served, which tests can rely on.
fn varied(take problem: Problem, seed: u64) -> Problem {
  var rng = random.stream(seed, 1)
  if rng.chance(0.75) {
    for size in problem.pairs_per_day.keys() { problem.pairs_per_day[size] = rng.between(4, 16) }
  }

  for at in 1..problem.orders.size {
    if not rng.chance(0.4) { continue }
    problem.orders[at].priority = problem.orders[at - 1].priority
    if rng.chance(0.3) {
      problem.orders[at].ship_date = problem.orders[at - 1].ship_date
    }
  }

  problem.orders.sort_by(each => (each.priority, each.ship_date))
  problem
}

// The problem with time to spare: every other order has five times as long, and no factory closes.
pub fn relaxed(take problem: Problem) -> Problem {
  for at in 0..problem.orders.size by 2 {
    problem.orders[at].ship_date = day(5 * days_between(day(0), problem.orders[at].ship_date))
  }

  for edit factory in problem.factories { factory.closed.clear() }
  problem.orders.sort_by(each => (each.priority, each.ship_date))
  problem
}

// The problem as it might stand in mid-season. Some orders have made pairs, perhaps too many.
// Some molds aren't ready, and some have transfers planned at random.
pub fn under_way(take problem: Problem, seed: u64) -> Problem {
  var rng = random.stream(seed, 2)
  for edit each in problem.orders {
    for size, pairs in each.assortment {
      if rng.chance(0.4) { each.made[size] = rng.below((each.cartons + 2) * pairs) }
    }
  }

  for at in 0..problem.molds.size {
    if rng.chance(0.4) { problem.molds[at].ready = date_in_season(edit rng, problem) }
    for _ in 0..rng.below(4) {
      to = problem.factories[rng.below(problem.factories.size)].name
      leaves = date_in_season(edit rng, problem)
      problem.planned_transfers.push(PlannedTransfer { mold: problem.molds[at].id, to, leaves })
    }
  }

  problem
}

// Usually an early date, and sometimes one just before the start or after the last ship date.
fn date_in_season(edit rng: random.Rng, problem: Problem) -> Date {
  days = problem.orders.map(each => days_between(problem.start, each.ship_date)).max() else 0
  latest = rng.between(0, max(days, 0) + 2)
  problem.start.plus_days(rng.between(-1, latest)) else days_from_the_end(0)
}

// Gives most of the orders a reject allowance, which is usually small.
pub fn with_allowances(take problem: Problem, seed: u64) -> Problem {
  var rng = random.stream(seed, 4)
  for edit each in problem.orders {
    if rng.chance(0.8) { each.reject_allowance = odd_number(edit rng, 0, 100) }
  }

  problem
}
