// Short ways for tests to write a problem. Days are counted from the start, which is day 0.
import time { Date }
import ./problem { Count, Factory, Mold, Order, PositiveCount, Problem, TransferTime }

pub fn day(number: Int) -> Date {
  Date { year: 2027, month: 3, day: 1 }.plus_days(number) else panic("tests use nearby days")
}

// Factories A, B and C are two days apart, and have nine presses each. A mold of size 38, 39 or 40
// makes 10 pairs a day. The molds are given as (size, factory), and are named m0, m1 and so on.
pub fn sample(molds: [(Str, Str)], orders: [Order]) -> Problem {
  Problem {
    start: day(0),
    factories: ["A", "B", "C"].map(name => Factory { name, presses: 9 }),
    transfer_times: [
      TransferTime { between: ("A", "B"), days: 2 },
      TransferTime { between: ("A", "C"), days: 2 },
      TransferTime { between: ("B", "C"), days: 2 },
    ],
    pairs_per_day: Map.of_pairs([("38", 10), ("39", 10), ("40", 10)]),
    molds: List.filled_by(molds.size, at => {
      Mold { id: "m{at}", size: molds[at].0, factory: molds[at].1 }
    }),
    orders,
  }
}

// The order's id is o1 if its priority is 1, and so on.
pub fn order(
  priority: Int,
  factory: Str,
  ships: Int,
  cartons: Count,
  assortment: List<(Text, PositiveCount)> = [("38", 10)],
) -> Order {
  Order {
    id: "o{priority}",
    customer: "Lotus",
    factory,
    priority,
    ship_date: day(ships),
    cartons,
    assortment: Map.of_pairs(assortment),
  }
}

// These are for A, B and C.
pub fn set_presses(edit problem: Problem, presses: [Count; 3]) {
  for at, count in presses { problem.factories[at].presses = count }
}

// These are for A–B, A–C and B–C.
pub fn set_transfer_days(edit problem: Problem, transfer_days: [Count; 3]) {
  for at, days in transfer_days { problem.transfer_times[at].days = days }
}
