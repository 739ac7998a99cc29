// What the planner gets back: production, transfers and the full cartons to expect.
import json { Json }
import time { Date }
import unicode { nfc }

pub data Plan {
  orders: List<Outcome>,  // In the same order as the problem's.
  production: List<Run>,
  transfers: List<Transfer>,  // Each mold's are in the order that it makes them.
}

pub data Outcome {
  order: Text,
  customer: Text,
  ordered: Int,
  full_cartons: Int,
  promised: Int? = none,                 // What the customer was last told, if the order says.
  change: Int? = none,                   // The full cartons less those promised.
  extra_pairs: Map<Text, Int>? = none,   // What's made against rejects, if there's an allowance.
  extras_short: Map<Text, Int>? = none,  // What that lacks, in each size with a run that lacks any.
  limit: Limit? = none,                  // It's none if the order gets all its cartons.
}

// What keeps an order from its next carton, once the orders before it have been served.
pub data Limit { cause: Cause, sizes: List<Text> }

pub type Cause =
  | molds  // These sizes have no more mold days to give, even with a press for every mold.
  | presses  // These sizes need more mold days and have the molds, but there aren't the presses.
  | working_days  // The factory isn't open on any day before the ship date. It holds up every size.

// One mold working for one order, on every day from the first to the last.
pub data Run {
  factory: Text,
  mold: Text,
  size: Text,
  order: Text,
  first_day: Date,
  last_day: Date,
  pairs: Int,
}

// The mold can't work on the day that it leaves, and can on the day that it arrives.
pub data Transfer { mold: Text, size: Text, from: Text, to: Text, leaves: Date, arrives: Date }

pub Plan is Json

pub data CustomerTotal { customer: Text, ordered: Int, full_cartons: Int }

// An accent may be part of its letter, or typed as a separate character.
pub spec fn is_same_customer(a: Str, b: Str) -> Bool { nfc(a) == nfc(b) }

pub spec fn adds_up(total: CustomerTotal, outcomes: [Outcome]) -> Bool {
  total.ordered == outcomes.sum(each => if is_same_customer(each.customer, total.customer) {
    each.ordered
  } else {
    0
  })
    and total.full_cartons
      == outcomes.sum(each => if is_same_customer(each.customer, total.customer) {
        each.full_cartons
      } else {
        0
      })
}

pub spec fn is_spelled_as_at_first(total: CustomerTotal, outcomes: [Outcome]) -> Bool {
  outcomes.first_where(each => is_same_customer(each.customer, total.customer)) is some(first)
    and first.customer == total.customer
}

// The full cartons that each customer can expect, in the order that the customers first appear.
pub fn Plan.customers(self) -> List<CustomerTotal> {
  // Each customer who has an order is listed once, as their first order spells it. Nobody else is.
  claim every outcome in @orders {
    result.any(total => is_same_customer(total.customer, outcome.customer))
  }

  claim every total in result { is_spelled_as_at_first(total, @orders) }
  claim every i in 0..result.size {
    every j in 0..i { not is_same_customer(result[i].customer, result[j].customer) }
  }

  claim every total in result { adds_up(total, @orders) }

  // No carton is lost, or promised to two customers.
  claim result.sum(total => total.full_cartons) == @orders.sum(outcome => outcome.full_cartons)

  var totals = Map<Text, CustomerTotal>()
  for at, outcome in @orders {
    invariant every key, total in totals {
      nfc(total.customer) == key
        and adds_up(total, @orders[..at])
        and is_spelled_as_at_first(total, @orders[..at])
    }

    invariant every each in @orders[..at] { totals.has(nfc(each.customer)) }
    invariant totals.values().sum(total => total.full_cartons)
      == @orders[..at].sum(each => each.full_cartons)

    nothing_yet = CustomerTotal { customer: outcome.customer, ordered: 0, full_cartons: 0 }
    edit total = totals.get_or_insert(nfc(outcome.customer), nothing_yet)
    total.ordered += outcome.ordered
    total.full_cartons += outcome.full_cartons
  }

  totals.values()
}

test "a customer's orders are added up" {
  outcomes: List<Outcome> = [
    Outcome { order: "o1", customer: "Lotus", ordered: 10, full_cartons: 10 },
    Outcome { order: "o2", customer: "Heron", ordered: 4, full_cartons: 0 },
    Outcome { order: "o3", customer: "Lotus", ordered: 7, full_cartons: 2 },
  ]
  expect Plan { orders: outcomes, production: [], transfers: [] }.customers() == [
    CustomerTotal { customer: "Lotus", ordered: 17, full_cartons: 12 },
    CustomerTotal { customer: "Heron", ordered: 4, full_cartons: 0 },
  ]
}
