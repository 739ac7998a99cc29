// What the planner gets back: production, transfers and the full cartons to expect.
import json { Json }
import time { Date }

pub data Plan {
  orders: List<Outcome>,  // In the same order as the problem's.
  production: List<Run>,
  transfers: List<Transfer>,  // Each mold's are in the order that it makes them.
}

pub data Outcome {
  order: Text,
  customer: Text,
  ordered: Int,
  full_cartons: Int,
  limit: Limit? = none,  // It's none if the order gets all its cartons.
}

// What keeps an order from its next carton, once the orders before it have been served.
pub data Limit { cause: Cause, sizes: List<Text> }

pub type Cause =
  | molds  // These sizes have no more mold days to give, even with a press for every mold.
  | presses  // These sizes need more mold days and have the molds, but there aren't the presses.
  | working_days  // The factory isn't open on any day before the ship date. It holds up every size.

// One mold working for one order, on every day from the first to the last.
pub data Run {
  factory: Text,
  mold: Text,
  size: Text,
  order: Text,
  first_day: Date,
  last_day: Date,
  pairs: Int,
}

// The mold can't work on the day that it leaves, and can on the day that it arrives.
pub data Transfer { mold: Text, size: Text, from: Text, to: Text, leaves: Date, arrives: Date }

pub Plan is Json

pub data CustomerTotal { customer: Text, ordered: Int, full_cartons: Int }

// The full cartons that each customer can expect, in the order that the customers first appear.
pub fn Plan.customers(self) -> List<CustomerTotal> {
  var totals = Map<Text, CustomerTotal>()
  for outcome in @orders {
    nothing_yet = CustomerTotal { customer: outcome.customer, ordered: 0, full_cartons: 0 }
    edit total = totals.get_or_insert(outcome.customer, nothing_yet)
    total.ordered += outcome.ordered
    total.full_cartons += outcome.full_cartons
  }

  totals.values()
}

test "a customer's orders are added up" {
  outcomes: List<Outcome> = [
    Outcome { order: "o1", customer: "Lotus", ordered: 10, full_cartons: 10 },
    Outcome { order: "o2", customer: "Heron", ordered: 4, full_cartons: 0 },
    Outcome { order: "o3", customer: "Lotus", ordered: 7, full_cartons: 2 },
  ]
  expect Plan { orders: outcomes, production: [], transfers: [] }.customers() == [
    CustomerTotal { customer: "Lotus", ordered: 17, full_cartons: 12 },
    CustomerTotal { customer: "Heron", ordered: 4, full_cartons: 0 },
  ]
}
