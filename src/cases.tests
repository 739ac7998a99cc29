// Short ways to write the owner's cases, and to read their plans.
import time { Date }
import ./plan { Limit, Plan }
import ./planner { make_plan }
import ./problem { Count, Mold, PositiveCount, Problem }
import ./samples { day, order, sample, set_presses, set_transfer_days }
import ./search/effort { Effort }

pub const march_json: [u8] = embed "../examples/march.json"

pub fn march(number: Int) -> Date { day(number - 1) }

// What a mold does, as in "works 3/1-3/3, leaves 3/4, arrives 3/5".
pub fn diary(plan: Plan, mold: Str) -> Text {
  var entries = List<(Date, Text)>()
  for each in plan.transfers.filter(transfer => transfer.mold == mold) {
    entries.push((each.leaves, "leaves {brief(each.leaves)}, arrives {brief(each.arrives)}"))
  }

  for each in plan.production.filter(run => run.mold == mold) {
    entries.push((each.first_day, "works {brief(each.first_day)}-{brief(each.last_day)}"))
  }

  entries.sorted_by(entry => entry.0).map(entry => entry.1).join(", ")
}

fn brief(date: Date) -> Text { "{date.month}/{date.day}" }

pub fn cartons_in(plan: Plan) -> List<Int> { plan.orders.map(outcome => outcome.full_cartons) }

pub fn cartons_of(problem: Problem, effort: Effort = Effort()) -> List<Int> {
  cartons_in(make_plan(problem, effort))
}

pub fn lacks_size_42(plan: Plan, at: Int) -> Bool {
  plan.orders[at].limit == Limit { cause: :molds, sizes: ["42"] }
}

// One mold of size 42 is at A, and fills ten cartons a day. The orders are given by priority, as
// (factory, month, day, cartons).
pub fn with_one_mold(orders: [(Str, Int, Int, Count)]) -> Problem {
  var problem = sample([("42", "A")], [])
  problem.pairs_per_day = Map.of_pairs([("41", 120), ("42", 120)])
  set_presses(edit problem, [2, 2, 2])
  set_transfer_days(edit problem, [1, 4, 4])
  for at, (factory, month, number, cartons) in orders {
    problem.orders.push(order(at + 1, factory, 0, cartons, [("42", 12)]))
    problem.orders[at].ship_date = Date { year: 2027, month, day: number }
  }

  problem
}

// Adds m1, a mold of size 41 at A. The first order's cartons then hold so many pairs of each size.
pub fn in_two_sizes(take problem: Problem, of_41: PositiveCount, of_42: PositiveCount) -> Problem {
  problem.molds.push(Mold { id: "m1", size: "41", factory: "A" })
  problem.orders[0].assortment = Map.of_pairs([("41", of_41), ("42", of_42)])
  problem
}

// The first day of the plan on which a mold can be used.
pub fn ready_on(problem: Problem, id: Str) -> Date {
  mold = problem.molds.first_where(each => each.id == id) else panic("listed")
  if mold.ready is some(date) and date > problem.start { date } else { problem.start }
}

pub fn days_on_the_road(problem: Problem, from: Str, to: Str) -> Int {
  if from == to { return 0 }
  listed = problem.transfer_times.first_where(each => each.joins(from, to)) else panic("listed")
  listed.days
}
