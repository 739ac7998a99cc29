// No order goes short while the molds and presses for its next carton stand idle.
import ./planner { make_plan }
import ./problem { Count, PositiveCount, Problem }
import ./samples { day, order, sample }

fn cartons_of(problem: Problem) -> List<Int> {
  make_plan(problem).orders.map(outcome => outcome.full_cartons)
}

// `presses` are for A, B and C, and `transfer_days` for A–B, A–C and B–C.
fn equipped(
  take problem: Problem,
  presses: [Count],
  transfer_days: [Count],
  pairs_per_day: PositiveCount,
) -> Problem {
  for at, count in presses { problem.factories[at].presses = count }
  for at, days in transfer_days { problem.transfer_times[at].days = days }
  sizes = problem.molds.map(mold => mold.size).sorted()
  problem.pairs_per_day = Map.of(sizes, size => (size, pairs_per_day))
  problem
}

// A and B are a day apart, C is far from both, and all are closed on Sundays.
fn in_spring(take problem: Problem) -> Problem {
  for edit factory in problem.factories {
    factory.closed = List.filled_by(6, week => day(7 * week + 6))
  }

  equipped(problem, presses: [4, 3, 3], transfer_days: [1, 4, 4], pairs_per_day: 200)
}

test "molds that wait for a press are lent to a factory whose presses are idle" {
  plan = make_plan(
    in_spring(
      sample(
        [("37", "B"), ("37", "A"), ("38", "A"), ("38", "C"), ("39", "C"), ("39", "B")],
        [
          order(1, "A", 17, 1333, [("37", 4), ("38", 4), ("39", 2)]),
          order(2, "A", 35, 947, [("39", 4)]),
          order(3, "B", 21, 840, [("39", 2)]),
        ],
      )
    )
  )
  expect plan.orders.map(outcome => outcome.full_cartons) == [1150, 947, 840]
  expect plan.orders[2].limit is none
}

test "an order gets the spare days that two higher ones leave" {
  problem = in_spring(
    sample(
      [("38", "B"), ("38", "C"), ("39", "C"), ("39", "C"), ("40", "B"), ("40", "B"), ("41", "C")],
      [
        order(1, "B", 16, 928, [("40", 3)]),
        order(2, "A", 18, 1016, [("38", 4), ("39", 4), ("40", 2)]),
        order(3, "B", 23, 1340, [("38", 1), ("41", 3)]),
      ],
    )
  )
  expect cartons_of(problem) >= [928, 1016, 1066]
}

test "a mold that tours the factories gives its spare days to the last order" {
  problem = in_spring(
    sample(
      [("42", "A"), ("42", "A")],
      [
        order(1, "C", 30, 1279, [("42", 2)]),
        order(2, "A", 43, 599, [("42", 3)]),
        order(3, "B", 19, 1282, [("42", 3)]),
        order(4, "A", 23, 1068, [("42", 4)]),
        order(5, "A", 39, 772, [("42", 2)]),
      ],
    )
  )
  expect cartons_of(problem) >= [1279, 599, 1282, 450, 400]
}

const both_sizes: List<(Text, PositiveCount)> = [("38", 6), ("39", 6)]

test "a carton is made from spare days in two sizes at once" {
  problem = sample(
    [("39", "A"), ("38", "B")],
    [order(1, "C", 8, 3, both_sizes), order(2, "B", 7, 2, both_sizes)],
  )
  expect cartons_of(equipped(problem, [1, 1, 1], [1, 1, 1], 6)) == [3, 2]
}

test "molds that take turns at one press work elsewhere on their days off" {
  problem = sample(
    [("38", "B"), ("39", "A")],
    [order(1, "A", 2, 1, both_sizes), order(2, "B", 4, 3, both_sizes)],
  )
  expect cartons_of(equipped(problem, [1, 2, 1], [0, 1, 1], 6)) == [1, 3]
}

test "a mold is lent for the day that its factory is closed" {
  var problem =
    sample([("40", "A")], [order(1, "B", 4, 3, [("40", 6)]), order(2, "A", 4, 1, [("40", 6)])])
  problem.factories[1].closed = [day(2)]
  expect cartons_of(equipped(problem, [1, 1, 1], [0, 1, 1], 6)) == [3, 1]
}
