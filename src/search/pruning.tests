import /src/drawn { crowded_problem, touring_problem }
import /src/problem { Problem }
import /src/samples { order, sample, set_transfer_days }
import ./effort { Effort }
import ./itinerary { fleet_at_home }
import ./strategy { allocate }
import ./transfers { fleet_to_meet }

// Sends the first mold to each (factory, day), and returns the factories that are left after
// pruning.
fn stops_kept(problem: Problem, moves: [(Int, Int)]) -> List<Int> {
  group = Group(problem)
  var demand = Demand(group), fleet = fleet_at_home(group)
  for job in group.jobs { demand.add(group, job, job.cartons) }
  for (to, leaves) in moves { fleet[0][0].send(group, to, leaves, empty_stop: :skip) }
  without_needless_transfers(group, fleet, demand)[0][0].stays.map(stay => stay.factory)
}

test "only the stays that an order needs are kept" {
  tour = [(1, 0), (2, 5), (0, 10)]
  expect stops_kept(sample([("38", "A")], [order(1, "A", 20, 5)]), tour) == [0]
  expect stops_kept(sample([("38", "A")], [order(1, "C", 20, 3)]), tour) == [0, 2]
  expect stops_kept(
    sample([("38", "A")], [order(1, "B", 5, 3), order(2, "C", 10, 3), order(3, "A", 20, 8)]),
    tour,
  ) == [0, 1, 2, 0]
}

test "a mold comes back if it's the presses that can't do without it" {
  var problem = sample(
    [("38", "A"), ("39", "A")],
    [order(1, "A", 2, 2, [("39", 10)]), order(2, "B", 6, 2), order(3, "A", 12, 2)],
  )
  tour = [(1, 2), (0, 6)]
  expect stops_kept(problem, tour) == [0, 1]
  problem.factories[0].presses = 1
  expect stops_kept(problem, tour) == [0, 1, 0]
}

test "a round trip is dropped if any day for a single transfer would do" {
  // The tour gives A four days and B four, and so does leaving A on any day from 4 to 8.
  problem = sample([("38", "A")], [order(1, "A", 10, 4), order(2, "B", 14, 4)])
  expect stops_kept(problem, [(1, 2), (0, 6), (1, 10)]) == [0, 1]
}

// Otherwise an order could steer the molds before its turn, at the cost of a higher one.
test "transfers are added and dropped by what's promised, whatever is ordered" (seed: u64) {
  group = Group(each(crowded_problem(seed), touring_problem(seed)))
  without_orders = Group { ..group, jobs: [] }
  allocation = allocate(group)
  var demand = Demand(group), effort = Effort()
  for at in 0..group.jobs.size / 2 { demand.add(group, group.jobs[at], allocation.cartons[at]) }

  expect fleet_to_meet(group, fleet_at_home(group), demand, edit effort)
    == fleet_to_meet(without_orders, fleet_at_home(group), demand, edit effort)
  expect without_needless_transfers(group, allocation.fleet, demand)
    == without_needless_transfers(without_orders, allocation.fleet, demand)
}

test "a stay is skipped if only the first day to leave would do, or only the last" {
  // The mold has to leave home at once.
  var problem = sample([("38", "A")], [order(1, "C", 20, 18)])
  set_transfer_days(edit problem, [0, 2, 1])
  expect stops_kept(problem, [(1, 0), (2, 1)]) == [0, 2]

  // It has to leave B after one day there.
  problem = sample([("38", "A")], [order(1, "B", 1, 1), order(2, "C", 20, 17)])
  set_transfer_days(edit problem, [0, 1, 2])
  expect stops_kept(problem, [(1, 0), (0, 1), (2, 2)]) == [0, 1, 2]

  // It can't reach C until the last day before the last ship date.
  problem = sample([("38", "A")], [order(1, "A", 5, 5), order(2, "C", 8, 1)])
  set_transfer_days(edit problem, [0, 2, 1])
  expect stops_kept(problem, [(1, 5), (2, 6)]) == [0, 2]
}
