import /src/problem { Problem }
import /src/samples { crowded_problem, day, order, sample }
import ./workloads { Moves, workload_after, workload_at_home, workload_of }

fn shortfall_at_home(problem: Problem) -> Int { workload_at_home(problem).shortfall() }

test "molds, presses and closed days each limit the work" {
  var problem = sample([("38", "A"), ("38", "A"), ("38", "B")], [order(1, "A", 5, 12)])
  expect shortfall_at_home(problem) == 2
  problem.factories[0].presses = 1
  expect shortfall_at_home(problem) == 7
  problem.factories[0].closed = [day(2), day(5)]
  expect shortfall_at_home(problem) == 8
}

test "nothing can be made for an order that's due on the first day" {
  expect shortfall_at_home(sample([("38", "A")], [order(1, "A", 0, 3)])) == 3
}

test "the press goes first to a mold that's about to leave" {
  var problem = sample(
    [("38", "A"), ("39", "A")],
    [order(1, "A", 4, 2, [("38", 10)]), order(2, "A", 9, 2, [("39", 10)])],
  )
  problem.factories[0].presses = 1
  workload = workload_of(problem, (fleet, group) => fleet[1][0].send(group, 1, 2))

  expect workload.shortfall() == 0
  expect workload.periods.map(period => period.until) == [2, 4, 9]
  expect workload.earliest_schedule() == [[0, 2, 0], [2, 0, 0], [0, 0, 0]]
}

test "a mold helps only once it has arrived" {
  problem = sample([("38", "B")], [order(1, "A", 6, 6)])
  expect workload_of(problem, (fleet, group) => fleet[0][0].send(group, 0, 1)).shortfall() == 3
}

test "the flow is that of the network which is scheduled" (seed: u64, moves: Moves) {
  workload = workload_after(crowded_problem(seed), moves)
  (edges, capacities) = workload.edges()
  expect workload.maximum_flow().mold_days
    == workload.network(edges).max_flow(source, sink, capacities).total
}
