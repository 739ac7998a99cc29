import /src/drawn { crowded_problem }
import /src/samples { order, sample }
import ./workloads { Moves, workload_after, workload_of }

test "the press goes first to a mold that's about to leave" {
  var problem = sample(
    [("38", "A"), ("39", "A")],
    [order(1, "A", 4, 2, [("38", 10)]), order(2, "A", 9, 2, [("39", 10)])],
  )
  problem.factories[0].presses = 1
  workload =
    workload_of(problem, (fleet, group) => fleet[1][0].send(group, 1, 2, empty_stop: :skip))

  expect workload.shortfall() == 0
  expect workload.periods.map(period => period.until) == [2, 4, 9]
  expect earliest_work(workload) == [[0, 2, 0], [2, 0, 0], [0, 0, 0]]
}

test "the quick flow fits as much work as the schedule's network does" (seed: u64, moves: Moves) {
  workload = workload_after(crowded_problem(seed), moves)
  edges = edges_of(workload)
  general = network_of(workload, edges).max_flow(
    number_of(workload, :source),
    number_of(workload, :sink),
    edges.map(edge => edge.capacity()),
  )
  expect workload.maximum_flow().mold_days == general.total
}
