import /src/problem { Problem }
import /src/samples { day, order, sample }
import ./workloads { workload_at_home, workload_of }

fn shortfall_at_home(problem: Problem) -> Int { workload_at_home(problem).shortfall() }

test "molds, presses and closed days each limit the work" {
  var problem = sample([("38", "A"), ("38", "A"), ("38", "B")], [order(1, "A", 5, 12)])
  expect shortfall_at_home(problem) == 2
  problem.factories[0].presses = 1
  expect shortfall_at_home(problem) == 7
  problem.factories[0].closed = [day(2), day(5)]
  expect shortfall_at_home(problem) == 8
}

test "nothing can be made for an order that's due on the first day" {
  expect shortfall_at_home(sample([("38", "A")], [order(1, "A", 0, 3)])) == 3
}

test "a mold helps only once it has arrived" {
  problem = sample([("38", "B")], [order(1, "A", 6, 6)])
  workload =
    workload_of(problem, (fleet, group) => fleet[0][0].send(group, 0, 1, empty_stop: :skip))
  expect workload.shortfall() == 3
}
