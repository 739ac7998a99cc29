import /src/samples { busy_problem, crowded_problem, touring_problem }

test "sending molds on early never leaves the orders worse off, taken by priority" (seed: u64) {
  group = Group(each(busy_problem(seed), crowded_problem(seed), touring_problem(seed)))
  queue = group.serving_order()
  var patient = Draft(group), effort = Effort()
  for position in 0..queue.size { patient.add_last(group, queue[..position + 1], edit effort) }

  cartons = allocate(group).cartons
  expect queue.map(at => cartons[at]) >= patient.cartons_of(queue)
}
