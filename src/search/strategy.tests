import /src/drawn { large_problems }

test "sending molds on early never leaves the orders worse off, taken by priority" (seed: u64) {
  group = Group(each(large_problems(seed)))
  queue = group.serving_order()
  var patient = Draft(Allocation(group, fleet_at_home(group)), :patient), effort = Effort()
  for position in 0..queue.size {
    add_patiently(edit patient, group, queue[..position + 1], edit effort)
  }

  expect allocate(group).cartons_of(queue) >= patient.allocation.cartons_of(queue)
}
