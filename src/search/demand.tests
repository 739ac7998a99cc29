import /src/samples { order, sample }

test "each order takes whole mold days, which are added up by ship date" {
  group = Group(
    sample(
      [],
      [
        order(1, "A", 9, 3, [("38", 4), ("39", 10)]),
        order(2, "A", 4, 1, [("38", 1)]),
        order(3, "A", 9, 1, [("38", 1)]),
        order(4, "A", 6, 0),
        order(5, "B", 5, 2),
      ],
    )
  )
  var demand = Demand(group)
  for job in group.jobs { demand.add(group, job, job.cartons) }

  expect demand.of(0, 0)
    == [Need { due: 4, open_days: 4, mold_days: 1 }, Need { due: 9, open_days: 9, mold_days: 3 }]
  expect demand.of(0, 1) == [Need { due: 9, open_days: 9, mold_days: 3 }]
  expect demand.of(1, 0) == [Need { due: 5, open_days: 5, mold_days: 2 }]
  expect demand.of(1, 1).is_empty()
}
