import /src/samples { day, order, sample }

test "names become positions, and dates become days from the start" {
  var problem = sample(
    [("39", "C"), ("38", "A"), ("39", "B")],
    [order(1, "B", 7, 5, [("40", 2), ("38", 3)]), order(2, "A", -4, 1)],
  )
  problem.transfer_times[1].days = 5
  group = Group(problem)

  expect group.sites.map(site => site.days_to) == [[0, 2, 5], [2, 0, 2], [5, 2, 0]]
  expect group.sizes[1].molds == [Mold { id: "m0", home: 2 }, Mold { id: "m2", home: 1 }]
  expect group.jobs[0] == Job {
    priority: 1,
    factory: 1,
    due: 7,
    cartons: 5,
    lines: [Line { size: 0, pairs_per_carton: 3 }, Line { size: 2, pairs_per_carton: 2 }],
  }

  expect group.jobs[1].due == 0
}

test "a tie in priority goes to the earlier ship date, and then to the first listed" {
  orders = [order(2, "A", 1, 1), order(1, "A", 9, 1), order(1, "A", 5, 1), order(1, "A", 5, 1)]
  expect Group(sample([], orders)).serving_order() == [2, 3, 1, 0]
}

type NearbyDay = Int where -3 <= it <= 12

test "closed days may be unsorted, repeated or past" (closed: List<NearbyDay>, until: NearbyDay) {
  var problem = sample([], [])
  problem.factories[0].closed = closed.map(number => day(number))
  site = Group(problem).sites[0]
  last = max(until, 0)

  var open = List<Int>(), listed = List<Int>()
  for number in 0..last {
    if not closed.any(each => each == number) { open.push(number) }
  }

  for span in site.open_spans_before(last) {
    expect span.days() > 0
    for number in span.from..span.until { listed.push(number) }
  }

  expect site.open_days_before(last) == open.size
  expect listed == open
}
