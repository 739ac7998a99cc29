import /src/drawn { touring_problem }
import /src/samples { day, order, sample }
import ./itinerary { fleet_at_home }

test "the lack of molds is measured at the ship date where it's worst" {
  var problem = sample(
    [("38", "A")],
    [order(1, "A", 2, 3), order(2, "A", 5, 4), order(3, "A", 20, 1), order(4, "B", 9, 2)],
  )
  problem.factories[0].closed = [day(3)]
  group = Group(problem)
  var demand = Demand(group)
  for job in group.jobs { demand.add(group, job, job.cartons) }

  molds = fleet_at_home(group)[0]
  openings: List<Span> = [Span { from: 0, until: 3 }, Span { from: 4, until: 5 }]
  expect lack_of_molds(group, molds, demand, 0, 0) == 3
  expect shortage_of_molds(group, molds, demand, 0, 0)
    == Shortage { factory: 0, size: 0, mold_days: 3, openings }
  expect shortage_of_molds(group, molds, demand, 2, 0) is none
  expect total_lack_of_molds(group, molds, demand, 0) == 5
}

type NearbyDay = Int where 0 <= it <= 40

test "molds leave the same needs unmet, together or in turn" (seed: u64, leaves: [NearbyDay; 2]) {
  group = Group(touring_problem(seed))
  var demand = Demand(group), molds = copy fleet_at_home(group)[0]
  for job in group.jobs { demand.add(group, job, job.cartons) }
  for at, number in leaves { molds[at].send(group, at, number, empty_stop: :skip) }

  for factory in 0..group.sites.size {
    needs = demand.of(factory, 0)
    expect unmet_needs(group, molds[..1], factory, unmet_needs(group, molds[1..], factory, needs))
      == unmet_needs(group, molds, factory, needs)
  }
}

type FactoryNumber = Int where 0 <= it <= 2

test "what's lacking and what's covered agree with counting a day at a time" (
  seed: u64,
  moves: List<(Bool, FactoryNumber, NearbyDay)>,
) {
  group = Group(touring_problem(seed))
  var demand = Demand(group), molds = copy fleet_at_home(group)[0]
  for job in group.jobs { demand.add(group, job, job.cartons) }
  for (second, to, leaves) in moves.sorted_by(move => move.2) {
    molds[Int(second)].send(group, to, leaves, empty_stop: :skip)
  }

  for factory, site in group.sites {
    var lack = 0, worst = 0, covered = 0
    for today in 0..40 {
      if not site.closed.has(today) {
        span = Span { from: today, until: today + 1 }
        lack -= molds.count(mold => mold.is_at(factory, span))
        covered += Int(molds[0].is_at(factory, span))
      }

      lack += demand.of(factory, 0)
        .sum(need => if need.due == today + 1 { need.mold_days } else { 0 })
      worst = max(worst, lack)
    }

    expect lack_of_molds(group, molds, demand, factory, 0) == worst
    shortage = Shortage { factory, size: 0, mold_days: 1, openings: site.open_spans_before(40) }
    expect shortage.days_covered_by(molds[0]) == covered
  }
}

fn shortage_at_b(mold_days: Int) -> Shortage {
  Shortage {
    factory: 1,
    size: 0,
    mold_days,
    openings: [Span { from: 0, until: 3 }, Span { from: 4, until: 9 }],
  }
}

test "a visit can be as early or as late as the openings allow, and skips the days between them" {
  visits = shortage_at_b(2).visits_by(Group(sample([], [])), Itinerary(0))
  stays = visits.map(visit => visit.stays[1].span)
  expect stays.has(Span { from: 2, until: 5 }) and stays.has(Span { from: 7, until: 9 })
  expect visits.all(visit => shortage_at_b(2).days_covered_by(visit) > 0)
}

test "a mold that's already there, or too far away, has no visit to offer" {
  var problem = sample([], [])
  problem.transfer_times[0].days = 9
  expect shortage_at_b(2).visits_by(Group(problem), Itinerary(each(0, 1))).is_empty()
}
