import random
import /src/drawn { crowded_problem, large_problems }
import ./itinerary { fleet_at_home }
import ./workloads { Moves, workload_after, workload_at_home }

fn wandering(group: Group, mold: Itinerary, edit rng: random.Rng) -> Itinerary {
  var route = mold.first_stays(1)
  for _ in 0..rng.below(8) {
    route.send(group, rng.below(3), route.last_stay().span.from + rng.below(6), empty_stop: :keep)
  }

  route
}

test "a shortfall is never overstated, and is exact once its bottleneck is known" (seed: u64) {
  group = Group(each(large_problems(seed)))
  var rng = random.stream(seed, 6), demand = Demand(group), fleet = fleet_at_home(group)
  for job in group.jobs {
    if group.sites[job.factory].open_days_before(job.due) > 0 {
      demand.add(group, job, job.cartons)
    }
  }

  var known = Bottlenecks(group, fleet, demand)
  for size, molds in fleet_at_home(group) {
    for mold in 0..molds.size {
      for _ in 0..4 {
        changed = wandering(group, molds[mold], edit rng)
        current = replace(edit fleet[size][mold], changed)
        for factory in 0..group.sites.size {
          overload = Overload(Workload(group, fleet, demand, factory))
          expect known.least_shortfall(factory, size, current, changed) <= overload.mold_days
          known.add(factory, overload.bottleneck)
          expect known.least_shortfall(factory, size, current, changed) == overload.mold_days
        }

        known.update(group, fleet, demand)
      }
    }
  }
}

test "a bottleneck gives its own fleet's shortfall, and never overstates another's" (
  seed: u64,
  moves: Moves,
) {
  problem = crowded_problem(seed)
  (at_home, moved) = (workload_at_home(problem), workload_after(problem, moves))
  for (own, other) in [(at_home, moved), (moved, at_home)] {
    bottleneck = Overload(own).bottleneck
    expect Strain(own, bottleneck).excess == own.shortfall()
    expect Strain(other, bottleneck).excess <= other.shortfall()
  }
}
