// Looks for transfers that let the factories meet a demand.
//
// It adds one visit at a time, each of which makes a shortage smaller. It first gives each size
// enough mold days, which is quick since the sizes don't affect each other. Then it lengthens and
// shifts the visits until the work fits the presses too. It can miss a way that exists.
import ./capacity { Overload, Workload }
import ./demand { Demand }
import ./group { Group }
import ./itinerary { Fleet, Itinerary }
import ./shortage { Shortage, lack_of_molds, total_lack_of_molds }

// A new itinerary for one mold.
data Change { size: Int, mold: Int, itinerary: Itinerary }

// Returns `fleet` unchanged if it already meets the demand.
pub fn fleet_to_meet(group: Group, fleet: Fleet, demand: Demand) -> Fleet? {
  var moved = Fleet()
  for size, molds in fleet {
    moved.push(try with_enough_molds(group, molds, demand, size))
  }

  with_enough_presses(group, moved, demand)
}

// Itineraries that meet the demand for one size, if presses were no limit.
pub fn with_enough_molds(
  group: Group,
  molds: [Itinerary],
  demand: Demand,
  size: Int,
) -> List<Itinerary>? {
  var moved = copy molds, lack = total_lack_of_molds(group, molds, demand, size)
  while lack > 0 {
    (change, lack_after) = try best_change(group, moved, demand, size)
    if lack_after >= lack { return none }
    moved[change.mold] = change.itinerary
    lack = lack_after
  }

  moved
}

// The change that leaves the least lack, and then the one with the least time in transit.
fn best_change(group: Group, molds: [Itinerary], demand: Demand, size: Int) -> (Change, Int)? {
  var ranked = List<((Int, Int), Change)>(), trial = copy molds
  for factory, site in group.sites {
    (mold_days, due) = lack_of_molds(group, molds, demand, factory, size)
    shortage = Shortage { factory, size, mold_days, openings: site.open_spans_before(due) }
    for mold, current in molds {
      for itinerary in shortage.visits_by(group, current) {
        trial[mold] = itinerary
        lack = total_lack_of_molds(group, trial, demand, size)
        extra_transit = itinerary.days_in_transit() - current.days_in_transit()
        ranked.push(((lack, extra_transit), Change { size, mold, itinerary }))
      }

      trial[mold] = current
    }
  }

  (rank, change) = try ranked.min_by(each => each.0)
  (change, rank.0)
}

fn with_enough_presses(group: Group, take fleet: Fleet, demand: Demand) -> Fleet? {
  var overloads =
    List.filled_by(group.sites.size, factory => Workload(group, fleet, demand, factory).overload())
  while overloads.any(overload => overload.mold_days > 0) {
    (fleet, overloads) = try relieve(group, fleet, demand, overloads)
  }

  fleet
}

// Makes one change that reduces the total shortfall, trying first those with the least transit.
fn relieve(
  group: Group,
  fleet: Fleet,
  demand: Demand,
  overloads: [Overload],
) -> (Fleet, List<Overload>)? {
  shortfall = overloads.sum(overload => overload.mold_days)
  overload = try overloads.first_where(each => each.mold_days > 0)
  var ranked = List<((Int, Int), Change)>()
  for shortage in overload.shortages {
    size = shortage.size
    var trial = copy fleet[size]
    for mold, current in fleet[size] {
      covered = shortage.days_covered_by(current)
      for itinerary in shortage.visits_by(group, current) {
        trial[mold] = itinerary
        if total_lack_of_molds(group, trial, demand, size) > 0 { continue }
        gain = min(shortage.days_covered_by(itinerary) - covered, shortage.mold_days)
        extra_transit = itinerary.days_in_transit() - current.days_in_transit()
        ranked.push(((extra_transit, -gain), Change { size, mold, itinerary }))
      }

      trial[mold] = current
    }
  }

  ranked.sort_by(each => each.0)
  var trial = copy fleet
  for (_, change) in ranked {
    trial[change.size][change.mold] = change.itinerary
    after = List.filled_by(
      group.sites.size,
      factory => Workload(group, trial, demand, factory).overload(),
    )
    if after.sum(each => each.mold_days) < shortfall { return (trial, after) }
    trial[change.size][change.mold] = fleet[change.size][change.mold]
  }

  none
}
