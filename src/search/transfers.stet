// Looks for transfers that let the factories meet a demand.
//
// It adds one visit at a time, each of which makes a shortage smaller. It first gives each size
// enough mold days, which is quick since the sizes don't affect each other. Then it lengthens and
// shifts the visits until the work fits the presses too. It can miss a way that exists.
import ./bottlenecks { Bottlenecks, Overload }
import ./capacity { Workload }
import ./demand { Demand, Need }
import ./effort { Effort }
import ./group { Group }
import ./itinerary { Fleet, Itinerary }
import ./shortage { Shortage, shortage_of_molds, total_lack_of_molds, unmet_needs }

// On generated problems, trying 40 took five times as long and gained 0.2% more cartons.
const relays_to_try = 8

// A new itinerary for one mold.
data Change { size: Int, mold: Int, itinerary: Itinerary }

// Returns `fleet` unchanged if it already meets the demand.
pub fn fleet_to_meet(group: Group, fleet: Fleet, demand: Demand, edit effort: Effort) -> Fleet? {
  if not every factory in 0..group.sites.size { has_enough_press_days(group, demand, factory) } {
    return none
  }

  var moved = Fleet()
  for size, molds in fleet {
    moved.push(try with_enough_molds(group, molds, demand, size))
  }

  with_enough_presses(group, moved, demand, edit effort)
}

// No transfer can help a factory whose presses would be too few even with every mold at hand.
pub fn has_enough_press_days(group: Group, demand: Demand, factory: Int) -> Bool {
  var needs = List<Need>(), needed = 0
  for size in 0..group.sizes.size { needs.extend(demand.of(factory, size)) }
  needs.sort_by_int(need => need.due)

  for need in needs {
    needed += need.mold_days
    if needed > group.sites[factory].presses * need.open_days { return false }
  }

  true
}

// Itineraries for the molds of one size, and the mold days that they leave the factories short of.
data Attempt { molds: List<Itinerary>, lack: Int }

// Itineraries that meet the demand for one size, if presses were no limit.
pub fn with_enough_molds(
  group: Group,
  molds: [Itinerary],
  demand: Demand,
  size: Int,
) -> List<Itinerary>? {
  start = Attempt { molds, lack: total_lack_of_molds(group, molds, demand, size) }
  var best = start.improved(group, demand, size)
  while best.lack > 0 { best = try best.relayed(group, demand, size) }
  best.molds
}

// Adds the best visit, for as long as that reduces the lack.
fn Attempt.improved(take self, group: Group, demand: Demand, size: Int) -> Attempt {
  while @lack > 0 {
    best = @next_attempts(group, demand, size, 1).first() else break
    if best.lack >= @lack { break }
    self = best
  }

  self
}

// Tries a visit that's no gain by itself, in case more visits make it one. That's how a near mold
// goes to an urgent order, while a far one takes its place.
fn Attempt.relayed(self, group: Group, demand: Demand, size: Int) -> Attempt? {
  for attempt in @next_attempts(group, demand, size, relays_to_try) {
    improved = attempt.improved(group, demand, size)
    if improved.lack < @lack { return improved }
  }

  none
}

// The best few attempts with one more visit. Those with the least lack come first, and then those
// with the least time in transit.
fn Attempt.next_attempts(
  self,
  group: Group,
  demand: Demand,
  size: Int,
  count: Int,
) -> List<Attempt> {
  var ranked = List<((Int, Int), Change)>()
  for factory in 0..group.sites.size {
    shortage = shortage_of_molds(group, @molds, demand, factory, size) else continue
    for mold, current in @molds {
      // The other molds' days are the same for every visit, so they're counted only once.
      others = @molds[..mold] + @molds[mold + 1..]
      needs_left =
        List.filled_by(group.sites.size, at => unmet_needs(group, others, at, demand.of(at, size)))
      for itinerary in shortage.visits_by(group, current) {
        var lack = 0
        for at, needs in needs_left {
          lack += unmet_needs(group, [itinerary], at, needs).sum(need => need.mold_days)
        }

        extra_transit = itinerary.days_in_transit() - current.days_in_transit()
        ranked.push(((lack, extra_transit), Change { size, mold, itinerary }))
      }
    }
  }

  ranked.sort_by(each => each.0)
  ranked.first_items(count).map((((lack, _), change)) => {
    var molds = copy @molds
    molds[change.mold] = change.itinerary
    Attempt { molds, lack }
  })
}

fn with_enough_presses(
  group: Group,
  take fleet: Fleet,
  demand: Demand,
  edit effort: Effort,
) -> Fleet? {
  var known = Bottlenecks(group, fleet, demand)
  var overloads = known.workloads.map(workload => Overload(workload))
  for at, overload in overloads { known.add(at, overload.bottleneck) }
  while overloads.find_where(overload => overload.mold_days > 0) is some(factory) {
    changes = changes_for(group, fleet, overloads[factory].shortages)
    effort.spend(changes.size)
    (fleet, overloads) = try relieve(group, fleet, demand, overloads, factory, changes, edit known)
    known.update(group, fleet, demand)
  }

  fleet
}

// Makes the first change that reduces this factory's overload, and the group's total too, and that
// leaves every factory enough molds.
fn relieve(
  group: Group,
  fleet: Fleet,
  demand: Demand,
  overloads: [Overload],
  factory: Int,
  changes: [Change],
  edit known: Bottlenecks,
) -> (Fleet, List<Overload>)? {
  for Change { size, mold, itinerary } in changes {
    // The shortfalls start as lower bounds, and are only made exact while there's hope.
    current = fleet[size][mold]
    var shortfalls =
      List.filled_by(overloads.size, at => known.least_shortfall(at, size, current, itinerary))
    if not is_relief(overloads, shortfalls, factory) { continue }

    var molds = copy fleet[size]
    molds[mold] = itinerary
    if total_lack_of_molds(group, molds, demand, size) > 0 { continue }

    var trial = copy fleet, after = copy overloads
    trial[size] = molds
    for at in 0..overloads.size {
      if not is_relief(overloads, shortfalls, factory) { break }
      if itinerary.stays_at(at) != current.stays_at(at) {
        after[at] = Overload(Workload(group, trial, demand, at))
        known.add(at, after[at].bottleneck)
      }

      shortfalls[at] = after[at].mold_days
    }

    if is_relief(overloads, shortfalls, factory) { return (trial, after) }
  }

  none
}

fn is_relief(before: [Overload], shortfalls: [Int], factory: Int) -> Bool {
  shortfalls[factory] < before[factory].mold_days
    and shortfalls.sum() < before.sum(each => each.mold_days)
}

// The changes that might ease these shortages. Those with the least transit come first, and then
// those that help most.
fn changes_for(group: Group, fleet: Fleet, shortages: [Shortage]) -> List<Change> {
  var ranked = List<((Int, Int), Change)>()
  for shortage in shortages {
    size = shortage.size
    for mold, current in fleet[size] {
      covered = shortage.days_covered_by(current)
      for itinerary in shortage.visits_by(group, current) {
        gain = min(shortage.days_covered_by(itinerary) - covered, shortage.mold_days)
        extra_transit = itinerary.days_in_transit() - current.days_in_transit()
        ranked.push(((extra_transit, -gain), Change { size, mold, itinerary }))
      }
    }
  }

  ranked.sorted_by(each => each.0).map(each => each.1)
}
