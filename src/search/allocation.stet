// Gives mold days to orders by priority.
//
// An order is promised a number of cartons, and not particular days. So a lesser order that ships
// sooner can still have the early days, as long as every promise before it is kept.
import ./demand { Demand }
import ./group { Group, Job }
import ./itinerary { Fleet, fleet_at_home }
import ./pruning { without_needless_transfers }
import ./transfers { fleet_to_meet }

// With the molds where `fleet` says, every factory can meet `demand`, which fills `cartons`.
pub data Allocation { fleet: Fleet, demand: Demand, cartons: List<Int> }

// A transfer that's added for one order, or dropped, can happen to help an order that was served
// before. So the orders are served again from the new itineraries, until nothing changes. That
// ends, since each round either gives an order more without taking from a higher one, or keeps all
// the cartons with fewer transfers.
pub fn allocate(group: Group) -> Allocation {
  var fleet = fleet_at_home(group)
  loop {
    allocation = allocate_from(group, fleet)
    pruned = without_needless_transfers(group, allocation.fleet, allocation.demand)
    if allocation.fleet == fleet and pruned == fleet { return allocation }
    fleet = pruned
  }
}

fn allocate_from(group: Group, take fleet: Fleet) -> Allocation {
  var allocation = Allocation {
    fleet,
    demand: Demand(group),
    cartons: List.filled(group.jobs.size, 0),
  }

  for at in group.serving_order() { allocation.serve(group, at) }
  allocation
}

// Promises a job the most cartons that it can have without breaking an earlier promise.
fn Allocation.serve(edit self, group: Group, at: Int) {
  job = group.jobs[at]
  var possible = 0, impossible = job.cartons + 1, cartons = job.cartons, fleet = copy @fleet
  while possible + 1 < impossible {
    var demand = copy @demand
    demand.add(group, job, cartons)
    if fleet_to_meet(group, @fleet, demand) is some(moved) {
      possible = cartons
      fleet = moved
    } else {
      impossible = cartons
    }

    // Most orders get all their cartons or none, so those two cases are settled first.
    cartons = if possible == 0 { 1 } else { (possible + impossible) / 2 }
  }

  @fleet = fleet
  @demand.add(group, job, possible)
  @cartons[at] = possible
}
