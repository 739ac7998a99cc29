// Gives mold days to orders by priority.
//
// An order is promised a number of cartons, and not particular days. So a lesser order that ships
// sooner can still have the early days, as long as every promise before it is kept.
import ./demand { Demand }
import ./group { Group, Job }
import ./itinerary { Fleet }
import ./pruning { without_needless_transfers }
import ./transfers { fleet_to_meet }

// With the molds where `fleet` says, every factory can meet `demand`, which fills `cartons`.
pub data Allocation { fleet: Fleet, demand: Demand, cartons: List<Int> }

pub fn Allocation.new(group: Group, take fleet: Fleet) -> Allocation {
  Allocation { fleet, demand: Demand(group), cartons: List.filled(group.jobs.size, 0) }
}

pub fn Allocation.promise(edit self, group: Group, at: Int, cartons: Int) {
  @demand.add(group, group.jobs[at], cartons)
  @cartons[at] = cartons
}

// A transfer that's added for one order can make another transfer needless, or happen to help an
// order that was served before. So these jobs are served again from the new itineraries, until
// nothing changes. That ends, since each round either gives an order more without taking from a
// higher one, or keeps all the cartons with fewer transfers.
pub fn Allocation.settle(edit self, group: Group, served: [Int]) {
  loop {
    before = copy self
    self = Allocation(group, before.fleet)

    // Until some job's cartons change, no mold moves, so what a job had is known to fit.
    var is_as_before = true
    for at in served {
      @serve(group, at, known_to_fit: if is_as_before { before.cartons[at] } else { 0 })
      if @cartons[at] != before.cartons[at] { is_as_before = false }
    }

    pruned = without_needless_transfers(group, @fleet, @demand)
    if @fleet == before.fleet and pruned == before.fleet { return }
    @fleet = pruned
  }
}

// Promises a job the most cartons that it can have without breaking an earlier promise.
pub fn Allocation.serve(edit self, group: Group, at: Int, known_to_fit: Int = 0) {
  job = group.jobs[at]
  var possible = 0, impossible = job.cartons + 1, cartons = job.cartons, fleet = copy @fleet
  while possible + 1 < impossible {
    if cartons <= known_to_fit {
      possible = cartons
    } else if @fleet_to_add(group, job, cartons) is some(moved) {
      possible = cartons
      fleet = moved
    } else {
      impossible = cartons
    }

    // Most orders get all their cartons or none, so those two cases are settled first.
    cartons = if possible == 0 { 1 } else { (possible + impossible) / 2 }
  }

  @fleet = fleet
  @promise(group, at, possible)
}

// A fleet that fills these cartons as well as those promised, if the search finds one.
fn Allocation.fleet_to_add(self, group: Group, job: Job, cartons: Int) -> Fleet? {
  var demand = copy @demand
  demand.add(group, job, cartons)
  fleet_to_meet(group, @fleet, demand)
}
