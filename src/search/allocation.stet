// Gives mold days to orders by priority.
//
// An order is promised a number of cartons, and not particular days. So a lesser order that ships
// sooner can still have the early days, as long as every promise before it is kept.
import ./capacity { Workload }
import ./demand { Demand }
import ./group { Group, Job }
import ./itinerary { Fleet, fleet_at_home }

// With the molds where `fleet` says, every factory can meet `demand`, which fills `cartons`.
pub data Allocation { fleet: Fleet, demand: Demand, cartons: List<Int> }

pub fn allocate(group: Group) -> Allocation {
  var allocation = Allocation {
    fleet: fleet_at_home(group),
    demand: Demand(group),
    cartons: List.filled(group.jobs.size, 0),
  }

  for at in group.serving_order() {
    cartons = allocation.most_cartons(group, group.jobs[at])
    allocation.demand.add(group, group.jobs[at], cartons)
    allocation.cartons[at] = cartons
  }

  allocation
}

// The most cartons that can be promised to this job without breaking an earlier promise.
fn Allocation.most_cartons(self, group: Group, job: Job) -> Int {
  var possible = 0, impossible = job.cartons + 1, cartons = job.cartons
  while possible + 1 < impossible {
    var demand = copy @demand
    demand.add(group, job, cartons)
    if Workload(group, @fleet, demand, job.factory).shortfall() == 0 {
      possible = cartons
    } else {
      impossible = cartons
    }

    cartons = (possible + impossible) / 2
  }

  possible
}
