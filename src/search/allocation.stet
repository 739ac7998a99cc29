// Gives mold days to orders by priority.
//
// An order is promised a number of cartons, and not particular days. So a lesser order that ships
// sooner can still have the early days, as long as every promise before it is kept.
import ./capacity { Workload }
import ./demand { Demand }
import ./effort { Effort }
import ./group { Group, Job }
import ./itinerary { Fleet }
import ./transfers { fleet_to_meet }

// With the molds where `fleet` says, every factory can meet `demand`, which fills `cartons`.
pub data Allocation { fleet: Fleet, demand: Demand, cartons: List<Int> }

pub fn Allocation.new(group: Group, take fleet: Fleet) -> Allocation {
  Allocation { fleet, demand: Demand(group), cartons: List.filled(group.jobs.size, 0) }
}

pub fn Allocation.cartons_of(self, jobs: [Int]) -> List<Int> { jobs.map(at => @cartons[at]) }

pub fn Allocation.is_short(self, group: Group, at: Int) -> Bool {
  @cartons[at] < group.jobs[at].cartons
}

pub fn Allocation.promise(edit self, group: Group, at: Int, cartons: Int) {
  @demand.add(group, group.jobs[at], cartons)
  @cartons[at] = cartons
}

// Promises a job the most cartons that it can have without breaking an earlier promise. Cartons
// that are `known_to_fit` as the molds stand needn't be searched for.
pub fn Allocation.serve(
  edit self,
  group: Group,
  at: Int,
  edit effort: Effort,
  known_to_fit: Int = 0,
) {
  job = group.jobs[at]
  var fleet = copy @fleet
  most = most_cartons(job, cartons => {
    if cartons > known_to_fit {
      fleet = @fleet_to_add(group, job, cartons, edit effort) else return false
    }

    true
  })

  @fleet = fleet
  @promise(group, at, most)
}

// The same, with no change to any itinerary. That takes no search, so it's exactly the most.
pub fn Allocation.serve_in_place(edit self, group: Group, at: Int) {
  job = group.jobs[at]
  @promise(group, at, most_cartons(job, cartons => @fits_in_place(group, job, cartons)))
}

pub fn Allocation.fits_in_place(self, group: Group, job: Job, cartons: Int) -> Bool {
  var demand = copy @demand
  demand.add(group, job, cartons)
  Workload(group, @fleet, demand, job.factory).shortfall() == 0
}

// A binary search. Its answer is the last number that fitted, or 0 if none did.
fn most_cartons(job: Job, fits: fn(Int) -> Bool) -> Int {
  var possible = 0, impossible = job.cartons + 1, cartons = job.cartons
  while possible + 1 < impossible {
    if fits(cartons) { possible = cartons } else { impossible = cartons }

    // Most orders get all their cartons or none, so those two cases are settled first.
    cartons = if possible == 0 { 1 } else { (possible + impossible) / 2 }
  }

  possible
}

// A fleet that fills these cartons as well as those promised, if the search finds one.
pub fn Allocation.fleet_to_add(
  self,
  group: Group,
  job: Job,
  cartons: Int,
  edit effort: Effort,
) -> Fleet? {
  var demand = copy @demand
  demand.add(group, job, cartons)
  fleet_to_meet(group, @fleet, demand, edit effort)
}
