// Short ways for tests to get a factory's work.
import /src/problem { Problem }
import ./capacity { Workload }
import ./demand { Demand }
import ./group { Group }
import ./itinerary { Fleet, fleet_at_home }

// The work at factory A, if every order is to be made in full.
pub fn workload_of(problem: Problem, move: fn(edit Fleet, Group)) -> Workload {
  group = Group(problem)
  var demand = Demand(group), fleet = fleet_at_home(group)
  for job in group.jobs { demand.add(group, job, job.cartons) }
  move(edit fleet, group)
  Workload(group, fleet, demand, 0)
}

pub fn workload_at_home(problem: Problem) -> Workload {
  workload_of(problem, (_, _) => {})
}

pub type NearbyDay = Int where 0 <= it <= 24

// For the first mold of each size: whether it's sent to A or else to B, and on which day.
pub type Moves = [(Bool, NearbyDay); 3]

pub fn workload_after(problem: Problem, moves: Moves) -> Workload {
  workload_of(problem, (fleet, group) => {
    for size, (comes, leaves) in moves {
      fleet[size][0].send(group, Int(not comes), leaves, empty_stop: :skip)
    }
  })
}
