// All that a search skips once its effort is spent. No other module asks whether it is.
//
// 1. It gives up the patient draft, and the one that becomes the plan carries on alone.
// 2. It looks for no new transfers to give another carton to a job that has been served.
// 3. When it serves such a job again, it aims only for the cartons that the job had.
//
// The rest is as ever. A new job gets the whole search, spare days are lent, needless transfers are
// dropped, and molds are sent on when they're free. The effort can run out partway through a step,
// so each of these asks afresh.
import ./allocation { Allocation }
import ./capacity { Workload }
import ./effort { Effort }
import ./group { Group }
import ./itinerary { Fleet }
import ./transfers { fleet_to_meet }

pub fn keeps_the_patient_draft(effort: Effort) -> Bool { not effort.is_spent() }

// A fleet that fills what's `wanted`, which has another carton for the job `at`. In a hurry, that's
// only if the carton fits as the molds stand.
pub fn fleet_for_another_carton(
  group: Group,
  wanted: Allocation,
  at: Int,
  edit effort: Effort,
) -> Fleet? {
  if not effort.is_spent() {
    return fleet_to_meet(group, wanted.fleet, wanted.demand, edit effort)
  }

  workload = Workload(group, wanted.fleet, wanted.demand, group.jobs[at].factory)
  if workload.shortfall() == 0 { wanted.fleet } else { none }
}

// Serves a job that `had` some cartons before, of which so many are known to fit. In a hurry, the
// job gets the whole search only if no transfers bring back all that it had, or if one more carton
// then fits as the molds stand.
pub fn serve_again(
  edit allocation: Allocation,
  group: Group,
  at: Int,
  had: Int,
  known_to_fit: Int,
  edit effort: Effort,
) {
  if not effort.is_spent() {
    return allocation.serve(group, at, edit effort, known_to_fit)
  }

  job = group.jobs[at]
  if had > known_to_fit {
    allocation.fleet = allocation.fleet_to_add(group, job, had, edit effort)
      else return allocation.serve(group, at, edit effort)
  }

  if had < job.cartons and allocation.fits_in_place(group, job, had + 1) {
    allocation.serve(group, at, edit effort, known_to_fit: had + 1)
  } else {
    allocation.promise(group, at, had)
  }
}
