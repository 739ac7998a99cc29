// Finds what keeps each short order from its next carton.
import ../plan { Limit }
import ./allocation { Allocation }
import ./demand { Demand, mold_days_for }
import ./group { Group, Job, Line }
import ./itinerary { Fleet }
import ./loans { enough_lent, jobs_to_keep }
import ./schedule { Batch, batches_for, schedule }
import ./transfers { with_enough_molds }

// One for each job, which is none if it gets all its cartons.
pub fn limits(group: Group, allocation: Allocation) -> List<Limit?> {
  var found = List<Limit?>.filled(group.jobs.size, none), promised_before = Demand(group)
  (queue, batches) = (group.serving_order(), schedule(group, allocation))
  for position, at in queue {
    (job, cartons) = (group.jobs[at], allocation.cartons[at])
    if cartons < job.cartons {
      schedules = jobs_to_keep(queue, position).map(jobs => batches_for(batches, jobs))
      found[at] = limit_of(group, allocation.fleet, schedules, promised_before, job, cartons + 1)
    }

    promised_before.add(group, job, cartons)
  }

  found
}

// Each size is tried by itself, with transfers allowed. Otherwise a size whose mold was never
// fetched, since another size held the order up, would look as scarce as that one. Nor is a size
// scarce if one of the `schedules` leaves its molds enough spare days.
fn limit_of(
  group: Group,
  fleet: Fleet,
  schedules: [List<Batch>],
  promised_before: Demand,
  job: Job,
  next: Int,
) -> Limit {
  lacking = job.lines.filter(line => line.pairs_lacking(next) > 0)
  if group.sites[job.factory].open_days_before(job.due) == 0 {
    return Limit { cause: :working_days, sizes: size_names(group, lacking) }
  }

  scarce = lacking.filter(line => {
    var demand = copy promised_before
    demand.add_line(group, job, line, next)
    with_enough_molds(group, fleet[line.size], demand, line.size) is none
      and enough_lent(group, fleet, schedules, job, demand, line.size) is none
  })

  if not scarce.is_empty() {
    return Limit { cause: :molds, sizes: size_names(group, scarce) }
  }

  waiting = lacking.filter(line => {
    pairs_per_day = group.sizes[line.size].pairs_per_day
    mold_days_for(line.pairs_lacking(next), pairs_per_day)
      > mold_days_for(line.pairs_lacking(next - 1), pairs_per_day)
  })

  Limit { cause: :presses, sizes: size_names(group, waiting) }
}

fn size_names(group: Group, lines: [Line]) -> List<Text> {
  lines.map(line => group.sizes[line.size].name)
}
