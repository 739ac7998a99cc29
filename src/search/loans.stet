// Lends molds to short orders for the days between their runs.
//
// The search for transfers tries only some visits, one at a time, so it can leave molds idle. This
// misses no spare day. It sends the molds to the order's factory for all of theirs at once, and the
// maximum flow there then says exactly whether they fill another carton.
import ./allocation { Allocation }
import ./capacity { Workload }
import ./demand { Demand }
import ./group { Group, Job, Line, Mold, Span }
import ./itinerary { Fleet, Itinerary }
import ./schedule { Batch, batches_for }
import ./shortage { lack_of_molds }
import ./transfers { has_enough_press_days, with_enough_molds }

// An allocation in which spare days give the job `served[position]` another carton, at no cost to a
// higher one, if they can. `batches` is the schedule as things stand.
pub fn improved_by_loans(
  group: Group,
  allocation: Allocation,
  batches: [Batch],
  served: [Int],
  position: Int,
) -> Allocation? {
  at = served[position]
  var schedules = List<List<Batch>>()
  for jobs in jobs_to_keep(served, position) {
    wanted = with_another_carton(group, allocation, jobs, at)
    kept = batches_for(batches, jobs)
    if loans_to_meet(group, allocation.fleet, kept, group.jobs[at], wanted.demand) is some(fleet) {
      return Allocation { ..wanted, fleet }
    }

    schedules.push(kept)
  }

  wanted = with_another_carton(group, allocation, served[..position + 1], at)
  fleet = try size_by_size(group, allocation.fleet, schedules, group.jobs[at], wanted.demand)
  Allocation { ..wanted, fleet }
}

// What's promised to `jobs`, with one more carton for the job `at`. No mold has moved for it yet.
pub fn with_another_carton(
  group: Group,
  allocation: Allocation,
  jobs: [Int],
  at: Int,
) -> Allocation {
  var wanted = Allocation(group, allocation.fleet)
  for each in jobs {
    wanted.promise(group, each, allocation.cartons[each] + Int(each == at))
  }

  wanted
}

// Whether a job is short, and a mold of one of its sizes is away on some day before it's due.
pub fn could_use_a_loan(group: Group, allocation: Allocation, at: Int) -> Bool {
  job = group.jobs[at]
  in_time = Span { from: 0, until: job.due }
  allocation.is_short(group, at) and job.lines.any(line => {
    allocation.fleet[line.size].any(mold => not mold.is_at(job.factory, in_time))
  })
}

// The jobs whose runs a loan to `served[position]` works around. First it's all of them, which
// costs nobody a carton, and then the lower jobs give way. The second doesn't cover the first,
// since a mold may have come sooner by way of a lower job's factory than it could directly.
pub fn jobs_to_keep(served: [Int], position: Int) -> List<List<Int>> {
  [served, served[..position + 1]]
}

// The fleet with the loans that let the job's factory meet the demand, if any do. Every mold can
// still make its `kept` batches, so the other factories needn't be asked.
fn loans_to_meet(group: Group, fleet: Fleet, kept: [Batch], job: Job, demand: Demand) -> Fleet? {
  // Most jobs are ruled out by counting, which costs much less than a flow.
  if not has_enough_press_days(group, demand, job.factory) { return none }
  var lent = copy fleet
  for line in job.lines {
    lent[line.size] = all_lent(group, fleet, kept, job, line.size)
    if lack_of_molds(group, lent[line.size], demand, job.factory, line.size) > 0 { return none }
  }

  if Workload(group, lent, demand, job.factory).shortfall() > 0 { return none }

  // The molds that the factory can do without are left as they were.
  for line in job.lines {
    for mold, current in fleet[line.size] {
      loan = replace(edit lent[line.size][mold], current)
      if Workload(group, lent, demand, job.factory).shortfall() > 0 { lent[line.size][mold] = loan }
    }
  }

  lent
}

// A fleet that meets the demand with loans in some sizes, and the search's transfers in the others.
// Without it, a job could go short though no size lacked molds, and presses would get the blame.
fn size_by_size(
  group: Group,
  fleet: Fleet,
  schedules: [List<Batch>],
  job: Job,
  demand: Demand,
) -> Fleet? {
  if not has_enough_press_days(group, demand, job.factory) { return none }
  var moved = copy fleet, sizes_left = List<Int>()
  for Line { size, .. } in job.lines {
    if lack_of_molds(group, fleet[size], demand, job.factory, size) == 0 { continue }
    match enough_lent(group, fleet, schedules, job, demand, size) {
      some(lent) => moved[size] = lent
      none => sizes_left.push(size)
    }
  }

  // If no loan helps, the search has tried all this already.
  if moved == fleet { return none }
  for size in sizes_left {
    moved[size] = try with_enough_molds(group, fleet[size], demand, size)
  }

  for factory in 0..group.sites.size {
    if Workload(group, moved, demand, factory).shortfall() > 0 { return none }
  }

  moved
}

// Loans that give the job's factory enough molds of one size, if any of the schedules allows that.
pub fn enough_lent(
  group: Group,
  fleet: Fleet,
  schedules: [List<Batch>],
  job: Job,
  demand: Demand,
  size: Int,
) -> List<Itinerary>? {
  for kept in schedules {
    lent = all_lent(group, fleet, kept, job, size)
    if lack_of_molds(group, lent, demand, job.factory, size) == 0 { return lent }
  }

  none
}

// Itineraries that put the molds of one size at the job's factory on every day that their `kept`
// batches leave time for. Those have to be sorted by their first day.
fn all_lent(group: Group, fleet: Fleet, kept: [Batch], job: Job, size: Int) -> List<Itinerary> {
  days_to = group.sites[job.factory].days_to
  var molds = copy fleet[size]
  for mold in 0..molds.size {
    Mold { home, ready, .. } = group.sizes[size].molds[mold]
    var leaves = ready, arrives = ready + days_to[home]
    for next in kept {
      if next.size != size or next.mold != mold { continue }
      until = min(next.span.from - days_to[next.factory], job.due)
      if arrives < until {
        molds[mold] = molds[mold].with_visit(group, job.factory, leaves, until, :rejoin)
      }

      leaves = next.span.until
      arrives = leaves + days_to[next.factory]
    }

    if arrives < job.due {
      molds[mold].send(group, job.factory, leaves, empty_stop: :skip)
    }
  }

  molds
}
