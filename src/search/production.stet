// Turns an allocation into runs and transfers, with the problem's names and dates.
import time { Date }
import ../plan { Run, Transfer }
import ../problem { Problem }
import ./allocation { Allocation }
import ./group { Day, Group, factory_named }
import ./schedule { Batch, schedule }

// The runs of each factory in turn, by their first day.
pub fn production(problem: Problem, group: Group, allocation: Allocation) -> List<Run> {
  batches = schedule(group, allocation)
  var runs = List<Run>()
  for listed in problem.factories {
    factory = factory_named(group.sites, listed.name)
    runs_here =
      batches.filter(batch => batch.factory == factory).map(batch => run_of(problem, group, batch))
    runs.append(joined(runs_here).sorted_by(run => run.first_day))
  }

  runs
}

fn run_of(problem: Problem, group: Group, batch: Batch) -> Run {
  mold_set = group.sizes[batch.size]
  Run {
    factory: group.sites[batch.factory].name,
    mold: mold_set.molds[batch.mold].id,
    size: mold_set.name,
    order: problem.orders[batch.job].id,
    first_day: date_of(problem, batch.span.from),
    last_day: date_of(problem, batch.span.until - 1),
    pairs: batch.pairs,
  }
}

// The transfers, by the day that they leave.
pub fn transfers(problem: Problem, group: Group, allocation: Allocation) -> List<Transfer> {
  var all = List<Transfer>()
  for size, mold_set in group.sizes {
    for mold, itinerary in allocation.fleet[size] {
      for at in 1..itinerary.stays.size {
        (before, after) = (itinerary.stays[at - 1], itinerary.stays[at])
        all.push(Transfer {
          mold: mold_set.molds[mold].id,
          size: mold_set.name,
          from: group.sites[before.factory].name,
          to: group.sites[after.factory].name,
          leaves: date_of(problem, before.span.until),
          arrives: date_of(problem, after.span.from),
        })
      }
    }
  }

  all.sorted_by(transfer => transfer.leaves)
}

// Joins the runs in which a mold carries on with the same order on the next day.
fn joined(runs: [Run]) -> List<Run> {
  var whole = List<Run>()
  for run in runs.sorted_by(each => (each.mold, each.first_day)) {
    if edit whole.last() is some(previous)
        and previous.mold == run.mold
        and previous.order == run.order
        and previous.last_day.plus_days(1) == run.first_day {
      previous.last_day = run.last_day
      previous.pairs += run.pairs
    } else {
      whole.push(run)
    }
  }

  whole
}

fn date_of(problem: Problem, day: Day) -> Date {
  problem.start.plus_days(day) else panic("nothing is planned after the last ship date")
}
