// The mold days that it takes to fill the cartons promised so far.
import ./group { Day, Group, Job, Line }

// Mold days of one size, at one factory, that have to fall before the day `due`. The factory is
// open on `open_days` days before then.
pub data Need { due: Day, open_days: Int, mold_days: Int }

// Indexed by factory and then by size. Each list is sorted by `due`, with one Need for each day.
pub type Demand { needs: List<List<List<Need>>> }

pub fn Demand.new(group: Group) -> Demand {
  Demand { needs: List.filled(group.sites.size, List.filled(group.sizes.size, List<Need>())) }
}

pub fn Demand.of(self, factory: Int, size: Int) -> [Need] { @needs[factory][size] }

// The day by which everything is due, or 0 if nothing is.
pub fn Demand.last_due(self) -> Day {
  var last = 0
  for by_size in @needs {
    for needs in by_size {
      if needs.last() is some(need) { last = max(last, need.due) }
    }
  }

  last
}

pub fn Demand.add(edit self, group: Group, job: Job, cartons: Int) {
  for line in job.lines { @add_line(group, job, line, cartons) }
}

// Adds only one size of the job's cartons.
pub fn Demand.add_line(edit self, group: Group, job: Job, line: Line, cartons: Int) {
  mold_days = mold_days_for(line.pairs_lacking(cartons), group.sizes[line.size].pairs_per_day)
  if mold_days == 0 { return }

  edit needs = @needs[job.factory][line.size]
  at = needs.partition_point(need => need.due < job.due)
  if at < needs.size and needs[at].due == job.due {
    needs[at].mold_days += mold_days
  } else {
    open_days = group.sites[job.factory].open_days_before(job.due)
    needs.insert(at, Need { due: job.due, open_days, mold_days })
  }
}

pub fn mold_days_for(pairs: Int, pairs_per_day: Int) -> Int {
  require pairs >= 0, pairs_per_day >= 1

  // The days are enough to make the pairs, and none of them could be spared.
  claim result * pairs_per_day >= pairs
  claim (result - 1) * pairs_per_day < pairs

  pairs.ceil_div(pairs_per_day)
}
