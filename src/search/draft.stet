// An allocation for the jobs served so far, and what has been worked out about it.
//
// Other modules can't edit a draft's allocation, so its findings can't go out of date. They serve
// a job, or else make a new draft from the changed allocation, which starts with no findings.
import ./allocation { Allocation }
import ./dispatch { sent_when_free }
import ./effort { Effort }
import ./group { Group }
import ./hurry { fleet_for_another_carton }
import ./itinerary { Fleet }
import ./loans { could_use_a_loan, improved_by_loans, with_another_carton }
import ./pruning { without_needless_transfers }
import ./schedule { Batch, Packing, schedule }

// A patient draft lets its molds wait, for a transfer or for a press. A prompt one doesn't.
pub table Pace | packing: Packing {
  patient      | :loose
  prompt       | :tight
}

pub type Draft {
  pub readonly allocation: Allocation,
  pub readonly pace: Pace,
  findings: Findings = Findings {},
}

// Each of these is costly, so it's only worked out when it's needed, and then just once.
type Findings {
  batches: List<Batch>? = none,
  is_pruned: Bool = false,  // Pruning has found no needless transfer.
  jobs_tried: Int = 0,      // No other carton was found for this many of the first jobs served.
}

pub fn Draft.new(take allocation: Allocation, pace: Pace) -> Draft { Draft { allocation, pace } }

pub fn Draft.serve(edit self, group: Group, at: Int, edit effort: Effort) {
  @allocation.serve(group, at, edit effort)

  // An order that gets no mold days changes nothing for those before it.
  if group.jobs[at].lines.any(line => line.pairs_lacking(@allocation.cartons[at]) > 0) {
    @findings = Findings {}
  }
}

fn Draft.batches(edit self, group: Group) -> List<Batch> {
  batches = @findings.batches else schedule(group, @allocation, @pace.packing)
  @findings.batches = batches
  batches
}

pub fn Draft.fleet_sent_when_free(edit self, group: Group) -> Fleet {
  batches = @batches(group)
  sent_when_free(group, @allocation.fleet, batches)
}

pub fn Draft.pruned_fleet(edit self, group: Group) -> Fleet {
  if @findings.is_pruned { return @allocation.fleet }
  fleet = without_needless_transfers(group, @allocation.fleet, @allocation.demand)
  @findings.is_pruned = fleet == @allocation.fleet
  fleet
}

// An allocation in which one of the jobs served has another carton, at no cost to a higher one.
// There seldom is one, and asking costs much less than settling. A patient draft tries only loans.
pub fn Draft.improved(edit self, group: Group, served: [Int], edit effort: Effort) -> Allocation? {
  if @pace is :prompt and @improved_by_transfers(group, served, edit effort) is some(improved) {
    return improved
  }

  for position in @findings.jobs_tried..served.size {
    if not could_use_a_loan(group, @allocation, served[position]) { continue }
    batches = @batches(group)
    return improved_by_loans(group, @allocation, batches, served, position) else continue
  }

  @findings.jobs_tried = served.size
  none
}

fn Draft.improved_by_transfers(
  self,
  group: Group,
  served: [Int],
  edit effort: Effort,
) -> Allocation? {
  for position in @findings.jobs_tried..served.size {
    at = served[position]
    if not @allocation.is_short(group, at) { continue }
    wanted = with_another_carton(group, @allocation, served[..position + 1], at)
    fleet = fleet_for_another_carton(group, wanted, at, edit effort) else continue
    return Allocation { ..wanted, fleet }
  }

  none
}
