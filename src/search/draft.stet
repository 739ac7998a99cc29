// Builds up an allocation, one order at a time.
import ./allocation { Allocation }
import ./group { Group }
import ./itinerary { fleet_at_home }
import ./loans { LoanSearch }
import ./pruning { without_needless_transfers }

// The orders served so far are settled before the next is looked at, so what they get can't suffer
// from the orders after them.
pub fn allocate(group: Group) -> Allocation {
  queue = group.serving_order()
  var draft = Draft(group)
  for position in 0..queue.size { draft.add_last(group, queue[..position + 1]) }
  draft.allocation
}

// An allocation for the jobs served so far, and what's known of its spare days.
type Draft { allocation: Allocation, loans: LoanSearch }

fn Draft.new(group: Group) -> Draft {
  Draft { allocation: Allocation(group, fleet_at_home(group)), loans: LoanSearch() }
}

// Serves the last of these jobs, and settles them all.
fn Draft.add_last(edit self, group: Group, served: [Int]) {
  at = served[served.size - 1]
  fleet_before = copy @allocation.fleet
  @allocation.serve(group, at)

  // An order that gets nothing changes nothing for those before it.
  if @allocation.cartons[at] > 0 { @loans = LoanSearch() }
  if @allocation.fleet != fleet_before {
    @allocation.fleet = without_needless_transfers(group, @allocation.fleet, @allocation.demand)
    @allocation.settle(group, served)
  }

  // Settling moves runs, which can leave other days spare, so this has the last word. It ends,
  // since each round gives an order more without taking from a higher one.
  while @loans.improve(group, @allocation, served) is some(improved) {
    @allocation = improved
    @allocation.settle(group, served)
    @loans = LoanSearch()
  }
}
