// Builds up an allocation, one order at a time.
import ./allocation { Allocation }
import ./capacity { Workload }
import ./dispatch { sent_when_free }
import ./effort { Effort }
import ./group { Group }
import ./itinerary { Fleet, fleet_at_home }
import ./loans { LoanSearch, with_another_carton }
import ./pruning { without_needless_transfers }
import ./transfers { fleet_to_meet }

// With a `planned` fleet there are two searches, one from it and one without it. The planner's
// advice wins a tie in cartons, unless it takes more transfers. Each has the whole `effort`,
// so that the advice can't affect the search without it.
pub fn allocate(group: Group, planned: Fleet? = none, effort: Effort = Effort()) -> Allocation {
  unadvised = draft_from_home(group, effort)
  advised = draft_from_advice(group, planned else return unadvised.allocation, effort)
  if advised.merit(group) >= unadvised.merit(group) {
    advised.allocation
  } else {
    unadvised.allocation
  }
}

// The orders served so far are settled before the next is looked at, so what they get can't suffer
// from the orders after them.
//
// That takes two drafts. Sending molds on early can gain cartons, which have to be promised before
// a lower order takes their days. But a search that carries on from there takes another path, which
// can end worse. So the patient draft lets its molds wait, and packs its presses loosely. The
// prompt one becomes the plan, and starts again from the patient one whenever that has more by
// priority. Once the effort is spent, it carries on alone.
fn draft_from_home(group: Group, allowed: Effort) -> Draft {
  queue = group.serving_order()
  var patient = Draft(group), prompt = Draft(group), effort = allowed
  for position in 0..queue.size {
    served = queue[..position + 1]
    if effort.is_spent() {
      prompt.serve(group, queue[position], edit effort)
      prompt.hasten(group, served, edit effort)
    } else {
      patient.add_last(group, served, edit effort)
      prompt.keep_up_with(patient, group, served, edit effort)
    }
  }

  prompt
}

// The same, except that the floor is what exactly the planned transfers allow. The prompt draft
// drops the ones that only lower orders need, and gets them back if it then falls behind.
fn draft_from_advice(group: Group, planned: Fleet, allowed: Effort) -> Draft {
  queue = group.serving_order()
  var as_planned = Draft { allocation: Allocation(group, planned), loans: LoanSearch(:tight) }
  var prompt = copy as_planned, effort = allowed
  for position, at in queue {
    served = queue[..position + 1]
    as_planned.allocation.serve_in_place(group, at)
    prompt.keep_up_with(as_planned, group, served, edit effort)
  }

  prompt
}

// An allocation for the jobs served so far, and what's known of its spare days.
type Draft { allocation: Allocation, loans: LoanSearch }

fn Draft.new(group: Group) -> Draft {
  Draft { allocation: Allocation(group, fleet_at_home(group)), loans: LoanSearch(:loose) }
}

fn Draft.cartons_of(self, jobs: [Int]) -> List<Int> { jobs.map(at => @allocation.cartons[at]) }

// More cartons by priority are better, and then fewer transfers.
fn Draft.merit(self, group: Group) -> (List<Int>, Int) {
  transfers = @allocation.fleet.sum(molds => molds.sum(mold => mold.stays.size - 1))
  (@cartons_of(group.serving_order()), -transfers)
}

fn Draft.is_short(self, group: Group, at: Int) -> Bool {
  @allocation.cartons[at] < group.jobs[at].cartons
}

fn Draft.serve(edit self, group: Group, at: Int, edit effort: Effort) {
  @allocation.serve(group, at, edit effort)

  // An order that gets no mold days changes nothing for those before it.
  if group.jobs[at].lines.any(line => line.pairs_lacking(@allocation.cartons[at]) > 0) {
    @loans = LoanSearch(@loans.packing)
  }
}

// Serves the last of these jobs, and settles them all.
fn Draft.add_last(edit self, group: Group, served: [Int], edit effort: Effort) {
  at = served[served.size - 1]
  fleet_before = copy @allocation.fleet
  @serve(group, at, edit effort)
  if @allocation.fleet != fleet_before {
    @allocation.fleet = without_needless_transfers(group, @allocation.fleet, @allocation.demand)
    @allocation.settle(group, served, edit effort)
  }

  // Settling moves runs, which can leave other days spare, so this has the last word. It ends,
  // since each round gives an order more without taking from a higher one.
  while @loans.improve(group, @allocation, served) is some(improved) {
    @allocation = improved
    @allocation.settle(group, served, edit effort)
    @loans = LoanSearch(:loose)
  }
}

// Serves the last of these jobs, which `floor` already has, and ends up no worse by priority.
fn Draft.keep_up_with(edit self, floor: Draft, group: Group, served: [Int], edit effort: Effort) {
  if floor.cartons_of(served) > @cartons_of(served) {
    self = copy floor
  } else {
    @serve(group, served[served.size - 1], edit effort)
  }

  // While every order is full there's no carton to gain, so the molds can be sent on later.
  if served.size == group.jobs.size or served.any(at => @is_short(group, at)) {
    @hasten(group, served, edit effort)
  }
}

// Sends every mold on when it's free. Runs then move up, which frees other molds, and may leave
// days for more cartons. It ends, since each round gives an order more without taking from a higher
// one, or else keeps all the cartons with fewer transfers or earlier ones.
fn Draft.hasten(edit self, group: Group, served: [Int], edit effort: Effort) {
  // The patient draft's schedule has usually been worked out already, so using it saves a round.
  if @loans.packing is :loose {
    @allocation.fleet = @fleet_sent_when_free(group)
    @loans = LoanSearch(:tight)
  }

  loop {
    // Pruning is costly, so it waits until no mold can leave sooner. If jobs have been tried for
    // loans, this fleet has been pruned before.
    var fleet = @fleet_sent_when_free(group)
    if fleet == @allocation.fleet and @loans.jobs_tried == 0 {
      fleet = without_needless_transfers(group, fleet, @allocation.demand)
    }

    if fleet != @allocation.fleet {
      @allocation.fleet = fleet
    } else {
      @allocation = @improved(group, served, edit effort) else return
      @allocation.settle(group, served, edit effort)
    }

    @loans = LoanSearch(:tight)
  }
}

fn Draft.fleet_sent_when_free(edit self, group: Group) -> Fleet {
  sent_when_free(group, @allocation.fleet, @loans.schedule(group, @allocation))
}

// An allocation in which transfers or loans give a job another carton, at no cost to a higher one.
// There seldom is one, and asking costs much less than settling. Once the effort is spent, the only
// new transfers are loans.
fn Draft.improved(edit self, group: Group, served: [Int], edit effort: Effort) -> Allocation? {
  for position in @loans.jobs_tried..served.size {
    at = served[position]
    if not @is_short(group, at) { continue }
    var wanted = with_another_carton(group, @allocation, served[..position + 1], at)
    if not effort.is_spent() {
      wanted.fleet = fleet_to_meet(group, wanted.fleet, wanted.demand, edit effort) else continue
    } else if Workload(group, wanted.fleet, wanted.demand, group.jobs[at].factory).shortfall() > 0 {
      continue
    }

    return wanted
  }

  @loans.improve(group, @allocation, served)
}
