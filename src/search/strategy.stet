// Builds up an allocation, one order at a time. hurry.stet says what a long search skips.
import ./allocation { Allocation }
import ./draft { Draft }
import ./effort { Effort }
import ./group { Group }
import ./hurry { keeps_the_patient_draft, serve_again }
import ./itinerary { Fleet, fleet_at_home }
import ./pruning { without_needless_transfers }

// With a `planned` fleet there are two searches, one from it and one without it. The planner's
// advice wins a tie in cartons, unless it takes more transfers. Each has the whole `effort`,
// so that the advice can't affect the search without it.
pub fn allocate(group: Group, planned: Fleet? = none, effort: Effort = Effort()) -> Allocation {
  unadvised = search_from_home(group, effort)
  advised = search_from_advice(group, planned else return unadvised, effort)
  if merit(group, advised) >= merit(group, unadvised) { advised } else { unadvised }
}

// More cartons by priority are better, and then fewer transfers.
fn merit(group: Group, allocation: Allocation) -> (List<Int>, Int) {
  transfers = allocation.fleet.sum(molds => molds.sum(mold => mold.stays.size - 1))
  (allocation.cartons_of(group.serving_order()), -transfers)
}

// The orders served so far are settled before the next is looked at, so what they get can't suffer
// from the orders after them.
//
// That takes two drafts. Sending molds on early can gain cartons, which have to be promised before
// a lower order takes their days. But a search that carries on from there takes another path, which
// can end worse. So one draft stays patient. The other is hastened and becomes the plan, but starts
// again from the patient one whenever that has more by priority.
fn search_from_home(group: Group, allowed: Effort) -> Allocation {
  queue = group.serving_order()
  var patient = Draft(Allocation(group, fleet_at_home(group)), :patient)
  var best = copy patient, effort = allowed
  for position, at in queue {
    served = queue[..position + 1]
    if keeps_the_patient_draft(effort) {
      add_patiently(edit patient, group, served, edit effort)
      keep_up(edit best, patient, group, served, edit effort)
    } else {
      best.serve(group, at, edit effort)
      hasten(edit best, group, served, edit effort)
    }
  }

  best.allocation
}

// The same, except that the floor is what exactly the planned transfers allow. The best draft drops
// the ones that only lower orders need, and gets them back if it then falls behind.
fn search_from_advice(group: Group, planned: Fleet, allowed: Effort) -> Allocation {
  queue = group.serving_order()
  var as_planned = Allocation(group, planned)
  var best = Draft(as_planned, :prompt), effort = allowed
  for position, at in queue {
    as_planned.serve_in_place(group, at)
    floor = Draft(copy as_planned, :prompt)
    keep_up(edit best, floor, group, queue[..position + 1], edit effort)
  }

  best.allocation
}

// Serves the last of these jobs, and settles them all.
fn add_patiently(edit draft: Draft, group: Group, served: [Int], edit effort: Effort) {
  fleet_before = copy draft.allocation.fleet
  draft.serve(group, served[served.size - 1], edit effort)
  if draft.allocation.fleet != fleet_before {
    fleet = draft.pruned_fleet(group)
    pruned = Allocation { ..draft.allocation, fleet }
    draft = Draft(settled(pruned, group, served, edit effort), :patient)
  }

  // Settling moves runs, which can leave other days spare, so this has the last word. It ends,
  // since each round gives an order more without taking from a higher one.
  while draft.improved(group, served, edit effort) is some(improved) {
    draft = Draft(settled(improved, group, served, edit effort), :patient)
  }
}

// A transfer that's added for one order can make another transfer needless, or happen to help an
// order that was served before. So these jobs are served again from the new itineraries, until
// nothing changes. That ends, since each round either gives an order more without taking from a
// higher one, or keeps all the cartons with fewer transfers.
fn settled(
  take before: Allocation,
  group: Group,
  served: [Int],
  edit effort: Effort,
) -> Allocation {
  loop {
    var after = Allocation(group, before.fleet), has_changed = false
    for at in served {
      // Until some job's cartons change, no mold moves, so what a job had is known to fit.
      had = before.cartons[at]
      known_to_fit = if has_changed { 0 } else { had }
      serve_again(edit after, group, at, had, known_to_fit, edit effort)
      if after.cartons[at] != had { has_changed = true }
    }

    pruned = without_needless_transfers(group, after.fleet, after.demand)
    if after.fleet == before.fleet and pruned == before.fleet { return after }
    before = Allocation { ..after, fleet: pruned }
  }
}

// Serves the last of these jobs, which `floor` already has, and ends up no worse by priority.
fn keep_up(edit draft: Draft, floor: Draft, group: Group, served: [Int], edit effort: Effort) {
  if floor.allocation.cartons_of(served) > draft.allocation.cartons_of(served) {
    draft = copy floor
  } else {
    draft.serve(group, served[served.size - 1], edit effort)
  }

  // While every order is full there's no carton to gain, so the molds can be sent on later.
  if served.size == group.jobs.size or served.any(at => draft.allocation.is_short(group, at)) {
    hasten(edit draft, group, served, edit effort)
  }
}

// Sends every mold on when it's free. Runs then move up, which frees other molds, and may leave
// days for more cartons. It ends, since each round gives an order more without taking from a higher
// one, or else keeps all the cartons with fewer transfers or earlier ones.
fn hasten(edit draft: Draft, group: Group, served: [Int], edit effort: Effort) {
  // A patient draft's schedule has usually been worked out already, so using it saves a round.
  if draft.pace is :patient {
    fleet = draft.fleet_sent_when_free(group)
    draft = Draft(Allocation { ..draft.allocation, fleet }, :prompt)
  }

  loop {
    // Pruning is costly, so it waits until no mold can leave sooner.
    var fleet = draft.fleet_sent_when_free(group)
    if fleet == draft.allocation.fleet { fleet = draft.pruned_fleet(group) }

    if fleet != draft.allocation.fleet {
      draft = Draft(Allocation { ..draft.allocation, fleet }, :prompt)
    } else {
      improved = draft.improved(group, served, edit effort) else return
      draft = Draft(settled(improved, group, served, edit effort), :prompt)
    }
  }
}
