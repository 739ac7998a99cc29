import /src/drawn { problems_under_way }
import ./itinerary { fleet_at_home }

// In mid-season, made pairs let some orders fill cartons with no mold days.
test "the schedule that a draft keeps is always that of its allocation" (seed: u64) {
  group = Group(each(problems_under_way(seed)))
  var draft = Draft(Allocation(group, fleet_at_home(group)), each(Pace.all)), effort = Effort()
  for at in group.serving_order() {
    draft.serve(group, at, edit effort)
    expect draft.batches(group) == schedule(group, draft.allocation, draft.pace.packing)
  }
}
