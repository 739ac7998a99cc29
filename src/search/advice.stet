// Follows the planner's own transfers.
import ../problem { Problem }
import ./group { Group, day_of, factory_named }
import ./itinerary { Fleet, Itinerary }

// Where the molds are if they make exactly the planned transfers. It's none if no mold then moves.
pub fn planned_fleet(problem: Problem, group: Group) -> Fleet? {
  fleet = group.sizes.map(size => size.molds.map(mold => {
    var itinerary = Itinerary(mold.home, mold.ready)
    for planned in problem.planned_transfers {
      if planned.mold != mold.id { continue }
      leaves = max(day_of(problem, planned.leaves), itinerary.last_stay().span.from)
      itinerary.send(group, factory_named(group.sites, planned.to), leaves, empty_stop: :keep)
    }

    itinerary
  }))

  if fleet.any(molds => molds.any(mold => mold.stays.size > 1)) { fleet } else { none }
}
