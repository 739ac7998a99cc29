// Finds where a factory's work is held up. A flow is the costly step, and most changes to a mold's
// itinerary fail at a bottleneck that an earlier one met, so those can be ruled out by counting.
import ./capacity { Workload, periods_before }
import ./demand { Demand }
import ./group { Day, Group, Span, add_span }
import ./itinerary { Fleet, Itinerary }
import ./shortage { Shortage }

// Work that competes for the same molds and presses: for each size, all that's due by this day.
pub type Bottleneck = List<Day>

// A factory's shortfall, and a Shortage for each size whose molds might reduce it.
pub data Overload { mold_days: Int, shortages: List<Shortage>, bottleneck: Bottleneck }

// Another mold can only help across the minimum cut: in a period that work left over can reach,
// but whose presses it can't.
pub fn Overload.new(workload: Workload) -> Overload {
  flow = workload.maximum_flow()
  mold_days = workload.mold_days_wanted - flow.mold_days

  var shortages = List<Shortage>(), bottleneck = List.filled(workload.due.sizes, 0)
  for size, reached in flow.periods_reached {
    var openings = List<Span>()
    for at, period in workload.periods[..reached] {
      bottleneck[size] = period.until
      if not flow.reaches_presses(at) { add_span(edit openings, period) }
    }

    if not openings.is_empty() {
      shortages.push(Shortage { factory: workload.factory, size, mold_days, openings })
    }
  }

  Overload { mold_days, shortages, bottleneck }
}

// A bottleneck as it stands with one fleet.
type Strain {
  bottleneck: Bottleneck,
  excess: Int,  // How far its work exceeds the mold days that it could have. It may be negative.
  press_to_spare: List<Span>,  // The days on which its molds are fewer than the presses.
  no_mold_to_spare: List<Span>,  // Those on which they're no more than the presses.
}

fn Strain.new(workload: Workload, bottleneck: Bottleneck) -> Strain {
  var strain = Strain {
    bottleneck: copy bottleneck,
    excess: 0,
    press_to_spare: [],
    no_mold_to_spare: [],
  }

  var offered = List.filled(workload.periods.size, 0)
  for size, due in bottleneck {
    for at in 0..periods_before(workload.periods, due) {
      strain.excess += workload.due.at(size, at)
      offered[at] += workload.offered.at(size, at)
    }
  }

  for at, press_days in workload.press_days {
    period = workload.periods[at]
    strain.excess -= min(offered[at], press_days)
    if offered[at] < press_days { add_span(edit strain.press_to_spare, period) }
    if offered[at] <= press_days { add_span(edit strain.no_mold_to_spare, period) }
  }

  strain
}

// The bottlenecks that have been met with one demand, as they stand with one fleet. Both lists are
// indexed by factory.
pub type Bottlenecks { pub readonly workloads: List<Workload>, strains: List<List<Strain>> }

pub fn Bottlenecks.new(group: Group, fleet: Fleet, demand: Demand) -> Bottlenecks {
  Bottlenecks {
    workloads: List.filled_by(group.sites.size, at => Workload(group, fleet, demand, at)),
    strains: List.filled(group.sites.size, List<Strain>()),
  }
}

pub fn Bottlenecks.add(edit self, factory: Int, bottleneck: Bottleneck) {
  if @strains[factory].any(known => known.bottleneck == bottleneck) { return }
  @strains[factory].push(Strain(@workloads[factory], bottleneck))
}

// Keeps the same bottlenecks, once the molds have moved.
pub fn Bottlenecks.update(edit self, group: Group, fleet: Fleet, demand: Demand) {
  for factory, edit workload in @workloads {
    workload = Workload(group, fleet, demand, factory)
    for edit strain in @strains[factory] { strain = Strain(workload, strain.bottleneck) }
  }
}

// The factory's shortfall is at least this, if a mold follows `changed` in place of `current`.
pub fn Bottlenecks.least_shortfall(
  self,
  factory: Int,
  size: Int,
  current: Itinerary,
  changed: Itinerary,
) -> Int {
  if @strains[factory].is_empty() { return 0 }
  lost = current.days_there_unlike(changed, factory)
  gained = changed.days_there_unlike(current, factory)
  var least = 0
  for strain in @strains[factory] {
    due = strain.bottleneck[size]
    least = max(
      least,
      strain.excess
        + days_in_both(lost, strain.no_mold_to_spare, due)
        - days_in_both(gained, strain.press_to_spare, due),
    )
  }

  least
}

// How many days before `due` are in both lists, each of which has to be in order.
fn days_in_both(a: [Span], b: [Span], due: Day) -> Int {
  var days = 0, in_a = 0, in_b = 0
  while in_a < a.size and in_b < b.size {
    from = max(a[in_a].from, b[in_b].from)
    if from >= due { break }
    days += max(min(min(a[in_a].until, b[in_b].until), due) - from, 0)
    if a[in_a].until < b[in_b].until { in_a += 1 } else { in_b += 1 }
  }

  days
}
