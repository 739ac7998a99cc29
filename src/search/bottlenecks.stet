// Rules out a change to one mold's itinerary by counting. A flow is the costly step, and most
// changes fail at a bottleneck that an earlier one met.
import ./capacity { Bottleneck, Strain, Workload }
import ./demand { Demand }
import ./group { Day, Group, Span }
import ./itinerary { Fleet, Itinerary }

// The bottlenecks that have been met with one demand, as they stand with one fleet. Both lists are
// indexed by factory.
pub type Bottlenecks { pub readonly workloads: List<Workload>, strains: List<List<Strain>> }

pub fn Bottlenecks.new(group: Group, fleet: Fleet, demand: Demand) -> Bottlenecks {
  Bottlenecks {
    workloads: List.filled_by(group.sites.size, at => Workload(group, fleet, demand, at)),
    strains: List.filled(group.sites.size, List<Strain>()),
  }
}

pub fn Bottlenecks.add(edit self, factory: Int, bottleneck: Bottleneck) {
  if @strains[factory].any(known => known.bottleneck == bottleneck) { return }
  @strains[factory].push(@workloads[factory].strain(bottleneck))
}

// Keeps the same bottlenecks, once the molds have moved.
pub fn Bottlenecks.update(edit self, group: Group, fleet: Fleet, demand: Demand) {
  for factory, edit workload in @workloads {
    workload = Workload(group, fleet, demand, factory)
    for edit strain in @strains[factory] { strain = workload.strain(strain.bottleneck) }
  }
}

// The factory's shortfall is at least this, if a mold follows `changed` in place of `current`.
pub fn Bottlenecks.least_shortfall(
  self,
  factory: Int,
  size: Int,
  current: Itinerary,
  changed: Itinerary,
) -> Int {
  if @strains[factory].is_empty() { return 0 }
  lost = current.days_there_unlike(changed, factory)
  gained = changed.days_there_unlike(current, factory)
  var least = 0
  for strain in @strains[factory] {
    due = strain.bottleneck[size]
    least = max(
      least,
      strain.excess
        + days_in_both(lost, strain.no_mold_to_spare, due)
        - days_in_both(gained, strain.press_to_spare, due),
    )
  }

  least
}

// How many days before `due` are in both lists, each of which has to be in order.
fn days_in_both(a: [Span], b: [Span], due: Day) -> Int {
  var days = 0, in_a = 0, in_b = 0
  while in_a < a.size and in_b < b.size {
    from = max(a[in_a].from, b[in_b].from)
    if from >= due { break }
    days += max(min(min(a[in_a].until, b[in_b].until), due) - from, 0)
    if a[in_a].until < b[in_b].until { in_a += 1 } else { in_b += 1 }
  }

  days
}
