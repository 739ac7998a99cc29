// Drops the transfers that no promise depends on. One that was needed when it was added may not be
// once other molds have moved.
import ./capacity { Workload }
import ./demand { Demand }
import ./group { Group }
import ./itinerary { Fleet, Itinerary }
import ./shortage { total_lack_of_molds }

// The fleet has to meet the demand, and the result does too.
pub fn without_needless_transfers(group: Group, take fleet: Fleet, demand: Demand) -> Fleet {
  for size in 0..fleet.size {
    for mold in 0..fleet[size].size {
      while shortcut(group, fleet, demand, size, mold) is some(shorter) {
        fleet[size][mold] = shorter
      }
    }
  }

  fleet
}

// An itinerary for this mold that skips some of its stays, and still lets the demand be met.
fn shortcut(group: Group, fleet: Fleet, demand: Demand, size: Int, mold: Int) -> Itinerary? {
  current = fleet[size][mold]
  var trial = copy fleet
  for first in 1..current.stays.size {
    for last in reverse first..current.stays.size {
      for lingers in [false, true] {
        trial[size][mold] = current.without_stays(group, first, last + 1, lingers)
        if total_lack_of_molds(group, trial[size], demand, size) == 0
            and every factory in 0..group.sites.size {
              trial[size][mold].stays_at(factory) == current.stays_at(factory)
                or Workload(group, trial, demand, factory).shortfall() == 0
            } {
          return trial[size][mold]
        }
      }
    }
  }

  none
}
