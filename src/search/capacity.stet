// Decides whether one factory's molds and presses can meet its demand, once it's known where the
// molds will be. That's a maximum flow, so the answer is exact:
//
//   source -> a size in the period when it's due -> the same size in any earlier period
//          -> that period's presses (as many mold days as the molds there have)
//          -> sink (as many mold days as the presses have)
//
// It works on periods and not on days, so a distant ship date costs nothing. flow.stet finds the
// flow, bottlenecks.stet reads its cut, and earliest_work.stet turns the network into a schedule.
import ./demand { Demand }
import ./flow { Flow, Grid }
import ./group { Day, Group, Span }
import ./itinerary { Fleet }

pub type Workload {
  // Stretches of open days within which no mold comes or goes, and nothing falls due.
  pub readonly periods: List<Span>,
  pub readonly factory: Int,
  pub readonly mold_days_wanted: Int,
  pub readonly due: Grid,              // The mold days to be worked by the end of a period.
  pub readonly offered: Grid,          // The mold days that the molds there have.
  pub readonly press_days: List<Int>,  // Those that the presses have.
}

pub fn Workload.new(group: Group, fleet: Fleet, demand: Demand, factory: Int) -> Workload {
  periods = periods_of(group, fleet, demand, factory)
  var due = Grid(fleet.size, periods.size), offered = copy due, mold_days_wanted = 0
  for size, molds in fleet {
    var usable = 0
    for need in demand.of(factory, size) {
      mold_days_wanted += need.mold_days
      usable = periods_before(periods, need.due)
      if usable > 0 { due.at(size, usable - 1) += need.mold_days }
    }

    for mold in molds {
      for stay in mold.stays {
        if stay.factory != factory { continue }
        for at in periods_before(periods, stay.span.from)..usable {
          if periods[at].until > stay.span.until { break }
          offered.at(size, at) += periods[at].days()
        }
      }
    }
  }

  press_days = periods.map(period => group.sites[factory].presses * period.days())
  Workload { periods, factory, mold_days_wanted, due, offered, press_days }
}

pub fn periods_before(periods: [Span], day: Day) -> Int {
  periods.partition_point(period => period.until <= day)
}

// The mold days that can't be fitted in before they're due.
pub fn Workload.shortfall(self) -> Int { @mold_days_wanted - @maximum_flow().mold_days }

pub fn Workload.maximum_flow(self) -> Flow { Flow.maximum(@due, @offered, @press_days) }

fn periods_of(group: Group, fleet: Fleet, demand: Demand, factory: Int) -> List<Span> {
  var changes = List<Day>(), last_due = 0
  for size, molds in fleet {
    for need in demand.of(factory, size) {
      changes.push(need.due)
      last_due = max(last_due, need.due)
    }

    for mold in molds {
      for stay in mold.stays {
        if stay.factory == factory { changes.extend([stay.span.from, stay.span.until]) }
      }
    }
  }

  changes.sort_by_int(day => day)
  changes.dedup()

  var periods = List<Span>()
  for open in group.sites[factory].open_spans_before(last_due) {
    var from = open.from
    for change in changes[changes.partition_point(day => day <= open.from)..] {
      if change >= open.until { break }
      periods.push(Span { from, until: change })
      from = change
    }

    periods.push(Span { from, until: open.until })
  }

  periods
}
