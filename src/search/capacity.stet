// Decides whether one factory's molds and presses can meet its demand, once it's known where the
// molds will be. That's a maximum flow, so the answer is exact:
//
//   source -> a size in the period when it's due -> the same size in any earlier period
//          -> that period's presses (as many mold days as the molds there have)
//          -> sink (as many mold days as the presses have)
//
// It works on periods and not on days, so a distant ship date costs nothing.
import graph { Network }
import ./demand { Demand }
import ./flow { Flow, Grid }
import ./group { Day, Group, Span }
import ./itinerary { Fleet }

const source = 0
const sink = 1

// A valid problem has no more mold days than this, so an edge that's this wide never limits a flow.
const unlimited = Int(u32.max_value())

pub type Workload {
  // Stretches of open days within which no mold comes or goes, and nothing falls due.
  pub readonly periods: List<Span>,
  pub readonly factory: Int,
  pub readonly mold_days_wanted: Int,
  pub readonly due: Grid,              // The mold days to be worked by the end of a period.
  pub readonly offered: Grid,          // The mold days that the molds there have.
  pub readonly press_days: List<Int>,  // Those that the presses have.
}

pub fn Workload.new(group: Group, fleet: Fleet, demand: Demand, factory: Int) -> Workload {
  periods = periods_of(group, fleet, demand, factory)
  var due = Grid(fleet.size, periods.size), offered = copy due, mold_days_wanted = 0
  for size, molds in fleet {
    var usable = 0
    for need in demand.of(factory, size) {
      mold_days_wanted += need.mold_days
      usable = periods_before(periods, need.due)
      if usable > 0 { due.at(size, usable - 1) += need.mold_days }
    }

    for mold in molds {
      for stay in mold.stays {
        if stay.factory != factory { continue }
        for at in periods_before(periods, stay.span.from)..usable {
          if periods[at].until > stay.span.until { break }
          offered.at(size, at) += periods[at].days()
        }
      }
    }
  }

  press_days = periods.map(period => group.sites[factory].presses * period.days())
  Workload { periods, factory, mold_days_wanted, due, offered, press_days }
}

pub fn periods_before(periods: [Span], day: Day) -> Int {
  periods.partition_point(period => period.until <= day)
}

// The mold days that can't be fitted in before they're due.
pub fn Workload.shortfall(self) -> Int { @mold_days_wanted - @maximum_flow().mold_days }

pub fn Workload.maximum_flow(self) -> Flow { Flow.maximum(@due, @offered, @press_days) }

// The mold days that each size works in each period, indexed by period and then by size. Work is
// put in the earliest periods that can take it, which leaves room for delays.
pub fn Workload.earliest_schedule(self) -> List<List<Int>> {
  (edges, capacities) = @edges()
  costs = edges.map(((from, to)) => if to == sink { u32(from - press_node(0)) } else { 0 })
  flow = @network(edges).min_cost_flow(source, sink, capacities, costs, @mold_days_wanted)

  var schedule = List.filled(@periods.size, List.filled(@due.sizes, 0))
  for edge, (from, to) in edges {
    period = to - press_node(0)
    if 0 <= period < @periods.size {
      size = (from - @size_node(0, period)) / @periods.size
      schedule[period][size] = flow.edge_flows[edge]
    }
  }

  schedule
}

// The network's edges, and their capacities.
fn Workload.edges(self) -> (List<(Int, Int)>, List<u32>) {
  var edges = List<(Int, Int, Int)>()
  for size in 0..@due.sizes {
    var usable = 0
    for at in 0..@periods.size {
      if @due.at(size, at) == 0 { continue }
      edges.push((source, @size_node(size, at), @due.at(size, at)))
      usable = at + 1
    }

    for at in 0..usable {
      (node, offered) = (@size_node(size, at), @offered.at(size, at))
      if offered > 0 { edges.push((node, press_node(at), offered)) }
      if at > 0 { edges.push((node, @size_node(size, at - 1), unlimited)) }
    }
  }

  for at, press_days in @press_days { edges.push((press_node(at), sink, press_days)) }
  (edges.map(edge => (edge.0, edge.1)), edges.map(edge => u32(min(edge.2, unlimited))))
}

fn press_node(period: Int) -> Int { 2 + period }

fn Workload.size_node(self, size: Int, period: Int) -> Int {
  press_node(@periods.size) + size * @periods.size + period
}

fn Workload.network(self, edges: [(Int, Int)]) -> Network {
  Network.from_edges(@size_node(@due.sizes, 0), edges) else panic("every edge joins two nodes")
}

fn periods_of(group: Group, fleet: Fleet, demand: Demand, factory: Int) -> List<Span> {
  var changes = List<Day>(), last_due = 0
  for size, molds in fleet {
    for need in demand.of(factory, size) {
      changes.push(need.due)
      last_due = max(last_due, need.due)
    }

    for mold in molds {
      for stay in mold.stays {
        if stay.factory == factory { changes.extend([stay.span.from, stay.span.until]) }
      }
    }
  }

  changes.sort_by_int(day => day)
  changes.dedup()

  var periods = List<Span>()
  for open in group.sites[factory].open_spans_before(last_due) {
    var from = open.from
    for change in changes[changes.partition_point(day => day <= open.from)..] {
      if change >= open.until { break }
      periods.push(Span { from, until: change })
      from = change
    }

    periods.push(Span { from, until: open.until })
  }

  periods
}
