// Decides whether one factory's molds and presses can meet its demand, once it's known where the
// molds will be. That's a maximum flow, so the answer is exact:
//
//   source -> a size in the period when it's due -> the same size in any earlier period
//          -> that period's presses (as many mold days as the molds there have)
//          -> sink (as many mold days as the presses have)
//
// It works on periods and not on days, so a distant ship date costs nothing.
import graph { Network }
import ./demand { Demand }
import ./group { Day, Group, Span }
import ./itinerary { Fleet }
import ./shortage { Shortage }

const source = 0
const sink = 1

// A valid problem has no more mold days than this, so an edge that's this wide never limits a flow.
const unlimited = Int(u32.max_value())

pub type Workload {
  // Stretches of open days within which no mold comes or goes, and nothing falls due.
  pub readonly periods: List<Span>,
  factory: Int,
  size_count: Int,
  mold_days_wanted: Int = 0,
  edges: List<(Int, Int)> = [],
  capacities: List<u32> = [],
}

pub fn Workload.new(group: Group, fleet: Fleet, demand: Demand, factory: Int) -> Workload {
  periods = periods_of(group, fleet, demand, factory)
  var workload = Workload { periods, factory, size_count: fleet.size }

  for size, molds in fleet {
    var usable_periods = 0
    for need in demand.of(factory, size) {
      workload.mold_days_wanted += need.mold_days
      usable_periods = periods.partition_point(period => period.until <= need.due)
      if usable_periods > 0 {
        workload.connect(source, workload.size_node(size, usable_periods - 1), need.mold_days)
      }
    }

    for at, period in periods[..usable_periods] {
      node = workload.size_node(size, at)
      molds_there = molds.count(mold => mold.is_at(factory, period))
      if molds_there > 0 {
        workload.connect(node, press_node(at), molds_there * period.days())
      }

      if at > 0 {
        workload.connect(node, workload.size_node(size, at - 1), unlimited)
      }
    }
  }

  for at, period in periods {
    workload.connect(press_node(at), sink, group.sites[factory].presses * period.days())
  }

  workload
}

// The mold days that can't be fitted in before they're due.
pub fn Workload.shortfall(self) -> Int { @mold_days_wanted - @minimum_cut().mold_days }

// The most mold days that fit, and the nodes that the work left over can reach.
data Cut { mold_days: Int, is_source_side: List<Bool> }

// A size's node in a period when nothing is due only passes on the next period's work, so the two
// are joined. The cut is the same, and the flow is much quicker for having shorter paths.
fn Workload.minimum_cut(self) -> Cut {
  var joined_to = List.filled_by(@node_count(), node => node)
  var is_due = List.filled(@node_count(), false)
  for (from, to) in @edges {
    if from == source { is_due[to] = true }
  }

  for (from, to) in reverse @edges {
    if to >= @size_node(0, 0) and not is_due[to] { joined_to[to] = joined_to[from] }
  }

  var edges = List<(Int, Int)>(), capacities = List<u32>()
  for edge, (from, to) in @edges {
    if joined_to[to] != to { continue }
    edges.push((joined_to[from], to))
    capacities.push(@capacities[edge])
  }

  flow = @network(edges).max_flow(source, sink, capacities)
  Cut { mold_days: flow.total, is_source_side: joined_to.map(node => flow.is_source_side[node]) }
}

// A factory's shortfall, and a Shortage for each size whose molds might reduce it.
pub data Overload { mold_days: Int, shortages: List<Shortage>, bottleneck: Bottleneck }

// Work that competes for the same molds and presses: for each size, all that's due by this day.
pub type Bottleneck = List<Day>

// Another mold can only help across the minimum cut: in a period that work left over can reach,
// but whose presses it can't.
pub fn Workload.overload(self) -> Overload {
  cut = @minimum_cut()
  mold_days = @mold_days_wanted - cut.mold_days

  var shortages = List<Shortage>(), bottleneck = List.filled(@size_count, 0)
  for size in 0..@size_count {
    var openings = List<Span>()
    for at, period in @periods {
      if not cut.is_source_side[@size_node(size, at)] { continue }
      bottleneck[size] = period.until
      if not cut.is_source_side[press_node(at)] { openings.push(period) }
    }

    if not openings.is_empty() {
      shortages.push(Shortage { factory: @factory, size, mold_days, openings })
    }
  }

  Overload { mold_days, shortages, bottleneck }
}

// How far a bottleneck's work exceeds the mold days that it could have. The shortfall is at least
// this, whichever fleet the bottleneck was found with, and this takes no flow to work out.
pub fn Workload.excess(self, bottleneck: Bottleneck) -> Int {
  var is_inside = List.filled(@node_count(), false)
  for size, due in bottleneck {
    for at, period in @periods { is_inside[@size_node(size, at)] = period.until <= due }
  }

  // The edges to the sink come last, so by then each period's molds have all been counted.
  var excess = 0, offered = List.filled(is_inside.size, 0)
  for edge, (from, to) in @edges {
    mold_days = Int(@capacities[edge])
    if from == source and is_inside[to] { excess += mold_days }
    if is_inside[from] { offered[to] += mold_days }
    if to == sink { excess -= min(offered[from], mold_days) }
  }

  max(excess, 0)
}

// The mold days that each size works in each period, indexed by period and then by size. Work is
// put in the earliest periods that can take it, which leaves room for delays.
pub fn Workload.earliest_schedule(self) -> List<List<Int>> {
  costs = @edges.map(((from, to)) => if to == sink { u32(from - press_node(0)) } else { 0 })
  flow = @network(@edges).min_cost_flow(source, sink, @capacities, costs, @mold_days_wanted)

  var schedule = List.filled(@periods.size, List.filled(@size_count, 0))
  for edge, (from, to) in @edges {
    period = to - press_node(0)
    if 0 <= period < @periods.size {
      size = (from - @size_node(0, period)) / @periods.size
      schedule[period][size] = flow.edge_flows[edge]
    }
  }

  schedule
}

fn press_node(period: Int) -> Int { 2 + period }

fn Workload.size_node(self, size: Int, period: Int) -> Int {
  press_node(@periods.size) + size * @periods.size + period
}

fn Workload.node_count(self) -> Int { @size_node(@size_count, 0) }

fn Workload.connect(edit self, from: Int, to: Int, mold_days: Int) {
  @edges.push((from, to))
  @capacities.push(u32(min(mold_days, unlimited)))
}

fn Workload.network(self, edges: [(Int, Int)]) -> Network {
  Network.from_edges(@node_count(), edges) else panic("every edge joins two nodes")
}

fn periods_of(group: Group, fleet: Fleet, demand: Demand, factory: Int) -> List<Span> {
  var changes = List<Day>(), last_due = 0
  for size, molds in fleet {
    for need in demand.of(factory, size) {
      changes.push(need.due)
      last_due = max(last_due, need.due)
    }

    for mold in molds {
      for stay in mold.stays {
        if stay.factory == factory { changes.extend([stay.span.from, stay.span.until]) }
      }
    }
  }

  changes.sort_by_int(day => day)
  changes.dedup()

  var periods = List<Span>()
  for open in group.sites[factory].open_spans_before(last_due) {
    var from = open.from
    for change in changes[changes.partition_point(day => day <= open.from)..] {
      if change >= open.until { break }
      periods.push(Span { from, until: change })
      from = change
    }

    periods.push(Span { from, until: open.until })
  }

  periods
}
