// Puts a factory's work in the earliest periods that can take it, which leaves room for delays.
// That's the cheapest flow through capacity.stet's network, if a later period's presses cost more.
// flow.stet knows nothing of costs, so this builds the network for a general method.
import graph { Network }
import ./capacity { Workload }

// A valid problem has no more mold days than this, so an edge that's this wide never limits a flow.
const unlimited = Int(u32.max_value())

type Node = source | sink | presses(period: Int) | work(size: Int, period: Int)

type Edge { from: Node, to: Node, mold_days: Int, cost: Int = 0 }

// The mold days that each size works in each period, indexed by period and then by size.
pub fn earliest_work(workload: Workload) -> List<List<Int>> {
  edges = edges_of(workload)
  flow = network_of(workload, edges).min_cost_flow(
    number_of(workload, :source),
    number_of(workload, :sink),
    edges.map(edge => edge.capacity()),
    edges.map(edge => u32(edge.cost)),
    workload.mold_days_wanted,
  )

  var worked = List.filled(workload.periods.size, List.filled(workload.due.sizes, 0))
  for at, edge in edges {
    if edge.from is :work(size, period) and edge.to is :presses(_) {
      worked[period][size] = flow.edge_flows[at]
    }
  }

  worked
}

// Their order breaks ties between flows that cost the same, so it decides which runs come first.
fn edges_of(workload: Workload) -> List<Edge> {
  var edges = List<Edge>()
  for size in 0..workload.due.sizes {
    var usable = 0
    for period in 0..workload.periods.size {
      due = workload.due.at(size, period)
      if due == 0 { continue }
      edges.push(Edge { from: :source, to: :work(size, period), mold_days: due })
      usable = period + 1
    }

    for period in 0..usable {
      (from, offered) = (Node.work(size, period), workload.offered.at(size, period))
      if offered > 0 {
        edges.push(Edge { from, to: :presses(period), mold_days: offered })
      }

      if period > 0 {
        edges.push(Edge { from, to: :work(size, period - 1), mold_days: unlimited })
      }
    }
  }

  for period, mold_days in workload.press_days {
    edges.push(Edge { from: :presses(period), to: :sink, mold_days, cost: period })
  }

  edges
}

fn Edge.capacity(self) -> u32 { u32(min(@mold_days, unlimited)) }

fn network_of(workload: Workload, edges: [Edge]) -> Network {
  node_count = 2 + (workload.due.sizes + 1) * workload.periods.size
  ends = edges.map(edge => (number_of(workload, edge.from), number_of(workload, edge.to)))
  Network.from_edges(node_count, ends) else panic("every edge joins two nodes")
}

fn number_of(workload: Workload, node: Node) -> Int {
  match node {
    :source => 0
    :sink => 1
    :presses(period) => 2 + period
    :work(size, period) => 2 + (size + 1) * workload.periods.size + period
  }
}
