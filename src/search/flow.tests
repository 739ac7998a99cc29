import graph { Network }
import random

test "the flow and its cut are those that a general method finds" (seed: u64) {
  var rng = random.new(seed)
  (sizes, periods, scale) = (rng.between(0, 8), rng.between(0, 30), each(1, 3, 100_000))
  var due = Grid(sizes, periods), offered = copy due
  press_days = List.filled_by(periods, _ => rng.between(0, 3 * scale))

  // The source is node 0 and the sink is 1. Then come the presses, and each size's periods.
  var edges = List<(Int, Int, Int)>()
  for period, mold_days in press_days { edges.push((2 + period, 1, mold_days)) }
  for size in 0..sizes {
    for period in 0..periods {
      if rng.chance(0.2) { due.at(size, period) = rng.between(1, 3 * scale) }
      if rng.chance(0.5) { offered.at(size, period) = rng.between(1, 2 * scale) }
      node = 2 + (size + 1) * periods + period
      edges.push((0, node, due.at(size, period)))
      edges.push((node, 2 + period, offered.at(size, period)))
      if period > 0 { edges.push((node, node - 1, 1 << 30)) }
    }
  }

  network = Network.from_edges(2 + (sizes + 1) * periods, edges.map(edge => (edge.0, edge.1)))
    else panic("every edge joins two nodes")
  general = network.max_flow(0, 1, edges.map(edge => u32(edge.2)))

  flow = Flow.maximum(due, offered, press_days)
  expect flow.mold_days == general.total
  for period in 0..periods {
    expect flow.reaches_presses(period) == general.is_source_side[2 + period]
    for size, reached in flow.periods_reached {
      expect (period < reached) == general.is_source_side[2 + (size + 1) * periods + period]
    }
  }
}
