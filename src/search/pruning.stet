// Drops the transfers that no promise depends on. One that was needed when it was added may not be
// once other molds have moved.
import ./bottlenecks { Bottlenecks }
import ./capacity { Overload, Workload }
import ./demand { Demand }
import ./group { Day, Group }
import ./itinerary { Fleet, Itinerary, Move, itineraries_for }
import ./shortage { lack_of_molds }

// The fleet has to meet the demand, and the result does too.
pub fn without_needless_transfers(group: Group, take fleet: Fleet, demand: Demand) -> Fleet {
  var known = Bottlenecks(group, fleet, demand)
  for size in 0..fleet.size {
    for mold in 0..fleet[size].size {
      while shortcut(group, fleet, demand, size, mold, edit known) is some(shorter) {
        fleet[size][mold] = shorter
        known.update(group, fleet, demand)
      }
    }

    // A mold that's alone in its size has nothing to share.
    while fleet[size].size > 1 and shared_shortcut(group, fleet, demand, size) is some(fewer) {
      fleet[size] = fewer
      known.update(group, fleet, demand)
    }
  }

  fleet
}

// An itinerary for this mold that skips some of its stays, and still lets the demand be met.
fn shortcut(
  group: Group,
  fleet: Fleet,
  demand: Demand,
  size: Int,
  mold: Int,
  edit known: Bottlenecks,
) -> Itinerary? {
  current = fleet[size][mold]
  for first in 1..current.stays.size {
    for next in reverse first + 1..current.stays.size + 1 {
      var departure = Departure(group, demand, current, first, next)

      // A slower road may still do, if the mold's next transfers can wait for it.
      as_before = current.stays[first - 1].span.until
      if as_before > departure.latest {
        shorter = current.without_stays(group, first, next, as_before)
        if try_itinerary(group, fleet, demand, size, mold, shorter, edit known) is none {
          return shorter
        }
      }

      while departure.day_to_try() is some(leaves) {
        shorter = current.without_stays(group, first, next, leaves)
        short =
          try_itinerary(group, fleet, demand, size, mold, shorter, edit known) else return shorter
        departure.rule_out(leaves, short)
      }
    }
  }

  none
}

// A factory that's short if one mold follows this itinerary, if any is.
fn try_itinerary(
  group: Group,
  fleet: Fleet,
  demand: Demand,
  size: Int,
  mold: Int,
  itinerary: Itinerary,
  edit known: Bottlenecks,
) -> Int? {
  var molds = copy fleet[size]
  current = replace(edit molds[mold], itinerary)
  if factory_lacking_molds(group, molds, demand, size) is some(factory) { return factory }
  for factory in 0..group.sites.size {
    if known.least_shortfall(factory, size, current, itinerary) > 0 { return factory }
  }

  var trial = copy fleet
  trial[size] = molds
  (factory, overload) = try overloaded_factory(group, trial, demand, size, fleet[size])
  known.add(factory, overload.bottleneck)
  factory
}

// Molds of one size can stand in for each other. So a move may be needless though its own mold's
// later moves depend on it, and a move into a factory may cancel another mold's move out of it.
// This gives the size's itineraries with fewer moves, if they still let the demand be met.
fn shared_shortcut(group: Group, fleet: Fleet, demand: Demand, size: Int) -> List<Itinerary>? {
  moves = fleet[size].flat_map(mold => mold.moves())
  var trial = copy fleet
  for at, inbound in moves {
    others = moves[..at] + moves[at + 1..]
    if try_moves(group, edit trial, demand, size, fleet[size], others) is none {
      return trial[size]
    }

    for other, outbound in others {
      if outbound.from != inbound.to { continue }
      var departure = Departure.in_place_of(group, demand, inbound, outbound)
      while departure.day_to_try() is some(leaves) {
        var fewer = others[..other] + others[other + 1..]
        if inbound.from != outbound.to {
          fewer.push(Move { from: inbound.from, to: outbound.to, leaves })
        }

        short =
          try_moves(group, edit trial, demand, size, fleet[size], fewer) else return trial[size]
        departure.rule_out(leaves, short)
      }
    }
  }

  none
}

// Has one size's molds make these moves, and returns a factory that's then short, if any is.
fn try_moves(
  group: Group,
  edit fleet: Fleet,
  demand: Demand,
  size: Int,
  previous: [Itinerary],
  moves: [Move],
) -> Int? {
  fleet[size] = itineraries_for(group, previous, moves) catch lack { return lack.factory }
  factory_lacking_molds(group, fleet[size], demand, size)
    else overloaded_factory(group, fleet, demand, size, previous)?.0
}

// Counting costs much less than a flow, and usually settles it.
fn factory_lacking_molds(group: Group, molds: [Itinerary], demand: Demand, size: Int) -> Int? {
  for factory in 0..group.sites.size {
    if lack_of_molds(group, molds, demand, factory, size) > 0 { return factory }
  }

  none
}

// A factory that can't meet its demand, now that one size's molds no longer follow `previous`.
fn overloaded_factory(
  group: Group,
  fleet: Fleet,
  demand: Demand,
  size: Int,
  previous: [Itinerary],
) -> (Int, Overload)? {
  for factory in 0..group.sites.size {
    if fleet[size].flat_map(mold => mold.stays_at(factory))
        != previous.flat_map(mold => mold.stays_at(factory)) {
      overload = Workload(group, fleet, demand, factory).overload()
      if overload.mold_days > 0 { return (factory, overload) }
    }
  }

  none
}

// The days on which a mold might still go directly from one stay to a later one. Leaving later can
// only help the factory `from`, and only harm `to`, so a binary search misses no day that would do.
type Departure { from: Int, to: Int, earliest: Day, latest: Day, preferred: [Day; 2] }

// This is for skipping the stays from `first` up to `next`.
fn Departure.new(
  group: Group,
  demand: Demand,
  itinerary: Itinerary,
  first: Int,
  next: Int,
) -> Departure {
  before = itinerary.stays[first - 1]
  (from, leaves) = (before.factory, before.span.until)
  if itinerary.stays.get(next) is some(stay) and stay.factory != from {
    transit = group.sites[from].days_to[stay.factory]
    return Departure {
      from,
      to: stay.factory,
      earliest: before.span.from,
      latest: min(stay.span.until, demand.last_due() - 1) - transit,
      // It's best to leave, or else to arrive, on the same day as before.
      preferred: [leaves, stay.span.from - transit],
    }
  }

  Departure.staying(from, leaves)
}

// This is for a direct move in place of one into a factory and one out of it.
fn Departure.in_place_of(group: Group, demand: Demand, inbound: Move, outbound: Move) -> Departure {
  (from, to) = (inbound.from, outbound.to)
  if from == to { return Departure.staying(from, inbound.leaves) }

  transit = group.sites[from].days_to[to]
  arrives = outbound.leaves + group.sites[outbound.from].days_to[to]
  Departure {
    from,
    to,
    earliest: 0,
    latest: demand.last_due() - transit - 1,
    preferred: [inbound.leaves, arrives - transit],
  }
}

// The mold remains where it is, so there's only one thing to try.
fn Departure.staying(factory: Int, day: Day) -> Departure {
  Departure { from: factory, to: factory, earliest: day, latest: day, preferred: [day, day] }
}

fn Departure.day_to_try(self) -> Day? {
  if @earliest > @latest { return none }
  @preferred.first_where(day => @earliest <= day <= @latest) else (@earliest + @latest) / 2
}

// Takes account of a day that left the factory `short` unable to meet its demand.
fn Departure.rule_out(edit self, day: Day, short: Int) {
  if short != @to or @from == @to { @earliest = day + 1 }
  if short != @from { @latest = day - 1 }
}
