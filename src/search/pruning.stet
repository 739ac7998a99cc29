// Drops the transfers that no promise depends on. One that was needed when it was added may not be
// once other molds have moved.
import ./bottlenecks { Bottlenecks, Overload }
import ./capacity { Workload }
import ./demand { Demand }
import ./group { Day, Group }
import ./itinerary { Fleet, Itinerary, Move, Stay, itineraries_for }
import ./shortage { lack_of_molds }

// The fleet has to meet the demand, and the result does too.
pub fn without_needless_transfers(group: Group, take fleet: Fleet, demand: Demand) -> Fleet {
  known = Bottlenecks(group, fleet, demand)
  var pruner = Pruner { group, demand, fleet, known }
  for size in 0..pruner.fleet.size {
    molds = pruner.fleet[size].size
    for mold in 0..molds {
      while pruner.skip_stays(size, mold) {}
    }

    // A mold that's alone in its size has nothing to share.
    while molds > 1 and pruner.save_a_move(size) {}
  }

  pruner.fleet
}

// A fleet that meets the demand, as it's pruned.
type Pruner { group: read Group, demand: read Demand, fleet: Fleet, known: Bottlenecks }

// A change is made unless it would leave some factory short.
type Verdict = made | short(factory: Int)

// Has this mold skip some of its stays. Returns false if the demand needs them all.
fn Pruner.skip_stays(edit self, size: Int, mold: Int) -> Bool {
  current = copy @fleet[size][mold]
  for first in 1..current.stays.size {
    for next in reverse first + 1..current.stays.size + 1 {
      departure = Departure(@group, @demand, current, first, next)

      // A slower road may still do, if the mold's next transfers can wait for it.
      as_before = current.stays[first - 1].span.until
      if as_before > departure.latest and @try_skip(size, mold, first, next, as_before) is :made {
        return true
      }

      if departure.finds_a_day(leaves => @try_skip(size, mold, first, next, leaves)) { return true }
    }
  }

  false
}

// Molds of one size can stand in for each other. So a move may be needless though its own mold's
// later moves depend on it, and a move into a factory may cancel another mold's move out of it.
// This has the size's molds make fewer moves, or returns false if the demand needs them all.
fn Pruner.save_a_move(edit self, size: Int) -> Bool {
  moves = @fleet[size].flat_map(mold => mold.moves())
  for at, inbound in moves {
    others = moves[..at] + moves[at + 1..]
    if @try_moves(size, others) is :made { return true }

    for other, outbound in others {
      if outbound.from != inbound.to { continue }
      departure = Departure.in_place_of(@group, @demand, inbound, outbound)
      is_saved = departure.finds_a_day(leaves => {
        var fewer = others[..other] + others[other + 1..]
        if inbound.from != outbound.to {
          fewer.push(Move { from: inbound.from, to: outbound.to, leaves })
        }

        @try_moves(size, fewer)
      })

      if is_saved { return true }
    }
  }

  false
}

// The change is that a mold skips its stays from `first` up to `next`.
fn Pruner.try_skip(edit self, size: Int, mold: Int, first: Int, next: Int, leaves: Day) -> Verdict {
  var molds = copy @fleet[size]
  molds[mold] = molds[mold].without_stays(@group, first, next, leaves)
  @try_change(size, molds, only_mold: mold)
}

// The change is that one size's molds make just these moves between them.
fn Pruner.try_moves(edit self, size: Int, moves: [Move]) -> Verdict {
  molds = itineraries_for(@group, @fleet[size], moves) catch lack { return :short(lack.factory) }
  @try_change(size, molds, only_mold: none)
}

// Has one size's molds follow these itineraries, if the demand is then still met. Counting costs
// much less than a flow, and usually settles it. Bottlenecks can count only a change to one mold,
// so they're used and learned just when `only_mold` says which that is.
fn Pruner.try_change(
  edit self,
  size: Int,
  take molds: List<Itinerary>,
  only_mold: Int?,
) -> Verdict {
  factories = @group.sites.size
  for factory in 0..factories {
    if lack_of_molds(@group, molds, @demand, factory, size) > 0 { return :short(factory) }
  }

  if only_mold is some(mold) {
    for factory in 0..factories {
      if @known.least_shortfall(factory, size, @fleet[size][mold], molds[mold]) > 0 {
        return :short(factory)
      }
    }
  }

  var trial = copy @fleet
  trial[size] = molds
  for factory in 0..factories {
    if stays_at(trial[size], factory) == stays_at(@fleet[size], factory) { continue }
    overload = Overload(Workload(@group, trial, @demand, factory))
    if overload.mold_days == 0 { continue }
    if only_mold is not none { @known.add(factory, overload.bottleneck) }
    return :short(factory)
  }

  @fleet = trial
  @known.update(@group, @fleet, @demand)
  :made
}

fn stays_at(molds: [Itinerary], factory: Int) -> List<Stay> {
  molds.flat_map(mold => mold.stays_at(factory))
}

// The days on which a mold might still go directly from one stay to a later one. Leaving later can
// only help the factory `from`, and only harm `to`, so a binary search misses no day that would do.
type Departure { from: Int, to: Int, earliest: Day, latest: Day, preferred: [Day; 2] }

// This is for skipping the stays from `first` up to `next`.
fn Departure.new(
  group: Group,
  demand: Demand,
  itinerary: Itinerary,
  first: Int,
  next: Int,
) -> Departure {
  before = itinerary.stays[first - 1]
  (from, leaves) = (before.factory, before.span.until)
  if itinerary.stays.get(next) is some(stay) and stay.factory != from {
    transit = group.sites[from].days_to[stay.factory]
    return Departure {
      from,
      to: stay.factory,
      earliest: before.span.from,
      latest: min(stay.span.until, demand.last_due() - 1) - transit,
      // It's best to leave, or else to arrive, on the same day as before.
      preferred: [leaves, stay.span.from - transit],
    }
  }

  Departure.staying(from, leaves)
}

// This is for a direct move in place of one into a factory and one out of it.
fn Departure.in_place_of(group: Group, demand: Demand, inbound: Move, outbound: Move) -> Departure {
  (from, to) = (inbound.from, outbound.to)
  if from == to { return Departure.staying(from, inbound.leaves) }

  transit = group.sites[from].days_to[to]
  arrives = outbound.leaves + group.sites[outbound.from].days_to[to]
  Departure {
    from,
    to,
    earliest: 0,
    latest: demand.last_due() - transit - 1,
    preferred: [inbound.leaves, arrives - transit],
  }
}

// The mold remains where it is, so there's only one thing to try.
fn Departure.staying(factory: Int, day: Day) -> Departure {
  Departure { from: factory, to: factory, earliest: day, latest: day, preferred: [day, day] }
}

// Tries days until the change is made on one. Returns false if none would do.
fn Departure.finds_a_day(self, try_day: fn(Day) -> Verdict) -> Bool {
  var earliest = @earliest, latest = @latest
  while earliest <= latest {
    day = @preferred.first_where(each => earliest <= each <= latest) else (earliest + latest) / 2
    match try_day(day) {
      :made => return true
      :short(factory) => {
        if factory != @to or @from == @to { earliest = day + 1 }
        if factory != @from { latest = day - 1 }
      }
    }
  }

  false
}
