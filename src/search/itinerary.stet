// Where a mold is on each day.
import ./group { Day, Group, Span }

// Later than any date.
const forever = 1 << 40

pub data Stay { factory: Int, span: Span }

// The first stay starts when the mold is ready, at its home, and may be empty. The last never ends.
// Between two stays the mold is in transit. It passes through a later stay that's empty.
pub type Itinerary { pub readonly stays: List<Stay> } where stays.size > 0

// An itinerary for every mold, indexed like the group's sizes and their molds.
pub type Fleet = List<List<Itinerary>>

pub fn fleet_at_home(group: Group) -> Fleet {
  group.sizes.map(size => size.molds.map(mold => Itinerary(mold.home, mold.ready)))
}

pub fn Itinerary.new(home: Int, ready: Day = 0) -> Itinerary {
  Itinerary { stays: [Stay { factory: home, span: Span { from: ready, until: forever } }] }
}

pub fn Itinerary.ready(self) -> Day { @stays[0].span.from }

pub fn Itinerary.last_stay(self) -> Stay { @stays[@stays.size - 1] }

// This itinerary, if the mold remained at the last of its first few stays.
pub fn Itinerary.first_stays(self, count: Int) -> Itinerary {
  var stays = copy @stays[..count]
  stays[count - 1].span.until = forever
  Itinerary { stays }
}

// What becomes of a stop, if the mold is to leave it on the day that it arrives.
pub type EmptyStop =
  | skip  // The mold goes directly from the stop before.
  | keep  // It passes through, since that can be quicker than going directly.

// Sends the mold to a factory for good, in place of whatever it was to do from the day `leaves`. If
// it wouldn't have reached its last stop by then, it goes directly from the stop before.
pub fn Itinerary.send(edit self, group: Group, to: Int, leaves: Day, empty_stop: EmptyStop) {
  require leaves >= @ready()

  var day = leaves
  while @stays.size > 1 {
    arrived = @last_stay().span.from
    if arrived < day or (arrived == day and empty_stop is :keep) { break }
    _ = @stays.pop()
    day = min(day, @last_stay().span.until)
  }

  from = @last_stay().factory
  @stays[@stays.size - 1].span.until = if from == to { forever } else { day }
  if from != to {
    arrives = day + group.sites[from].days_to[to]
    @stays.push(Stay { factory: to, span: Span { from: arrives, until: forever } })
  }
}

pub fn Itinerary.is_at(self, factory: Int, span: Span) -> Bool {
  @stays.any(stay => stay.factory == factory and stay.span.covers(span))
}

pub fn Itinerary.stays_at(self, factory: Int) -> List<Stay> {
  @stays.filter(stay => stay.factory == factory)
}

// The days on which the mold is at the factory, and wouldn't be if it followed `other`.
pub fn Itinerary.days_there_unlike(self, other: Itinerary, factory: Int) -> List<Span> {
  var spans = List<Span>(), next = 0
  for stay in @stays {
    if stay.factory != factory { continue }
    var from = stay.span.from
    while other.stays.get(next) is some(theirs) and theirs.span.from < stay.span.until {
      if theirs.factory == factory {
        if from < theirs.span.from { spans.push(Span { from, until: theirs.span.from }) }
        from = max(from, theirs.span.until)
      }

      if theirs.span.until > stay.span.until { break }
      next += 1
    }

    if from < stay.span.until { spans.push(Span { from, until: stay.span.until }) }
  }

  spans
}

pub fn Itinerary.days_in_transit(self) -> Int {
  @last_stay().span.from - @ready() - @stays[..@stays.size - 1].sum(stay => stay.span.days())
}

fn Itinerary.passes_through_a_factory(self) -> Bool {
  @stays[1..].any(stay => stay.span.days() == 0)
}

// What becomes of the rest of an itinerary when a visit is added to it.
pub type Afterward =
  | remain  // The mold stays where it's visiting.
  | rejoin  // It goes to where it would have been by then. The days in between are lost.
  | resume  // It picks up where it left off, so each later stay is as long as before, but later.

// This itinerary, with a visit to `factory` that starts on the day `leaves` and ends on `until`.
pub fn Itinerary.with_visit(
  self,
  group: Group,
  factory: Int,
  leaves: Day,
  until: Day,
  afterward: Afterward,
) -> Itinerary {
  var changed = copy self, next_leaves = until
  changed.send(group, factory, leaves, empty_stop: :skip)

  // A later stop that the visit leaves with no day is usually a needless detour. But a route that
  // already passes through a factory may depend on that to be in time, so it keeps such stops.
  empty_stop: EmptyStop = if @passes_through_a_factory() { :keep } else { :skip }
  for stay in @stays {
    match afterward {
      :remain => break
      :rejoin => if stay.span.until > until {
        changed.send(group, stay.factory, next_leaves, empty_stop)
        next_leaves = stay.span.until
      }
      :resume => if stay.span.until > leaves {
        changed.send(group, stay.factory, next_leaves, empty_stop)
        days_owed = stay.span.until - max(stay.span.from, leaves)
        next_leaves = max(next_leaves, changed.last_stay().span.from) + days_owed
      }
    }
  }

  changed
}

// This itinerary without its stays from `first` up to `next`. If that takes a direct transfer from
// the stay before them to the stay after, it's made on the day `leaves`. Any later transfer that
// the mold is then too late for is made once it arrives.
pub fn Itinerary.without_stays(
  self,
  group: Group,
  first: Int,
  next: Int,
  leaves: Day,
) -> Itinerary {
  require 1 <= first < next <= @stays.size

  var changed = @first_stays(first), next_leaves = leaves
  for stay in @stays[next..] {
    changed.send(group, stay.factory, next_leaves, empty_stop: :keep)
    next_leaves = max(stay.span.until, changed.last_stay().span.from)
  }

  changed
}

// A transfer, without saying which mold makes it.
pub data Move { from: Int, to: Int, leaves: Day }

pub fn Itinerary.moves(self) -> List<Move> {
  List.filled_by(@stays.size - 1, at => {
    Move { from: @stays[at].factory, to: @stays[at + 1].factory, leaves: @stays[at].span.until }
  })
}

pub data NoMoldToSend { factory: Int }

// Itineraries in which these molds, which are of one size, make just these moves between them.
pub fn itineraries_for(group: Group, previous: [Itinerary], moves: [Move]) -> List<Itinerary>
    fails NoMoldToSend {
  var molds = previous.map(mold => mold.first_stays(1)), left = moves.sorted_by(move => move.leaves)
  while left.first() is some(next) {
    // A move may need the mold that another brings on the same day.
    at = left.find_where(move => {
      move.leaves == next.leaves and molds.any(mold => mold.can_leave(move.from, move.leaves))
    }) else fail NoMoldToSend { factory: next.from }

    Move { from, to, leaves } = left.remove(at)
    edit mold = molds.first_where(each => each.can_leave(from, leaves)) else panic("it has a mold")
    mold.send(group, to, leaves, empty_stop: :keep)
  }

  molds
}

fn Itinerary.can_leave(self, factory: Int, day: Day) -> Bool {
  @last_stay().factory == factory and @last_stay().span.from <= day
}
