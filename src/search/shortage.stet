// What a factory lacks, and the visits that could make up for it.
import ./demand { Demand, Need }
import ./group { Day, Group, Span }
import ./itinerary { Afterward, Itinerary, Stay }

// `openings` are the days on which one more mold of this size would help, in order.
pub data Shortage { factory: Int, size: Int, mold_days: Int, openings: List<Span> }

// The mold days that one size would lack at a factory, even with a press for every mold.
pub fn lack_of_molds(
  group: Group,
  molds: [Itinerary],
  demand: Demand,
  factory: Int,
  size: Int,
) -> Int {
  unmet_needs(group, molds, factory, demand.of(factory, size)).sum(need => need.mold_days)
}

// The same, added up over all the factories.
pub fn total_lack_of_molds(group: Group, molds: [Itinerary], demand: Demand, size: Int) -> Int {
  var total = 0
  for factory in 0..group.sites.size { total += lack_of_molds(group, molds, demand, factory, size) }

  total
}

// A factory's lack of molds, if it has one. Another mold would help on any open day before the
// first ship date by which it lacks that many days.
pub fn shortage_of_molds(
  group: Group,
  molds: [Itinerary],
  demand: Demand,
  factory: Int,
  size: Int,
) -> Shortage? {
  unmet = unmet_needs(group, molds, factory, demand.of(factory, size))
  last = try unmet.last()
  openings = group.sites[factory].open_spans_before(last.due)
  Shortage { factory, size, mold_days: unmet.sum(need => need.mold_days), openings }
}

// The part of a factory's needs that these molds leave for others to meet.
pub fn unmet_needs(group: Group, molds: [Itinerary], factory: Int, needs: [Need]) -> List<Need> {
  // The search spends much of its time here, so this is one pass over the molds' comings and
  // goings, with days counted in open days.
  site = group.sites[factory]
  var changes = List<(Int, Int)>()
  for mold in molds {
    for stay in mold.stays {
      if stay.factory != factory { continue }
      changes.push((site.open_days_before(stay.span.from), 1))
      changes.push((site.open_days_before(stay.span.until), -1))
    }
  }

  if molds.size > 1 { changes.sort_by_int(change => change.0) }
  var needed = 0, worst = 0, unmet = List<Need>(), next = 0, molds_there = 0, days_missed = 0
  for need in needs {
    while changes.get(next) is some((day, count)) and day < need.open_days {
      molds_there += count
      days_missed += count * day
      next += 1
    }

    needed += need.mold_days
    available = molds_there * need.open_days - days_missed
    if needed - available > worst {
      unmet.push(Need { ..need, mold_days: needed - available - worst })
      worst = needed - available
    }
  }

  unmet
}

// How many of the openings' days the mold spends at the factory.
pub fn Shortage.days_covered_by(self, mold: Itinerary) -> Int {
  var days = 0, next = 0
  for stay in mold.stays {
    if stay.factory != @factory { continue }
    while @openings.get(next) is some(opening) {
      days += opening.days_shared(stay.span)
      if opening.until > stay.span.until { break }
      next += 1
    }
  }

  days
}

// Changes to a mold's itinerary that give it more of the openings. They're for the whole shortage,
// half of it, a quarter and so on, since the mold may not be free for all of it.
pub fn Shortage.visits_by(self, group: Group, mold: Itinerary) -> List<Itinerary> {
  covered = @days_covered_by(mold)
  var visits = List<Itinerary>(), days = min(@mold_days, @openings.sum(span => span.days()))
  while days > 0 {
    for stay in mold.stays {
      transit = group.sites[stay.factory].days_to[@factory]
      for leaves in @days_to_leave(stay, transit, days) {
        until = @day_after_working(leaves + transit, days) else continue
        for afterward in Afterward.all {
          visit = mold.with_visit(group, @factory, leaves, until, afterward)
          if @days_covered_by(visit) > covered { visits.push_unique(visit) }
        }
      }
    }

    days /= 2
  }

  visits
}

// The days that are worth trying for leaving a stay, to work `days` of the openings.
fn Shortage.days_to_leave(self, stay: Stay, transit: Int, days: Int) -> List<Day> {
  if stay.factory == @factory { return [stay.span.until] }

  for_first_openings = @openings[0].from - transit
  for_last_openings = @last_day_to_start(days) - transit
  var choices = List<Day>()
  for day in [for_first_openings, for_last_openings, stay.span.until - days] {
    choices.push_unique(day.clamp(stay.span.from, stay.span.until))
  }

  choices
}

// The day after a mold that's there from `arrives` has worked `days` of the openings, or all that
// are left. It's none if none are left.
fn Shortage.day_after_working(self, arrives: Day, days: Int) -> Day? {
  var left = days, until: Day? = none
  for opening in @openings {
    from = max(opening.from, arrives)
    if from >= opening.until { continue }
    if from + left <= opening.until { return from + left }
    left -= opening.until - from
    until = opening.until
  }

  until
}

fn Shortage.last_day_to_start(self, days: Int) -> Day {
  var left = days
  for opening in reverse @openings {
    if left <= opening.days() { return opening.until - left }
    left -= opening.days()
  }

  panic("no visit is longer than the openings")
}
