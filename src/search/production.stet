// Turns an allocation into runs and transfers, with the problem's names and dates.
import time { Date }
import /src/plan { Run, Transfer }
import /src/problem { Problem }
import ./allocation { Allocation }
import ./capacity { Workload }
import ./demand { mold_days_for }
import ./group { Day, Group, Span }

// Days on which one mold is in a press. `mold` is its position among the molds of its size.
data Booking { size: Int, mold: Int, span: Span }

// The runs of each factory in turn, by their first day.
pub fn production(problem: Problem, group: Group, allocation: Allocation) -> List<Run> {
  var runs = List<Run>()
  for factory in 0..group.sites.size {
    bookings = book_presses(group, allocation, factory)
    var runs_here = List<Run>()
    for size in 0..group.sizes.size {
      var free = Deque<Booking>()
      for booking in bookings {
        if booking.size == size { free.push_back(booking) }
      }

      runs_here.append(share_out(problem, group, allocation.cartons, factory, size, free))
    }

    runs.append(joined(runs_here).sorted_by(run => run.first_day))
  }

  runs
}

// The transfers, by the day that they leave.
pub fn transfers(problem: Problem, group: Group, allocation: Allocation) -> List<Transfer> {
  var all = List<Transfer>()
  for size, mold_set in group.sizes {
    for mold, itinerary in allocation.fleet[size] {
      for at in 1..itinerary.stays.size {
        (before, after) = (itinerary.stays[at - 1], itinerary.stays[at])
        all.push(Transfer {
          mold: mold_set.molds[mold].id,
          size: mold_set.name,
          from: problem.factories[before.factory].name,
          to: problem.factories[after.factory].name,
          leaves: date_of(problem, before.span.until),
          arrives: date_of(problem, after.span.from),
        })
      }
    }
  }

  all.sorted_by(transfer => transfer.leaves)
}

// The bookings of each period in turn.
fn book_presses(group: Group, allocation: Allocation, factory: Int) -> List<Booking> {
  workload = Workload(group, allocation.fleet, allocation.demand, factory)
  var bookings = List<Booking>()
  for at, mold_days_by_size in workload.earliest_schedule() {
    period = workload.periods[at]
    var presses = Presses {
      period,
      next_day: period.from,
      spare_days: group.sites[factory].presses * period.days() - mold_days_by_size.sum(),
    }

    for size, mold_days in mold_days_by_size {
      var left = mold_days
      for mold, itinerary in allocation.fleet[size] {
        if left == 0 or not itinerary.is_at(factory, period) { continue }
        days = min(left, period.days())
        for span in presses.book(days) { bookings.push(Booking { size, mold, span }) }
        left -= days
      }
    }
  }

  bookings
}

// Fills a factory's presses for one period, one press after another.
type Presses { period: Span, next_day: Day, spare_days: Int }

// Work that runs past the period's end goes at the start of the next press. The two parts can't
// overlap, since together they're no longer than the period (McNaughton's rule).
fn Presses.book(edit self, days: Int) -> List<Span> {
  require 1 <= days <= @period.days()

  // If the rest of this press can be spared, the mold gets a fresh one and starts at once.
  days_left = @period.until - @next_day
  if days_left == 0 or (@next_day > @period.from and days_left <= @spare_days) {
    @spare_days -= days_left
    @next_day = @period.from
  }

  from = @next_day
  @next_day += days
  if @next_day <= @period.until { return [Span { from, until: @next_day }] }

  @next_day -= @period.days()
  [Span { from: @period.from, until: @next_day }, Span { from, until: @period.until }]
}

// Hands out one size's bookings, with the earliest going to the orders that ship first.
fn share_out(
  problem: Problem,
  group: Group,
  cartons: [Int],
  factory: Int,
  size: Int,
  take free: Deque<Booking>,
) -> List<Run> {
  mold_set = group.sizes[size]
  var runs = List<Run>()
  for at in group.serving_order().sorted_by(each => group.jobs[each].due) {
    if group.jobs[at].factory != factory { continue }
    line = group.jobs[at].lines.first_where(each => each.size == size) else continue

    var pairs_left = cartons[at] * line.pairs_per_carton
    while pairs_left > 0 {
      booking = free.pop_front() else panic("the presses are booked for the whole demand")
      Span { from, until } = booking.span
      days = min(until - from, mold_days_for(pairs_left, mold_set.pairs_per_day))
      if from + days < until {
        free.push_front(Booking { ..booking, span: Span { from: from + days, until } })
      }

      pairs = min(pairs_left, days * mold_set.pairs_per_day)
      pairs_left -= pairs
      runs.push(Run {
        factory: problem.factories[factory].name,
        mold: mold_set.molds[booking.mold].id,
        size: mold_set.name,
        order: problem.orders[at].id,
        first_day: date_of(problem, from),
        last_day: date_of(problem, from + days - 1),
        pairs,
      })
    }
  }

  runs
}

// Joins the runs in which a mold carries on with the same order on the next day.
fn joined(runs: [Run]) -> List<Run> {
  var whole = List<Run>()
  for run in runs.sorted_by(each => (each.mold, each.first_day)) {
    if edit whole.last() is some(previous)
        and previous.mold == run.mold
        and previous.order == run.order
        and previous.last_day.plus_days(1) == run.first_day {
      previous.last_day = run.last_day
      previous.pairs += run.pairs
    } else {
      whole.push(run)
    }
  }

  whole
}

fn date_of(problem: Problem, day: Day) -> Date {
  problem.start.plus_days(day) else panic("nothing is planned after the last ship date")
}
