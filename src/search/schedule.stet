// Decides which mold works for which order on each day.
import ./allocation { Allocation }
import ./capacity { Workload }
import ./demand { mold_days_for }
import ./earliest_work { earliest_work }
import ./group { Day, Group, Span }

// Days on which one mold is in a press. `mold` is its position among the molds of its size.
data Booking { size: Int, mold: Int, span: Span }

// The part of a booking that goes to one job.
pub data Batch { job: Int, factory: Int, size: Int, mold: Int, span: Span, pairs: Int }

// With loose packing, a mold may wait for one press while another is free. A plan's is tight.
pub type Packing = loose | tight

// The batches that fill the allocation's cartons, by their first day.
pub fn schedule(group: Group, allocation: Allocation, packing: Packing = :tight) -> List<Batch> {
  var batches = List<Batch>()
  for factory in 0..group.sites.size {
    bookings = book_presses(group, allocation, factory, packing)
    for size in 0..group.sizes.size {
      var free = Deque<Booking>()
      for booking in bookings {
        if booking.size == size { free.push_back(booking) }
      }

      batches.append(share_out(group, allocation.cartons, factory, size, free))
    }
  }

  batches.sorted_by(batch => batch.span.from)
}

pub fn batches_for(batches: [Batch], jobs: [Int]) -> List<Batch> {
  wanted = Set.of(jobs)
  batches.filter(batch => wanted.has(batch.job))
}

// The bookings of each period in turn.
fn book_presses(
  group: Group,
  allocation: Allocation,
  factory: Int,
  packing: Packing,
) -> List<Booking> {
  workload = Workload(group, allocation.fleet, allocation.demand, factory)
  var bookings = List<Booking>()
  for at, mold_days_by_size in earliest_work(workload) {
    period = workload.periods[at]
    var presses = Presses {
      period,
      next_day: period.from,
      spare_days: group.sites[factory].presses * period.days() - mold_days_by_size.sum(),
    }

    first = bookings.size
    for size, mold_days in mold_days_by_size {
      var left = mold_days
      for mold, itinerary in allocation.fleet[size] {
        if left == 0 or not itinerary.is_at(factory, period) { continue }
        days = min(left, period.days())
        for span in presses.book(days) { bookings.push(Booking { size, mold, span }) }
        left -= days
      }
    }

    if packing is :tight {
      move_up(edit bookings[first..], period, group.sites[factory].presses)
    }
  }

  bookings
}

// Gives each of a period's bookings the first press that's free once its mold is. They're taken in
// the order that they start, so none ends later than it did.
fn move_up(edit bookings: [Booking], period: Span, presses: Int) {
  var press_free = List.filled(min(presses, bookings.size), period.from)
  var mold_free = Map<(Int, Int), Day>()
  for at in List
      .filled_by(bookings.size, each => each)
      .sorted_by(each => bookings[each].span.from) {
    edit booking = bookings[at]
    ready = mold_free.get((booking.size, booking.mold)) else period.from
    press = press_free.find_min_by(day => (day < ready, day)) else panic("a booking has a press")
    booking.span = Span { from: press_free[press], until: press_free[press] + booking.span.days() }
    press_free[press] = booking.span.until
    mold_free[(booking.size, booking.mold)] = booking.span.until
  }
}

// Fills a factory's presses for one period, one press after another.
type Presses { period: Span, next_day: Day, spare_days: Int }

// Work that runs past the period's end goes at the start of the next press. The two parts can't
// overlap, since together they're no longer than the period (McNaughton's rule).
fn Presses.book(edit self, days: Int) -> List<Span> {
  require 1 <= days <= @period.days()

  // If the rest of this press can be spared, the mold gets a fresh one and starts at once.
  days_left = @period.until - @next_day
  if days_left == 0 or (@next_day > @period.from and days_left <= @spare_days) {
    @spare_days -= days_left
    @next_day = @period.from
  }

  from = @next_day
  @next_day += days
  if @next_day <= @period.until { return [Span { from, until: @next_day }] }

  @next_day -= @period.days()
  [Span { from: @period.from, until: @next_day }, Span { from, until: @period.until }]
}

// Hands out one size's bookings, with the earliest going to the orders that ship first.
fn share_out(
  group: Group,
  cartons: [Int],
  factory: Int,
  size: Int,
  take free: Deque<Booking>,
) -> List<Batch> {
  mold_set = group.sizes[size]
  var batches = List<Batch>()
  for at in group.serving_order().sorted_by(each => group.jobs[each].due) {
    if group.jobs[at].factory != factory { continue }
    line = group.jobs[at].lines.first_where(each => each.size == size) else continue

    var pairs_left = line.pairs_lacking(cartons[at])
    while pairs_left > 0 {
      booking = free.pop_front() else panic("the presses are booked for the whole demand")
      Span { from, until } = booking.span
      days = min(until - from, mold_days_for(pairs_left, mold_set.pairs_per_day))
      if from + days < until {
        free.push_front(Booking { ..booking, span: Span { from: from + days, until } })
      }

      pairs = min(pairs_left, days * mold_set.pairs_per_day)
      pairs_left -= pairs
      span = Span { from, until: from + days }
      batches.push(Batch { job: at, factory, size, mold: booking.mold, span, pairs })
    }
  }

  batches
}
