// The maximum flow of capacity.stet's network. A search can ask for half a million of these, so
// this makes use of the network's shape, which is several times quicker than a general method.

// A number of mold days for each size and period.
pub type Grid { pub readonly sizes: Int, periods: Int, mold_days: List<Int> }

pub fn Grid.new(sizes: Int, periods: Int) -> Grid {
  Grid { sizes, periods, mold_days: List.filled(sizes * periods, 0) }
}

pub fn Grid.at(self, size: Int, period: Int) -> edit Int { @mold_days[size * @periods + period] }

// How a period gets more work in one size. The work is moved from another period, or with none,
// it's work that was left over.
data Shift { size: Int, from: Int? }

pub type Flow {
  pub readonly mold_days: Int = 0,  // The work that fits.

  // The minimum cut. For each size, work left over can reach this many periods from the first.
  pub readonly periods_reached: List<Int>,
  shifts: List<Shift?>,  // How it can reach each period's presses, if it can.

  worked: Grid,
  backlog: Grid,    // What's due in this period or later, and isn't worked in this period or later.
  free: List<Int>,  // Each period's press days.
}

pub fn Flow.maximum(due: Grid, offered: Grid, press_days: [Int]) -> Flow {
  var flow = Flow {
    periods_reached: List.filled(due.sizes, 0),
    shifts: List.filled(press_days.size, none),
    worked: Grid(due.sizes, press_days.size),
    backlog: copy due,
    free: copy press_days,
  }

  // Most of the work fits if each size in turn works as late as it can.
  for size in 0..due.sizes {
    var backlog = 0
    for period in reverse 0..press_days.size {
      backlog += due.at(size, period)
      mold_days = min(backlog, min(offered.at(size, period), flow.free[period]))
      backlog -= mold_days
      flow.backlog.at(size, period) = backlog
      flow.worked.at(size, period) = mold_days
      flow.free[period] -= mold_days
      flow.mold_days += mold_days
    }
  }

  // The rest is fitted by moving other work out of its way, until none can be.
  loop {
    before = flow.mold_days
    for period in flow.explore(offered) {
      if flow.free[period] > 0 { flow.fill(offered, period) }
    }

    if flow.mold_days == before { return flow }
  }
}

pub fn Flow.reaches_presses(self, period: Int) -> Bool { @shifts[period] is not none }

// The periods whose presses the work left over can reach, with the fewest shifts first.
fn Flow.explore(edit self, offered: Grid) -> List<Int> {
  for edit reached in @periods_reached { reached = 0 }
  for edit shift in @shifts { shift = none }
  var found = List<Int>(), next = 0
  for size in 0..offered.sizes { @spread(offered, Shift { size, from: none }, edit found) }
  while found.get(next) is some(period) {
    next += 1
    for size in 0..offered.sizes {
      if period >= @periods_reached[size] and @worked.at(size, period) > 0 {
        @spread(offered, Shift { size, from: period }, edit found)
      }
    }
  }

  found
}

// Work can move to any earlier period, and to later ones for as long as there's a backlog.
fn Flow.spread(edit self, offered: Grid, shift: Shift, edit found: List<Int>) {
  var period = @periods_reached[shift.size]
  while period < @free.size
      and (period <= (shift.from else -1) or @backlog.at(shift.size, period) > 0) {
    if @shifts[period] is none and @worked.at(shift.size, period) < offered.at(shift.size, period) {
      @shifts[period] = shift
      found.push(period)
    }

    period += 1
  }

  @periods_reached[shift.size] = period
}

// Moves as much work as it can along the shifts that lead to this period's free presses. Moving
// work later takes from the backlog of the periods between, and moving it earlier adds to that.
fn Flow.fill(edit self, offered: Grid, last: Int) {
  var mold_days = @free[last], next: Int? = last
  while next is some(period) {
    Shift { size, from } = @shifts[period] else panic("it was reached")
    mold_days = min(mold_days, offered.at(size, period) - @worked.at(size, period))
    if from is some(source) { mold_days = min(mold_days, @worked.at(size, source)) }
    for at in (from else -1) + 1..period + 1 { mold_days = min(mold_days, @backlog.at(size, at)) }
    if mold_days == 0 { return }
    next = from
  }

  @free[last] -= mold_days
  @mold_days += mold_days
  next = last
  while next is some(period) {
    Shift { size, from } = @shifts[period] else panic("it was reached")
    @worked.at(size, period) += mold_days
    if from is some(source) { @worked.at(size, source) -= mold_days }
    for at in (from else -1) + 1..period + 1 { @backlog.at(size, at) -= mold_days }
    for at in period + 1..(from else -1) + 1 { @backlog.at(size, at) += mold_days }
    next = from
  }
}
