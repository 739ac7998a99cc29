// The problem as the search sees it. Factories, sizes, molds and orders are known by their
// positions, and days by their distance from the start. The search breaks ties by position, so all
// but the orders are sorted, and how the planner listed them changes nothing.
import time { Date, days_between }
import ../problem { Factory, Order, Problem, sorted_by_size }

pub type Day = Int

// The days from `from` up to, but not including, `until`.
pub data Span { from: Day, until: Day }

pub fn Span.days(self) -> Int { @until - @from }

pub fn Span.covers(self, other: Span) -> Bool { @from <= other.from and other.until <= @until }

pub fn Span.days_shared(self, other: Span) -> Int {
  max(min(@until, other.until) - max(@from, other.from), 0)
}

// Adds a span that comes after the others, and joins it to the last if they meet.
pub fn add_span(edit spans: List<Span>, span: Span) {
  if edit spans.last() is some(last) and last.until == span.from {
    last.until = span.until
  } else {
    spans.push(span)
  }
}

pub data Group { sites: List<Site>, sizes: List<MoldSet>, jobs: List<Job> }

pub data Site {
  name: Text,
  presses: Int,
  closed: List<Day>,   // Sorted, with no repeats and none before the start.
  days_to: List<Int>,  // The transfer time to each factory.
}

// The molds of one size.
pub data MoldSet { name: Text, pairs_per_day: Int, molds: List<Mold> }
pub data Mold { id: Text, home: Int, ready: Day = 0 }

// An order, whose pairs have to be made before the day `due`.
pub data Job { priority: Int, factory: Int, due: Day, cartons: Int, lines: List<Line> }
pub data Line { size: Int, pairs_per_carton: Int, made: Int = 0 }

// The pairs of this size that are still to be made, to fill so many cartons.
pub fn Line.pairs_lacking(self, cartons: Int) -> Int { max(cartons * @pairs_per_carton - @made, 0) }

// The problem has to be valid.
pub fn Group.new(problem: Problem) -> Group {
  factories = problem.factories.sorted_by(factory => factory.name)
  sites = factories.map(factory => site_of(problem, factories, factory))
  sizes = sorted_by_size(problem.pairs_per_day).map((name, pairs_per_day) => {
    molds = problem.molds.filter(mold => mold.size == name).map(mold => Mold {
      id: mold.id,
      home: factory_named(sites, mold.factory),
      ready: day_of(problem, mold.ready else problem.start),
    })

    MoldSet { name, pairs_per_day, molds: molds.sorted_by(mold => mold.id) }
  })

  Group { jobs: problem.orders.map(order => job_of(problem, sites, sizes, order)), sites, sizes }
}

fn site_of(problem: Problem, factories: [Factory], factory: Factory) -> Site {
  var closed = factory.closed.map(date => days_between(problem.start, date))
  closed.retain(day => day >= 0)
  closed.sort()
  closed.dedup()

  days_to = factories.map(other => transfer_days(problem, factory.name, other.name))
  Site { name: factory.name, presses: factory.presses, closed, days_to }
}

fn transfer_days(problem: Problem, from: Str, to: Str) -> Int {
  if from == to { return 0 }
  listed = problem.transfer_times.first_where(each => each.joins(from, to))
    else panic("a valid problem has every transfer time")
  listed.days
}

fn job_of(problem: Problem, sites: [Site], sizes: [MoldSet], order: Order) -> Job {
  Job {
    priority: order.priority,
    factory: factory_named(sites, order.factory),
    due: day_of(problem, order.ship_date),
    cartons: order.cartons,
    lines: sorted_by_size(order.assortment).map((name, pairs_per_carton) => {
      size =
        sizes.find_where(each => each.name == name) else panic("a valid problem lists every size")
      Line { size, pairs_per_carton, made: order.pairs_made(name) }
    }),
  }
}

// A date that has passed is like the first day: a late order has no days left, and a mold is ready.
pub fn day_of(problem: Problem, date: Date) -> Day { max(days_between(problem.start, date), 0) }

pub fn factory_named(sites: [Site], name: Str) -> Int {
  sites.find_where(site => site.name == name) else panic("a valid problem lists every factory")
}

// The positions of the jobs, in the order that they're served.
pub fn Group.serving_order(self) -> List<Int> {
  List.filled_by(@jobs.size, at => at).sorted_by(at => (@jobs[at].priority, @jobs[at].due, at))
}

// How many days the factory is open before `day`.
pub fn Site.open_days_before(self, day: Day) -> Int {
  day - @closed.partition_point(closed => closed < day)
}

// The stretches of days before `day` on which the factory is open, in order.
pub fn Site.open_spans_before(self, day: Day) -> List<Span> {
  var spans = List<Span>(), from = 0
  for closed in @closed {
    if closed >= day { break }
    if from < closed { spans.push(Span { from, until: closed }) }
    from = closed + 1
  }

  if from < day { spans.push(Span { from, until: day }) }
  spans
}
