// What the planner supplies: the factories, the molds and the orders.
import json { Json }
import time { Date, days_between }
import ./consistency { has_its_transfer_times, is_consistent }

// Far above any real order or factory. It keeps every total of planned pairs within an Int.
const max_count = 1_000_000

// The search counts mold days in 32 bits. That's a thousand molds for ten thousand years.
const max_mold_days = 4_000_000_000

pub type Count = Int where 0 <= it <= max_count
pub type PositiveCount = Int where 1 <= it <= max_count
pub type Pairs = Int where it >= 0
pub type Percentage = Int where 0 <= it <= 100
pub type Name = Text where not it.is_blank(), "can't be blank"

// The pairs of each size that go in one carton.
pub type Assortment = Map<Text, PositiveCount> where it.size > 0, "needs at least one size"

pub data Problem {
  start: Date,  // The first day that can be planned.
  factories: List<Factory>,
  transfer_times: List<TransferTime> = [],  // One for each two factories.
  pairs_per_day: Map<Text, PositiveCount>,  // What one mold makes in a day, by size.
  molds: List<Mold>,
  orders: List<Order>,
  planned_transfers: List<PlannedTransfer> = [],  // Advice, which is taken in the order listed.
}

// A press runs one mold a day.
pub data Factory { name: Name, presses: Count, closed: List<Date> = [] }

pub data TransferTime { between: (Text, Text), days: Count }

// `factory` is where the mold is at the start, or where it's bound. `ready` is the first date on
// which it can work there, or leave.
pub data Mold { id: Name, size: Text, factory: Text, ready: Date? = none }

pub data Order {
  id: Name,
  customer: Name,
  factory: Text,
  priority: Int,  // The lowest number is served first.
  ship_date: Date,
  cartons: Count,
  assortment: Assortment,
  made: Map<Text, Pairs> = Map(),  // What was made before the start, by size.
  promised: Count? = none,  // The cartons that the customer was last told. It changes no plan.
  reject_allowance: Percentage? = none,  // How far to run over in each size, against rejects.
}

// It goes from wherever the mold then is, on the date `leaves` or as soon afterwards as it can.
pub data PlannedTransfer { mold: Text, to: Text, leaves: Date }

pub Problem is Json

pub fn Order.pairs_made(self, size: Str) -> Pairs { @made.get(size) else 0 }

// The order in which sizes are planned and listed: numbers from the smallest, and then any others.
pub fn sorted_by_size<Value: Plain + Equal>(counts: Map<Text, Value>) -> Map<Text, Value> {
  claim every size: Text { result.get(size) == counts.get(size) }

  sizes = counts.keys().sorted_by(size => (size.to_float() else F64.infinity(), size))
  Map.of(sizes, size => (size, counts[size]))
}

pub fn TransferTime.joins(self, a: Str, b: Str) -> Bool {
  (@between.0 == a and @between.1 == b) or (@between.0 == b and @between.1 == a)
}

// Why a problem can't be planned.
pub type Mistake =
  | repeated_factory(Text)
  | repeated_mold(Text)
  | repeated_order(Text)
  | unknown_factory(place: Text, factory: Text)
  | unknown_size(place: Text, size: Text)
  | unknown_mold(Text)
  | made_outside_assortment(order: Text, size: Text)
  | transfer_to_itself(Text)
  | missing_transfer_time(Text, Text)
  | repeated_transfer_time(Text, Text)
  | too_many_mold_days(order: Text)

pub Mistake is Shown {
  fn text(self) -> Text {
    match self {
      :repeated_factory(name) => "factory {name} is listed twice"
      :repeated_mold(id) => "mold {id} is listed twice"
      :repeated_order(id) => "order {id} is listed twice"
      :unknown_factory(place, factory) => "{place} names factory {factory}, which isn't listed"
      :unknown_size(place, size) => "{place} has size {size}, which isn't in pairs_per_day"
      :unknown_mold(id) => "a planned transfer names mold {id}, which isn't listed"
      :made_outside_assortment(id, size) =>
        "order {id} has made size {size}, which isn't in its assortment"
      :transfer_to_itself(name) => "there's a transfer time from {name} to itself"
      :missing_transfer_time(a, b) => "there's no transfer time between {a} and {b}"
      :repeated_transfer_time(a, b) => "there's more than one transfer time between {a} and {b}"
      :too_many_mold_days(id) => "order {id} ships more than 4 billion mold days from the start"
    }
  }
}

// Checks that each name is listed once, and that whatever is referred to is listed.
pub fn Problem.validate(self) fails Mistake {
  claim succeeds == is_consistent(self)

  if first_repeat(@factories.map(each => each.name)) is some(name) { fail :repeated_factory(name) }
  if first_repeat(@molds.map(each => each.id)) is some(id) { fail :repeated_mold(id) }
  if first_repeat(@orders.map(each => each.id)) is some(id) { fail :repeated_order(id) }

  @validate_transfer_times()

  for mold in @molds {
    @validate_factory("mold {mold.id}", mold.factory)
    @validate_size("mold {mold.id}", mold.size)
  }

  for order in @orders {
    @validate_factory("order {order.id}", order.factory)
    for size, _ in order.assortment { @validate_size("order {order.id}", size) }
    for size, _ in order.made {
      if not order.assortment.has(size) { fail :made_outside_assortment(order.id, size) }
    }

    if @molds.size * days_between(@start, order.ship_date) > max_mold_days {
      fail :too_many_mold_days(order.id)
    }
  }

  for planned in @planned_transfers {
    if not @molds.any(mold => mold.id == planned.mold) { fail :unknown_mold(planned.mold) }
    @validate_factory("a planned transfer", planned.to)
  }
}

fn Problem.validate_transfer_times(self) fails Mistake {
  claim succeeds == has_its_transfer_times(self)

  for transfer_time in @transfer_times {
    (a, b) = transfer_time.between
    @validate_factory("a transfer time", a)
    @validate_factory("a transfer time", b)
    if a == b { fail :transfer_to_itself(a) }
  }

  // A forgotten time would silently keep molds from moving, so each one is required.
  for at, a in @factories {
    for b in @factories[at + 1..] {
      listed = @transfer_times.count(each => each.joins(a.name, b.name))
      if listed == 0 { fail :missing_transfer_time(a.name, b.name) }
      if listed > 1 { fail :repeated_transfer_time(a.name, b.name) }
    }
  }
}

fn Problem.validate_factory(self, place: Str, name: Str) fails Mistake {
  if not @factories.any(factory => factory.name == name) { fail :unknown_factory(place, name) }
}

fn Problem.validate_size(self, place: Str, size: Str) fails Mistake {
  if not @pairs_per_day.has(size) { fail :unknown_size(place, size) }
}

fn first_repeat(names: [Name]) -> Text? {
  claim (result is none) == every i in 0..names.size {
    every j in 0..i { names[i] != names[j] }
  }

  var seen = Set<Text>()
  for at, name in names {
    invariant every each in seen {
      any i in 0..at { names[i] == each }
    }

    if seen.has(name) { return name }
    seen.add(name)
  }

  none
}
