// Writes a plan for people, or for other programs, and reads it back.
import format { Flat }
import json { Json }
import unicode { Align, format_table }
import ./plan { CustomerTotal, Limit, Plan }

data JsonReport { customers: List<CustomerTotal> = [], plan: Flat<Plan> }

JsonReport is Json

pub fn as_json(plan: Plan) -> Text {
  json.pretty(json.encode(JsonReport { customers: plan.customers(), plan: Flat(plan) })) + "\n"
}

// The customers' totals are left behind, since they follow from the orders.
pub fn from_json(written: [u8]) -> Plan { json.decode_strict<JsonReport>(written).plan.value }

pub fn as_tables(plan: Plan) -> Text {
  sections = [customers(plan), orders(plan), transfers(plan), production(plan)]
  sections.join("\n")
}

fn customers(plan: Plan) -> Text {
  section(
    "Customers",
    [("Customer", :left), ("Ordered", :right), ("Full cartons", :right)],
    plan.customers().map(total => [total.customer, "{total.ordered}", "{total.full_cartons}"]),
  )
}

fn orders(plan: Plan) -> Text {
  has_promises = plan.orders.any(each => each.promised is not none)
  has_allowances = plan.orders.any(each => each.extra_pairs is not none)
  has_extras_short = plan.orders.any(each => each.extras_short is not none)
  var columns: List<(Text, Align)> = [
    ("Order", :left),
    ("Customer", :left),
    ("Ordered", :right),
    ("Full cartons", :right),
  ]
  if has_promises { columns.extend([("Promised", :right), ("Change", :right)]) }
  if has_allowances { columns.push(("Extra pairs", :right)) }
  if has_extras_short { columns.push(("Extras short", :left)) }
  columns.push(("Limited by", :left))

  section("Orders", columns, plan.orders.map(each => {
    var row: List<Text> = [each.order, each.customer, "{each.ordered}", "{each.full_cartons}"]
    if has_promises {
      row.extend([number_text(each.promised), number_text(each.change)])
    }

    if has_allowances {
      row.push(number_text(each.extra_pairs.map(sizes => sizes.values().sum())))
    }

    if has_extras_short { row.push(extras_short_text(each.extras_short)) }
    row.push(limit_text(each.limit))
    row
  }))
}

fn number_text(number: Int?) -> Text { number.map(value => "{value}") else "-" }

fn extras_short_text(extras_short: Map<Text, Int>?) -> Text {
  sizes = extras_short else return "-"
  sizes.map((size, pairs) => "{pairs} in size {size}").join(", ")
}

fn limit_text(limit: Limit?) -> Text {
  Limit { cause, sizes } = limit else return "-"
  named = "{if sizes.size == 1 { "size" } else { "sizes" }} {sizes.join(", ")}"
  match cause {
    :molds => "molds in {named}"
    :presses => "presses for {named}"
    :working_days => "no working day before the ship date"
  }
}

expect limit_text(Limit { cause: :presses, sizes: ["38", "39"] }) == "presses for sizes 38, 39"

fn transfers(plan: Plan) -> Text {
  section(
    "Transfers",
    [
      ("Mold", :left),
      ("Size", :left),
      ("From", :left),
      ("To", :left),
      ("Leaves", :left),
      ("Arrives", :left),
    ],
    plan.transfers.map(each => [
      each.mold,
      each.size,
      each.from,
      each.to,
      "{each.leaves}",
      "{each.arrives}",
    ]),
  )
}

fn production(plan: Plan) -> Text {
  section(
    "Production",
    [
      ("Factory", :left),
      ("Mold", :left),
      ("Size", :left),
      ("Order", :left),
      ("First day", :left),
      ("Last day", :left),
      ("Pairs", :right),
    ],
    plan.production.map(run => [
      run.factory,
      run.mold,
      run.size,
      run.order,
      "{run.first_day}",
      "{run.last_day}",
      "{run.pairs}",
    ]),
  )
}

fn section(title: Str, columns: [(Text, Align)], take rows: List<List<Text>>) -> Text {
  if rows.is_empty() { return "{title}: none\n" }
  rows.insert(0, columns.map(column => column.0))
  "{title}\n{format_table(rows, columns.map(column => column.1))}"
}
