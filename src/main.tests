// These tests run the real main on a simulated machine.
import server/scenarios { CommandResult, run_command, write_file }
import ./cases { cartons_in, lacks_size_42, with_one_mold }
import ./problem { Count }

const small = `
  {
    "start": "2027-03-01",
    "factories": [
      {"name": "Đồng Nai", "presses": 2, "closed": ["2027-03-07"]},
      {"name": "Long An", "presses": 1}
    ],
    "transfer_times": [{"between": ["Đồng Nai", "Long An"], "days": 1}],
    "pairs_per_day": {"38": 100},
    "molds": [{"id": "38-a", "size": "38", "factory": "Đồng Nai"}],
    "orders": [
      {"id": "PO-1", "customer": "Lotus", "factory": "Đồng Nai", "priority": 1,
       "ship_date": "2027-03-04", "cartons": 15, "assortment": {"38": 12}},
      {"id": "PO-2", "customer": "Lotus", "factory": "Long An", "priority": 2,
       "ship_date": "2027-03-06", "cartons": 30, "assortment": {"38": 12}}
    ]
  }
  `

fn with_tool(scene: fn()) {
  scenarios.run(main, autostart: false, files: [("small.json", small)], scene)
}

const readme: Str = embed "../README.md"
const first_example: Str = embed "../examples/small.json"

test "README.md shows its first example, and just what that prints" with scenarios {
  with_tool(() => {
    expect readme.contains("```json\n{first_example}```")
    expect readme.contains("```text\n{run_command("", input: first_example).stdout}```")
  })
}

test "the plan is printed as tables" with scenarios {
  expected = """
    Customers
    Customer  Ordered  Full cartons
    Lotus          45            31

    Orders
    Order  Customer  Ordered  Full cartons  Limited by
    PO-1   Lotus          15            15  -
    PO-2   Lotus          30            16  molds in size 38

    Transfers
    Mold  Size  From      To       Leaves      Arrives
    38-a  38    Đồng Nai  Long An  2027-03-03  2027-03-04

    Production
    Factory   Mold  Size  Order  First day   Last day    Pairs
    Đồng Nai  38-a  38    PO-1   2027-03-01  2027-03-02    180
    Long An   38-a  38    PO-2   2027-03-04  2027-03-05    192

    """
  with_tool(() => {
    expect run_command("small.json") == CommandResult { stdout: expected }
    expect run_command("", input: small) == CommandResult { stdout: expected }
  })
}

test "a plan that makes nothing says why" with scenarios {
  expected = """
    Customers
    Customer  Ordered  Full cartons
    Lotus          45             0

    Orders
    Order  Customer  Ordered  Full cartons  Limited by
    PO-1   Lotus          15             0  no working day before the ship date
    PO-2   Lotus          30             0  no working day before the ship date

    Transfers: none

    Production: none

    """
  with_tool(() => {
    expect run_command("", input: small.replace("2027-03-01", "2027-03-06"))
      == CommandResult { stdout: expected }
  })
}

test "the plan is printed as JSON" with scenarios {
  expected = `
    {
      "customers": [{"customer": "Lotus", "ordered": 45, "full_cartons": 31}],
      "orders": [
        {"order": "PO-1", "customer": "Lotus", "ordered": 15, "full_cartons": 15},
        {"order": "PO-2", "customer": "Lotus", "ordered": 30, "full_cartons": 16,
         "limit": {"cause": "molds", "sizes": ["38"]}}
      ],
      "production": [
        {"factory": "Đồng Nai", "mold": "38-a", "size": "38", "order": "PO-1",
         "first_day": "2027-03-01", "last_day": "2027-03-02", "pairs": 180},
        {"factory": "Long An", "mold": "38-a", "size": "38", "order": "PO-2",
         "first_day": "2027-03-04", "last_day": "2027-03-05", "pairs": 192}
      ],
      "transfers": [
        {"mold": "38-a", "size": "38", "from": "Đồng Nai", "to": "Long An",
         "leaves": "2027-03-03", "arrives": "2027-03-04"}
      ]
    }
    `
  with_tool(() => {
    result = run_command("small.json --json")
    expect result.exit_code == 0
    expect json.decode<json.Tree>(result.stdout) == json.decode<json.Tree>(expected)
  })
}

test "an order that was promised cartons shows the change" with scenarios {
  input = small.replace(`"cartons": 30`, `"cartons": 30, "promised": 20`)
  expected = """
    Order  Customer  Ordered  Full cartons  Promised  Change  Limited by
    PO-1   Lotus          15            15         -       -  -
    PO-2   Lotus          30            16        20      -4  molds in size 38
    """
  with_tool(() => {
    expect run_command("", input: input).stdout.contains(expected)

    plan = json.parse(run_command("--json", input: input).stdout)
    expect plan.at("orders").item(1).at("promised").int() == 20
    expect plan.at("orders").item(1).at("change").int() == -4
  })
}

test "an order with an allowance shows its extra pairs, even if that's 0" with scenarios {
  (allowance, extra) = each((2, 4), (0, 0))
  fields = `"cartons": 30, "promised": 20, "reject_allowance": ` + "{allowance}"
  input = small.replace(`"cartons": 30`, fields)
  expected = """
    Order  Customer  Ordered  Full cartons  Promised  Change  Extra pairs  Limited by
    PO-1   Lotus          15            15         -       -            -  -
    PO-2   Lotus          30            16        20      -4            {extra}  molds in size 38
    """
  with_tool(() => {
    expect run_command("", input: input).stdout.contains(expected)

    plan = json.parse(run_command("--json", input: input).stdout)
    expect plan.at("orders").item(1).at("extra_pairs").at("38").int() == extra
  })
}

test "a wrong problem is explained, and exits with 1" with scenarios {
  (good, bad, message) = each(
    (`"presses": 1`, `"presses": -1`, `"factories[1].presses": must be 0 to 1000000`),
    (
      `"closed"`,
      `"colsed"`,
      `"factories[0]": line 4: colsed isn't allowed here. Did you mean closed?`,
    ),
    (`"PO-2"`, `"PO-1"`, "order PO-1 is listed twice"),
  )
  with_tool(() => {
    expect run_command("", input: small.replace(good, bad))
      == CommandResult { exit_code: 1, stderr: "molds: {message}\n" }
  })
}

test "an allowance that isn't a whole percentage exits with 1" with scenarios {
  (allowance, reason) =
    each(("-1", "must be 0 to 100"), ("101", "must be 0 to 100"), ("2.5", "must be a whole number"))
  input = small.replace(`"cartons": 15`, `"cartons": 15, "reject_allowance": ` + allowance)
  with_tool(() => {
    expect run_command("", input: input)
      == CommandResult { exit_code: 1, stderr: "molds: \"orders[0].reject_allowance\": {reason}\n" }
  })
}

test "a missing file or a wrong option exits with 2" with scenarios {
  with_tool(() => {
    expect run_command("x")
      == CommandResult { exit_code: 2, stderr: "molds: \"x\": no such file or folder\n" }
    expect run_command("--fast").exit_code == 2
  })
}

test "a printed plan advances its problem, which can be planned again" with scenarios {
  var expected = json.decode_strict<Problem>(small.replace("2027-03-01", "2027-03-05"))
  expected.molds[0].factory = "Long An"
  for at, (made, promised) in [(180, 15), (100, 16)] {
    expected.orders[at].made["38"] = made
    expected.orders[at].promised = promised
  }

  with_tool(() => {
    write_file("plan.json", run_command("small.json --json").stdout)
    advanced = run_command("small.json --advance 2027-03-05 --plan plan.json")
    expect advanced.exit_code == 0 and json.decode_strict<Problem>(advanced.stdout) == expected
    expect run_command("--json --advance 2027-03-05 --plan plan.json", input: small) == advanced

    again = report.from_json(run_command("--json", input: advanced.stdout).stdout)
    expect again.orders.filter_map(outcome => outcome.change) == [0, 0]
  })
}

test "a wrong plan or an earlier date is explained, and exits with 1" with scenarios {
  (date, good, bad, message) = each(
    ("2027-02-28", "192", "192", "2027-02-28 is before the start, which is 2027-03-01"),
    ("2027-03-05", "192", "201", "the plan can't be followed: a run makes what its mold can't"),
    ("2027-03-05", "192", "true", `in the plan: "production[1].pairs": must be a whole number`),
    (
      "2027-03-05",
      "customers",
      "clients",
      "in the plan: line 2: the name at column 3 isn't allowed here",
    ),
  )
  with_tool(() => {
    write_file("plan.json", run_command("small.json --json").stdout.replace(good, bad))
    expect run_command("small.json --advance {date} --plan plan.json")
      == CommandResult { exit_code: 1, stderr: "molds: {message}\n" }
  })
}

test "advancing needs a date and a plan that can be read, or exits with 2" with scenarios {
  options = each(
    "--advance 2027-03-05",
    "--plan plan.json",
    "--advance 2027-02-30 --plan plan.json",
    "--advance 2027-03-05 --plan missing.json",
  )
  with_tool(() => {
    write_file("plan.json", run_command("small.json --json").stdout)
    result = run_command("small.json {options}")
    expect result.exit_code == 2 and result.stdout == ""
  })
}

test "a customer's accent may be typed either way" with scenarios {
  var problem = with_one_mold(List.filled(4, ("A", 3, 10, Count(10))))
  for at, name in ["Bi\u{300}nh", "B\u{ec}nh", "Binh", "b\u{ec}nh"] {
    problem.orders[at].customer = name
  }

  input = json.encode(problem)
  expected = """
    Customer  Ordered  Full cartons
    Bi\u{300}nh           20            20
    Binh           10            10
    b\u{ec}nh           10            10

    """
  with_tool(() => {
    expect run_command("", input: input).stdout.contains(expected)

    plan = run_command("--json", input: input).stdout
    expect json.parse(plan).at("customers").item(0).at("full_cartons").int() == 20
    expect report.from_json(plan).orders[1].customer == "B\u{ec}nh"
    write_file("plan.json", plan)
    expect run_command("--advance 2027-03-03 --plan plan.json", input: input).exit_code == 0
  })
}

// Its plan makes 360 pairs, on March 1 to 3.
fn thirty_cartons() -> Problem { with_one_mold([("A", 3, 10, 30)]) }

test "advancing to the start prints empty fields, and no ready date" with scenarios {
  input = json.encode(thirty_cartons())
  with_tool(() => {
    write_file("plan.json", run_command("--json", input: input).stdout)
    printed = run_command("--advance 2027-03-01 --plan plan.json", input: input).stdout
    expect printed.contains(
      each(`"start": "2027-03-01"`, `"made": {}`, `"promised": 30`, `"planned_transfers": []`)
    )
    expect printed.count(`"closed": []`) == 3 and not printed.contains("ready")
  })
}

test "advancing makes no use of the plan's customers" with scenarios {
  input = json.encode(thirty_cartons())
  customers = each("", `"customers": [{"customer": "Heron", "ordered": 1, "full_cartons": 1}],`)
  with_tool(() => {
    plan = run_command("--json", input: input).stdout
    write_file("plan.json", plan)
    advanced = run_command("--advance 2027-03-03 --plan plan.json", input: input)
    expect json.decode_strict<Problem>(advanced.stdout).orders[0].made.into_list() == [("42", 240)]

    write_file("plan.json", "\{" + customers + json.encode(report.from_json(plan))[1..])
    expect run_command("--advance 2027-03-03 --plan plan.json", input: input) == advanced
  })
}

test "a gain in cartons has no plus sign" with scenarios {
  var problem = thirty_cartons()
  problem.orders[0].promised = 20
  input = json.encode(problem)
  expected = """
    Order  Customer  Ordered  Full cartons  Promised  Change  Limited by
    o1     Lotus          30            30        20      10  -
    """
  with_tool(() => {
    expect run_command("", input: input).stdout.contains(expected)
    expect report.from_json(run_command("--json", input: input).stdout).orders[0].change == 10
  })
}

test "one factory needs no transfer times, and a priority may be 0 or less" with scenarios {
  input = `
    {
      "start": "2027-03-01",
      "factories": [{"name": "A", "presses": 2}],
      "pairs_per_day": {"42": 120},
      "molds": [{"id": "m1", "size": "42", "factory": "A"}],
      "orders": [
        {"id": "o1", "customer": "Lotus", "factory": "A", "priority": 0,
         "ship_date": "2027-03-06", "cartons": 40, "assortment": {"42": 12}},
        {"id": "o2", "customer": "Lotus", "factory": "A", "priority": -1,
         "ship_date": "2027-03-06", "cartons": 40, "assortment": {"42": 12}}
      ]
    }
    `
  with_tool(() => {
    plan = report.from_json(run_command("--json", input: input).stdout)
    expect cartons_in(plan) == [10, 40] and lacks_size_42(plan, 0)
  })
}
