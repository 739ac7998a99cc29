import ./samples { day, order, sample }

fn valid() -> Problem { sample([("38", "A"), ("39", "B")], [order(1, "A", 5, 3)]) }

fn mistake_after(change: fn(edit Problem)) -> Text {
  var problem = valid()
  change(edit problem)
  problem.validate() catch mistake { return "{mistake}" }
  "no mistake"
}

test "a consistent problem is accepted" {
  expect mistake_after(_ => {}) == "no mistake"
}

test "a name is listed only once" {
  expect mistake_after(p => p.factories[2].name = "A") == "factory A is listed twice"
  expect mistake_after(p => p.molds[1].id = "m0") == "mold m0 is listed twice"
  expect mistake_after(p => p.orders.push(order(1, "B", 9, 1))) == "order o1 is listed twice"
}

test "whatever is referred to has to be listed" {
  expect mistake_after(p => p.molds[0].factory = "Z")
    == "mold m0 names factory Z, which isn't listed"
  expect mistake_after(p => p.orders[0].factory = "Z")
    == "order o1 names factory Z, which isn't listed"
  expect mistake_after(p => p.transfer_times[0].between = each(("A", "Z"), ("Z", "A")))
    == "a transfer time names factory Z, which isn't listed"
  expect mistake_after(p => p.molds[0].size = "50")
    == "mold m0 has size 50, which isn't in pairs_per_day"
  expect mistake_after(p => p.molds[0].size = "38.0")
    == "mold m0 has size 38.0, which isn't in pairs_per_day"
  expect mistake_after(p => p.orders[0].assortment["50"] = 1)
    == "order o1 has size 50, which isn't in pairs_per_day"
}

test "a planned transfer has to name a listed mold and factory" {
  (mold, to, expected) = each(
    ("m0", "A", "no mistake"),
    ("m9", "B", "a planned transfer names mold m9, which isn't listed"),
    ("m0", "Z", "a planned transfer names factory Z, which isn't listed"),
  )
  planned = PlannedTransfer { mold, to, leaves: day(0) }
  expect mistake_after(p => p.planned_transfers.push(planned)) == expected
}

test "made pairs have to be of the order's own sizes" {
  expect mistake_after(p => p.orders[0].made["39"] = each(0, 1))
    == "order o1 has made size 39, which isn't in its assortment"
}

test "each two factories have exactly one transfer time" {
  expect mistake_after(p => p.transfer_times.truncate(2))
    == "there's no transfer time between B and C"
  expect mistake_after(p => p.transfer_times[2].between = ("B", "A"))
    == "there's more than one transfer time between A and B"
  expect mistake_after(p => p.transfer_times[2].between = ("B", "B"))
    == "there's a transfer time from B to itself"
}

test "a value is checked as it's read" {
  written = json.encode(valid())
  expect json.decode_strict<Problem>(written) == valid()

  (good, bad, path) = each(
    (`"cartons":3`, `"cartons":-1`, "orders[0].cartons"),
    (`"cartons":3`, `"cartons":1000001`, "orders[0].cartons"),
    (`"assortment":{"38":10}`, `"assortment":{}`, "orders[0].assortment"),
    (`"assortment":{"38":10}`, `"assortment":{"38":1.5}`, "orders[0].assortment.38"),
    (`"made":{}`, `"made":{"38":-1}`, "orders[0].made.38"),
    (`"39":10`, `"39":0`, "pairs_per_day.39"),
    (`"Lotus"`, `" "`, "orders[0].customer"),
    (`"2027-03-06"`, `"2027-02-30"`, "orders[0].ship_date"),
  )
  _ = json.decode_strict<Problem>(written.replace(good, bad)) catch e {
    expect e.path == path
    return
  }

  panic("{bad} was accepted")
}

test "more mold days than the search can count are refused" {
  var problem = sample(List.filled(2001, ("38", "A")), [order(1, "A", 2_000_000, 1)])
  expect problem.validate() fails :too_many_mold_days("o1")
  expect mistake_after(p => p = copy problem)
    == "order o1 ships more than 4 billion mold days from the start"
  problem.molds.truncate(2000)
  problem.validate()
}
