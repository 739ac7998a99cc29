#!/bin/sh
# Adds the library to another project, as README.md says to, and uses it there. It runs in an empty
# folder.
set -eu

library=$(cd "$(dirname "$0")/.." && pwd)

stet new caller tool empty
cd caller
stet add "$library" group/molds

cp "$library/examples/march.json" src/
cat > src/main.stet <<'END'
import json
import time { Date }
import group/molds { Breach, Mistake, Mold, Percentage, Problem, advance, find_breach, make_plan }

const march: [u8] = embed "march.json"

fn main() {
  var problem = json.decode_strict<Problem>(march)
  var plan = make_plan(problem)
  for total in plan.customers() { Console.print("{total.customer} {total.full_cartons}") }

  later = advance(problem, plan, Date { year: 2027, month: 3, day: 9 })
  Console.print("{later.orders[2].pairs_made("41")}")

  plan.orders[2].full_cartons += 1
  Console.print("{find_breach(problem, plan) == Breach.carton_not_full}")

  problem.orders[0].reject_allowance = Percentage(2)
  if make_plan(problem).orders[0].extra_pairs is some(extra_pairs) {
    Console.print(extra_pairs.map((size, pairs) => "{pairs} of {size}").join(", "))
  }

  problem.molds.push(Mold { id: "42-a", size: "42", factory: "Hải Phòng" })
  _ = make_plan(problem) catch Mistake(mistake) { Console.print("{mistake}") }
}
END

stet run src/main.stet > printed
diff - printed <<'END'
Northtrail 300
Kestrel 560
Marlow 250
1400
true
18 of 38, 30 of 39, 0 of 40
mold 42-a is listed twice
END
