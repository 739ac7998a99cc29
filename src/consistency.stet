// Which problems have to be planned, and which refused. Only claims use this.
import time { days_between }
import ./problem { Problem }

pub spec fn lists_factory(problem: Problem, name: Str) -> Bool {
  any factory in problem.factories { factory.name == name }
}

pub spec fn times_listed(problem: Problem, a: Str, b: Str) -> Int {
  problem.transfer_times.count(listed => {
    (one, other) = listed.between
    (one == a and other == b) or (one == b and other == a)
  })
}

pub spec fn names_are_unique(problem: Problem) -> Bool {
  every i in 0..problem.factories.size {
    every j in 0..i { problem.factories[i].name != problem.factories[j].name }
  }
    and every i in 0..problem.molds.size {
      every j in 0..i { problem.molds[i].id != problem.molds[j].id }
    }
    and every i in 0..problem.orders.size {
      every j in 0..i { problem.orders[i].id != problem.orders[j].id }
    }
}

// There's one time for each two factories, and no other.
pub spec fn has_its_transfer_times(problem: Problem) -> Bool {
  every listed in problem.transfer_times {
    lists_factory(problem, listed.between.0)
      and lists_factory(problem, listed.between.1)
      and listed.between.0 != listed.between.1
  }
    and every i in 0..problem.factories.size {
      every j in i + 1..problem.factories.size {
        times_listed(problem, problem.factories[i].name, problem.factories[j].name) == 1
      }
    }
}

pub spec fn is_consistent(problem: Problem) -> Bool {
  names_are_unique(problem)
    and has_its_transfer_times(problem)
    and every mold in problem.molds {
      lists_factory(problem, mold.factory) and problem.pairs_per_day.has(mold.size)
    }
    and every order in problem.orders {
      lists_factory(problem, order.factory)
        and every size, _ in order.assortment { problem.pairs_per_day.has(size) }
        and every size, _ in order.made { order.assortment.has(size) }
        and problem.molds.size * days_between(problem.start, order.ship_date) <= 4_000_000_000
    }
    and every planned in problem.planned_transfers {
      lists_factory(problem, planned.to) and any mold in problem.molds { mold.id == planned.mold }
    }
}
