// A slow model of the spec, for tiny problems. It tries all that each mold could do on each day,
// and calls nothing of the search's.
import time { days_between }
import ./plan { Transfer }
import ./problem { Problem }
import ./samples { day }

// A mold is at `factory` from the day `arrives`, and in transit before that.
data Place { factory: Text, arrives: Int }

// `pairs` has what's been made of each size of each order, and `working` the factory of each mold
// that's in a press today.
data State { places: List<Place>, pairs: List<List<Int>>, working: List<Text> }

// The cartons of each order, in every plan that's possible. If `transfers` is given, the molds make
// just those. Otherwise they may go anywhere.
pub fn possible_cartons(problem: Problem, transfers: List<Transfer>?) -> Set<List<Int>> {
  var states = Set<State>()
  states.add(State {
    places: problem.molds.map(mold => Place {
      factory: mold.factory,
      arrives: days_between(day(0), mold.ready else day(0)),
    }),
    pairs: problem.orders.map(each => {
      each.assortment.map(
        (size, pairs) => min(Int(each.made.get(size) else 0), each.cartons * pairs)
      )
    }),
    working: [],
  })

  days = problem.orders.map(each => days_between(problem.start, each.ship_date)).max() else 0
  for today in 0..days {
    for mold in 0..problem.molds.size {
      var next = Set<State>()
      for state in states {
        for moved in after_moving(problem, transfers, state, mold, today) {
          next.extend(after_working(problem, moved, mold, today))
        }
      }

      states = next
    }

    states = Set.of(states.map(state => State { ..state, working: [] }))
  }

  Set.of(states.map(state => cartons_filled(problem, state)))
}

// The most cartons for the first order, then the most for the second, and so on. A tiny problem
// lists its orders by priority.
pub fn best_cartons(problem: Problem, transfers: List<Transfer>?) -> List<Int> {
  possible_cartons(problem, transfers).keys().sorted().last() else panic("idling is possible")
}

fn after_moving(
  problem: Problem,
  transfers: List<Transfer>?,
  state: State,
  mold: Int,
  today: Int,
) -> List<State> {
  place = state.places[mold]
  if place.arrives > today { return [state] }

  var places: List<Place> = [Place { ..place, arrives: today }]
  if transfers is some(given) {
    for transfer in given {
      if transfer.mold == problem.molds[mold].id and transfer.leaves == day(today) {
        places = [Place { factory: transfer.to, arrives: days_between(day(0), transfer.arrives) }]
      }
    }
  } else {
    for listed in problem.transfer_times {
      (a, b) = listed.between
      if a == place.factory {
        places.push(Place { factory: b, arrives: today + listed.days })
      }

      if b == place.factory {
        places.push(Place { factory: a, arrives: today + listed.days })
      }
    }
  }

  places.map(each => {
    var moved = copy state
    moved.places[mold] = each
    moved
  })
}

fn after_working(problem: Problem, state: State, mold: Int, today: Int) -> List<State> {
  place = state.places[mold]
  size = problem.molds[mold].size
  factory = problem.factories.first_where(each => each.name == place.factory) else panic("listed")
  has_press = state.working.count(name => name == factory.name) < factory.presses

  var states: List<State> = [state]
  if place.arrives > today or not has_press or factory.closed.has(day(today)) { return states }
  for at, each in problem.orders {
    if each.factory != factory.name or day(today) >= each.ship_date { continue }
    for line, entry in each.assortment.entry_list() {
      if entry.key != size { continue }
      var worked = copy state
      output = problem.pairs_per_day.get(size) else panic("listed")
      worked.pairs[at][line] = min(state.pairs[at][line] + output, each.cartons * entry.value)
      worked.working.push(factory.name)
      states.push(worked)
    }
  }

  states
}

fn cartons_filled(problem: Problem, state: State) -> List<Int> {
  List.filled_by(problem.orders.size, at => {
    var cartons = 0
    per_carton = problem.orders[at].assortment.values()
    while every line in 0..per_carton.size {
      state.pairs[at][line] >= (cartons + 1) * per_carton[line]
    } {
      cartons += 1
    }

    cartons
  })
}
