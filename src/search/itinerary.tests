import /src/samples { sample }

fn Itinerary.outline(self) -> Text {
  @stays
    .map(stay => {
      until = if stay.span.until == forever { "" } else { "{stay.span.until}" }
      "{["A", "B", "C"][stay.factory]} {stay.span.from}..{until}"
    })
    .join(", ")
}

// Starts at A, and follows each (factory, day) in turn.
fn sent(moves: [(Int, Day)]) -> Itinerary {
  var itinerary = Itinerary(0)
  for (to, leaves) in moves { itinerary.send(Group(sample([], [])), to, leaves) }
  itinerary
}

test "a mold arrives after the transfer time" {
  expect sent([]).outline() == "A 0.."
  expect sent([(1, 0)]).outline() == "A 0..0, B 2.."
  expect sent([(1, 3), (2, 6)]).outline() == "A 0..3, B 5..6, C 8.."
}

test "a stop with no day in it is skipped" {
  expect sent([(1, 3), (2, 5)]).outline() == "A 0..3, C 5.."
  expect sent([(1, 3), (0, 4)]).outline() == "A 0.."
  expect sent([(1, 3), (2, 1)]).outline() == "A 0..1, C 3.."
}

type FactoryNumber = Int where 0 <= it <= 2
type NearbyDay = Int where 0 <= it <= 12

test "a mold is never at two factories on one day" (moves: List<(FactoryNumber, NearbyDay)>) {
  stays = sent(moves.map(((to, leaves)) => (Int(to), Int(leaves)))).stays
  expect stays[0].factory == 0 and stays[0].span.from == 0
  for at in 1..stays.size {
    expect stays[at].factory != stays[at - 1].factory
    expect stays[at].span.from == stays[at - 1].span.until + 2
    expect stays[at].span.days() > 0
  }
}
