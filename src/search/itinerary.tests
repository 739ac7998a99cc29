import /src/samples { sample }

fn Itinerary.outline(self) -> Text {
  @stays
    .map(stay => {
      until = if stay.span.until == forever { "" } else { "{stay.span.until}" }
      "{["A", "B", "C"][stay.factory]} {stay.span.from}..{until}"
    })
    .join(", ")
}

// Starts at A, and follows each (factory, day) in turn.
fn sent(moves: [(Int, Day)], empty_stop: EmptyStop = :skip) -> Itinerary {
  var itinerary = Itinerary(0)
  for (to, leaves) in moves {
    itinerary.send(Group(sample([], [])), to, leaves, empty_stop)
  }

  itinerary
}

test "a mold arrives after the transfer time" {
  expect sent([]).outline() == "A 0.."
  expect sent([(1, 0)]).outline() == "A 0..0, B 2.."
  expect sent([(1, 3), (2, 6)]).outline() == "A 0..3, B 5..6, C 8.."
}

test "a stop with no day in it is skipped" {
  expect sent([(1, 3), (2, 5)]).outline() == "A 0..3, C 5.."
  expect sent([(1, 3), (0, 4)]).outline() == "A 0.."
  expect sent([(1, 3), (2, 1)]).outline() == "A 0..1, C 3.."
}

test "a visit is followed by nothing, by the same days, or by the same stays" {
  itinerary = sent([(1, 10), (0, 20)])
  (afterward, expected) = each(
    (Afterward.remain, "A 0..4, C 6.."),
    (Afterward.rejoin, "A 0..4, C 6..9, B 11..20, A 22.."),
    (Afterward.resume, "A 0..4, C 6..9, A 11..17, B 19..27, A 29.."),
  )
  expect itinerary.with_visit(Group(sample([], [])), 2, 4, 9, afterward).outline() == expected
}

test "a visit next to a stay at the same factory lengthens that stay" {
  group = Group(sample([], []))
  itinerary = sent([(1, 10), (0, 20)])
  expect itinerary.with_visit(group, 1, 7, 12, :rejoin).outline() == "A 0..7, B 9..20, A 22.."
  expect itinerary.with_visit(group, 0, 10, 13, :resume).outline() == "A 0..13, B 15..23, A 25.."
  expect itinerary.days_in_transit() == 4
}

test "the days of a stay that's dropped go to the stays beside it" {
  group = Group(sample([], []))
  itinerary = sent([(1, 3), (2, 9), (0, 15)])
  expect itinerary.without_stays(group, 1, 2, 3).outline() == "A 0..3, C 5..15, A 17.."
  expect itinerary.without_stays(group, 1, 2, 6).outline() == "A 0..6, C 8..15, A 17.."
  expect itinerary.without_stays(group, 1, 2, 14).outline() == "A 0..14, C 16..16, A 18.."
  expect itinerary.without_stays(group, 1, 2, 9).outline() == "A 0..9, C 11..15, A 17.."
  expect itinerary.without_stays(group, 1, 3, each(3, 9)).outline() == "A 0.."
  expect itinerary.without_stays(group, 3, 4, each(13, 15)).outline() == "A 0..3, B 5..9, C 11.."
}

test "a stop that's left with no day by a visit is skipped, unless the route passes through one" {
  group = Group(sample([], []))
  (route, expected) = each(
    (sent([(1, 4), (2, 8)]), "A 0..0, C 2.."),
    (sent([(1, 4), (2, 8), (0, 10)], :keep), "A 0..0, C 2..6, B 8..8, C 10..10, A 12.."),
  )
  expect route.with_visit(group, 2, 0, 6, :rejoin).outline() == expected
}

test "a mold that passes through a factory still does when its earlier stays change" {
  group = Group(sample([], []))
  itinerary = sent([(1, 8), (0, 12), (1, 16), (2, 18)], :keep)
  expect itinerary.outline() == "A 0..8, B 10..12, A 14..16, B 18..18, C 20.."
  expect itinerary.without_stays(group, 1, 2, 8).outline() == "A 0..16, B 18..18, C 20.."
  expect itinerary.with_visit(group, 2, 0, 12, :rejoin).outline()
    == "A 0..0, C 2..12, A 14..16, B 18..18, C 20.."
}

test "overnight moves are made in the order that a mold can make them" {
  var problem = sample([], [])
  problem.transfer_times[0].days = 0
  group = Group(problem)
  moves = [Move { from: 1, to: 2, leaves: 3 }, Move { from: 0, to: 1, leaves: 3 }]
  expect itineraries_for(group, [sent([])], moves)[0].outline() == "A 0..3, B 3..3, C 5.."
  expect itineraries_for(group, [sent([])], moves[..1]) fails NoMoldToSend { factory: 1 }
}

type FactoryNumber = Int where 0 <= it <= 2
type NearbyDay = Int where 0 <= it <= 12

test "a mold is never at two factories on one day" (moves: List<(FactoryNumber, NearbyDay)>) {
  stays = sent(moves.map(((to, leaves)) => (Int(to), Int(leaves)))).stays
  expect stays[0].factory == 0 and stays[0].span.from == 0
  for at in 1..stays.size {
    expect stays[at].factory != stays[at - 1].factory
    expect stays[at].span.from == stays[at - 1].span.until + 2
    expect stays[at].span.days() > 0
  }
}
