import /src/samples { sample }
import ./group { Span }
import ./itinerary { fleet_at_home }

test "a mold with no run leaves home at once, and a later stay on the day that it arrives" {
  group = Group(sample([("38", "A")], []))
  var fleet = fleet_at_home(group)
  for (to, leaves) in [(1, 5), (2, 10), (0, 20)] {
    fleet[0][0].send(group, to, leaves, empty_stop: :skip)
  }

  at_c = Batch {
    job: 0,
    factory: 2,
    size: 0,
    mold: 0,
    span: Span { from: 12, until: 14 },
    pairs: 20,
  }

  expect sent_when_free(group, fleet, [at_c])[0][0].moves().map(move => move.leaves) == [0, 2, 14]
}
