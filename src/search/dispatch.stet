// Sends each mold on as soon as it's free, which leaves the most room for delays.
import ./group { Group }
import ./itinerary { Fleet, Itinerary }
import ./schedule { Batch }

// The fleet with the same routes, but no waiting to leave. Every mold can still make its `batches`,
// which have to be sorted by their first day.
pub fn sent_when_free(group: Group, fleet: Fleet, batches: [Batch]) -> Fleet {
  var sooner = copy fleet
  for size, molds in fleet {
    for mold, itinerary in molds {
      own = batches.filter(batch => batch.size == size and batch.mold == mold)
      sooner[size][mold] = without_waiting(group, itinerary, own)
    }
  }

  sooner
}

fn without_waiting(group: Group, itinerary: Itinerary, batches: [Batch]) -> Itinerary {
  var sooner = itinerary.first_stays(1)
  for at, move in itinerary.moves() {
    leaves = match batches.last_where(batch => itinerary.stays[at].span.covers(batch.span)) {
      some(last) => last.span.until
      none => sooner.last_stay().span.from
    }

    sooner.send(group, move.to, leaves, empty_stop: :keep)
  }

  sooner
}
