// Keeps a search from running for many minutes. It counts work and not time, so the same problem
// always gives the same plan, and what an order gets doesn't depend on the orders after it.
// hurry.stet says what the search skips once its effort is spent.

// That's 10 to 15 seconds on a slow machine, and three times what the hardest ordinary season took.
const changes_to_try = 3_000_000

// How many more changes to an itinerary the search may try for want of presses, before it hurries.
// So it never hurries if every factory has a press for every mold.
pub type Effort { changes_left: Int }

pub fn Effort.new(changes: Int = changes_to_try) -> Effort { Effort { changes_left: changes } }

pub fn Effort.spend(edit self, changes: Int) { @changes_left -= changes }

pub fn Effort.is_spent(self) -> Bool { @changes_left < 0 }
