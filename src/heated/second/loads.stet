// A supply's quantities as the second search sees them: each with its room in every month, and the
// steps that lead from one to the next.
import ../candidates { Candidate }

// One quantity that's worth shipping, with the extra room that it takes in each month.
pub data Load { cases: Int, saving: Int, volumes: List<Int> }

// Returns the largest load of at most `limit` cases.
pub fn up_to(candidate: Candidate, limit: Int) -> Load {
  offer = candidate.offer_up_to(limit)
  cases = min(offer.most, limit - limit % candidate.cases_per_crate)
  volumes = List.filled_by(offer.shift.size, month => candidate.extra_volume(offer, cases, month))
  Load { cases, saving: candidate.saving(offer, cases), volumes }
}

// Returns the largest load that fits in the place of `held` and the room that's `free` beside it.
pub fn grown(candidate: Candidate, held: Load, free: [Int]) -> Load {
  room = List.filled_by(free.size, month => held.volumes[month] + free[month])
  for offer in reverse candidate.offers {
    if candidate.most_that_fit(offer, room) is some(most) { return up_to(candidate, most) }
  }

  panic("what's held fits in its own place")
}

// From `first` cases, each of the next `count` loads adds this much to the one before.
pub data Steps { first: Int, count: Int, each: Load }

// Returns the steps from the least load up through all of the others.
pub fn steps(candidate: Candidate) -> List<Steps> {
  crate = candidate.cases_per_crate
  var found = List<Steps>(), from = up_to(candidate, candidate.offers[0].least)
  for offer in candidate.offers {
    // An offer's crates are alike, except where they begin to need room in one more month.
    turns = offer.needed_by.flat_map(cases => [cases - cases % crate, cases.round_up(crate)])
    for cases in (turns + [offer.least, offer.most]).sorted() {
      if cases <= from.cases or cases < offer.least or cases > offer.most { continue }
      to = up_to(candidate, cases)
      count = if cases == offer.least { 1 } else { (cases - from.cases) / crate }
      found.push(Steps { first: from.cases, count, each: share_of_growth(from, to, count) })
      from = to
    }
  }

  found
}

fn share_of_growth(from: Load, to: Load, count: Int) -> Load {
  Load {
    cases: (to.cases - from.cases) / count,
    saving: (to.saving - from.saving) / count,
    volumes: List.filled_by(
      to.volumes.size,
      month => (to.volumes[month] - from.volumes[month]) / count,
    ),
  }
}

// Returns how many of these lie between two loads' cases.
pub fn Steps.between(self, fewest: Int, most: Int) -> Int {
  max(min(most, @first + @count * @each.cases) - max(fewest, @first), 0) / @each.cases
}
