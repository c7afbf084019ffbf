// Shares the heated space among the supplies that want it, so as to save the most freight.
//
// This is a knapsack with a limit for each month, since the flights' goods need room too. There are
// two searches for it, both by branch and bound:
// - src/heated/first starts from the goods that save the most for each litre. That's quick, and
//   settles most stations. But it rethinks the lesser goods first, and may give up before it gets
//   back to a large crate. It then can't say how much it has missed.
// - src/heated/second takes over from there. It does far more work for each choice, but decides the
//   large crates first, and has a ceiling on what could be saved even if it gives up too.
//
// Where several shares save the same, or a search gives up, the order depends on which search ran
// and how far it got. So changing either one, or how it counts its effort, changes some orders.
import ./heated/candidates { Candidate, Outcome, total_saving }
import ./heated/first/by_rank
import ./heated/second/by_doubt

// Any other way that fits saves at most `most_missed` more than these cases do.
pub data Shares { cases: List<Int>, most_missed: Size }

// Each search may spend this much. A unit is about one pass of an inner loop, so it all takes a
// fraction of a second.
const usual_effort = 50_000_000

// `free` is the room that's left in each month from the ship's, if none of these is shipped.
pub fn share(all: [Candidate], free: [Int], effort: Int = usual_effort) -> Shares {
  require not free.is_empty(), free.all(volume => volume >= 0)

  found = solve(all, free, effort)
  cases = found.cases
  if cases == all.map(each => each.cheapest()) { return Shares { cases, most_missed: 0 } }

  // The search doesn't count on one supply's cases making room for another's. If they can, the
  // ceiling is what could be saved with all of that room.
  roomier = List.filled_by(free.size, month => free[month] + all.sum(each => each.may_free[month]))
  ceiling = if roomier == free { found.ceiling } else { solve(all, roomier, effort).ceiling }
  Shares { cases, most_missed: ceiling - found.saving }
}

fn solve(all: [Candidate], free: [Int], effort: Int) -> Outcome {
  found = by_rank.search(all, free, effort)
  if found.gave_up { return by_doubt.improve(all, free, found.cases, effort) }
  saving = total_saving(all, found.cases)
  Outcome { cases: found.cases, saving, ceiling: saving }
}
