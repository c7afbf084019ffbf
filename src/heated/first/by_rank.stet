// The first search, which goes depth first through the goods in order of their saving for a litre.
import ../candidates { Candidate, Offer }
import ./parts { Part }

// Unless it gave up, no shares that fit save more, but for any that count on cases that make room.
pub data Found { cases: List<Int>, gave_up: Bool }

pub fn search(all: [Candidate], free: [Int], effort: Int) -> Found {
  var ranked = List<Ranked>()
  for at, candidate in all {
    if candidate.cheapest() == 0 { continue }
    var after = 0
    for part in parts.of(candidate) {
      ranked.push(Ranked.new(at, after, part, free))
      after = part.candidate.cheapest()
    }
  }

  // The sort is stable, so each supply's parts stay in order.
  ranked.sort_with((a, b) => a.part.ranks_before(b.part))

  var state = Search { free: copy free, cases: List.filled(all.size, 0), effort }
  state.visit(ranked, ranked.sum(each => each.base))
  Found { cases: state.best_cases, gave_up: state.gave_up }
}

// Returns what the cases that need room in the ship's month would save, at the part's rate.
fn plain_saving(part: Part, offer: Offer, cases: Int) -> Int {
  offer.extra_cases(cases, 0) * max(part.rate, 0)
}

// One part of a supply's quantities, which is only open once the supply has `after` cases.
// A quantity that fits saves at most `base` plus its plain saving, and at most `base` plus `gain`.
// A plain saving of `gain` takes at least `gain_volume` in the ship's month.
data Ranked { at: Int, after: Int, part: Part, base: Int, gain: Int, gain_volume: Int }

fn Ranked.new(at: Int, after: Int, part: Part, free: [Int]) -> Ranked {
  candidate = part.candidate
  var base = 0, best = 0
  for offer in candidate.offers {
    most = candidate.most_that_fit(offer, free) else continue
    best = candidate.saving(offer, most)
    base = max(base, best - plain_saving(part, offer, most))
  }

  gain = best - base
  gain_volume = if gain == 0 { 0 } else { gain * candidate.case_volume / part.rate }
  Ranked { at, after, part, base, gain, gain_volume }
}

data Search {
  free: List<Int>,
  cases: List<Int>,
  effort: Int,
  best_cases: List<Int> = [],
  best_saving: Int? = none,
  gave_up: Bool = false,
}

fn Search.is_beaten_by(self, saving: Int) -> Bool { saving > (@best_saving else return true) }

// Tries each quantity of the first of `rest`, from the most down. The first answer that it reaches
// is the greedy one, and it always gets that far. `saved` includes the `base` of each of `rest`.
fn Search.visit(edit self, rest: [Ranked], saved: Int) {
  claim terminates

  if rest.is_empty() {
    // The bounds count on parts that may turn out to be closed, so this one may have lost.
    if @is_beaten_by(saved) { (@best_cases, @best_saving) = (@cases, saved) }
    @effort -= @cases.size
    return
  }

  Ranked { at, after, part, base, .. } = rest[0]
  if @cases[at] < after {
    @effort -= 1

    // allow(deep-input): as below.
    return @visit(rest[1..], saved - base)
  }

  candidate = part.candidate
  for offer in reverse candidate.offers {
    most = candidate.most_that_fit(offer, @free) else {
      @effort -= @free.size
      continue
    }

    for dropped in 0..=(most - offer.least) / candidate.cases_per_crate {
      if @effort <= 0 and @best_saving is not none {
        @gave_up = true
        return
      }

      // If this can't win, nor can fewer, since their room would go to goods that save less.
      cases = most - dropped * candidate.cases_per_crate
      room = @free[0] - candidate.extra_volume(offer, cases, 0)
      by_others = saved + @most_saved_by(rest[1..], room)
      if not @is_beaten_by(by_others + plain_saving(part, offer, cases)) { return }
      saving = candidate.saving(offer, cases) - base
      if not @is_beaten_by(by_others + saving) { break }

      @cases[at] = cases
      for month, edit volume in @free { volume -= candidate.extra_volume(offer, cases, month) }

      // allow(deep-input): it goes up to three levels deeper for a supply, and the catalogue has a limit.
      @visit(rest[1..], saved + saving)
      @cases[at] = after
      for month, edit volume in @free { volume += candidate.extra_volume(offer, cases, month) }
      @effort -= 3 * @free.size
    }
  }
}

// Returns what `rest` would gain if a case could be split, and only the ship's month were tight.
fn Search.most_saved_by(edit self, rest: [Ranked], room: Int) -> Int {
  var saving = 0, left = room
  for each in rest {
    @effort -= 1
    if each.gain_volume > left {
      return saving + left * each.part.rate / each.part.candidate.case_volume
    }

    saving += each.gain
    left -= each.gain_volume
  }

  saving
}
