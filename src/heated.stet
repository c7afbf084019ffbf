// Shares the heated space among the supplies that want it, so as to save the most freight.
//
// This is a knapsack with a limit for each month, since the flights' goods need room too. It's
// searched by branch and bound, starting from the goods that save the most for each litre.

pub data Candidate {
  case_volume: Int,
  case_saving: Int,  // For each case that goes by sea and not by air.
  most_cases: Size,
  // For each month from the ship's, how many cases would have been flown by then with none shipped.
  flown_by: List<Size>,
} where case_volume > 0 and case_saving > 0

// A shipped case takes extra room only until the month in which it would have been flown anyway.
fn Candidate.extra_volume(self, cases: Int, month: Int) -> Int {
  max(cases - @flown_by[month], 0) * @case_volume
}

fn Candidate.most_that_fit(self, free: [Int]) -> Int {
  var most: Int = @most_cases
  for month, volume in free { most = min(most, @flown_by[month] + volume / @case_volume) }
  most
}

// `is_best` is false if the search gave up before it had ruled out every other way.
pub data Shares { cases: List<Int>, is_best: Bool }

// This many steps take a fraction of a second.
const usual_effort = 50_000_000

// `free` is the room that's left in each month from the ship's, if none of these is shipped.
pub fn share(candidates: [Candidate], free: [Int], effort: Int = usual_effort) -> Shares {
  require not free.is_empty(), free.all(volume => volume >= 0)

  var ranked = List.filled_by(candidates.size, at => Ranked.new(at, candidates[at], free))
  ranked.sort_with((a, b) => a.candidate.saves_more_per_litre(b.candidate))

  var search = Search { free: copy free, cases: List.filled(candidates.size, 0), effort }
  search.visit(ranked, 0)
  Shares { cases: search.best_cases, is_best: not search.gave_up }
}

fn Candidate.saves_more_per_litre(self, other: Candidate) -> Bool {
  @case_saving * other.case_volume > other.case_saving * @case_volume
}

// `least` cases would be flown on the ship's day anyway, so they take no extra room. `most` would
// fit if nothing else were shipped.
data Ranked { at: Int, candidate: Candidate, least: Int, most: Int }

fn Ranked.new(at: Int, candidate: Candidate, free: [Int]) -> Ranked {
  least = min(candidate.most_cases, candidate.flown_by[0])
  Ranked { at, candidate, least, most: candidate.most_that_fit(free) }
}

// Savings here leave out each candidate's `least`, which every answer has.
data Search {
  free: List<Int>,
  cases: List<Int>,
  effort: Int,
  best_cases: List<Int> = [],
  best_saving: Int = -1,
  gave_up: Bool = false,
}

// Tries each quantity of the first of `rest`, from the most down. The first answer that it reaches
// is the greedy one, and it always gets that far.
fn Search.visit(edit self, rest: [Ranked], saved: Int) {
  claim terminates

  if rest.is_empty() {
    (@best_cases, @best_saving) = (@cases, saved)
    @effort -= @cases.size
    return
  }

  Ranked { at, candidate, least, most: _ } = rest[0]
  for cases in reverse least..=candidate.most_that_fit(@free) {
    if @effort <= 0 and @best_saving >= 0 {
      @gave_up = true
      return
    }

    // If this can't win, nor can fewer, since their room would go to goods that save less.
    saving = saved + (cases - least) * candidate.case_saving
    room = @free[0] - candidate.extra_volume(cases, 0)
    if saving + @most_saved_by(rest[1..], room) <= @best_saving { return }

    @cases[at] = cases
    for month, edit volume in @free { volume -= candidate.extra_volume(cases, month) }

    // allow(deep-input): it goes one level deeper for each supply, and the catalogue has a limit.
    @visit(rest[1..], saving)
    for month, edit volume in @free { volume += candidate.extra_volume(cases, month) }
    @effort -= 3 * @free.size
  }
}

// Returns what `rest` would save if a case could be split, and only the ship's month were tight.
fn Search.most_saved_by(edit self, rest: [Ranked], room: Int) -> Int {
  var saving = 0, left = room
  for each in rest {
    @effort -= 1
    (cases, volume) = (each.most - each.least, each.candidate.case_volume)
    if cases * volume > left { return saving + left * each.candidate.case_saving / volume }
    saving += cases * each.candidate.case_saving
    left -= cases * volume
  }

  saving
}
