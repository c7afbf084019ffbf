fn candidate(case_volume: Int, case_saving: Int, most_cases: Size, flown_by: [Size]) -> Candidate {
  Candidate { case_volume, case_saving, most_cases, flown_by: copy flown_by }
}

test "the space goes to what saves the most for each litre, and not for each case" {
  wanted = [candidate(10, 50, 9, [0]), candidate(2, 30, 4, [0])]
  expect share(wanted, [28]) == Shares { cases: [2, 4], is_best: true }
}

test "two lesser cases beat a better one that would leave a gap" {
  wanted = [candidate(6, 7, 1, [0]), candidate(5, 5, 2, [0])]
  expect share(wanted, [10]) == Shares { cases: [0, 2], is_best: true }
  expect share(wanted, [10], effort: 0) == Shares { cases: [1, 0], is_best: false }
}

test "room is left for a later month's flights" {
  expect share([candidate(1, 1, 9, [1, 2, 3])], [50, 2, 50]).cases == [4]
}

test "with no room, only what would be flown on the ship's day is shipped" {
  expect share([candidate(1, 1, 9, [2, 5])], [0, 0]).cases == [2]
}

expect share([], [5]) == Shares { cases: [], is_best: true }

type Small = Int where 1 <= it <= 9
type Cases = Int where 0 <= it <= 4
type Room = Int where 0 <= it <= 40

data Sample { volume: Small, saving: Small, most: Cases, flown: [Cases; 3] }

fn candidates(samples: [Sample]) -> List<Candidate> {
  samples.map(each => {
    candidate(
      each.volume,
      each.saving,
      each.most,
      List.filled_by(3, at => Size(each.flown[..at + 1].sum())),
    )
  })
}

fn best_saving(samples: [Sample; 4], free: [Room]) -> Int {
  var best = 0
  for way in 0..625 {
    cases = List.filled_by(4, at => way / Int(5).pow(at) % 5)
    if saving_if_it_fits(samples, cases, free) is some(saving) { best = max(best, saving) }
  }

  best
}

test "no other way that fits saves more" (samples: [Sample; 4], free: [Room; 3]) {
  shares = share(candidates(samples), free.map(room => Int(room)))
  expect shares.is_best
  expect saving_if_it_fits(samples, shares.cases, free) == best_saving(samples, free)
}

type Effort = Int where 0 <= it <= 200

test "a search that gives up says so, and leaves no room for one more case" (
  samples: [Sample; 4],
  free: [Room; 3],
  effort: Effort,
) {
  shares = share(candidates(samples), free.map(room => Int(room)), effort)
  saving = saving_if_it_fits(samples, shares.cases, free) else panic("it doesn't fit")
  best = best_saving(samples, free)
  expect saving == best or not shares.is_best

  for at in 0..4 {
    var more = copy shares.cases
    more[at] += 1
    expect saving_if_it_fits(samples, more, free) is none
  }
}

test "if the ship's month is the tightest, giving up costs less than one case's saving" (
  samples: [Sample; 4],
  room: Room,
  effort: Effort,
) {
  shares = share(candidates(samples), [Int(room); 3], effort)
  saving = saving_if_it_fits(samples, shares.cases, [room; 3]) else panic("it doesn't fit")
  expect samples.any(sample => saving + sample.saving > best_saving(samples, [room; 3]))
}

fn saving_if_it_fits(samples: [Sample], cases: [Int], free: [Room]) -> Int? {
  var saving = 0, used = [0, 0, 0]
  for at, sample in samples {
    if cases[at] > sample.most { return none }
    saving += cases[at] * sample.saving

    var early = cases[at]
    for month, flown in sample.flown {
      early = max(early - flown, 0)
      used[month] += early * sample.volume
      if used[month] > free[month] { return none }
    }
  }

  saving
}
