import random
import ./amounts { CrateSize }
import ./heated/candidates { Offer }
import ./heated/second/loads

// Each case replaces one flown case. `flown_by` is how many have come by each month, with no ship.
fn candidate(
  case_volume: Int,
  case_saving: Int,
  most: Size,
  flown_by: [Size],
  cases_per_crate: CrateSize = 1,
) -> Candidate {
  (shift, needed_by) = (flown_by.map(_ => 0), flown_by.map(cases => Int(cases)))
  offers = [Offer { least: 0, most, saving: 0, shift, needed_by }]
  Candidate(case_volume, case_saving, offers, cases_per_crate)
}

test "the space goes to what saves the most for each litre, and not for each case" {
  wanted = [candidate(10, 50, 9, [0]), candidate(2, 30, 4, [0])]
  expect share(wanted, [28]) == Shares { cases: [2, 4], most_missed: 0 }
}

test "two lesser cases beat a better one that would leave a gap" {
  wanted = [candidate(6, 7, 1, [0]), candidate(5, 5, 2, [0])]
  expect share(wanted, [10]) == Shares { cases: [0, 2], most_missed: 0 }
  expect share(wanted, [10], effort: 0) == Shares { cases: [1, 0], most_missed: 4 }
}

test "room is left for a later month's flights" {
  expect share([candidate(1, 1, 9, [1, 2, 3])], [50, 2, 50]).cases == [4]
}

test "with no room, only what would be flown on the ship's day is shipped" {
  expect share([candidate(1, 1, 9, [2, 5])], [0, 0]).cases == [2]
}

test "a crate only needs room for the cases that wouldn't be flown on the ship's day" {
  wanted = [candidate(1, 1, 30, [13], cases_per_crate: 10)]
  expect [0, 6, 7, 16, 17].map(room => share(wanted, [room]).cases[0]) == [10, 10, 20, 20, 30]
}

expect share([], [5]) == Shares { cases: [], most_missed: 0 }

type Small = Int where 1 <= it <= 9
type Cases = Int where 0 <= it <= 4
type Room = Int where 0 <= it <= 40

data Sample { volume: Small, saving: Small, most: Cases, flown: [Cases; 3] }

fn drawn(samples: [Sample]) -> List<Candidate> {
  samples.map(each => {
    candidate(
      each.volume,
      each.saving,
      each.most,
      List.filled_by(3, at => Size(each.flown[..at + 1].sum())),
    )
  })
}

fn best_saving(samples: [Sample; 4], free: [Room]) -> Int {
  var best = 0
  for way in 0..625 {
    cases = List.filled_by(4, at => way / Int(5).pow(at) % 5)
    if saving_if_it_fits(samples, cases, free) is some(saving) { best = max(best, saving) }
  }

  best
}

test "no other shares that fit save more than those that are chosen" (
  samples: [Sample; 4],
  free: [Room; 3],
) {
  shares = share(drawn(samples), free.map(room => Int(room)))
  expect shares.most_missed == 0
  expect saving_if_it_fits(samples, shares.cases, free) == best_saving(samples, free)
}

test "the second search finds the best by itself, and knows it" (
  samples: [Sample; 4],
  free: [Room; 3],
) {
  wanted = drawn(samples)
  least = wanted.map(each => each.offers[0].least)
  found = by_doubt.improve(wanted, free.map(room => Int(room)), least, usual_effort)
  expect saving_if_it_fits(samples, found.cases, free) == found.saving
  expect found.saving == best_saving(samples, free) and found.ceiling == found.saving
}

type Effort = Int where 0 <= it <= 200

test "a search that gives up says what it may have missed, and leaves no room for one more case" (
  samples: [Sample; 4],
  free: [Room; 3],
  effort: Effort,
) {
  shares = share(drawn(samples), free.map(room => Int(room)), effort)
  saving = saving_if_it_fits(samples, shares.cases, free) else panic("it doesn't fit")
  best = best_saving(samples, free)
  expect best - saving <= shares.most_missed

  for at in 0..4 {
    var more = copy shares.cases
    more[at] += 1
    expect saving_if_it_fits(samples, more, free) is none
  }
}

test "if the ship's month is the tightest, giving up costs less than one case's saving" (
  samples: [Sample; 4],
  room: Room,
  effort: Effort,
) {
  shares = share(drawn(samples), [Int(room); 3], effort)
  saving = saving_if_it_fits(samples, shares.cases, [room; 3]) else panic("it doesn't fit")
  expect samples.any(sample => saving + sample.saving > best_saving(samples, [room; 3]))
}

fn saving_if_it_fits(samples: [Sample], cases: [Int], free: [Room]) -> Int? {
  var saving = 0, used = [0, 0, 0]
  for at, sample in samples {
    if cases[at] > sample.most { return none }
    saving += cases[at] * sample.saving

    var early = cases[at]
    for month, flown in sample.flown {
      early = max(early - flown, 0)
      used[month] += early * sample.volume
      if used[month] > free[month] { return none }
    }
  }

  saving
}

// ## Crates

// Goods that keep. `at_once` cases would be flown on the ship's day, and `flown` in all.
data Crated { crate: CrateSize, volume: Int, sea: Int, air: Int, at_once: Int, flown: Int }

fn Crated.saving(self, cases: Int) -> Int { min(cases, @flown) * @air - cases * @sea }

fn Crated.room(self, cases: Int) -> Int { max(cases - @at_once, 0) * @volume }

// With `months` of 2, `at_once` is what's flown by the second, and half of it by the first.
fn Crated.candidate(self, months: Int = 1) -> Candidate {
  needed_by = List.filled_by(months, month => @at_once * (month + 1) / months)
  var offers: List<Offer> = [
    Offer { least: 0, most: @flown, saving: 0, shift: List.filled(months, 0), needed_by },
  ]
  filled = @flown.round_up(@crate)
  if filled > @flown {
    offers.push(Offer { ..offers[0], least: filled, most: filled, saving: @saving(filled) })
  }

  Candidate(@volume, @air - @sea, offers, @crate)
}

fn any_crated(edit rng: random.Rng) -> Crated {
  (sea, at_once) = (rng.below(10), rng.below(8))
  Crated {
    crate: 1 + rng.below(10),
    volume: 1 + rng.below(5),
    sea,
    air: sea + 1 + rng.below(50),
    at_once,
    flown: at_once + rng.below(30),
  }
}

// Works out the best saving for every amount of room, adding one supply at a time.
fn best_in_crates(all: [Crated], room: Int) -> Int {
  var best = List.filled(room + 1, 0)
  for each in all {
    for space in reverse 0..=room {
      var most = best[space]
      for crates in 1..=each.flown / each.crate + 1 {
        cases = crates * each.crate
        if each.room(cases) > space { break }
        most = max(most, best[space - each.room(cases)] + each.saving(cases))
      }

      best[space] = most
    }
  }

  best[room]
}

test "a last crate that barely pays doesn't take the room of one that saves more" {
  all = [
    Crated { crate: 10, volume: 1, sea: 9, air: 100, at_once: 0, flown: 21 },
    Crated { crate: 10, volume: 1, sea: 9, air: 50, at_once: 0, flown: 10 },
  ]

  expect share(all.map(each => each.candidate()), [30], effort: 0).cases == [20, 10]
}

test "forty supplies in crates get the best shares, and giving up costs less than one crate's saving" (
  seed: u32,
) {
  var rng = random.new(seed)
  all = List.filled_by(40, _ => any_crated(edit rng))
  (wanted, room) = (all.map(each => each.candidate()), rng.below(2000))
  best = best_in_crates(all, room)
  for shares in [share(wanted, [room]), share(wanted, [room], effort: 0)] {
    saving = List.filled_by(40, at => all[at].saving(shares.cases[at])).sum()
    expect List.filled_by(40, at => all[at].room(shares.cases[at])).sum() <= room
    expect best - saving <= shares.most_missed
    expect all.any(each => saving + each.crate * (each.air - each.sea) > best)
  }

  expect share(wanted, [room]).most_missed == 0
}

// ## Large crates

// Returns a station with nearly the room for its best small cases and some of its large crates. Its
// lesser supplies all save the same for a litre, so there are countless ways to fill a gap with
// them.
fn crowded(edit rng: random.Rng) -> (List<Crated>, Int) {
  small = Crated { crate: 1, volume: 1, sea: 9, air: 140, at_once: 3, flown: 36 }
  better = List.filled_by(1 + rng.below(6), _ => Crated { ..small, volume: 1 + rng.below(3) })
  kinds = List.filled_by(1 + rng.below(3), _ => Crated {
    ..small,
    crate: 12 + rng.below(37),
    volume: 10 + rng.below(10),
    air: 120 + rng.below(40),
  })

  large = List.filled_by(1 + rng.below(12), _ => kinds[rng.below(kinds.size)])
  lesser = List.filled_by(6 + rng.below(15), _ => {
    half = 1 + rng.below(4)
    Crated { ..small, volume: 2 * half, air: 9 + 3 * half }
  })

  wanted = better.sum(each => each.room(36))
    + large[rng.below(large.size)..].sum(each => each.room(each.crate))
  var all = better + large + lesser
  rng.shuffle(edit all)
  (all, wanted - rng.below(30 * better.size))
}

test "large crates get the room that they deserve, whichever month is tight" (seed: u32) {
  var rng = random.new(seed)
  (all, room) = crowded(edit rng)
  check_crowded(all, room)
}

test "one large crate gets the room that it deserves at every size of store" {
  insulin = Crated { crate: 1, volume: 1, sea: 9, air: 140, at_once: 3, flown: 36 }
  all = [Crated { ..insulin, crate: 36, volume: 15 }, insulin]
    + List.filled(6, Crated { ..insulin, volume: 4, air: 15 })
  for litres in 610..660 {
    check_crowded(all, litres - all.sum(each => 3 * each.volume))
  }
}

fn check_crowded(all: [Crated], room: Int) {
  best = best_in_crates(all, room)
  ways: List<List<Int>> = [[room], [100_000, room]]
  for free in ways {
    cases = share(all.map(each => each.candidate(free.size)), free, effort: 5_000_000).cases
    expect List.filled_by(all.size, at => all[at].room(cases[at])).sum() <= room
    expect List.filled_by(all.size, at => all[at].saving(cases[at])).sum() == best
  }
}

// ## Flights that shift

// What one quantity of a supply saves, and the extra room that it takes in each of two months.
data Way { saving: Int, volumes: [Int; 2] }

// Returns a supply whose runs have any saving, and hold any amount after the ship's month. It also
// returns the way for each number of crates, from none up.
fn erratic(edit rng: random.Rng, cases_per_crate: CrateSize) -> (Candidate, List<Way>) {
  (volume, case_saving) = (1 + rng.below(5), rng.below(10) - 2)
  at_once = rng.below(2 * cases_per_crate)
  var offers = List<Offer>(), ways = List<Way>()
  for _ in 0..=rng.below(3) {
    least = ways.size
    most = max(least, at_once) + rng.below(2 * cases_per_crate)
    (luck, shift) = if least == 0 { (0, 0) } else { (rng.below(21) - 10, rng.below(4) - 1) }
    needed = max(least, at_once) + rng.below(3)
    offers.push(Offer {
      least,
      most,
      saving: least * case_saving + luck,
      shift: [max(least - at_once, 0), shift],
      needed_by: [max(least, at_once), needed],
    })

    for cases in least..=most {
      volumes = [max(cases - at_once, 0) * volume, (shift + max(cases - needed, 0)) * volume]
      ways.push(Way { saving: cases * case_saving + luck, volumes })
    }
  }

  (
    Candidate(volume, case_saving, offers, cases_per_crate),
    ways.chunks(cases_per_crate).map(crate => crate[0]),
  )
}

fn fit(chosen: [Way], free: [Int]) -> Bool {
  [0, 1].all(month => chosen.sum(way => way.volumes[month]) <= free[month])
}

test "a supply's steps lead through each quantity that saves more than any fewer" (seed: u32) {
  var rng = random.new(seed)
  (wanted, ways) = erratic(edit rng, 1 + rng.below(4))
  var cases = wanted.offers[0].least
  var way = ways[cases / wanted.cases_per_crate], reached: List<Way> = [way]
  for steps in loads.steps(wanted) {
    expect steps.first == cases
    for _ in 0..steps.count {
      cases += steps.each.cases
      way.saving += steps.each.saving
      for month in 0..2 { way.volumes[month] += steps.each.volumes[month] }
      expect way == ways[cases / wanted.cases_per_crate]
      reached.push(way)
    }
  }

  for crates in wanted.offers[0].least / wanted.cases_per_crate..ways.size {
    pays = ways[..crates].all(fewer => fewer.saving < ways[crates].saving)
    expect reached.has(ways[crates]) or not pays
  }
}

test "however flights shift, shares fit and pay, and miss no more than they say" (seed: u32) {
  check_erratic(seed, largest_crate: 1)
}

test "however flights shift, shares in crates fit and pay, and miss no more than they say" (
  seed: u32,
) {
  check_erratic(seed, largest_crate: 4)
}

// With this seed, the search reaches a worse answer after the best, through parts that are closed.
test "a later, worse answer doesn't replace the best" { check_erratic(0, largest_crate: 4) }

test "when the searches give up, shares still fit and pay, and miss no more than they say" (
  seed: u32,
) {
  check_erratic(seed, largest_crate: 4, effort: 0)
}

fn check_erratic(seed: u32, largest_crate: Int, effort: Int = usual_effort) {
  var rng = random.new(seed)
  for _ in 0..100 {
    all = List.filled_by(3, _ => erratic(edit rng, 1 + rng.below(largest_crate)))
    free = [rng.below(25 * largest_crate), rng.below(15 * largest_crate)]
    shares = share(all.map(each => each.0), free, effort)
    crates = List.filled_by(3, at => shares.cases[at] / all[at].0.cases_per_crate)
    chosen = List.filled_by(3, at => all[at].1[crates[at]])
    expect fit(chosen, free)
    for at, (wanted, ways) in all {
      expect shares.cases[at] == crates[at] * wanted.cases_per_crate
      expect ways[..crates[at]].all(fewer => fewer.saving < chosen[at].saving)
    }

    if shares.most_missed > 0 and effort == usual_effort {
      expect all.any(each => each.0.may_free[1] > 0)
    }

    ceiling = chosen.sum(way => way.saving) + shares.most_missed
    expect ceiling <= all.sum(each => each.1.map(way => way.saving).max() else panic("none is one"))
    for first in all[0].1 {
      for second in all[1].1 {
        for third in all[2].1 {
          other = [first, second, third]
          if fit(other, free) { expect other.sum(way => way.saving) <= ceiling }
        }
      }
    }
  }
}

test "shares aren't called the best if a case that saves nothing would make room for a better one" {
  offers = [
    Offer { least: 0, most: 0, saving: 0, shift: [0, 0], needed_by: [0, 2] },
    Offer { least: 1, most: 1, saving: -1, shift: [1, -1], needed_by: [1, 2] },
  ]

  makes_room = Candidate(1, 5, offers, 1)
  wanted = [makes_room, candidate(1, 9, 1, [0, 0])]
  expect share(wanted, [2, 0]) == Shares { cases: [0, 0], most_missed: 9 }
  expect share(wanted, [0, 0]) == Shares { cases: [0, 0], most_missed: 0 }
}

test "however flights shift, the second search ends, and agrees with the first if none frees room" (
  seed: u32,
) {
  var rng = random.new(seed)
  for _ in 0..100 {
    all = List.filled_by(3, _ => erratic(edit rng, 1 + rng.below(4)).0)
    free = [rng.below(100), rng.below(60)]
    found = by_doubt.improve(all, free, all.map(each => each.offers[0].least), usual_effort)
    expect found.ceiling == found.saving
    if all.all(each => each.may_free[1] == 0) {
      expect found.saving == solve(all, free, usual_effort).saving
    }
  }
}
