import random
import ./amounts { MonthlyUse, ReserveWeeks }
import ./samples { Sample, demand }
import ./shelf { Lot }

// Compares the runs with a projection of every quantity.
fn check_runs(wanted: Demand) {
  unshipped = split.split(wanted, 0)
  runs = find(wanted, unshipped)
  var next = 0
  for run in runs {
    expect next == run.first <= run.last <= unshipped.most_by_sea
    for cases in run.first..=run.last {
      check_case(split.split(wanted, cases).year, run, cases, wanted.packing.units_per_case)
    }

    next = run.last + 1
  }

  // The quantities that are left out have the same flights as the last one, and no less to hold.
  last = split.split(wanted, next - 1).year
  for cases in next..=unshipped.most_by_sea {
    for month, balance in split.split(wanted, cases).year {
      expect balance.air_cases == last[month].air_cases and balance.opening >= last[month].opening
    }
  }
}

fn check_case(year: [Balance], run: Run, cases: Int, per_case: Int) {
  var unreplaced = cases - run.first
  for month, balance in year {
    without = run.year[month]
    expect balance.opening == without.opening + unreplaced * per_case
    replaced = min(unreplaced, without.air_cases)
    expect balance.air_cases == without.air_cases - replaced
    unreplaced -= replaced
  }

  expect unreplaced == 0
}

test "each case in a run replaces the earliest flown case, and is held until then" (
  sample: Sample,
) {
  check_runs(sample.demand())
}

// Flights only shift where busy months lie beside quiet ones, in which flown goods expire. These
// goods keep for less than `spare_days` beyond a month and the reserve.
fn seasonal(
  edit rng: random.Rng,
  lots: [Lot],
  spare_days: Int,
  weeks: ReserveWeeks = 0,
  months_before: Int = 0,
) -> Demand {
  year = List.filled_by(12, _ => MonthlyUse(rng.below(if rng.below(2) == 0 { 2 } else { 60 })))
  shelf_life = 31 + 7 * weeks + rng.below(spare_days)
  demand(year[..months_before], year, 1 + rng.below(12), shelf_life, lots, weeks)
}

// Each lot has fewer than `units`, and expires within `days`.
fn old_stock(edit rng: random.Rng, lots: Int, units: Int, days: Int) -> List<Lot> {
  List.filled_by(lots, _ => Lot { units: rng.below(units), good_through: rng.below(days) })
}

test "runs match every quantity's projection, for a seasonal supply with long-dated stock" (
  seed: u32,
) {
  var rng = random.new(seed)
  for _ in 0..100 {
    lots = old_stock(edit rng, lots: 4, units: 30, days: 450)
    check_runs(seasonal(edit rng, lots, spare_days: 200))
  }
}

// With a reserve, flights land while the ship's goods and the old stock are still on the shelf.
test "runs match every quantity's projection with a reserve, however long old stock keeps" (
  seed: u32,
) {
  var rng = random.new(seed)
  for _ in 0..100 {
    lots = old_stock(edit rng, lots: rng.below(5), units: 60, days: 500)
    weeks = ReserveWeeks(1 + rng.below(13))
    spare_days = if rng.below(2) == 0 { 20 } else { 200 }
    check_runs(seasonal(edit rng, lots, spare_days, weeks, months_before: rng.below(3)))
  }
}

test "every number of crates is in a run, until more would leave the flights as they are" (
  seed: u32,
) {
  var rng = random.new(seed)
  for _ in 0..100 {
    lots = old_stock(edit rng, lots: rng.below(5), units: 60, days: 500)
    weeks = ReserveWeeks(rng.below(2) * rng.below(14))
    loose = seasonal(edit rng, lots, spare_days: 400, weeks: weeks)
    check_crates(Demand { ..loose, cases_per_crate: 2 + rng.below(20) })
  }
}

fn check_crates(wanted: Demand) {
  unshipped = split.split(wanted, 0)
  runs = find(wanted, unshipped)
  end = runs[runs.size - 1].last
  expect end <= unshipped.most_by_sea and end % wanted.cases_per_crate == 0

  last = split.split(wanted, end).year
  for crates in 0..=unshipped.most_by_sea / wanted.cases_per_crate {
    cases = crates * wanted.cases_per_crate
    year = split.split(wanted, cases).year
    if runs.first_where(run => run.first <= cases <= run.last) is some(run) {
      check_case(year, run, cases, wanted.packing.units_per_case)
    } else {
      expect cases > end and flights(year) == flights(last)
      for month, balance in year { expect balance.opening >= last[month].opening }
    }
  }
}

test "millions of cases take a few runs for each month" {
  lots = [Lot { units: 5_000_000, good_through: 299 }]
  wanted = demand([], [MonthlyUse(1_000_000); 12], 1, 240, lots)
  runs = find(wanted, split.split(wanted, 0))

  // Five million by sea and the old stock last just until that expires.
  expect runs.size <= 3 * 12 and runs.last()?.last == 5_000_000
}
