// Splits one supply's need between the ship and flights.
//
// With nothing on the ship, cases are flown as the stock runs low. The ship never needs to bring
// more crates than would hold those, since with that many, further cases leave the flights as they
// are.
import ./amounts { CrateSize }
import ./shelf {
  Balance, Day, Lot, Packing, Period, Stock, delivered, good_on, is_projection, lots_before,
  need_between, total,
}

pub data Demand {
  packing: Packing,
  cases_per_crate: CrateSize,  // By sea. Flights bring single cases.
  stock: Stock,                // Today's.
  ship_day: Day,
  before: List<Period>,  // From today until the ship.
  year: List<Period>,    // From the ship until the following one.
  later: List<Period>,   // From then until the ship's goods expire, and through any reserve.
}

pub data Split {
  before: List<Balance>,
  left: Stock,                             // What the ship finds.
  with_no_ship: ProofOnly<List<Balance>>,  // The year, if everything is flown.
  air_cases_with_no_ship: Size,            // During the year.
  most_by_sea: Size,
  sea_cases: Size,
  landed: ProofOnly<List<Lot>>,  // What the ship leaves on the shelf.
  year: List<Balance>,           // The first opens with the ship's cases.
}

pub fn Split.air_cases_saved(self) -> Int {
  @air_cases_with_no_ship - @year.sum(balance => balance.air_cases)
}

// Such a crate would stock the shelf for years, so the supply doesn't go by sea.
pub fn Demand.has_oversized_crate(self, air_cases_with_no_ship: Size) -> Bool {
  @cases_per_crate > 2 * air_cases_with_no_ship
}

// Ships as many crates as would hold the cases that would otherwise be flown, and would be used in
// time, up to `allowed` cases.
pub fn split(demand: Demand, allowed: Int) -> Split {
  require allowed >= 0
  claim result.sea_cases == min(allowed - allowed % demand.cases_per_crate, result.most_by_sea)
  claim meets_need(result, demand)
  claim ships_nothing_to_expire(result, demand)
  claim knows_most_by_sea(result, demand)
  claim ships_whole_crates(result, demand)

  (packing, crate) = (demand.packing, demand.cases_per_crate)
  var left = demand.stock
  before = left.project(demand.before, demand.year + demand.later, packing)
  by_air = year_by_air(demand, left)
  air_cases_with_no_ship = by_air.sum(balance => balance.air_cases)
  in_time = used_in_time(demand, left, air_cases_with_no_ship.round_up(crate))
  is_oversized = demand.has_oversized_crate(air_cases_with_no_ship)
  most_by_sea = if is_oversized { 0 } else { in_time - in_time % crate }
  sea_cases = min(allowed - allowed % crate, most_by_sea)

  var stock = copy left
  stock.receive(sea_cases, packing, demand.ship_day)
  spec landed = stock.lots
  year = stock.project(demand.year, demand.later, packing)
  Split {
    before,
    left,
    with_no_ship: proof_only(by_air),
    air_cases_with_no_ship,
    most_by_sea,
    sea_cases,
    landed: proof_only(landed),
    year,
  }
}

fn year_by_air(demand: Demand, left: Stock) -> List<Balance> {
  claim is_projection(result, demand.year, demand.later, demand.packing, left.lots)

  var stock = copy left
  stock.project(demand.year, demand.later, demand.packing)
}

// Returns how many of these cases would be used up before they expire, if they came on the ship.
// The last may be finished after the following ship has come.
pub fn used_in_time(demand: Demand, left: Stock, cases: Size) -> Size {
  claim result <= cases
  claim every fewer in 1..=result { can_use_up(fewer, left.lots, demand) }
  claim result == cases or not can_use_up(result + 1, left.lots, demand)

  packing = demand.packing
  if packing.shelf_life_days is none { return cases }

  // Stock that keeps longer waits until the ship's goods are gone.
  last_good_day = packing.good_through(demand.ship_day)
  var stock = copy left
  used_first = stock.remove_ending(last_good_day)
  usable = used_first.unmet_through(demand.year + demand.later, last_good_day)
  min(cases, usable / packing.units_per_case)
}

// Today's stock, the ship's cases and the flights' cover every month until the following ship.
pub spec fn meets_need(split: Split, demand: Demand) -> Bool {
  packing = demand.packing
  is_projection(split.before, demand.before, demand.year + demand.later, packing, demand.stock.lots)
    and split.left.lots == lots_before(split.before.size, split.before, demand.stock.lots)
    and is_projection(split.year, demand.year, demand.later, packing, split.landed)
    and total(split.landed) == total(split.left.lots) + split.sea_cases * packing.units_per_case
    and every day: Day {
      good_on(split.landed, day)
        == good_on(split.left.lots, day) + delivered(split.sea_cases, packing, demand.ship_day, day)
    }
}

pub spec fn ships_nothing_to_expire(split: Split, demand: Demand) -> Bool {
  split.sea_cases == 0 or can_use_up(split.sea_cases, split.left.lots, demand)
}

// Nor do they stock the shelf for years.
pub spec fn ships_whole_crates(split: Split, demand: Demand) -> Bool {
  split.sea_cases % demand.cases_per_crate == 0
    and split.sea_cases <= 2 * split.air_cases_with_no_ship
}

// From some day until they expire, there's enough need for these cases and for what's used before
// them, which is the stock that's still good on that day and expires no later than they do.
// Flights bring nothing older, so they don't get in the way.
pub spec fn can_use_up(cases: Int, left: [Lot], demand: Demand) -> Bool {
  shelf_life = demand.packing.shelf_life_days else return true
  last_good_day = demand.ship_day + shelf_life - 1
  any day: Day {
    day <= last_good_day
      and cases * demand.packing.units_per_case
          + good_on(left, day)
          - good_on(left, last_good_day + 1)
        <= need_between(demand.year + demand.later, day, last_good_day)
  }
}

// The limit is the fewest crates that hold all of the cases that would otherwise be flown, unless
// one more crate couldn't be used up. It's none if a crate is more than twice those cases.
pub spec fn knows_most_by_sea(split: Split, demand: Demand) -> Bool {
  flown = split.with_no_ship.sum(balance => balance.air_cases)
  crate = demand.cases_per_crate
  is_projection(split.with_no_ship, demand.year, demand.later, demand.packing, split.left.lots)
    and split.air_cases_with_no_ship == flown
    and split.most_by_sea % crate == 0
    and split.sea_cases <= split.most_by_sea < flown + crate
    and if crate > 2 * flown {
      split.most_by_sea == 0
    } else {
      split.most_by_sea >= flown
        or not can_use_up(split.most_by_sea + crate, split.left.lots, demand)
    }
}
