// Small demands, for tests.
import ./amounts { MonthlyUse, ReserveWeeks, ShelfLife, Units }
import ./shelf { Lot, Month, Packing, Period, Stock }
import ./split { Demand }

// Returns whole months of 30 days, from day 0.
pub fn months(needs: [MonthlyUse]) -> List<Period> {
  List.filled_by(needs.size, at => {
    month = Month { first_day: at * 30, last_day: at * 30 + 29, need: needs[at] }
    Period { first_day: month.first_day, last_day: month.last_day, month }
  })
}

// Today is day 0. The year is as long as `year`, and then repeats.
pub fn demand(
  before: [MonthlyUse],
  year: [MonthlyUse],
  units_per_case: Units,
  shelf_life_days: ShelfLife?,
  lots: [Lot] = [],
  reserve_weeks: ReserveWeeks = 0,
) -> Demand {
  needs = before + List.filled_by(year.size * 6, at => year[at % year.size])
  periods = months(needs)
  Demand {
    packing: Packing { units_per_case, shelf_life_days, reserve_weeks },
    cases_per_crate: 1,
    stock: Stock(copy lots),
    ship_day: before.size * 30,
    before: periods[..before.size],
    year: periods[before.size..before.size + year.size],
    later: periods[before.size + year.size..],
  }
}

pub type Few = Int where 0 <= it <= 12
pub type CaseSize = Int where 1 <= it <= 5
pub type SmallCrate = Int where 1 <= it <= 12
pub type ShortLife = Int where 31 <= it <= 200
pub type Soon = Int where 0 <= it <= 300

pub data Sample {
  before: [Few; 2],
  year: [Few; 4],
  units_per_case: CaseSize,
  shelf_life_days: ShortLife?,
  lots: [(Few, Soon); 3],
}

// The reserve is added to the shelf life, so that the goods outlast it.
pub fn Sample.demand(self, reserve_weeks: ReserveWeeks = 0) -> Demand {
  demand(
    @before.map(n => MonthlyUse(n)),
    @year.map(n => MonthlyUse(n)),
    @units_per_case,
    @shelf_life_days.map(days => ShelfLife(days + 7 * reserve_weeks)),
    @lots.map(((units, good_through)) => Lot { units, good_through }),
    reserve_weeks,
  )
}
