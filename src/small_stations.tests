// Small stations on the real calendar, as both the program and the model take them.
import random
import time { Date }
import ./amounts { Litres, Money, MonthlyUse, ReserveWeeks }
import ./inventory { Inventory, Holding }
import ./model { Dates, Life, Thing, after }
import ./reserves { ReserveLimit }
import ./samples { CaseSize, Few, ShortLife, SmallCrate }
import ./seasons { Forecast }
import ./shelf { Lot, Stock }
import ./station { Station }
import ./supplies { Details }

pub type DayOfYear = Int where 0 <= it <= 365
pub type Wait = Int where 0 <= it <= 70
pub type Gap = Int where 1 <= it <= 200
pub type Price = Int where 0 <= it <= 9
pub type Bulk = Int where 1 <= it <= 9
pub type DaysLeft = Int where 0 <= it <= 400

pub data When { start: DayOfYear, wait: Wait, gap: Gap }

// Some of these take in 29 February 2028.
pub fn When.dates(self) -> Dates {
  today = after(Date { year: 2027, month: 6, day: 1 }, @start)
  Dates { today, ship_on: after(today, @wait), following_ship_on: after(today, @wait + @gap) }
}

pub data Stocked {
  by_month: [Few; 12],
  units_per_case: CaseSize,
  shelf_life_days: ShortLife?,
  lots: [(Few, DaysLeft); 2],
  must_not_freeze: Bool,
  case_litres: Bulk,
  sea_freight: Price,
  air_freight: Price,
  reserve_weeks: ReserveWeeks? = none,
  cases_per_crate: SmallCrate = 1,
}

// This is at a station that asks for no reserve.
pub fn Stocked.for_model(self, today: Date) -> model.Supply {
  var stock = List<Thing>()
  for (units, days) in @lots {
    stock.grow_by(units, Thing { good_through: after(today, days) })
  }

  model.Supply {
    by_month: @by_month.map(need => Int(need)),
    units_per_case: @units_per_case,
    shelf_life_days: @shelf_life_days,
    stock,
    weeks_asked: @reserve_weeks else 0,
  }
}

pub fn lived(supply: Stocked, dates: Dates, sea_cases: Int) -> Life {
  model.live(supply.for_model(dates.today), dates, sea_cases)
}

// Returns the heated litres that are taken just after each delivery.
pub fn litres(all: [Stocked], lives: [Life]) -> List<Int> {
  var taken = List.filled(lives[0].before.size + lives[0].year.size, 0)
  for at, supply in all {
    if not supply.must_not_freeze { continue }
    for month, stretch in lives[at].before + lives[at].year {
      taken[month] += stretch.cases_held * supply.case_litres
    }
  }

  taken
}

pub fn peak(all: [Stocked], lives: [Life]) -> Int {
  litres(all, lives).max() else panic("the year has a day")
}

fn Stocked.holding(self, id: Int, today: Date) -> Holding {
  lots = @lots.map(((units, days)) => Lot { units, good_through: today.day_number() + days })
  var by_month: [MonthlyUse; 12] = [0; 12]
  for at, need in @by_month { by_month[at] = need }
  Holding {
    id,
    details: Details {
      name: "Supply {id}",
      units_per_case: @units_per_case,
      case_litres: Litres(@case_litres),
      must_not_freeze: @must_not_freeze,
      shelf_life_days: @shelf_life_days,
      sea_freight: Money(@sea_freight),
      air_freight: Money(@air_freight),
      reserve_weeks: @reserve_weeks,
      cases_per_crate: @cases_per_crate,
    },
    forecast: Forecast { basis: :history, by_month },
    stock: Stock(lots),
  }
}

pub fn inventory(all: [Stocked], dates: Dates, heated_litres: Int) -> Inventory {
  Inventory {
    today: dates.today,
    station: Station {
      heated_litres: Litres(heated_litres),
      ship_on: dates.ship_on,
      following_ship_on: dates.following_ship_on,
    },
    holdings: List.filled_by(all.size, at => all[at].holding(at + 1, dates.today)),
  }
}

// Generated values lean toward zero, where little competes or expires. These are drawn evenly, and
// most of them are heated, cheaper by sea, and expire within the order.
pub fn busy_supply(edit rng: random.Rng) -> Stocked {
  var by_month: [Few; 12] = [0; 12]
  for edit need in by_month {
    need = if rng.below(3) == 0 { rng.below(2) } else { rng.below(13) }
  }

  Stocked {
    by_month,
    units_per_case: 1 + rng.below(5),
    shelf_life_days: if rng.below(5) == 0 { none } else { 31 + rng.below(100) },
    lots: [(rng.below(13), rng.below(400)), (rng.below(5), rng.below(400))],
    must_not_freeze: rng.below(8) > 0,
    case_litres: 1 + rng.below(9),
    sea_freight: rng.below(3),
    air_freight: 2 + rng.below(8),
  }
}

pub fn long_year(edit rng: random.Rng) -> When {
  When { start: rng.below(366), wait: rng.below(40), gap: 100 + rng.below(101) }
}

// A station whose heated space is just enough for some step of cuts, or a litre short. `cut` has
// its supplies with the reserves that they should get as their own.
pub data Tight {
  inventory: Inventory,
  dates: Dates,
  fits: Bool,
  cut: List<Stocked>,
  limits: List<ReserveLimit?>,
}

pub fn tight(edit rng: random.Rng) -> Tight {
  (dates, station_weeks) = (long_year(edit rng).dates(), rng.below(14))
  var all = List.filled_by(3, _ => busy_supply(edit rng))
  for edit supply in all {
    if rng.below(2) == 0 { supply.reserve_weeks = rng.below(14) }
  }

  steps = cuts(all, station_weeks)
  peaks = steps.map(step => peak(step, step.map(supply => lived(supply, dates, 0))))
  space = max(peaks[rng.below(peaks.size)] - rng.below(2), 0)
  first = peaks.find_where(taken => taken <= space)
  cut = steps[first else (steps.size - 1)]

  var made = inventory(all, dates, space)
  made.station.reserve_weeks = station_weeks
  limits = List.filled_by(
    3,
    at => limit(steps[0][at].for_model(dates.today), cut[at].for_model(dates.today)),
  )
  Tight { inventory: made, dates, fits: first is not none, cut, limits }
}

// Returns the supplies as they're asked for and after each step, each with a figure of its own.
fn cuts(all: [Stocked], station_weeks: Int) -> List<List<Stocked>> {
  var steps = List<List<Stocked>>(), lowered = station_weeks, held_to = 13
  while held_to >= 0 {
    steps.push(all.map(supply => {
      weeks = if supply.must_not_freeze {
        min(supply.reserve_weeks else lowered, held_to)
      } else {
        supply.reserve_weeks else station_weeks
      }

      Stocked { ..supply, reserve_weeks: weeks }
    }))

    if lowered > 0 { lowered -= 1 } else { held_to -= 1 }
  }

  steps
}

fn limit(asked: model.Supply, cut: model.Supply) -> ReserveLimit? {
  if cut.reserve_weeks() == asked.weeks_asked { return none }
  if cut.reserve_weeks() < asked.reserve_weeks() { :heated_space } else { :shelf_life }
}
