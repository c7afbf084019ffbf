// Projects one supply's stock month by month, and flies in whole cases whenever it falls short.
// Lots are used in the order that they're listed, and a delivery goes to the back.
import ./amounts { MonthlyUse, ShelfLife, Units }

// A date's day number.
pub type Day = Int where -end_of_time <= it <= end_of_time

// This is later than any date, so goods that don't expire are good through it.
pub const end_of_time = 10_000_000

// A month, or the part of one that's before or after today or a ship's arrival.
pub data Period { first_day: Day, last_day: Day, need: MonthlyUse }
  where first_day <= last_day < first_day + 31

pub data Lot { units: Size, good_through: Day }

pub data Packing { units_per_case: Units, shelf_life_days: ShelfLife? }

// One period's books, in units. The flight lands on its first day.
pub data Balance { opening: Size, air_cases: Size, need: MonthlyUse, expired: Size, closing: Size }

// Returns the need from the period's start through `day`. It's spread evenly over the days.
pub fn Period.need_through(self, day: Int) -> MonthlyUse {
  claim result <= @need
  claim if day < @first_day { result == 0 }
  claim if day >= @last_day { result == @need }

  if day < @first_day { return 0 }
  if day >= @last_day { return @need }
  @need * (day - @first_day + 1) / (@last_day - @first_day + 1)
}

proof fn need_only_grows(period: Period, earlier: Day, later: Day) {
  claim if earlier <= later { period.need_through(earlier) <= period.need_through(later) }
}

pub fn Packing.good_through(self, delivered_on: Day) -> Day {
  delivered_on + (@shelf_life_days else return end_of_time) - 1
}

pub spec fn total(lots: [Lot]) -> Int { lots.sum(lot => lot.units) }

pub spec fn good_on(lots: [Lot], day: Int) -> Int {
  lots.sum(lot => if lot.good_through >= day { lot.units } else { 0 })
}

// Returns the books of each period, and leaves `lots` as they'll be after the last.
pub fn project(edit lots: List<Lot>, periods: [Period], packing: Packing) -> List<Balance> {
  claim result.size == periods.size
  claim every at, period in periods { covers(result[at], period, packing) }

  // Each period starts with just what the one before it left.
  claim every at, balance in result {
    balance.opening == if at == 0 { total(old lots) } else { result[at - 1].closing }
  }

  claim total(lots) == if result.last() is some(last) { last.closing } else { total(old lots) }

  var balances = List<Balance>()
  for period in periods { balances.push(run_period(edit lots, period, packing)) }
  balances
}

// What's there at the start and what's flown in meet the need, with nothing made up or lost.
pub spec fn covers(balance: Balance, period: Period, packing: Packing) -> Bool {
  balance.need == period.need
    and balance.opening + balance.air_cases * packing.units_per_case
      == period.need + balance.expired + balance.closing
}

fn run_period(edit lots: List<Lot>, period: Period, packing: Packing) -> Balance {
  claim covers(result, period, packing)
  claim result.opening == total(old lots) and result.closing == total(lots)

  // Whatever the day, there's enough that's still good to last to the period's end.
  claim every day: Day {
    period.need - period.need_through(day - 1)
      <= good_on(old lots, day) + result.air_cases * packing.units_per_case
  }

  // Nothing that has expired is carried into the next period.
  claim every lot in lots { lot.good_through > period.last_day }

  opening = lots.sum(lot => lot.units)
  shortfall = period.need - use_stock(edit lots, period, period.need)
  air_cases = shortfall.ceil_div(packing.units_per_case)
  lots.push(Lot {
    units: air_cases * packing.units_per_case - shortfall,
    good_through: packing.good_through(period.first_day),
  })

  expired = lots.sum(lot => if lot.good_through <= period.last_day { lot.units } else { 0 })
  lots.retain(lot => lot.units > 0 and lot.good_through > period.last_day)
  Balance { opening, air_cases, need: period.need, expired, closing: lots.sum(lot => lot.units) }
}

// Meets as much of the period's first `wanted` units of need as the lots can, and returns how much.
// A lot only serves the need that comes before it expires.
fn use_stock(edit lots: List<Lot>, period: Period, wanted: MonthlyUse) -> MonthlyUse {
  claim result <= wanted and total(lots) == total(old lots) - result
  claim every day: Day {
    result <= period.need_through(day - 1) + good_on(old lots, day)
  }

  var used: MonthlyUse = 0
  for at in 0..lots.size {
    in_time = min(wanted, period.need_through(lots[at].good_through))
    share = min(lots[at].units, max(in_time - used, 0))
    lots[at].units -= share
    used += share
  }

  used
}
