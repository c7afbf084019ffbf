// Projects one supply's stock month by month, and flies in whole cases whenever it falls short.
// Lots are listed, and used, starting with the one that expires first.
import ./amounts { MonthlyUse, ShelfLife, Units }

// A date's day number.
pub type Day = Int where -end_of_time <= it <= end_of_time

// This is later than any date, so goods that don't expire are good through it.
pub const end_of_time = 10_000_000

// A whole calendar month, and its forecast.
pub data Month { first_day: Day, last_day: Day, need: MonthlyUse }
  where first_day <= last_day < first_day + 31

// A month, or the part of one that's before or after today or a ship's arrival.
pub data Period { first_day: Day, last_day: Day, month: Month }
  where month.first_day <= first_day <= last_day <= month.last_day

pub data Lot { units: Size, good_through: Day }

pub data Packing { units_per_case: Units, shelf_life_days: ShelfLife? }

// One period's books, in units. The flight lands on its first day.
pub data Balance { opening: Size, air_cases: Size, need: MonthlyUse, expired: Size, closing: Size }

// Returns the need from the month's start through `day`. It's spread evenly over the days.
fn Month.need_through(self, day: Int) -> MonthlyUse {
  require @first_day - 1 <= day <= @last_day

  @need * (day - @first_day + 1) / (@last_day - @first_day + 1)
}

// Returns the need from the period's start through `day`. Each day has its share of the whole
// month, so a day's need doesn't depend on where the month is cut.
pub fn Period.need_through(self, day: Int) -> MonthlyUse {
  claim result <= @need()
  claim if day < @first_day { result == 0 }
  claim if day >= @last_day { result == @need() }

  if day < @first_day { return 0 }
  @month.need_through(min(day, @last_day)) - @month.need_through(@first_day - 1)
}

pub fn Period.need(self) -> MonthlyUse {
  @month.need_through(@last_day) - @month.need_through(@first_day - 1)
}

pub fn Packing.good_through(self, delivered_on: Day) -> Day {
  delivered_on + (@shelf_life_days else return end_of_time) - 1
}

pub spec fn total(lots: [Lot]) -> Int { lots.sum(lot => lot.units) }

pub spec fn good_on(lots: [Lot], day: Int) -> Int {
  lots.sum(lot => if lot.good_through >= day { lot.units } else { 0 })
}

// Returns the books of each period, and leaves `lots` as they'll be after the last.
pub fn project(edit lots: List<Lot>, periods: [Period], packing: Packing) -> List<Balance> {
  claim adds_up(result, periods, packing, total(old lots))
  claim total(lots) == if result.last() is some(last) { last.closing } else { total(old lots) }

  var balances = List<Balance>()
  for period in periods { balances.push(run_period(edit lots, period, packing)) }
  balances
}

// Every period is covered, and each starts with just what the one before it left.
pub spec fn adds_up(balances: [Balance], periods: [Period], packing: Packing, start: Int) -> Bool {
  balances.size == periods.size and every at, balance in balances {
    covers(balance, periods[at], packing)
      and balance.opening == if at == 0 { start } else { balances[at - 1].closing }
  }
}

// What's there at the start and what's flown in meet the need, with nothing made up or lost.
spec fn covers(balance: Balance, period: Period, packing: Packing) -> Bool {
  balance.need == period.need()
    and balance.opening + balance.air_cases * packing.units_per_case
      == period.need() + balance.expired + balance.closing
}

fn run_period(edit lots: List<Lot>, period: Period, packing: Packing) -> Balance {
  claim covers(result, period, packing)
  claim result.opening == total(old lots) and result.closing == total(lots)

  // Whatever the day, there's enough that's still good to last to the period's end.
  claim every day: Day {
    period.need() - period.need_through(day - 1)
      <= good_on(old lots, day) + result.air_cases * packing.units_per_case
  }

  // Nothing that has expired is carried into the next period.
  claim every lot in lots { lot.good_through > period.last_day }

  opening = lots.sum(lot => lot.units)

  // Stock that would outlast a flight's goods is used after them, as it is on the real shelf.
  good_through = packing.good_through(period.first_day)
  var fresher = remove_outlasting(edit lots, good_through)

  unmet = period.need() - use_stock(edit lots, period, period.last_day)
  air_cases = max(unmet - fresher.sum(lot => lot.units), 0).ceil_div(packing.units_per_case)
  fresher.insert(0, Lot { units: air_cases * packing.units_per_case, good_through })
  use_units(edit fresher, unmet)
  lots.append(fresher)

  expired = discard_expired(edit lots, period.last_day)
  Balance { opening, air_cases, need: period.need(), expired, closing: lots.sum(lot => lot.units) }
}

// Removes and returns the lots that are still good after `day`.
fn remove_outlasting(edit lots: List<Lot>, day: Day) -> List<Lot> {
  claim total(lots) + total(result) == total(old lots)
  claim every earlier: Day {
    if earlier <= day {
      good_on(lots, earlier) + total(result) == good_on(old lots, earlier)
    }
  }

  var sooner = List<Lot>(), later = List<Lot>()
  for lot in lots {
    if lot.good_through > day { later.push(lot) } else { sooner.push(lot) }
  }

  lots = sooner
  later
}

fn use_units(edit lots: List<Lot>, units: Size) {
  proved require units <= total(lots)
  claim total(lots) == total(old lots) - units

  var wanted = units, rest = List<Lot>()
  for at, lot in lots {
    invariant total(rest) == total(lots[..at]) - (units - wanted)

    share = min(lot.units, wanted)
    rest.push(Lot { ..lot, units: lot.units - share })
    wanted -= share
  }

  lots = rest
}

// Removes the lots that are empty or won't be good after `day`, and returns how much they held.
fn discard_expired(edit lots: List<Lot>, day: Day) -> Size {
  claim total(lots) == total(old lots) - result
  claim total(lots) == good_on(old lots, day + 1)
  claim every lot in lots { lot.good_through > day }

  var kept = List<Lot>(), expired: Size = 0
  for lot in lots {
    if lot.good_through <= day { expired += lot.units } else if lot.units > 0 { kept.push(lot) }
  }

  lots = kept
  expired
}

// Returns how much of the need through `day` these lots leave unmet.
pub fn unmet_through(lots: [Lot], periods: [Period], day: Day) -> Size {
  claim result == 0 or good_on(lots, day) + result <= need_through(periods, day)

  var left = copy lots, unmet: Size = 0
  for at, period in periods {
    invariant good_on(lots, day) - good_on(left, day) + unmet <= need_through(periods[..at], day)

    if period.first_day > day { continue }
    unmet += period.need_through(day) - use_stock(edit left, period, day)
  }

  unmet
}

pub spec fn need_through(periods: [Period], day: Int) -> Int {
  periods.sum(period => period.need_through(day))
}

// Meets as much of the period's need through `until` as the lots can, and returns how much. A lot
// only serves the need that comes before it expires.
fn use_stock(edit lots: List<Lot>, period: Period, until: Day) -> MonthlyUse {
  claim result <= period.need_through(until) and total(lots) == total(old lots) - result
  claim every day: Day {
    result <= period.need_through(day - 1) + good_on(old lots, day)
  }

  claim 0 <= good_on(old lots, until) - good_on(lots, until) <= result
  claim result == period.need_through(until) or good_on(lots, until) == 0

  var used: MonthlyUse = 0
  for at in 0..lots.size {
    in_time = period.need_through(min(until, lots[at].good_through))
    share = min(lots[at].units, max(in_time - used, 0))
    lots[at].units -= share
    used += share
  }

  used
}
