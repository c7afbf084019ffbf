// Projects one supply's stock month by month, and flies in whole cases whenever it wouldn't last
// through the month and its reserve. Lots are used starting with the one that expires first.
import ./amounts { MonthlyUse, ReserveWeeks, ShelfLife, Units }

// A date's day number.
pub type Day = Int where -end_of_time <= it <= end_of_time

// This is later than any date, so goods that don't expire are good through it.
pub const end_of_time = 10_000_000

// A whole calendar month, and its forecast.
pub data Month { first_day: Day, last_day: Day, need: MonthlyUse }
  where first_day <= last_day < first_day + 31 and last_day < end_of_time

// A month, or the part of one that's before or after today or a ship's arrival.
pub data Period { first_day: Day, last_day: Day, month: Month }
  where month.first_day <= first_day <= last_day <= month.last_day

pub data Lot { units: Size, good_through: Day }

// Lots in order of expiry.
pub type Stock { pub readonly lots: List<Lot> }
  claim is_in_order(@lots)

spec fn is_in_order(lots: [Lot]) -> Bool {
  every later in 0..lots.size {
    every sooner in 0..later { lots[sooner].good_through <= lots[later].good_through }
  }
}

pub fn Stock.new(take lots: List<Lot>) -> Stock {
  claim is_permutation(result.lots, old lots)

  lots.sort_by(lot => lot.good_through)
  Stock { lots }
}

pub fn Stock.units(self) -> Size {
  claim result == total(@lots)

  @lots.sum(lot => lot.units)
}

// What a delivery comes in and how long it keeps, which is long enough for a month and the reserve.
pub data Packing { units_per_case: Units, shelf_life_days: ShelfLife?, reserve_weeks: ReserveWeeks }
  where if shelf_life_days is some(days) { 31 + 7 * reserve_weeks <= days }

// One period's books, in units. The flight lands on its first day.
pub data Balance {
  opening: Size,
  air_cases: Size,
  need: MonthlyUse,
  expired: Size,
  closing: Size,
  carried: ProofOnly<List<Lot>>,  // The lots that make up `closing`.
}

// Returns the need from the month's start through `day`. It's spread evenly over the days.
fn Month.need_through(self, day: Int) -> MonthlyUse {
  require @first_day - 1 <= day <= @last_day

  @need * (day - @first_day + 1) / (@last_day - @first_day + 1)
}

// Returns the need from the period's start through `day`. Each day has its share of the whole
// month, so a day's need doesn't depend on where the month is cut.
pub fn Period.need_through(self, day: Int) -> MonthlyUse {
  claim result <= @need()
  claim if day < @first_day { result == 0 }
  claim if day >= @last_day { result == @need() }

  if day < @first_day { return 0 }
  @month.need_through(min(day, @last_day)) - @month.need_through(@first_day - 1)
}

pub fn Period.need(self) -> MonthlyUse {
  @month.need_through(@last_day) - @month.need_through(@first_day - 1)
}

// The other claims take the need as given, and would all hold if it were always zero. It's less
// than a unit away from the days' even share of the forecast, and so is exact for a whole month.
claim every period: Period {
  (days, days_in_month) =
    (period.last_day - period.first_day + 1, period.month.last_day - period.month.first_day + 1)
  (period.need() - 1) * days_in_month
    < period.month.need * days
    < (period.need() + 1) * days_in_month
}

// The same then goes for the need up to any day.
claim every period: Period {
  every day in period.first_day..=period.last_day {
    period.need_through(day) == Period { ..period, last_day: day }.need()
  }
}

pub fn Packing.good_through(self, delivered_on: Day) -> Day {
  delivered_on + (@shelf_life_days else return end_of_time) - 1
}

pub spec fn total(lots: [Lot]) -> Int { lots.sum(lot => lot.units) }

pub spec fn good_on(lots: [Lot], day: Int) -> Int {
  lots.sum(lot => if lot.good_through >= day { lot.units } else { 0 })
}

// Adds the cases that are delivered `on` a day.
pub fn Stock.receive(edit self, cases: Size, packing: Packing, on: Day) {
  claim total(@lots) == total(old @lots) + cases * packing.units_per_case
  claim every day: Int {
    good_on(@lots, day) == good_on(old @lots, day) + delivered(cases, packing, on, day)
  }

  if cases == 0 { return }
  @lots.push(Lot { units: cases * packing.units_per_case, good_through: packing.good_through(on) })
  @lots.sort_by(lot => lot.good_through)
}

// How many units of a delivery are still good on `day`.
pub spec fn delivered(cases: Int, packing: Packing, on: Int, day: Int) -> Int {
  is_good = if packing.shelf_life_days is some(days) { day < on + days } else { day <= end_of_time }
  if is_good { cases * packing.units_per_case } else { 0 }
}

// Returns the books of each period, and leaves the stock as it will be after the last. The
// reserve runs on into `later`.
pub fn Stock.project(
  edit self,
  periods: [Period],
  later: [Period],
  packing: Packing,
) -> List<Balance> {
  claim is_projection(result, periods, later, packing, old @lots)
  claim @lots == lots_before(result.size, result, old @lots)

  calendar = periods + later
  var balances = List<Balance>()
  for at, period in periods {
    invariant balances.size == at and @lots == lots_before(at, balances, old @lots)

    balances.push(@run_period(period, calendar[at + 1..], packing))
  }

  balances
}

// Every period's books are right, and each starts with just the lots that the one before it left.
pub spec fn is_projection(
  balances: [Balance],
  periods: [Period],
  later: [Period],
  packing: Packing,
  start: [Lot],
) -> Bool {
  balances.size == periods.size and every at, balance in balances {
    is_right(
      balance,
      periods[at],
      (periods + later)[at + 1..],
      packing,
      lots_before(at, balances, start),
    )
  }
}

pub spec fn lots_before(at: Int, balances: [Balance], start: [Lot]) -> [Lot] {
  if 0 < at <= balances.size { balances[at - 1].carried } else { start }
}

// Only one set of books is right for a period that starts with these lots, and has the others
// `ahead` of it.
spec fn is_right(
  books: Balance,
  period: Period,
  ahead: [Period],
  packing: Packing,
  lots: [Lot],
) -> Bool {
  opaque

  adds_up(books, period, packing, lots)
    and never_runs_out(books.air_cases, period, ahead, packing, lots)
    and (books.air_cases == 0
      or not never_runs_out(books.air_cases - 1, period, ahead, packing, lots))
    and carries_what_is_left(books, period, packing, lots)
}

// What's there at the start and what's flown in meet the need, with nothing made up or lost.
spec fn adds_up(books: Balance, period: Period, packing: Packing, lots: [Lot]) -> Bool {
  books.opening == total(lots)
    and books.need == period.need()
    and books.closing == total(books.carried)
    and books.opening + books.air_cases * packing.units_per_case
      == books.need + books.expired + books.closing
}

// If nothing more came, what's still good on any day would meet all of the need from then through
// the period and the reserve after it.
spec fn never_runs_out(
  air_cases: Int,
  period: Period,
  ahead: [Period],
  packing: Packing,
  lots: [Lot],
) -> Bool {
  until = period.last_day + 7 * packing.reserve_weeks
  every day: Day {
    if day <= until {
      need_between([period] + ahead, day, until)
        <= good_on(lots, day) + delivered(air_cases, packing, period.first_day, day)
    }
  }
}

// What would be left at the period's end, of the goods that are still good on `day`, if they had to
// meet all of its need from that day on. Expired goods count for nothing.
spec fn spare(day: Day, air_cases: Int, period: Period, packing: Packing, lots: [Lot]) -> Int {
  good_on(lots, day)
    + delivered(air_cases, packing, period.first_day, day)
    - need_between([period], day, period.last_day)
}

// Just as much is carried over as using the oldest first leaves. It's the freshest of what there
// was, with the same dates, and none of it has expired.
spec fn carries_what_is_left(
  books: Balance,
  period: Period,
  packing: Packing,
  lots: [Lot],
) -> Bool {
  next_day = period.last_day + 1
  (every lot in books.carried { lot.good_through >= next_day })
    and (every day: Day {
      if day <= next_day {
        books.closing <= spare(day, books.air_cases, period, packing, lots)
      }
    })
    and (any day: Day {
      day <= next_day and books.closing == spare(day, books.air_cases, period, packing, lots)
    })
    and every day: Day {
      if day >= next_day {
        good_on(books.carried, day)
          == min(books.closing, spare(day, books.air_cases, period, packing, lots))
      }
    }
}

fn Stock.run_period(edit self, period: Period, ahead: [Period], packing: Packing) -> Balance {
  claim is_right(result, period, ahead, packing, old @lots) and result.carried == @lots

  // There may be years ahead, and they'd be added up for each lot.
  until: Day = period.last_day + 7 * packing.reserve_weeks
  covered = [period] + ahead.filter(next => next.first_day <= until)
  prove every day: Int {
    if day <= until {
      need_through(covered, day) == need_through([period] + ahead, day)
    }
  }

  opening = @units()
  air_cases = @unmet_through(covered, until).ceil_div(packing.units_per_case)
  @receive(air_cases, packing, period.first_day)

  prove every day: Day {
    need_between([period], day, period.last_day) <= need_between(covered, day, until)
  } by {
    reserve_only_adds(period, ahead, day, until)
  }

  expired = @live_through(period)
  Balance {
    opening,
    air_cases,
    need: period.need(),
    expired,
    closing: @units(),
    carried: proof_only(@lots),
  }
}

// Uses the period's need, throws out what has expired by its end, and returns how much that was.
fn Stock.live_through(edit self, period: Period) -> Size {
  proved require every day: Day {
    need_between([period], day, period.last_day) <= good_on(@lots, day)
  }

  spec next_day = period.last_day + 1
  claim total(old @lots) == period.need() + result + total(@lots)
  claim every lot in @lots { lot.good_through >= next_day }
  claim every day: Day {
    if day <= next_day {
      total(@lots) + need_between([period], day, period.last_day) <= good_on(old @lots, day)
    }
  }

  claim any day: Day {
    day <= next_day
      and total(@lots) + need_between([period], day, period.last_day) == good_on(old @lots, day)
  }

  claim every day: Day {
    if day >= next_day {
      good_on(@lots, day) == min(total(@lots), good_on(old @lots, day))
    }
  }

  // The lots that end in this period go first, and the others meet the rest of its need.
  ending = @remove_ending(period.last_day)
  unmet = ending.unmet_through([period], period.last_day)
  @use(unmet)

  ending.units() - (period.need() - unmet)
}

// Removes and returns the lots that won't be good after `last_day`.
pub fn Stock.remove_ending(edit self, last_day: Day) -> Stock {
  claim total(@lots) + total(result.lots) == total(old @lots)
  claim every lot in @lots { lot.good_through > last_day }
  claim total(@lots) == good_on(old @lots, last_day + 1)
  claim every day: Day {
    if day > last_day {
      good_on(@lots, day) == good_on(old @lots, day)
    } else {
      good_on(result.lots, day) + total(@lots) == good_on(old @lots, day)
    }
  }

  ending = @lots.filter(lot => lot.good_through <= last_day)
  @lots.retain(lot => lot.good_through > last_day)
  Stock { lots: ending }
}

// Takes the units that expire first.
fn Stock.use(edit self, units: Size) {
  proved require units <= total(@lots)
  claim total(@lots) == total(old @lots) - units
  claim every day: Int {
    good_on(@lots, day) == min(total(@lots), good_on(old @lots, day))
  }

  claim every lot in @lots {
    any before in old @lots { lot.good_through == before.good_through }
  }

  var wanted = units, rest = List<Lot>()
  for at, lot in @lots {
    invariant total(rest) == total(@lots[..at]) - (units - wanted)
    invariant wanted == 0 or rest.is_empty()
    invariant every kept in rest {
      any before in 0..at { kept.good_through == @lots[before].good_through }
    }

    invariant every day: Int {
      good_on(rest, day) == min(total(rest), good_on(@lots[..at], day))
    }

    share = min(lot.units, wanted)
    if share < lot.units { rest.push(Lot { ..lot, units: lot.units - share }) }
    wanted -= share
  }

  @lots = rest
}

// Returns how much of the need through `until` this stock leaves unmet. That's the most by which
// the need from any day on exceeds what's still good on that day.
pub fn Stock.unmet_through(self, periods: [Period], until: Day) -> Size {
  claim every day: Day {
    need_between(periods, day, until) - good_on(@lots, day) <= result
  }

  claim result == 0 or any day: Day {
    day <= until and need_between(periods, day, until) - good_on(@lots, day) == result
  }

  need = need_until(periods, until)

  // A lot only serves the need that comes before it expires.
  var used: Size = 0
  spec var cut = -end_of_time
  for at, lot in @lots {
    invariant every day: Day {
      used <= need_through(periods, min(day - 1, until)) + good_on(@lots[..at], day)
    }

    invariant -end_of_time <= cut <= end_of_time + 1
    invariant used >= need_through(periods, min(cut - 1, until)) + good_on(@lots[..at], cut)

    in_time = if lot.good_through < until { need_until(periods, lot.good_through) } else { need }
    spec cut = if used + lot.units > in_time { lot.good_through + 1 } else { cut }
    used = min(used + lot.units, in_time)
  }

  need - used
}

// Returns the first day of these periods whose need this stock can't meet.
pub fn Stock.runs_out_on(self, periods: [Period]) -> Day? {
  claim if result is some(day) {
    not lasts_through(@lots, periods, day)
      and (day <= periods[0].first_day or lasts_through(@lots, periods, day - 1))
  }

  claim if result is none and periods.last() is some(last) {
    lasts_through(@lots, periods, last.last_day)
  }

  var short = (try periods.last()).last_day
  if @unmet_through(periods, short) == 0 { return none }

  var met = periods[0].first_day - 1
  while short - met > 1 {
    invariant met < periods[0].first_day or lasts_through(@lots, periods, met)

    middle: Day = (met + short) / 2
    if @unmet_through(periods, middle) == 0 { met = middle } else { short = middle }
  }

  short
}

spec fn lasts_through(lots: [Lot], periods: [Period], until: Int) -> Bool {
  every day: Day { need_between(periods, day, until) <= good_on(lots, day) }
}

fn need_until(periods: [Period], day: Day) -> Size {
  claim result == need_through(periods, day)

  periods.sum(period => Int(period.need_through(day)))
}

pub spec fn need_through(periods: [Period], day: Int) -> Int {
  periods.sum(period => period.need_through(day))
}

// The need from `first` through `last`.
pub spec fn need_between(periods: [Period], first: Day, last: Int) -> Int {
  need_through(periods, last) - need_through(periods, min(first - 1, last))
}

proof fn need_only_grows(periods: [Period], sooner: Int, later: Int) {
  about need_through(periods, sooner), need_through(periods, later)

  require -2 * end_of_time <= sooner <= later <= 2 * end_of_time

  claim need_through(periods, sooner) <= need_through(periods, later)

  prove every period in periods { period.need_through(sooner) <= period.need_through(later) }
}

proof fn reserve_only_adds(period: Period, ahead: [Period], day: Day, until: Day) {
  require period.last_day <= until

  claim need_between([period], day, period.last_day) <= need_between([period] + ahead, day, until)

  need_only_grows(ahead, min(day - 1, until), until)
}
