// Derives each calendar month's use of a supply from its history.
import json { Json }
import time { Date, YearMonth }
import ./amounts { MonthlyUse }

pub const history_months = 36

// What's on record about one supply's use.
pub data History {
  first_received_on: Date,
  first_used_on: Date,
  used: Map<YearMonth, MonthlyUse>,  // A month that's left out had no use.
  stocked: List<Spell>,              // These don't touch or overlap.
}

// On each of these days, some lot was on the shelf.
pub data Spell { first_day: Date, last_day: Date }

// What a forecast mostly rests on. With `nothing`, it's all zeros, and someone should look at it.
pub type Basis = history | part_of_a_year | estimate | nothing | discontinued
pub Basis is Json

// `by_month` starts with January.
pub data Forecast is Json { basis: Basis, by_month: [MonthlyUse; 12] }

pub const discontinued = Forecast { basis: :discontinued, by_month: [0; 12] }

pub fn forecast(history: History?, estimate: MonthlyUse?, today: Date) -> Forecast {
  // A supply only drops out of the order if a manager said so, or its basis warns of it.
  claim result.by_month.any(need => need > 0)
    or (result.basis is :estimate and estimate == 0)
    or (result.basis is :nothing and estimate is none)

  from_months(if history is some(known) { known.whole_months(today) } else { [] }, estimate)
}

fn from_months(months: [MonthOnRecord], estimate: MonthlyUse?) -> Forecast {
  claim every at, need in result.by_month { is_enough(need, at + 1, months, estimate) }
  claim every at, need in result.by_month {
    is_enough(need, at + 1, months.filter(month => not month.is_doubtful), estimate)
  }

  claim if estimate is none and months.all(month => month.is_doubtful) {
    every need in result.by_month { covers_months_of_use(need, months) }
  }

  // Any use at all keeps the supply in the order.
  claim every month in months { month.units == 0 or result.by_month[month.of_year - 1] > 0 }

  // An empty shelf never passes for no need.
  claim every need in result.by_month { need > 0 or has_grounds_for_zero(months, estimate) }

  // A history with no use at all counts as none.
  if months.all(month => month.units == 0) { return without_history(estimate) }

  // If every month is doubtful and there's no estimate, no month gets less than the average of
  // those that had use.
  sure = months.filter(month => not month.is_doubtful)
  floor = if sure.is_empty() and estimate is none { average_when_used(months) } else { 0 }

  // A doubtful month's use may be short of its need, so it can raise a forecast but not lower it.
  var by_month: [MonthlyUse; 12] = [0; 12]
  for at in 0..12 {
    need = max(need_in(at + 1, months, estimate), need_in(at + 1, sure, estimate))
    by_month[at] = max(need, floor)
  }

  Forecast { basis: if months.size >= 12 { :history } else { :part_of_a_year }, by_month }
}

fn without_history(estimate: MonthlyUse?) -> Forecast {
  match estimate {
    some(units) => Forecast { basis: :estimate, by_month: [units; 12] }
    none => Forecast { basis: :nothing, by_month: [0; 12] }
  }
}

// A calendar month gets its average over the years. One that isn't among these gets the estimate,
// or else the average of those that are.
fn need_in(of_year: Int, months: [MonthOnRecord], estimate: MonthlyUse?) -> MonthlyUse {
  claim is_enough(result, of_year, months, estimate)
  claim result > 0
    or estimate == 0
    or months.any(month => month.units == 0)
    or (estimate is none and months.is_empty())

  same_month = months.filter(month => month.of_year == of_year).map(month => month.units)
  average(same_month) else estimate else average(months.map(month => month.units)) else 0
}

// That much each time would have covered this calendar month's use. If it has none on record, it
// covers the estimate, or else the use of all of the months.
spec fn is_enough(need: Int, of_year: Int, months: [MonthOnRecord], estimate: MonthlyUse?) -> Bool {
  same = months.filter(month => month.of_year == of_year)
  if not same.is_empty() { return same.sum(month => month.units) <= need * same.size }
  if estimate is some(units) { return units <= need }
  months.sum(month => month.units) <= need * months.size
}

// Returns 0 if no month had any use.
fn average_when_used(months: [MonthOnRecord]) -> MonthlyUse {
  claim covers_months_of_use(result, months)
  claim result > 0 or months.all(month => month.units == 0)

  average(months.filter(month => month.units > 0).map(month => month.units)) else 0
}

spec fn covers_months_of_use(need: Int, months: [MonthOnRecord]) -> Bool {
  used = months.filter(month => month.units > 0)
  used.sum(month => month.units) <= need * used.size
}

// A manager said so, or a month went by with no use though there was stock, or there's nothing to
// go by.
spec fn has_grounds_for_zero(months: [MonthOnRecord], estimate: MonthlyUse?) -> Bool {
  estimate == 0
    or months.any(month => month.units == 0 and not month.is_doubtful)
    or (estimate is none and months.all(month => month.units == 0))
}

type MonthOfYear = Int where 1 <= it <= 12
data MonthOnRecord { of_year: MonthOfYear, units: MonthlyUse, is_doubtful: Bool }

// Returns the recent months whose use is all on record. Part of a month would pass for a quiet
// one, and so would the months before anyone recorded use.
fn History.whole_months(self, today: Date) -> List<MonthOnRecord> {
  var months = List<MonthOnRecord>()
  for ago in 1..=history_months {
    month = month_before(today, ago)
    if month.first_day() < @first_received_on or month.last_day() < @first_used_on { break }
    units = @used.get(month) else 0
    months.push(MonthOnRecord { of_year: month.month, units, is_doubtful: @is_doubtful(month) })
  }

  months
}

// Records may have begun partway through the first month of use, and an empty shelf shows no use.
fn History.is_doubtful(self, month: YearMonth) -> Bool {
  month == @first_used_on.year_month() or not @stocked.any(spell => {
    spell.first_day <= month.first_day() and month.last_day() <= spell.last_day
  })
}

pub fn month_before(today: Date, months: Int) -> YearMonth {
  today.year_month().plus_months(-months) else panic("today is far from the calendar's ends")
}

// Rounds up, so that something that's seldom used is still ordered.
fn average(amounts: [MonthlyUse]) -> MonthlyUse? {
  claim (result is none) == amounts.is_empty()
  claim if result is some(mean) {
    (mean - 1) * amounts.size < amounts.sum() <= mean * amounts.size
  }

  if amounts.is_empty() { return none }
  total: Int = amounts.sum()
  total.ceil_div(amounts.size)
}
