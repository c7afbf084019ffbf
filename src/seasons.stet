// Derives each calendar month's use of a supply from its history.
import json { Json }
import time { Date, YearMonth }
import ./amounts { MonthlyUse }

pub const history_months = 36

// What's on record about one supply's use.
pub data History {
  first_received_on: Date,
  first_used_on: Date,
  used: Map<YearMonth, MonthlyUse>,  // A month that's left out had no use.
}

// What a forecast mostly rests on. With `nothing`, it's all zeros, and someone should look at it.
pub type Basis = history | part_of_a_year | estimate | nothing | discontinued
pub Basis is Json

// `by_month` starts with January.
pub data Forecast is Json { basis: Basis, by_month: [MonthlyUse; 12] }

pub const discontinued = Forecast { basis: :discontinued, by_month: [0; 12] }

// Each calendar month gets its average over the years on record. One that isn't on record yet gets
// the estimate, or else the average of those that are.
pub fn forecast(history: History?, estimate: MonthlyUse?, today: Date) -> Forecast {
  months = if history is some(known) { known.whole_months(today) } else { [] }
  fallback = estimate else average(months.map(month => month.units))

  var by_month: [MonthlyUse; 12] = [0; 12]
  for at in 0..12 {
    same_month = months.filter(month => month.of_year == at + 1).map(month => month.units)
    by_month[at] = average(same_month) else fallback else 0
  }

  Forecast { basis: basis(months.size, estimate is not none), by_month }
}

table basis(months_on_record: Int, has_estimate: Bool) -> Basis {
  12..   | _     => :history
  1..=11 | _     => :part_of_a_year
  _      | true  => :estimate
  _      | false => :nothing
}

data MonthOnRecord { of_year: Int, units: MonthlyUse }

// Returns the recent months whose use is all on record. Part of a month would pass for a quiet
// one, and so would the months before anyone recorded use.
fn History.whole_months(self, today: Date) -> List<MonthOnRecord> {
  var months = List<MonthOnRecord>()
  for ago in 1..=history_months {
    month = month_before(today, ago)
    if month.first_day() < @first_received_on or month.last_day() < @first_used_on { break }
    months.push(MonthOnRecord { of_year: month.month, units: @used.get(month) else 0 })
  }

  months
}

pub fn month_before(today: Date, months: Int) -> YearMonth {
  today.year_month().plus_months(-months) else panic("today is far from the calendar's ends")
}

// Rounds up, so that something that's seldom used is still ordered.
fn average(amounts: [MonthlyUse]) -> MonthlyUse? {
  claim (result is none) == amounts.is_empty()
  claim if result is some(mean) {
    (mean - 1) * amounts.size < amounts.sum() <= mean * amounts.size
  }

  if amounts.is_empty() { return none }
  total: Int = amounts.sum()
  total.ceil_div(amounts.size)
}
