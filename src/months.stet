// Cuts the time that an order covers into months, each with its share of the forecast.
import time { Date }
import ./amounts { MonthlyUse }
import ./shelf { Day, Month, Period }

// Returns the months from `start` up to the day before `end`. `by_month` starts with January.
pub fn between(start: Day, end: Day, by_month: [MonthlyUse; 12]) -> List<Period> {
  // No day is skipped or counted twice.
  claim result.is_empty() == (end <= start)
  claim every at, period in result {
    period.first_day == if at == 0 { start } else { result[at - 1].last_day + 1 }
  }

  claim if result.last() is some(last) { last.last_day == end - 1 }

  var periods = List<Period>(), first_day = start
  while first_day < end {
    month = Date.from_day_number(first_day).year_month()
    whole = Month {
      first_day: month.first_day().day_number(),
      last_day: month.last_day().day_number(),
      need: by_month[month.month - 1],
    }

    last_day = min(whole.last_day, end - 1)
    periods.push(Period { first_day, last_day, month: whole })
    first_day = last_day + 1
  }

  periods
}
