// Cuts the time that an order covers into months, each with its share of the forecast.
import time { Date }
import ./amounts { MonthlyUse }
import ./shelf { Day, Month, Period }

// Returns the months from `start` up to the day before `end`. `by_month` starts with January.
pub fn between(start: Day, end: Day, by_month: [MonthlyUse; 12]) -> List<Period> {
  claim is_calendar(result, start, end, by_month)

  var periods = List<Period>(), first_day = start
  while first_day < end {
    invariant first_day == if periods.last() is some(last) { last.last_day + 1 } else { start }
    invariant every at, period in periods {
      is_calendar_month(period.month, by_month)
        and period.first_day == (if at == 0 { start } else { periods[at - 1].last_day + 1 })
        and period.last_day == min(period.month.last_day, end - 1)
        and start <= period.last_day < first_day
        and (at == periods.size - 1 or period.last_day < first_day - 1)
    }

    month = Date.from_day_number(first_day).year_month()
    whole = Month {
      first_day: month.first_day().day_number(),
      last_day: month.last_day().day_number(),
      need: by_month[month.month - 1],
    }

    prove is_calendar_month(whole, by_month)
    last_day = min(whole.last_day, end - 1)
    periods.push(Period { first_day, last_day, month: whole })
    first_day = last_day + 1
  }

  periods
}

pub data Span { from: Date, through: Date }

// Returns just the dates of those months. They're the same for any forecast, so it uses one of
// zero.
pub fn spans(start: Date, end: Date) -> List<Span> {
  between(start.day_number(), end.day_number(), by_month: [0; 12]).map(period => Span {
    from: Date.from_day_number(period.first_day),
    through: Date.from_day_number(period.last_day),
  })
}

// No day is skipped or counted twice, and each has its own calendar month's forecast. Only `start`
// and `end` cut a month.
pub spec fn is_calendar(
  periods: [Period],
  start: Int,
  end: Int,
  by_month: [MonthlyUse; 12],
) -> Bool {
  periods.is_empty() == (end <= start) and every at, period in periods {
    is_calendar_month(period.month, by_month)
      and period.first_day == (if at == 0 { start } else { periods[at - 1].last_day + 1 })
      and period.last_day == min(period.month.last_day, end - 1)
      and (at == periods.size - 1) == (period.last_day == end - 1)
  }
}

spec fn is_calendar_month(month: Month, by_month: [MonthlyUse; 12]) -> Bool {
  opaque

  any first: Date {
    first.day == 1
      and month.first_day == first.day_number()
      and month.last_day == month.first_day + time.days_in_month(first.year, first.month) - 1
      and month.need == by_month[first.month - 1]
  }
}
