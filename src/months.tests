fn day(text: Str) -> Day { (Date.parse(text) else panic("that's a date")).day_number() }

test "part of a month gets its share of the month's use" {
  by_month: [MonthlyUse; 12] = [31, 58, 62, 0, 0, 0, 0, 0, 0, 0, 0, 310]
  expect between(day("2027-12-22"), day("2028-03-11"), by_month) == [
    Period { first_day: day("2027-12-22"), last_day: day("2027-12-31"), need: 100 },
    Period { first_day: day("2028-01-01"), last_day: day("2028-01-31"), need: 31 },
    Period { first_day: day("2028-02-01"), last_day: day("2028-02-29"), need: 58 },
    Period { first_day: day("2028-03-01"), last_day: day("2028-03-10"), need: 20 },
  ]
}

type DayOfYear = Int where 0 <= it <= 365

test "a ship's arrival splits a month without losing a unit" (
  by_month: [MonthlyUse; 12],
  arrival: DayOfYear,
) {
  (start, end) = (day("2027-01-01"), day("2028-01-01"))
  periods = between(start, start + arrival, by_month) + between(start + arrival, end, by_month)
  expect periods.sum(period => period.need) == by_month.sum()
}
