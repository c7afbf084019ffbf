fn day(text: Str) -> Day { (Date.parse(text) else panic("that's a date")).day_number() }

test "part of a month gets its share of the month's use" {
  by_month: [MonthlyUse; 12] = [31, 58, 62, 0, 0, 0, 0, 0, 0, 0, 0, 310]
  periods = between(day("2027-12-22"), day("2028-03-11"), by_month)
  expect periods.map(period => (period.first_day, period.last_day, period.need())) == [
    (day("2027-12-22"), day("2027-12-31"), 100),
    (day("2028-01-01"), day("2028-01-31"), 31),
    (day("2028-02-01"), day("2028-02-29"), 58),
    (day("2028-03-01"), day("2028-03-10"), 20),
  ]
}

type DayOfYear = Int where 0 <= it <= 365

test "a ship's arrival splits a month without losing a unit" (
  by_month: [MonthlyUse; 12],
  arrival: DayOfYear,
) {
  (start, end) = (day("2027-01-01"), day("2028-01-01"))
  periods = between(start, start + arrival, by_month) + between(start + arrival, end, by_month)
  expect periods.sum(period => period.need()) == by_month.sum()
}

type DayOfMonth = Int where 0 <= it <= 30

test "a day has the same need wherever its month is cut" (
  need: MonthlyUse,
  cuts: (DayOfMonth, DayOfMonth),
) {
  (january, first, last) = (day("2027-01-01"), min(cuts.0, cuts.1), max(cuts.0, cuts.1))
  part = between(january + first, january + last + 1, [need; 12])[0]
  for at in first..=last {
    expect part.need_through(january + at) == need * (at + 1) / 31 - need * first / 31
  }
}
