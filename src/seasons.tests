import ./model { Shelved, Use, after }

fn date(text: Str) -> Date { Date.parse(text) else panic("that's a date") }

// The first entry is the first use. The shelf is never empty.
fn history(first_received_on: Str, used: [(Str, MonthlyUse)]) -> History {
  History {
    first_received_on: date(first_received_on),
    first_used_on: date(used[0].0),
    used: Map.of(used, entry => (date(entry.0).year_month(), entry.1)),
    stocked: [Spell { first_day: date(first_received_on), last_day: today }],
  }
}

const today = date("2027-03-10")

test "each month is averaged over the years, rounding up, and a month with no use counts" {
  past = history("2025-01-01", [("2025-01-09", 10), ("2025-07-04", 3), ("2026-01-20", 21)])
  expect forecast(past, 99, today)
    == Forecast { basis: :history, by_month: [11, 0, 0, 0, 0, 0, 2, 0, 0, 0, 0, 0] }
}

test "only the last three years count" {
  past = history("2020-01-01", [("2024-02-01", 900), ("2024-03-01", 30)])
  expect forecast(past, none, today).by_month[1..3] == [0, 10]
}

test "this month and a first month that's only partly on record are left out" {
  past = history("2027-01-28", [("2027-01-29", 2), ("2027-02-10", 20), ("2027-03-01", 1)])
  expect forecast(past, none, today) == Forecast { basis: :part_of_a_year, by_month: [20; 12] }
}

test "the months between an old receipt and the first recorded use aren't taken for quiet ones" {
  past = history("2026-08-15", [("2027-01-02", 10), ("2027-02-10", 21)])
  expect forecast(past, none, today).by_month[..4] == [21, 21, 21, 21]
  expect forecast(past, 50, today).by_month[..4] == [50, 21, 50, 50]
}

test "a busy first month counts toward the months with no history" {
  past = history("2026-08-15", [("2027-01-02", 21), ("2027-02-10", 10)])
  expect forecast(past, none, today).by_month[..4] == [21, 10, 16, 16]
}

expect forecast(none, 7, today) == Forecast { basis: :estimate, by_month: [7; 12] }
expect forecast(none, none, today) == Forecast { basis: :nothing, by_month: [0; 12] }

// ## Against a plain model

type Amount = Int where 1 <= it <= 50
type Shift = Int where 0 <= it <= 500

// Some months before today, and a day of that month. The first and last days are the edges.
data Past { months_ago: MonthsAgo, day: DayInMonth }
type MonthsAgo = Int where 0 <= it <= 40

table DayInMonth | number: Int {
  first          | 1
  second         | 2
  middle         | 15
  last           | 31
}

fn Past.date(self, now: Date) -> Date {
  (now.plus_months(-@months_ago) else panic("that's a date")).with_day(@day.number)
}

test "the forecast agrees with a plain one" (
  shift: Shift,
  received: Past,
  shortage: (Past, Past),
  used: List<(Past, Amount)>,
  estimate: Amount?,
) {
  now = after(today, shift)
  uses = used.map(((when, units)) => Use { on: when.date(now), units })
  first_received_on =
    (uses.map(use => use.on) + [received.date(now)]).min() else panic("there's one")

  // The shelf is empty between these days, if there are any.
  (ran_out_on, restocked_on) = (shortage.0.date(now), shortage.1.date(now))
  stocked: List<Spell> = if first_received_on <= ran_out_on
      and after(ran_out_on, 1) < restocked_on {
    [
      Spell { first_day: first_received_on, last_day: ran_out_on },
      Spell { first_day: restocked_on, last_day: after(now, 31) },
    ]
  } else {
    [Spell { first_day: first_received_on, last_day: after(now, 31) }]
  }

  var known: History? = none
  if uses.min_by(use => use.on) is some(first) {
    var totals = Map<YearMonth, MonthlyUse>()
    for use in uses { totals.get_or_insert(use.on.year_month(), 0) += use.units }
    known = History { first_received_on, first_used_on: first.on, used: totals, stocked }
  }

  lots = stocked.map(spell => Shelved { received_on: spell.first_day, last_days: [spell.last_day] })
  (by_month, months_on_record) = model.forecast(lots, uses, estimate, now)
  made = forecast(known, estimate, now)
  expect made.by_month.map(need => Int(need)) == by_month
  expect (made.basis is :history) == (months_on_record >= 12)
  expect (made.basis is :part_of_a_year) == (1 <= months_on_record < 12)
  expect (made.basis is :nothing) == (months_on_record == 0 and estimate is none)
}
