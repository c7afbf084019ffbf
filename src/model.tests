// Slow, plain models of one supply's shelf and forecast. The shelf goes a day and a unit at a time
// on the real calendar. They're written from SPEC.md, README.md and NOTES.md, and must share no
// code with the program.
import time { Date }

pub data Thing { good_through: Date, came_by_sea: Bool = false }

pub data Supply {
  by_month: List<Int>,
  units_per_case: Int,
  shelf_life_days: Int?,
  stock: List<Thing>,
  weeks_asked: Int,
}

pub fn Supply.reserve_weeks(self) -> Int {
  var weeks = @weeks_asked
  while @shelf_life_days is some(days) and 31 + 7 * weeks > days { weeks -= 1 }
  weeks
}

fn Supply.good_through(self, delivered_on: Date) -> Date {
  after(delivered_on, (@shelf_life_days else 99_999) - 1)
}

pub data Dates { today: Date, ship_on: Date, following_ship_on: Date }

// What happened from one chance of a flight until the next.
pub data Stretch { from: Date, cases_flown: Int, cases_held: Int, used: Int, expired: Int }

pub data Life {
  before: List<Stretch>,
  left_at_ship: Int,
  year: List<Stretch>,
  wastes_sea_goods: Bool,
}

pub fn after(date: Date, days: Int) -> Date { date.plus_days(days) else panic("that's a date") }

// Flies as few cases as will do in each month, by trying each number in turn.
pub fn live(supply: Supply, dates: Dates, sea_cases: Int) -> Life {
  var shelf = Shelf { things: supply.stock }
  before = shelf.live_until(supply, dates.today, dates.ship_on)
  left_at_ship = shelf.things.size

  shelf.receive(supply, sea_cases, dates.ship_on, by_sea: true)
  year = shelf.live_until(supply, dates.ship_on, dates.following_ship_on)

  var day = dates.following_ship_on
  while supply.shelf_life_days is not none and shelf.things.any(thing => thing.came_by_sea) {
    shelf.pass(supply, day)
    day = after(day, 1)
  }

  Life { before, left_at_ship, year, wastes_sea_goods: shelf.wastes_sea_goods }
}

pub fn runs_out_on(supply: Supply, dates: Dates) -> Date? {
  var shelf = Shelf { things: supply.stock.sorted_by(thing => thing.good_through) }
  for day in dates.today.through(after(dates.ship_on, -1)) {
    shelf.pass(supply, day)
    if shelf.ran_out { return day }
  }

  none
}

data Shelf {
  things: List<Thing>,
  used: Int = 0,
  expired: Int = 0,
  ran_out: Bool = false,
  wastes_sea_goods: Bool = false,
}

fn Shelf.live_until(edit self, supply: Supply, start: Date, end: Date) -> List<Stretch> {
  var stretches = List<Stretch>()
  for days in start.through(after(end, -1)).chunks_by(day => day.month) {
    var cases_flown = 0
    loop {
      var tried = Shelf { ..self, used: 0, expired: 0 }
      tried.receive(supply, cases_flown, days[0], by_sea: false)
      cases_held = tried.things.size.ceil_div(supply.units_per_case)
      for day in days { tried.pass(supply, day) }
      if not tried.runs_out_in_reserve(supply, days[days.size - 1]) {
        (used, expired) = (tried.used, tried.expired)
        stretches.push(Stretch { from: days[0], cases_flown, cases_held, used, expired })
        self = tried
        break
      }

      cases_flown += 1
    }
  }

  stretches
}

fn Shelf.runs_out_in_reserve(self, supply: Supply, month_end: Date) -> Bool {
  var alone = copy self
  for days in 1..=7 * supply.reserve_weeks() { alone.pass(supply, after(month_end, days)) }
  alone.ran_out
}

// A nurse takes the unit that expires first, or in a tie the one that came first.
fn Shelf.receive(edit self, supply: Supply, cases: Int, on: Date, by_sea: Bool) {
  good_through = supply.good_through(on)
  @things.grow_by(cases * supply.units_per_case, Thing { good_through, came_by_sea: by_sea })
  @things.sort_by(thing => thing.good_through)
}

fn Shelf.pass(edit self, supply: Supply, day: Date) {
  (need, days) = (supply.by_month[day.month - 1], time.days_in_month(day.year, day.month))
  for _ in need * (day.day - 1) / days..need * day.day / days {
    if @things.is_empty() { @ran_out = true } else { _ = @things.remove(0) }
    @used += 1
  }

  while @things.first() is some(thing) and not thing.good_through.is_after(day) {
    if thing.came_by_sea { @wastes_sea_goods = true }
    _ = @things.remove(0)
    @expired += 1
  }
}

// ## The forecast

pub data Use { on: Date, units: Int }

// A lot is on the shelf from its receipt through each of `last_days`.
pub data Shelved { received_on: Date, last_days: List<Date> }

// Returns each calendar month's need from January, and how many months of history it rests on.
pub fn forecast(lots: [Shelved], uses: [Use], estimate: Int?, today: Date) -> (List<Int>, Int) {
  var on_record = List<(Int, Int)>(), beyond_doubt = List<(Int, Int)>()
  for year in today.year - 3..=today.year {
    for month in 1..=12 {
      first_day = Date { year, month, day: 1 }
      is_recent = 1 <= month_number(today) - month_number(first_day) <= 36
      had_stock = lots.any(lot => not lot.received_on.is_after(first_day))
      had_use = uses.any(use => month_number(use.on) <= month_number(first_day))
      if is_recent and had_stock and had_use {
        used = uses.filter(use => month_number(use.on) == month_number(first_day))
        entry = (month, used.sum(use => use.units))
        on_record.push(entry)
        if not is_doubtful(first_day, lots, uses) { beyond_doubt.push(entry) }
      }
    }
  }

  if on_record.all(entry => entry.1 == 0) { return (List.filled(12, estimate else 0), 0) }

  by_month = List.filled_by(12, at => {
    max(need_in(at + 1, on_record, estimate), need_in(at + 1, beyond_doubt, estimate))
  })

  if estimate is none and beyond_doubt.is_empty() {
    least = least_that_covers(on_record.filter(entry => entry.1 > 0))
    return (by_month.map(need => max(need, least)), on_record.size)
  }

  (by_month, on_record.size)
}

fn is_doubtful(first_day: Date, lots: [Shelved], uses: [Use]) -> Bool {
  is_first = uses.all(use => month_number(use.on) >= month_number(first_day))
  is_first or first_day.through(first_day.with_day(31)).any(day => {
    lots.all(lot => day.is_before(lot.received_on) or lot.last_days.any(last => day.is_after(last)))
  })
}

fn need_in(month: Int, months: [(Int, Int)], estimate: Int?) -> Int {
  same = months.filter(entry => entry.0 == month)
  if same.is_empty() { estimate else least_that_covers(months) } else { least_that_covers(same) }
}

fn month_number(date: Date) -> Int { date.year * 12 + date.month }

// Returns the least monthly amount that would have covered all of these months' use.
fn least_that_covers(months: [(Int, Int)]) -> Int {
  var amount = 0
  while amount * months.size < months.sum(entry => entry.1) { amount += 1 }
  amount
}
