import ./amounts { ReserveWeeks }
import ./samples { Few, Sample, SmallCrate, demand }
import ./shelf { Lot }

fn flights(balances: [Balance]) -> List<Int> { balances.map(balance => Int(balance.air_cases)) }

test "goods that keep all go by sea, less what's left" {
  plan = split(demand([5], [10, 10, 10, 10], 10, none, [Lot { units: 20, good_through: 999 }]), 99)
  expect plan.sea_cases == 3 and flights(plan.year) == [0, 0, 0, 0]
}

test "what wouldn't be used before it expires is flown later" {
  plan = split(demand([], [10, 15, 10, 10], 10, 60), 99)
  expect plan.sea_cases == 2 and flights(plan.year) == [0, 1, 1, 1]
}

test "the last case goes by sea only if next year will finish it in time" {
  expect split(demand([], [6, 6], 10, 120), 99).sea_cases == 2
  expect split(demand([], [6, 6], 10, 99), 99).sea_cases == 1
}

test "the last crate goes by sea only if it's finished in time, and part of one never does" {
  in_threes = Demand { ..demand([], [10, 10, 10, 10], 10, 180), cases_per_crate: 3 }
  expect [2, 5, 99].map(allowed => Int(split(in_threes, allowed).sea_cases)) == [0, 3, 6]
  expect split(
    Demand { ..in_threes, packing: Packing { ..in_threes.packing, shelf_life_days: 179 } },
    99,
  ).sea_cases == 3
}

// ## Against a plain model

data Thing { good_through: Int, came_by_sea: Bool }

// Lives through the plan a day and a unit at a time, as a nurse would, always taking the unit that
// expires first, or in a tie the one that came first. She must never go without before the
// following ship, and must never throw away anything from this one.
fn live_through(plan: Split, wanted: Demand) {
  var things = List<Thing>()
  for lot in wanted.stock.lots {
    things.grow_by(lot.units, Thing { good_through: lot.good_through, came_by_sea: false })
  }

  flown = flights(plan.before + plan.year)
  per_case = wanted.packing.units_per_case
  for month, period in wanted.before + wanted.year + wanted.later {
    good_through = period.first_day + (wanted.packing.shelf_life_days else 9999) - 1
    if period.first_day == wanted.ship_day {
      things.grow_by(plan.sea_cases * per_case, Thing { good_through, came_by_sea: true })
    }

    things.grow_by((flown.get(month) else 0) * per_case, Thing { good_through, came_by_sea: false })
    things.sort_by(thing => thing.good_through)

    for day in 0..30 {
      for _ in period.need() * day / 30..period.need() * (day + 1) / 30 {
        if things.is_empty() { expect month >= flown.size } else { _ = things.remove(0) }
      }

      while things.first() is some(thing) and thing.good_through <= period.first_day + day {
        expect not thing.came_by_sea
        _ = things.remove(0)
      }
    }
  }
}

test "nobody goes without, and nothing from the ship expires" (
  sample: Sample,
  allowed: Few?,
  weeks: ReserveWeeks,
  cases_per_crate: SmallCrate,
) {
  crated = Demand { ..sample.demand(weeks), cases_per_crate }
  for wanted in [sample.demand(), sample.demand(weeks), crated] {
    live_through(split(wanted, allowed else 999), wanted)
  }
}

test "a flight's goods are used before older stock that outlasts them" {
  wanted = demand([2, 0], [0, 5, 0, 0], 3, 48, [Lot { units: 1, good_through: 95 }])
  plan = split(wanted, 99)
  expect plan.left.lots == [Lot { units: 1, good_through: 95 }] and plan.sea_cases == 0
  live_through(plan, wanted)
}
