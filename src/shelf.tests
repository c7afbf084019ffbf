import ./samples { months }

const tens = Packing { units_per_case: 10, shelf_life_days: none, reserve_weeks: 0 }

test "whole cases are flown when stock runs out, and the rest of one is kept" {
  var stock = Stock([Lot { units: 12, good_through: end_of_time }])
  balances = stock.project(months([8, 8, 5, 25]), [], tens)
  expect balances.map(balance => balance.air_cases) == [0, 1, 0, 3]
  expect balances.map(balance => balance.closing) == [4, 6, 1, 6]
}

test "a lot that expires in the middle of a month covers only the days before that" {
  var stock = Stock([Lot { units: 100, good_through: 39 }])
  [first, second] = stock.project(months([30, 30]), [], tens) else panic("there are two months")
  expect first is Balance { opening: 100, air_cases: 0, need: 30, expired: 0, closing: 70, .. }
  expect second is Balance { opening: 70, air_cases: 2, need: 30, expired: 60, closing: 0, .. }
}

test "what's flown expires too" {
  var stock = Stock([])
  balances = stock.project(months([1, 1, 1]), [], Packing { ..tens, shelf_life_days: 60 })
  expect balances.map(balance => (balance.air_cases, balance.expired)) == [(1, 0), (0, 8), (1, 0)]
}

test "in part of a month, a lot covers the days on which the whole month's need falls" {
  // A unit is needed on days 9, 19 and 29.
  month = Month { first_day: 0, last_day: 29, need: 3 }
  var stock = Stock([Lot { units: 1, good_through: 9 }])
  expect stock.project([Period { first_day: 8, last_day: 29, month }], [], tens)[0].expired == 0
}

test "the lot that expires first is used first, whatever order they're given in" {
  var stock = Stock([Lot { units: 20, good_through: 99 }, Lot { units: 10, good_through: 9 }])
  balance = stock.project(months([30]), [], tens)[0]
  expect balance.air_cases == 0 and balance.expired == 0
}

test "a flight covers the reserve after its month, and the last one's runs on into later months" {
  all = months([30, 30, 60, 900])
  var stock = Stock([])
  balances =
    stock.project(all[..2], all[2..], Packing { ..tens, units_per_case: 1, reserve_weeks: 2 })
  expect balances.map(balance => (balance.air_cases, balance.closing)) == [(44, 14), (44, 28)]
}

test "a lot that expires during the reserve covers only the days before that" {
  all = months([30, 30])
  var stock = Stock([Lot { units: 100, good_through: 36 }])
  expect stock.project(all[..1], all[1..], Packing { ..tens, reserve_weeks: 4 })[0].air_cases == 3
}
