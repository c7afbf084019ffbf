import ./amounts { MonthlyUse }
import ./samples { Sample, demand }
import ./shelf { Lot }

// One unit to a case, which keeps and goes free by sea.
fn goods(year: [MonthlyUse], case_volume: Size, air_freight: Size, lots: [Lot] = []) -> Goods {
  Goods {
    demand: demand([], year, 1, none, lots),
    must_not_freeze: true,
    case_volume,
    sea_freight: 0,
    air_freight,
  }
}

fn Division.plans(self) -> List<Plan> { @allotments.map(each => each.plan) }

fn shipped(division: Division) -> List<Int> {
  division.plans().map(plan => Int(plan.split.sea_cases))
}

test "the heated space goes to what saves most, and goods that may freeze take none of it" {
  all = [
    goods([1, 1, 1], 10, 20),
    goods([1, 1, 1], 10, 90),
    Goods { ..goods([1, 1, 1], 999, 1), must_not_freeze: false },
  ]
  division = divide(all, 45, 0, 3)
  expect shipped(division) == [1, 3, 3] and division.heated_volumes == [40, 30, 20]
}

test "stock that's left over takes its room first" {
  leftover = goods([0, 0, 0], 10, 1, [Lot { units: 2, good_through: 999 }])
  expect shipped(divide([leftover, goods([1, 1, 1], 10, 5)], 40, 0, 3)) == [0, 2]
}

test "the ship leaves room for what has to be flown in winter" {
  flown_in_winter = goods([0, 3, 0], 10, 0)
  division = divide([flown_in_winter, goods([1, 1, 1], 10, 5)], 40, 0, 3)
  expect shipped(division) == [0, 2] and division.heated_volumes == [20, 40, 10]
}

test "there's no order if a month's goods don't fit" {
  expect divide([goods([1, 5, 4], 10, 5)], 39, 0, 3) fails TooLittleSpace { month: 1, volume: 50 }
}

test "a case stays off the ship if it would keep old stock on the shelf in a full month" {
  // With the ship's goods used first, a unit of the old stock is still there in the last month.
  outlasting = Goods {
    ..goods([1], 1, 5),
    demand: demand([], [2, 7, 0, 0], 2, 39, [Lot { units: 2, good_through: 90 }]),
  }

  all = [outlasting, goods([0, 0, 0, 9], 1, 0)]
  expect shipped(divide(all, 10, 0, 4)) == [2, 0]

  tight = divide(all, 9, 0, 4)
  expect shipped(tight) == [0, 0] and tight.most_missed == 0
}

test "the room that's left by a case that stays off the ship goes to another supply" {
  outlasting = Goods {
    ..goods([1], 1, 5),
    demand: demand([], [2, 7, 0, 0], 2, 39, [Lot { units: 2, good_through: 90 }]),
  }

  all = [outlasting, goods([7, 0, 0, 9], 1, 0), goods([0, 1, 0, 0], 1, 1)]
  expect shipped(divide(all, 9, 0, 4)) == [0, 0, 1]
}

fn spares_two_flights(sea_freight: Size, air_freight: Size) -> Goods {
  Goods {
    ..goods([1], 1, air_freight),
    demand: demand([], [1, 5, 0, 1], 4, 79, [Lot { units: 1, good_through: 240 }]),
    sea_freight,
  }
}

test "a case that spares two flights gets the room before one that saves more on one" {
  all = [spares_two_flights(0, 2), goods([0, 0, 1, 0], 1, 3), goods([1, 0, 0, 0], 1, 0)]
  tight = divide(all, 3, 0, 4)
  expect shipped(tight) == [1, 0, 0] and tight.most_missed == 0

  roomy = divide(all, 4, 0, 4)
  expect shipped(roomy) == [1, 1, 0] and roomy.plans()[0].split.air_cases_saved() == 2
}

test "a case that spares two flights goes by sea if that's dearer than one, but not than both" {
  must_not_freeze = each(true, false)
  expect shipped(divide([Goods { ..spares_two_flights(5, 4), must_not_freeze }], 9, 0, 4)) == [1]
  expect shipped(divide([Goods { ..spares_two_flights(8, 4), must_not_freeze }], 9, 0, 4)) == [0]
}

test "millions of cases stop where more would only push old stock past its date" {
  lots = [Lot { units: 5_000_000, good_through: 299 }]
  bulk = Goods { ..goods([1], 1, 5), demand: demand([], [MonthlyUse(1_000_000); 12], 1, 240, lots) }
  expect shipped(divide([bulk], 99_000_000, 0, 12)) == [5_000_000]

  tight = divide([bulk], 7_654_321, 0, 12)
  expect shipped(tight) == [2_654_321] and tight.most_missed == 0
}

test "a case isn't shipped if it would save one flight and add another" {
  outlasting = Goods {
    ..goods([1], 1, 6),
    demand: demand([], [1, 7, 3, 1, 1, 3], 4, 40, [Lot { units: 3, good_through: 240 }]),
    sea_freight: 1,
  }

  expect split.split(outlasting.demand, 1).air_cases_saved() == 0
  expect shipped(divide([outlasting], 99, 0, 6)) == [0]
}

type Small = Int where 1 <= it <= 9
type Slack = Int where 0 <= it <= 60

fn sampled(samples: [(Sample, Small, Small)]) -> List<Goods> {
  samples.map(((sample, case_volume, air_freight)) => Goods {
    demand: sample.demand(),
    must_not_freeze: true,
    case_volume,
    sea_freight: 0,
    air_freight,
  })
}

fn peak(plans: [Plan]) -> Int {
  heated_volumes(plans, 6).max() else panic("there are six months")
}

fn saving(plans: [Plan]) -> Int { plans.sum(plan => plan.saving()) }

// These goods go free by sea, so any quantity that spares a flight may be shipped.
fn every_plan(wanted: Goods) -> List<Plan> {
  most = split.split(wanted.demand, 0).most_by_sea
  List
    .filled_by(most + 1, cases => cases)
    .filter(cases => cases == 0 or split.split(wanted.demand, cases).air_cases_saved() > 0)
    .map(cases => Plan(wanted, cases))
}

test "goods that fit by air get an order, and no other that fits saves more than it allows" (
  samples: [(Sample, Small, Small); 2],
  slack: Slack,
) {
  all = sampled(samples)
  space = peak(all.map(each => Plan(each, 0))) + slack
  division = divide(all, space, 2, 6)
  expect peak(division.plans()) <= space

  seconds = every_plan(all[1])
  for first in every_plan(all[0]) {
    for second in seconds {
      other = [first, second]
      if peak(other) <= space {
        expect saving(other) <= saving(division.plans()) + division.most_missed
      }
    }
  }
}
