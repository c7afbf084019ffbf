// Checks whole orders against the model, which knows nothing of how they're worked out.
import random
import ./model { Dates, Life, Stretch }
import ./small_stations {
  Price, Stocked, When, busy_supply, inventory, litres, lived, long_year, peak,
}

fn flown(stretches: [Stretch]) -> Int { stretches.sum(stretch => stretch.cases_flown) }

// Whether stock that's on hand today would outlast the ship's goods. Only then can a case by sea
// change the later flights.
fn outlasts_the_ship(supply: Stocked, dates: Dates) -> Bool {
  shelf_life = supply.shelf_life_days else return false
  wait = time.days_between(dates.today, dates.ship_on)
  supply.lots.any(((_, days)) => days >= wait + shelf_life)
}

// Checks every figure in the order, given only how many cases it ships.
fn check_figures(order: Order, all: [Stocked], dates: Dates) {
  lives = List.filled_by(all.size, at => lived(all[at], dates, order.supplies[at].sea_cases))
  expect order.calendar.map(month => month.heated_litres) == litres(all, lives).map(n => Litres(n))
  expect Litres(peak(all, lives)) <= order.station.heated_litres

  var by_sea = 0, by_air = 0, with_no_ship = 0
  for at, supply in all {
    (line, life, unshipped) = (order.supplies[at], lives[at], lived(supply, dates, 0))
    expect line.reserve_weeks == supply.for_model(dates.today).reserve_weeks()
    expect not life.wastes_sea_goods
    saved = flown(unshipped.year) - flown(life.year)
    expect line.sea_cases == line.sea_crates * supply.cases_per_crate
    expect line.sea_cases < saved + supply.cases_per_crate or outlasts_the_ship(supply, dates)
    expect line.sea_cases == 0 or line.sea_cases * supply.sea_freight < saved * supply.air_freight
    expect line.units_left_at_ship == life.left_at_ship
    expect line.units_needed_in_year == life.year.sum(stretch => stretch.used)
    expect line.air_cases_before_ship == flown(life.before)
    expect line.air_cases_after_ship == flown(life.year)

    for month, stretch in life.before + life.year {
      cargo = order.calendar[month].flight.filter(each => each.supply_id == line.supply_id)
      expect order.calendar[month].from == stretch.from
      expect cargo.sum(each => each.cases) == stretch.cases_flown
      expect cargo.sum(each => each.freight) == Money(stretch.cases_flown * supply.air_freight)
    }

    by_sea += line.sea_cases * supply.sea_freight
    by_air += flown(life.before + life.year) * supply.air_freight
    with_no_ship += flown(unshipped.before + unshipped.year) * supply.air_freight
  }

  expect order.sea_freight == Money(by_sea) and order.air_freight == Money(by_air)
  expect order.freight_saved == Money(with_no_ship - by_sea - by_air)
}

type Slack = Int where -3 <= it <= 60

test "an order has the model's flights, litres and freight, and is refused only if it can't fit" (
  drawn: [Stocked; 2],
  when: When,
  slack: Slack,
) {
  all = drawn.map(supply => Stocked { ..supply, reserve_weeks: none })
  dates = when.dates()
  least = peak(all, all.map(supply => lived(supply, dates, 0)))
  space = max(least + slack, 0)
  if space < least {
    expect build(inventory(all, dates, space)) fails error.Error { status: 409, .. }
  } else {
    check_figures(build(inventory(all, dates, space)), all, dates)

    // Asking for reserves doesn't get it refused, and it keeps those that it states.
    order = build(inventory(drawn, dates, space))
    stated = List.filled_by(2, at => Stocked {
      ..all[at],
      reserve_weeks: order.supplies[at].reserve_weeks,
    })

    check_figures(order, stated, dates)
  }
}

// ## The best use of the ship and the heated space

// One quantity of a supply by sea, and all of the year's freight that it leads to.
data Way { life: Life, freight: Int }

fn is_crate_too_large(supply: Stocked, unshipped: Life) -> Bool {
  supply.cases_per_crate > 2 * flown(unshipped.year)
}

// Returns every number of crates that would be used before it expires, from none up, unless the
// crate is too large to go. It tries more than the whole year and its reserve could use, at any
// price, and so doesn't rely on the program's limit.
fn ways(supply: Stocked, dates: Dates) -> List<Way> {
  end = model.after(dates.following_ship_on, 7 * supply.for_model(dates.today).reserve_weeks())
  need =
    lived(supply, Dates { ..dates, following_ship_on: end }, 0).year.sum(stretch => stretch.used)
  var allowed = List<Way>()
  for crates in 0..=need.ceil_div(supply.units_per_case * supply.cases_per_crate) + 1 {
    cases = crates * supply.cases_per_crate
    life = lived(supply, dates, cases)
    if life.wastes_sea_goods { break }
    freight = cases * supply.sea_freight + flown(life.year) * supply.air_freight
    allowed.push(Way { life, freight })
    if is_crate_too_large(supply, allowed[0].life) { break }
  }

  allowed
}

// Checks one supply's quantity, and its reason for any flights. Returns whether it would have cost
// less with more room.
fn check_quantity(line: SupplyOrder, supply: Stocked, choices: [Way]) -> Bool {
  freight = choices[line.sea_crates].freight
  expect choices[..line.sea_crates].all(fewer => fewer.freight > freight)

  wants_room = choices.any(other => other.freight < freight)
  expect supply.must_not_freeze or not wants_room

  could_take_more = line.sea_crates + 1 < choices.size
  reason: Limit = if is_crate_too_large(supply, choices[0].life) {
    :crate_size
  } else if wants_room {
    :heated_space
  } else if could_take_more or supply.sea_freight >= supply.air_freight {
    :sea_freight
  } else {
    :expiry
  }

  expect line.sea_limited_by == if line.air_cases_after_ship > 0 { some(reason) } else { none }
  wants_room
}

fn check_saving(all: [Stocked; 2], when: When, slack: Int) -> Order {
  dates = when.dates()
  choices = all.map(supply => ways(supply, dates))
  space = peak(all, choices.map(each => each[0].life)) + slack
  order = build(inventory(all, dates, space))
  check_figures(order, all, dates)

  wants_room = List.filled_by(2, at => check_quantity(order.supplies[at], all[at], choices[at]))
  if not order.is_best_use_of_space {
    expect wants_room.has(true)
    expect all.any(supply => supply.must_not_freeze and outlasts_the_ship(supply, dates))
  }

  freight = List.filled_by(2, at => choices[at][order.supplies[at].sea_crates].freight).sum()
  with_room_to_spare = choices.sum(all_ways => {
    all_ways.map(way => way.freight).min() else panic("shipping nothing is one")
  })

  expect order.is_best_use_of_space == (order.freight_above_best_at_most == 0)
  expect 0 <= order.freight_above_best_at_most <= Money(freight - with_room_to_spare)
  for one in choices[0] {
    for other in choices[1] {
      if peak(all, [one.life, other.life]) <= space {
        expect Money(freight - one.freight - other.freight) <= order.freight_above_best_at_most
      }
    }
  }

  order
}

type Room = Int where 0 <= it <= 60

test "no other order that fits costs less, by more than the order says that one may" (
  all: [Stocked; 2],
  when: When,
  slack: Room,
) {
  _ = check_saving(all, when, slack)

  var loose = all
  for edit supply in loose { supply.cases_per_crate = 1 }
  _ = check_saving(loose, when, slack)
}

test "at a busy station, no rival is cheaper by more than the order says" (seed: u32) {
  var rng = random.new(seed)
  for _ in 0..50 {
    all = [busy_supply(edit rng), busy_supply(edit rng)]
    _ = check_saving(all, long_year(edit rng), rng.below(20))
  }
}

test "no rival with the same reserves is cheaper by more than the order says" (seed: u32) {
  var rng = random.new(seed)
  for _ in 0..20 {
    var all = [busy_supply(edit rng), busy_supply(edit rng)]
    for edit supply in all { supply.reserve_weeks = 1 + rng.below(13) }
    _ = check_saving(all, long_year(edit rng), rng.below(20))
  }
}

test "with supplies in crates, no rival is cheaper by more than the order says" (seed: u32) {
  var rng = random.new(seed)
  for _ in 0..40 {
    var all = [busy_supply(edit rng), busy_supply(edit rng)]
    for edit supply in all {
      supply.cases_per_crate = 1 + rng.below(if rng.below(2) == 0 { 4 } else { 12 })
      supply.reserve_weeks = rng.below(2) * rng.below(14)
      if rng.below(2) == 0 { supply.shelf_life_days = 200 }
      if rng.below(3) == 0 { supply.shelf_life_days = none }
    }

    _ = check_saving(all, long_year(edit rng), rng.below(100))
  }
}

// It keeps, comes in crates, and is used most in winter.
fn winter_supply(edit rng: random.Rng) -> Stocked {
  var supply = Stocked {
    ..busy_supply(edit rng),
    shelf_life_days: none,
    lots: [(0, 0), (0, 0)],
    must_not_freeze: true,
    cases_per_crate: 1 + rng.below(12),
  }

  for month, edit need in supply.by_month {
    need = rng.below(if month < 2 { 13 } else { 5 })
  }

  supply
}

// The best order isn't known here, but any that fits a smaller store is a rival.
test "a large station with a winter peak is close to the best, and says how close" {
  var rng = random.new(each(0..12))
  all = List.filled_by(120, _ => winter_supply(edit rng))
  dates = When { start: 90, wait: 0, gap: 200 }.dates()
  space = peak(all, all.map(supply => lived(supply, dates, 0))) + rng.below(500)
  orders = [space, space + 25, 1_000_000].map(litres => build(inventory(all, dates, litres)))
  [smaller, order, roomy] = orders else panic("there are three")
  check_figures(order, all, dates)

  expect smaller.freight_saved - order.freight_saved <= order.freight_above_best_at_most
  expect order.freight_above_best_at_most <= roomy.freight_saved - order.freight_saved
  expect order.freight_above_best_at_most * 100 < order.freight_saved
}

// A first case by sea would be used in time, but there would be just as many flights. A second
// spares one, which costs 4.
fn slow_to_pay(must_not_freeze: Bool, sea_freight: Price) -> Stocked {
  Stocked {
    by_month: [10, 12, 0, 11, 7, 2, 9, 7, 7, 1, 0, 10],
    units_per_case: 4,
    shelf_life_days: 35,
    lots: [(3, 324), (1, 255)],
    must_not_freeze,
    case_litres: 1,
    sea_freight,
    air_freight: 4,
  }
}

const spring = When { start: 329, wait: 4, gap: 195 }

test "a case that would save no freight isn't put down to heated space or expiry" {
  supply = slow_to_pay(each(true, false), 2)
  expect ways(supply, spring.dates()).map(way => way.freight) == [36, 38, 36]

  line = build(inventory([supply], spring.dates(), 1_000_000)).supplies[0]
  expect line.sea_cases == 0 and line.sea_limited_by == :sea_freight
}

test "two cases go by sea if they pay together, though one alone wouldn't" {
  supply = slow_to_pay(each(true, false), 1)
  expect ways(supply, spring.dates()).map(way => way.freight) == [36, 37, 34]
  expect build(inventory([supply], spring.dates(), 1_000_000)).supplies[0].sea_cases == 2
}

// ## Reserves that don't fit

test "an order has the first reserves that fit, and is refused only if it would be with none" (
  seed: u32,
) {
  var rng = random.new(seed)
  for _ in 0..5 {
    tight = small_stations.tight(edit rng)
    if not tight.fits {
      _ = build(tight.inventory) catch e {
        (_, values) = e.sentence() else panic("it says how much space it would take")
        least = peak(
          tight.cut,
          tight.cut.map(supply => lived(Stocked { ..supply, reserve_weeks: 0 }, tight.dates, 0)),
        )
        expect e.status == 409 and values[0].1 == "{least}.00"
        continue
      }

      panic("it doesn't fit")
    }

    order = build(tight.inventory)
    check_figures(order, tight.cut, tight.dates)
    expect order.supplies.map(line => line.reserve_limited_by) == tight.limits
  }
}

test "a reserve is kept if it fits, though a smaller one wouldn't" {
  // July's use begins on the 8th. With a reserve, its case is flown on June 1 and expires with
  // July. Without one it's flown on July 1, and the rest of it is still there in August.
  july = Stocked {
    by_month: [0, 0, 0, 0, 0, 0, 4, 0, 0, 0, 0, 0],
    units_per_case: 5,
    shelf_life_days: 61,
    lots: [(0, 0), (0, 0)],
    must_not_freeze: true,
    case_litres: 1,
    sea_freight: 1,
    air_freight: 1,
  }

  august = Stocked { ..july, by_month: [0, 0, 0, 0, 0, 0, 0, 5, 0, 0, 0, 0] }
  dates = When { start: 0, wait: 0, gap: 92 }.dates()
  expect build(inventory([july, august], dates, 1)) fails error.Error { status: 409, .. }

  all = [Stocked { ..july, reserve_weeks: 2 }, august]
  check_figures(build(inventory(all, dates, 1)), all, dates)
}
