// Checks whole orders against the model, which knows nothing of how they're worked out.
import ./model { Dates, Life, Stretch }
import ./stations { Stocked, When, inventory }

fn lived(supply: Stocked, dates: Dates, sea_cases: Int) -> Life {
  model.live(supply.for_model(dates.today), dates, sea_cases)
}

fn flown(stretches: [Stretch]) -> Int { stretches.sum(stretch => stretch.cases_flown) }

// Returns the heated litres that are taken just after each delivery.
fn litres(all: [Stocked], lives: [Life]) -> List<Int> {
  var taken = List.filled(lives[0].before.size + lives[0].year.size, 0)
  for at, supply in all {
    if not supply.must_not_freeze { continue }
    for month, stretch in lives[at].before + lives[at].year {
      taken[month] += stretch.cases_held * supply.case_litres
    }
  }

  taken
}

fn peak(all: [Stocked], lives: [Life]) -> Int {
  litres(all, lives).max() else panic("the year has a day")
}

// Checks every figure in the order, given only how many cases it ships.
fn check_figures(order: Order, all: [Stocked], dates: Dates) {
  lives = List.filled_by(all.size, at => lived(all[at], dates, order.supplies[at].sea_cases))
  expect order.calendar.map(month => month.heated_litres) == litres(all, lives).map(n => Litres(n))
  expect Litres(peak(all, lives)) <= order.station.heated_litres

  var by_sea = 0, by_air = 0, with_no_ship = 0
  for at, supply in all {
    (line, life, unshipped) = (order.supplies[at], lives[at], lived(supply, dates, 0))
    expect not life.wastes_sea_goods
    expect line.sea_cases <= flown(unshipped.year) - flown(life.year)
    expect line.units_left_at_ship == life.left_at_ship
    expect line.units_needed_in_year == life.year.sum(stretch => stretch.used)
    expect line.air_cases_before_ship == flown(life.before)
    expect line.air_cases_after_ship == flown(life.year)

    for month, stretch in life.before + life.year {
      cargo = order.calendar[month].flight.filter(each => each.supply_id == line.supply_id)
      expect order.calendar[month].from == stretch.from
      expect cargo.sum(each => each.cases) == stretch.cases_flown
      expect cargo.sum(each => each.freight) == Money(stretch.cases_flown * supply.air_freight)
    }

    by_sea += line.sea_cases * supply.sea_freight
    by_air += flown(life.before + life.year) * supply.air_freight
    with_no_ship += flown(unshipped.before + unshipped.year) * supply.air_freight
  }

  expect order.sea_freight == Money(by_sea) and order.air_freight == Money(by_air)
  expect order.freight_saved == Money(with_no_ship - by_sea - by_air)
}

type Slack = Int where -3 <= it <= 60

test "an order has the model's flights, litres and freight, and is refused only if it can't fit" (
  all: [Stocked; 2],
  when: When,
  slack: Slack,
) {
  dates = when.dates()
  least = peak(all, all.map(supply => lived(supply, dates, 0)))
  space = max(least + slack, 0)
  if space < least {
    expect build(inventory(all, dates, space)) fails error.Error { status: 409, .. }
  } else {
    check_figures(build(inventory(all, dates, space)), all, dates)
  }
}
